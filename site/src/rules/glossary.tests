import ./choosing { Ambiguity }
import ./helpers { glossary_of }
import ./reader { Reader }

test "ids name the department and the term, and only an exact repeat is dropped" {
  glossary = glossary_of("[Finance]\nBurn rate: a\nBurn rate: a\nBurn-rate: b\n[HR]\nPay, net: c")
  expect glossary.articles.keys() == ["finance.burn-rate", "finance.burn-rate.2", "hr.pay-net"]
  expect glossary.departments() == [:general, :named("Finance"), :named("HR")]
}

test "a definition links to an entry that comes after it" {
  parts = glossary_of("Epic: Many stories.\nStory: A job.").article("general.epic").definition.parts
  expect parts.map(part => (part.text, part.meanings.size))
    == [("Many ", 0), ("stories", 1), (".", 0)]
}

type Word = al | bo | cy
type Name = List<Word> where 1 <= it.size <= 3
type Sentence = List<Word> where it.size <= 12

fn spelled(name: [Word]) -> Text { name.map(word => word.name).join(" ") }

// The slow and obvious model: the names of up to `most` words that are left for her to choose.
fn left_slowly(names: Map<Name, Bool>, text: [Word], most: Int) -> List<Text> {
  if text.is_empty() { return [] }
  for size in reverse 1..=min(most, text.size) {
    for name, is_ordinary in names {
      if name != text[..size] { continue }
      here: List<Text> = if is_ordinary {
        left_slowly(names, name, size - 1)
      } else {
        [spelled(name)]
      }

      return here + left_slowly(names, text[size..], most)
    }
  }

  left_slowly(names, text[1..], most)
}

// Each name says whether she has called it ordinary.
test "no name that she calls ordinary hides a shorter one" (
  names: Map<Name, Bool>,
  text: Sentence,
) {
  lines = names.keys().map(name => "{spelled(name)} [Sales]: x")
  glossary = glossary_of("Memo: É {spelled(text)}\n{lines.join("\n")}")
  var reader = Reader {}
  for name, is_ordinary in names {
    word = spelled(name)
    ambiguity = Ambiguity {
      passage: "general.memo",
      word,
      options: ["sales.{word.replace(" ", "-")}"],
    }

    if is_ordinary { reader.choose(ambiguity, :ordinary_word) }
  }

  hers = glossary.as_read_by(reader)
  memo = hers.article("general.memo").definition
  left = memo.parts.filter(part => reader.sense(part, memo) == :undecided)
  expect left.map(part => part.text) == left_slowly(names, text, 3)
}
