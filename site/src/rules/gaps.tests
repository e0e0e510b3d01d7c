import ./helpers { glossary_of }
import ./notebook { Notebook }

// Each gap as it's written, with its word.
fn gaps_in(text: Str, source: Str = "Memo: x", typed: List<Text> = []) -> List<Text> {
  var notebook = Notebook()
  for word in typed { notebook.type_in(word) }
  parts = glossary_of(source, notebook: notebook).link("message", :general, text).parts
  parts.filter_map(part => "{part.text}={try part.gap}")
}

test "a gap has two to six capitals or digits, begins with a capital and has another" {
  expect gaps_in("OK, B2B, EBITDA, ÉTÉ, SOC2")
    == ["OK=OK", "B2B=B2B", "EBITDA=EBITDA", "ÉTÉ=ÉTÉ", "SOC2=SOC2"]
  expect gaps_in("I A1 Q33 2FA EBITDAR SaaS iOS Ok As R&D QBRss 3PM").is_empty()
}

test "a small s makes a plural of the same word, and a capital one doesn't" {
  expect gaps_in("QBRs QBRS EBITDAs NRR's (NRR-based)")
    == ["QBRs=QBR", "QBRS=QBRS", "EBITDAs=EBITDA", "NRR=NRR", "NRR=NRR"]
}

expect gaps_in("N\u{ad}RR E\u{301}TE") == ["N\u{ad}RR=NRR", "E\u{301}TE=ÉTE"]

test "nothing that overlaps a spotted name is a gap, whatever she has yet to choose" {
  source = "NRR review [Sales]: x\nKPI: x\nStatement of work: x\nSync: x"
  expect gaps_in("NRR review, KPIS, SOW, SYNC, NRR", source: source) == ["NRR=NRR"]
}

test "AM or PM is a gap unless it's in a clock time, even one whose hour is in a name" {
  expect gaps_in("3 PM, 4:30 AM, tier 2 PM", source: "Tier 2: x").is_empty()
  expect gaps_in("the PM, 15:00 PM, 3 PMs") == ["PM=PM", "PM=PM", "PMs=PM"]
}

table Sign | text: Str {
  capital  | "Q"
  accented | "É"
  digit    | "7"
  small_s  | "s"
  small    | "x"
}

type Word = List<Sign> where 1 <= it.size <= 8

test "gaps agree with the ticket's words, taken a letter at a time" (written: List<Word>) {
  var expected = List<Text>()
  for word in written {
    stem = if word.last() == :small_s { word[..word.size - 1] } else { word[..] }
    capitals = stem.count(it => it is :capital | :accented)
    if 2 <= stem.size <= 6
        and capitals + stem.count(it => it == :digit) == stem.size
        and stem[0] != :digit
        and capitals >= 2 {
      expected.push("{spelled(word)}={spelled(stem)}")
    }
  }

  expect gaps_in(written.map(word => spelled(word)).join(" memo ")) == expected
}

fn spelled(word: [Sign]) -> Text { word.map(it => it.text).join("") }

test "a typed word fits in any capitals, and with a small s, but not in a word or a clock time" {
  expect gaps_in("Am, AM, ams, amS, ample, 3 am", typed: ["am"]) == ["Am=am", "AM=AM", "ams=am"]
  expect gaps_in("r&d, R&Ds, R & D", typed: ["R&D"]) == ["r&d=R&D", "R&Ds=R&D"]
}

expect as_asked(each(" QBRs\t", "QBR")) == "QBR" and as_asked("all \n hands") == "all hands"

type Noun = al | bo | cy
type Name = List<Noun> where 1 <= it.size <= 3
type Sentence = List<Noun> where it.size <= 12

fn joined(nouns: [Noun]) -> Text { nouns.map(noun => noun.name).join(" ") }

// The slow and obvious model: where each of these stands, taking the longest from left to right,
// and leaving alone the places that are taken.
fn places_of(names: [Name], text: [Noun], taken: [(Int, Int)]) -> List<(Int, Int)> {
  var found = List<(Int, Int)>()
  for start in 0..text.size {
    for end in reverse start + 1..=text.size {
      is_free = (taken + found).all(((from, to)) => to <= start or end <= from)
      if is_free and names.any(name => name == text[start..end]) { found.push((start, end)) }
    }
  }

  found
}

test "typed phrases are found just where they overlap no name" (
  names: List<Name>,
  typed: List<Name>,
  text: Sentence,
) {
  source = "Memo: x\n{names.map(name => "{joined(name)}: x").join("\n")}"
  expected = places_of(typed, text, places_of(names, text, []))
    .map(((start, end)) => { "{joined(text[start..end])}={joined(text[start..end])}" })

  expect gaps_in(joined(text), source: source, typed: typed.map(it => joined(it))) == expected
}
