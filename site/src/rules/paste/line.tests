// How an entry or a heading may be written on its line.
import ../helpers { glossary_of, summary }

test "an entry may have any of the usual separators, a bullet or bold" {
  line = each(
    "1:1: A chat - weekly: always.",
    "1:1 - A chat - weekly: always.",
    "1:1—A chat - weekly: always.",
    "1:1 = A chat - weekly: always.",
    "1:1:\tA chat - weekly: always.\r\n",
    "  - **1:1:** A chat - weekly: always.",
  )
  expect summary(line) == ["General|1:1||A chat - weekly: always."]
}

test "a no-break space after a term's colon doesn't join it to the entry above" {
  expect summary("Lead: A buyer.\nQuota:\u{a0}Ten leads.")
    == ["General|Lead||A buyer.", "General|Quota||Ten leads."]
}

test "any kind of space may stand round a separator, and a definition keeps its own" {
  space = each(" ", "\u{a0}", "\u{2002}", "\u{2009}", "\u{202f}", "\u{3000}")
  separator = each(": ", " : ", " - ", " – ", " — ", " = ").replace(" ", space)
  expect summary("Al: One.\nBo{separator}Two{space}kg.")
    == ["General|Al||One.", "General|Bo||Two{space}kg."]
}

test "a term doesn't keep a word processor's bullet, or the marks around it" {
  expect summary("● Lead: A buyer.\n1) Quota: Ten leads.\n*Deal* (\"DL\"): A sale.")
    == ["General|Lead||A buyer.", "General|Quota||Ten leads.", "General|Deal|DL|A sale."]
}

const list_marks: [Str] = [
  "", "- ", "-\t", "+ ", "– ", "> ", "•", "•\u{a0}", "◦ ", "● ", "▪ ", "·\t", "\u{f0b7}\t", "o\t",
  "1. ", "12) ", "(3) ", "1.2. ", "a. ", "b)\t",
]

const surrounds: [(Str, Str)] = [
  ("", ""), ("*", "*"), ("***", "***"), ("_", "_"), ("__", "__"), ("`", "`"), ("\"", "\""),
  ("“", "”"), ("[[", "]]"), ("[", "](https://example.com/a)"),
]

test "however a list marks its terms, they're spotted in each other's definitions" {
  mark = list_marks[each(0..list_marks.size)]
  (open, close) = surrounds[each(0..surrounds.size)]
  names: [Str] = ["Lead", ".NET", "C++", "401(k)", "#help"]
  lines = names.map(name => "{mark}{open}{name}{close} [Sales]: See {names.join(" or ")}")
  glossary = glossary_of(lines.join("\n"))
  expect glossary.departments() == [:general, :named("Sales")]
  expect glossary.articles.values().map(it => it.entry.term) == names.map(name => Text(name))
  for _, article in glossary.articles {
    expect article.definition.parts.count(part => part.meanings.size == 1) == names.size
  }
}

test "a heading that's a whole entry doesn't keep its marks" {
  expect summary("### Lead: A buyer\n### Quota: Ten leads.\nDemo: A show.")
    == ["General|Lead||A buyer", "General|Quota||Ten leads.", "General|Demo||A show."]
}

test "a heading keeps the signs of its name, and loses only its own marks" {
  name = each("C#", "#help", "C++", "C# and F#")
  heading = "### {name}{each("", ":", " ###")}"
  expect summary("{heading}\nA tool.") == ["General|{name}||A tool."]
}

test "an underlined heading doesn't swallow its entries" {
  expect summary("Sales\n=====\nLead: a\n\nLegal\n-----\nLead: b")
    == ["Sales|Lead||a", "Legal|Lead||b"]
}
