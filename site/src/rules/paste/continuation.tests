// Which lines continue a definition.
import ../helpers { skipped, summary, unfolded_in }

// Wrapped lines.

test "a definition may be wrapped, or be on the line below its term" {
  expect summary("Al: one\ntwo\n  Three\nAnd four.\n\nBo\nFive.\nCy:\n  Six")
    == ["General|Al||one two Three And four.", "General|Bo||Five.", "General|Cy||Six"]
}

test "a wrapped definition keeps a number that begins a line" {
  expect summary("Legacy plan: One sold before\n2019. It has no cap.")
    == ["General|Legacy plan||One sold before 2019. It has no cap."]
}

table Said | text: Str {
  word     | "sold"
  sentence | "out."
  year     | "2019."
  negative | "-5."
  item     | "2)"
  letter   | "b."
  plus     | "+"
  more     | ">"
}

test "a definition is the same wherever its lines are wrapped" (drawn: List<(Said, Bool)>) {
  wrapped = drawn.map(((said, wraps)) => "{if wraps { "\n  " } else { " " }}{said.text}").join("")
  expect summary("Plan: One{wrapped}") == ["General|Plan||One{wrapped.replace("\n  ", " ")}"]
}

// Asides, such as "Example:".

test "an example under an entry is part of it, but a note after a blank line isn't" {
  expect summary("Churn: Customers who leave.\nExample: 5 of 100 left.\n\nNote: A short loan.") == [
    "General|Churn||Customers who leave. Example: 5 of 100 left.",
    "General|Note||A short loan.",
  ]
}

table Aside | written: Str             | text: Str {
  example   | "Example: 5, of 100"     | "Example: 5, of 100"
  note      | "  - **Note:** Roughly"  | "Note: Roughly"
  see_also  | "See also: Bo."          | "See also: Bo."
  capitals  | "SEE ALSO:\u{a0}Bo"      | "SEE ALSO:\u{a0}Bo"
  italic    | "_Note_: Yearly"         | "_Note_: Yearly"
  wrapped   | "Example:\n  Acme left." | "Example: Acme left."
}

const ways_to_define: [Str] = [
  "Al: One.", "- Al - One.", "Al\nOne.", "### Al\nOne.", "### Al\n\nOne.", "[Al]\nOne.",
  "### Al: One.", "Term,Meaning\nAl,One.",
]

test "however an entry is written, the asides under it continue its definition" (
  asides: [Aside; 2],
) {
  for entry in ways_to_define {
    lines = [entry] + asides.map(it => it.written)
    definition = "One. {asides.map(it => it.text).join(" ")}"
    expect summary("## Sales\nNote: A loan.\n\n{lines.join("\n")}\n## Legal\nBo: Two.")
      == ["Sales|Note||A loan.", "Sales|Al||{definition}", "Legal|Bo||Two."]
  }
}

expect summary("### Al - One\nNote: Two.") == ["General|Al||One Note: Two."]
expect summary("## Sales - EMEA\nNote: a\nBo: b") == ["Sales - EMEA|Note||a", "Sales - EMEA|Bo||b"]
expect summary("Al: a\nNote - b\nNotes: c\n### Note: d").size == 4

// The lines under a "Term: definition" entry.

const wrapped_and_listed = """
  Runway: How many months our cash will last, as worked out by the
  Finance team from last quarter's burn rate and the
  ARR that we expect to keep.
  Burn rate: What we spend in a month.
  Qualified lead: A buyer who has all of these:
  - Budget
  - Authority
  - Need

  Quota
  A target.
  """

test "a definition goes on through a list, and through lines that begin with a capital" {
  expect summary(wrapped_and_listed) == [
    "General|Runway||How many months our cash will last, as worked out by the "
      + "Finance team from last quarter's burn rate and the ARR that we expect to keep.",
    "General|Burn rate||What we spend in a month.",
    "General|Qualified lead||A buyer who has all of these: Budget Authority Need",
    "General|Quota||A target.",
  ]
  expect skipped(wrapped_and_listed).is_empty()
  expect unfolded_in(wrapped_and_listed, "general.runway")
    .contains("burn rate (What we spend in a month)")
}

// A later line of a definition, as it's written and as it's read.
table Later | written: Str                    | text: Str {
  name      | "Finance team"                  | "Finance team"
  clause    | "ARR that we keep and the"      | "ARR that we keep and the"
  long      | "One 2 3 4 5 6 7 8 9 10 11 and" | "One 2 3 4 5 6 7 8 9 10 11 and"
  sentence  | "It is set yearly."             | "It is set yearly."
  small     | "sales"                         | "sales"
  lead_in   | "It has all of these:"          | "It has all of these:"
  item      | "- Budget"                      | "Budget"
  numbered  | "1. Need"                       | "1. Need"
  teams     | "• Sales\n• Legal"              | "Sales Legal"
  letters   | "- A\n- B"                      | "A B"
  aside     | "Example: Acme"                 | "Example: Acme"
}

// What comes before the entries, and the department that it puts them in.
table Top | text: Str           | department: Str {
  nothing | ""                  | "General"
  marked  | "## Sales\n"        | "Sales"
  plain   | "Sales\n"           | "Sales"
  welcome | "Sales\nWelcome.\n" | "Sales"
}

type Laters = List<Later> where it.size <= 5

test "a definition keeps all the lines under it, however they begin" (
  top: Top,
  entries: [(Laters, Bool); 3],
) {
  var source = Text(top.text), expected = List<Text>()
  for i, (later, has_blank_line) in entries {
    source.add("Term {i}{[": ", " - ", "\t"][i]}One of the\n")
    source.add(
      "{later.map(it => "{it.written}\n").join("")}{if has_blank_line { "\n" } else { "" }}"
    )
    expected.push("{top.department}|Term {i}||One of the{later.map(it => " {it.text}").join("")}")
  }

  // After a full stop, a name just above an entry may be a department, so it's reported.
  if entries[..2].any(it => it.0 is [.., :sentence, :name]) { return }

  source.add("\nQuota\nA target.")
  expect summary(source) == expected + ["{top.department}|Quota||A target."]
  expect skipped(source).size == if top == :welcome { 1 } else { 0 }
}

test "departments, letters, rules and tables under an entry aren't more of its definition" {
  (lines, last, left_out) = each(
    ("Sales\nBo: Two.", "Sales|Bo||Two.", 0),
    ("- Sales\n  - Bo: Two.", "Sales|Bo||Two.", 0),
    ("Sales\nBo\nTwo.", "Sales|Bo||Two.", 0),
    ("Sales\nTwo.", "General|Sales||Two.", 0),
    ("Kitchen\nTerm,Meaning\nBo,Two.", "Kitchen|Bo||Two.", 0),
    ("B\nBo\nTwo.", "General|Bo||Two.", 0),
    ("B\nBo: Two.", "General|Bo||Two.", 1),
    ("Kitchen\nBo: Two.", "General|Bo||Two.", 1),
    ("---\nBo: Two.", "General|Bo||Two.", 1),
  )
  source = "Al: One.\n{lines}"
  expect summary(source) == ["General|Al||One.", Text(last)]
  expect skipped(source).size == left_out
}

test "a term with its text beneath needs a blank line after an entry of the other style" {
  (top, home) = each(("", "General"), ("Sales\n", "Sales"), ("[Kitchen]\n", "Kitchen"))
  expect summary("{top}Al: One.\nBo\nTwo.\nCy\nThree.") == ["{home}|Al||One. Bo Two. Cy Three."]
}

expect summary("Kitchen\nAl: One.\nBo\nTwo.") == ["Kitchen|Al||One. Bo Two."]
