// When a department or a letter on a plain line is a heading.
import ../helpers { Prose, skipped, summary }
import ../pasting { read }

const plain_wiki = """
  Sales
  Lead
  Someone who might buy.
  Quota
  A target.

  Engineering
  Lead
  The engineer who guides a team.
  Deploy
  Put code live.
  """

test "a plain department or letter above a term is a heading" {
  (first, second, homes) =
    each(("Sales", "Engineering", ["Sales", "Engineering"]), ("A", "B", ["General", "General"]))
  blank_line: Str = each("", "\n")
  source = plain_wiki
    .replace(".\n", ".\n{blank_line}")
    .replace("Sales\n", "{first}\n{blank_line}")
    .replace("Engineering\n", "{second}\n{blank_line}")
  expect summary(source) == [
    "{homes[0]}|Lead||Someone who might buy.",
    "{homes[0]}|Quota||A target.",
    "{homes[1]}|Lead||The engineer who guides a team.",
    "{homes[1]}|Deploy||Put code live.",
  ]
  expect skipped(source).is_empty()
}

expect summary("Sales\nThe team that sells.\nQuota\nA target.")
  == ["General|Sales||The team that sells.", "General|Quota||A target."]

test "a department's name or a letter is still a term where the text under it is its own" {
  (name, text) = each(
    ("Sales", "The team that sells."),
    ("Sales", "The team that sells our\nproduct."),
    ("Sales", "The team that does these:\nselling, renewing."),
    ("Product", "A thing.\nExample: A phone."),
    ("Support", "1. Email\n2. phone"),
    ("HR", "Human resources"),
    ("IT", "Information technology"),
    ("CS", "Customer success"),
    ("R", "A language."),
  )
  expect summary("{name}\n{text}\nQuota\nA target.\n\nLead: A buyer.") == [
    "General|{name}||{text.replace("\n", " ")}",
    "General|Quota||A target.",
    "General|Lead||A buyer.",
  ]
}

table Welcome | text: Str {
  sentence    | "Our words."
  sentences   | "Welcome!\nAsk us (we don't bite.)"
  wrapped     | "These are the words that the\nSales team uses, and that\nyou will hear."
  lead_in     | "Here are our words:"
  aside       | "Our words.\nNote: Ask Jo.\nShe knows."
}

// How a name is written on a plain line.
table Plain | before: Str | after: Str {
  bare      | ""          | "\n"
  apart     | "\n"        | "\n"
  bold      | "**"        | ":**\n"
}

type Body = terms([Prose; 2]) | spaced_terms([Prose; 2]) | welcomed(Welcome)

// A letter only heads terms, and leaves them in the department before.
data Part { plain: Plain, is_letter: Bool, body: Body }

test "a wiki with no heading marks reads back as it was written" (
  has_title: Bool,
  parts: [Part; 3],
) {
  var source = "", department = "General", expected = List<Text>(), left_out = List<Text>()
  if has_title {
    source.add("Acme handbook\n")
    left_out.push("Acme handbook")
  }

  for i, name in ["Sales", "Customer success", "General"] {
    Part { plain, is_letter, body } = parts[i]
    heading: Str = if is_letter and body is not :welcomed(_) { "É" } else { name }
    if heading == name { department = Text(name) }
    source.add("{plain.before}{heading}{plain.after}")
    match body {
      :welcomed(welcome) => {
        source.add("{welcome.text}\nLead: A person.\n")
        expected.push("{department}|Lead||A person.")
        left_out.append(welcome.text.lines().map(line => Text(line)))
      }
      // Three plain ones keep most of the terms plainly terms.
      :terms(drawn) | :spaced_terms(drawn) => for n, it in drawn[..] + [Prose.sentence; 3] {
        source.add("{if body is :terms(_) { "" } else { "\n" }}Term {n}\n{it.text}\n")
        expected.push("{department}|Term {n}||{it.text.replace("\n", " ")}")
      }
    }
  }

  expect summary(source) == expected
  expect read(source).skipped.map(it => it.text) == left_out
}
