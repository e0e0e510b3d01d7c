import ../entry { Skipped }
import ../helpers { glossary_of, skipped, summary, unfolded_in }
import ../pasting { read }

test "an entry may have any of the usual separators, a bullet or bold" {
  line = each(
    "1:1: A chat - weekly: always.",
    "1:1 - A chat - weekly: always.",
    "1:1—A chat - weekly: always.",
    "1:1 = A chat - weekly: always.",
    "1:1:\tA chat - weekly: always.\r\n",
    "  - **1:1:** A chat - weekly: always.",
  )
  expect summary(line) == ["General|1:1||A chat - weekly: always."]
}

test "a heading gives its department to the entries below it" {
  heading = each("## Sales", "[Sales]", "Sales:", "Sales", "Sales terms", "# Sales glossary")
  expect summary("Al: a\n{heading}\nBo: b\n\nC\nCy: c\n# Company-wide\nDi: d")
    == ["General|Al||a", "Sales|Bo||b", "Sales|Cy||c", "General|Di||d"]
}

expect summary("# The Acme Glossary\nAl: a") == ["General|Al||a"]
expect summary("Al [Sales]: a\nBo [SALES]: b") == ["Sales|Al||a", "Sales|Bo||b"]

expect summary("1. [Sales] Al: a [b]\n2.\tHR (Human resources): c")
  == ["Sales|Al||a [b]", "General|HR|Human resources|c"]

test "a heading that has only sentences under it is a term" {
  source =
    "# Glossary\nHello.\n## Sales\n### Lead\n\nA buyer.\n## Kitchen\nOur words.\nPass: A shelf."
  expect summary(source) == ["Sales|Lead||A buyer.", "Kitchen|Pass||A shelf."]
  expect skipped(source) == [2, 8]
}

test "a colon in a definition doesn't turn its heading into a department" {
  source = """
    ## Sales
    ### Lead
    A likely buyer.
    ### Quota
    A target: what a seller must bring in.
    ### Demo
    Showing a lead the product.
    """
  expect summary(source) == [
    "Sales|Lead||A likely buyer.",
    "Sales|Quota||A target: what a seller must bring in.",
    "Sales|Demo||Showing a lead the product.",
  ]
}

test "a dash in a definition doesn't turn the name above it into a department" {
  source = """
    Churn
    Customers who leave.

    Retention
    Customers who stay - the opposite of churn.

    Runway
    Months of cash left.
    """
  expect summary(source) == [
    "General|Churn||Customers who leave.",
    "General|Retention||Customers who stay - the opposite of churn.",
    "General|Runway||Months of cash left.",
  ]
}

const two_terms = "### Al\nOne.\n### Bo\nTwo.\n"
const two_names = "Al\nOne.\n\nBo\nTwo.\n"

test "a level's headings are all terms only if more than half are, whatever the other levels" {
  expect summary("### Al\nOne.\n### Sales\nCy: c") == ["General|Al||One.", "Sales|Cy||c"]
  expect summary("Al\nOne.\n\nSales\nCy: c") == ["General|Al||One.", "Sales|Cy||c"]

  heading = each("## Sales", "#### Sales", "[Sales]", "### Legal\n### Sales")
  expect summary("{each(two_terms, two_names)}{heading}\nCy: c")
    == ["General|Al||One.", "General|Bo||Two.", "Sales|Cy||c"]
}

test "among terms, a heading with any text under it is a term, and one with none isn't" {
  (rest, last) = each(
    ("### Cy\nA lead.\n\nKinds\n- Warm\n- Cold", "General|Cy||A lead. Kinds Warm Cold"),
    ("### Cy\nNo full stop", "General|Cy||No full stop"),
    ("### Company\nUs.\n#help: ask", "General|Company||Us. #help: ask"),
    ("### Stage 1: Discovery\nA call.", "General|Stage 1: Discovery||A call."),
    ("\n---\n### Sales\n---\n### Cy\nThree.", "Sales|Cy||Three."),
    ("###\nCy: c", "General|Cy||c"),
  )
  expect summary(two_terms + rest) == ["General|Al||One.", "General|Bo||Two.", Text(last)]
}

test "a bare name's text ends at a blank line or a department, and may be indented" {
  (rest, last) = each(
    ("\nCy: c", "General|Cy||c"),
    ("Sales\n\nCy: c", "Sales|Cy||c"),
    ("Cy\n  A sum: what\n  Sales must\n  earn.", "General|Cy||A sum: what Sales must earn."),
  )
  expect summary(two_names + rest) == ["General|Al||One.", "General|Bo||Two.", Text(last)]
}

test "a title with a welcome under it doesn't swallow the entries" {
  source = each("# Handbook\nWelcome.\n\n{two_names}", "Handbook\nWelcome.\nAl: One.\nBo: Two.")
  expect summary(source) == ["General|Handbook||Welcome.", "General|Al||One.", "General|Bo||Two."]
}

test "parentheses hold abbreviations, or a department that's usual or named elsewhere" {
  source = """
    Annual recurring revenue (ARR, run rate) [Finance]: a
    Pipeline (Sales): b
    Human resources (HR): c
    Batch (Kitchen): d
    401(k) [Kitchen]: e
    """
  expect summary(source) == [
    "Finance|Annual recurring revenue|ARR + run rate|a",
    "Sales|Pipeline||b",
    "General|Human resources|HR|c",
    "Kitchen|Batch||d",
    "Kitchen|401(k)||e",
  ]
}

test "a definition may be wrapped, or be on the line below its term" {
  expect summary("Al: one\ntwo\n  Three\nAnd four.\n\nBo\nFive.\nCy:\n  Six")
    == ["General|Al||one two Three And four.", "General|Bo||Five.", "General|Cy||Six"]
}

test "a line that isn't understood is reported, and doesn't become a department" {
  source = "Welcome to the team.\n\nAl: a\nBacklog:\nCy: c\n\nThe end"
  expect summary(source) == ["General|Al||a", "General|Cy||c"]
  expect skipped(source) == [1, 4, 7]
}

table Scrap | text: Str {
  word      | "Al"
  lower     | "bo"
  colon     | ": "
  dash      | " - "
  newline   | "\n"
  space     | " "
  hash      | "#"
  round     | " (x)"
  square    | " [y]"
  stop      | "."
  bold      | "**"
  section   | "\n## "
  deeper    | "\n### "
  usual     | "Sales"
  underline | "\n---\n"
  bullet    | "\n• "
  number    | "\n1) "
  italic    | "_"
  open      | "["
  close     | "]"
  link      | "](z)"
  header    | "\nTerm,Meaning\n"
  ruled     | "\n|Al|\n|-|\n"
  comma     | ","
  quote     | "\""
}

test "whatever is pasted, each entry has a term and a definition" (scraps: List<Scrap>) {
  for found in read(scraps.map(scrap => scrap.text).join("")).entries {
    expect not found.term.is_blank() and not found.definition.is_blank()
  }
}

// What may stand under a term. Only the first two show by themselves that it's a term.
table Wording | is_plain: Bool | text: Str {
  sentence    | true           | "A target."
  sentences   | true           | "A target.\nIt's set yearly."
  colon       | false          | "A target: a sum."
  hyphen      | false          | "A target - a sum."
  dash        | false          | "A target—a sum."
  equals      | false          | "Sum = price times count"
  wrapped     | false          | "A target: what a\nseller must\nbring in."
  labeled     | false          | "Means: a target.\nExample: ten deals."
}

// How a wiki sets out a term, and whether it leaves a blank line after the definition.
table Layout | before: Str | after: Str | end: Str {
  hashes     | "### "      | "\n"       | "\n"
  spaced     | "### "      | "\n\n"     | "\n\n"
  brackets   | "["         | "]\n"      | "\n"
  bare       | ""          | "\n"       | "\n\n"
  tight      | ""          | "\n"       | "\n"
  bold       | "**"        | ":**\n  "  | "\n\n"
}

data Topic { wording: Wording, begins_department: Bool }

test "a wiki in which most terms are plainly terms reads back as it was written" (
  layout: Layout,
  drawn: List<Topic>,
) {
  var topics = drawn
  while topics.count(it => it.wording.is_plain) * 2 <= topics.size {
    topics.push(Topic { wording: :sentence, begins_department: false })
  }

  var source = "", department = "General", expected = List<Text>()
  for i, topic in topics {
    if topic.begins_department {
      department = "Unit {i}"
      source.add("## {department}\n")
    }

    source.add("{layout.before}Term {i}{layout.after}{topic.wording.text}{layout.end}")
    expected.push("{department}|Term {i}||{topic.wording.text.replace("\n", " ")}")
  }

  expect summary(source) == expected
  expect skipped(source).is_empty()
}

test "a no-break space after a term's colon doesn't join it to the entry above" {
  expect summary("Lead: A buyer.\nQuota:\u{a0}Ten leads.")
    == ["General|Lead||A buyer.", "General|Quota||Ten leads."]
}

test "any kind of space may stand round a separator, and a definition keeps its own" {
  space = each(" ", "\u{a0}", "\u{2002}", "\u{2009}", "\u{202f}", "\u{3000}")
  separator = each(": ", " : ", " - ", " – ", " — ", " = ").replace(" ", space)
  expect summary("Al: One.\nBo{separator}Two{space}kg.")
    == ["General|Al||One.", "General|Bo||Two{space}kg."]
}

test "a wrapped definition keeps a number that begins a line" {
  expect summary("Legacy plan: One sold before\n2019. It has no cap.")
    == ["General|Legacy plan||One sold before 2019. It has no cap."]
}

table Said | text: Str {
  word     | "sold"
  sentence | "out."
  year     | "2019."
  negative | "-5."
  item     | "2)"
  letter   | "b."
  plus     | "+"
  more     | ">"
}

test "a definition is the same wherever its lines are wrapped" (drawn: List<(Said, Bool)>) {
  wrapped = drawn.map(((said, wraps)) => "{if wraps { "\n  " } else { " " }}{said.text}").join("")
  expect summary("Plan: One{wrapped}") == ["General|Plan||One{wrapped.replace("\n  ", " ")}"]
}

test "a department's heading may have a dash or a colon in it" {
  expect summary("## Legal\nDeal: a\n## Sales - EMEA\nLead: b\n## Department: Finance\nClose: c")
    == ["Legal|Deal||a", "Sales - EMEA|Lead||b", "Finance|Close||c"]
}

test "a heading that's a whole entry doesn't keep its marks" {
  expect summary("### Lead: A buyer\n### Quota: Ten leads.\nDemo: A show.")
    == ["General|Lead||A buyer", "General|Quota||Ten leads.", "General|Demo||A show."]
}

test "a sentence of welcome doesn't turn a department into a term" {
  source = "## Sales\nWords that sellers use.\n### Lead\nA buyer."
  expect summary(source) == ["Sales|Lead||A buyer."]
  expect skipped(source) == [2]
}

test "an underlined heading doesn't swallow its entries" {
  expect summary("Sales\n=====\nLead: a\n\nLegal\n-----\nLead: b")
    == ["Sales|Lead||a", "Legal|Lead||b"]
}

// How a wiki begins a department, and what that adds to the department's name.
table Opening | before: Str | suffix: Str | after: Str {
  plain       | "## "       | ""          | "\n"
  region      | "## "       | " - EMEA"   | "\n"
  labeled     | "## Team: " | ""          | "\n\n"
  bracketed   | "["         | ": EMEA"    | "]\n"
  underlined  | ""          | ""          | "\n-----\n"
}

test "however departments are headed, each entry is in the one above it" (
  openings: [Opening; 3],
  has_headed_terms: Bool,
) {
  entry: Str = if has_headed_terms { "### Lead\nA person.\n\n" } else { "Lead: A person.\n\n" }
  var source = "", expected = List<Text>()
  for i, name in ["Sales", "Kitchen", "Legal"] {
    source.add("{openings[i].before}{name}{openings[i].suffix}{openings[i].after}{entry}")
    expected.push("{name}{openings[i].suffix}|Lead||A person.")
  }

  expect summary(source) == expected
}

test "any of the departments may have a welcome above its terms" (has_welcome: [Bool; 3]) {
  var source = "", expected = List<Text>()
  for i, name in ["Sales", "Kitchen", "Legal"] {
    welcome = if has_welcome[i] { "Our words.\nAsk us.\n" } else { "" }
    source.add("## {name}\n{welcome}### Product\nA thing.\n")
    expected.push("{name}|Product||A thing.")
  }

  expect summary(source) == expected
  expect skipped(source).size == 2 * has_welcome.count(it => it)
}

// What mustn't be taken for a department.
expect summary("## Lead\nA buyer.\n## Product\nA thing.\n### Plan\nA price.")
  == ["General|Lead||A buyer.", "General|Product||A thing.", "General|Plan||A price."]

expect summary("{two_terms}### Cy\n\nNo stop\n---\n### Di\nFour.")[2..]
  == ["General|Cy||No stop", "General|Di||Four."]

test "a heading keeps the signs of its name, and loses only its own marks" {
  name = each("C#", "#help", "C++", "C# and F#")
  heading = "### {name}{each("", ":", " ###")}"
  expect summary("{heading}\nA tool.") == ["General|{name}||A tool."]
}

test "a page's title isn't a department, however it's written" {
  title = each("# Acme handbook", "# Acme: words we use", "Acme handbook\n=====")
  expect summary("{title}\nAl: a\n## Sales\nBo: b") == ["General|Al||a", "Sales|Bo||b"]
}

expect summary("# Sales\nAl: a") == ["Sales|Al||a"]
expect summary("# Kitchen\nAl: a\n# Bar\nBo: b") == ["Kitchen|Al||a", "Bar|Bo||b"]

test "among headings that are whole entries, no wording makes one a department" (wording: Wording) {
  source = "## Al - One\n{wording.text}\n## Bo - Two\nMore.\n## Cy - Three\nMore."
  expect summary(source) == [
    "General|Al||One {wording.text.replace("\n", " ")}",
    "General|Bo||Two More.",
    "General|Cy||Three More.",
  ]
}

test "a section's entries stay in their department" {
  source = """
    ## Sales
    Lead: A likely buyer.
    ### Roles
    Seller: Turns a lead into a customer.
    ## Legal
    ### Roles
    Counsel: Checks contracts.
    ## General
    Lead: The head of a team.
    """
  expect glossary_of(source).departments() == [:general, :named("Sales"), :named("Legal")]
  expect unfolded_in(source, "sales.seller") == "Turns a lead (A likely buyer) into a customer."
}

test "a range of letters isn't a department" {
  expect summary("## A-C\nAl: a\n## D-M\nDi: d") == ["General|Al||a", "General|Di||d"]
}

table Label | text: Str          | department: Str | is_usual: Bool {
  sales     | "Sales"            | "Sales"         | true
  legal     | "Legal terms"      | "Legal"         | true
  general   | "General"          | "General"       | true
  everyone  | "Company-wide"     | "General"       | true
  roles     | "Roles"            | "Roles"         | false
  kitchen   | "Kitchen"          | "Kitchen"       | false
  glossary  | "Glossary"         | "General"       | false
  company   | "Company glossary" | "General"       | false
}

// Each heading has from one to four # marks, and an entry under it.
type Depth = Int where 1 <= it <= 4

test "an entry is in the innermost usual department round it, or else its heading's" (
  headings: [(Depth, Label); 6],
) {
  var source = "First: f\n", expected: List<Text> = ["General|First||f"]
  for i, (depth, label) in headings {
    around = List.filled_by(i + 1, at => at).filter(at => {
      headings[at].1.is_usual and headings[at + 1..=i].all(later => later.0 > headings[at].0)
    })

    source.add("{"#".repeat(depth)} {label.text}\nAl: a\n")
    expected.push("{headings[around.last() else i].1.department}|Al||a")
  }

  expect summary(source) == expected
}

test "a range of letters is read as a single letter is, wherever it stands" {
  range = each("D-M", "D–M", "D - M", "D—M", "D to M", "É-Z")
  page = each(
    "?\nAl: a",
    "Al: a\n\n**?**\nBo: b",
    "Al: a\n?\nBo: b",
    "## Kitchen\n### ?\nAl: a",
    "## Sales\nAl: a\n## ?\n### Bo\nTwo.",
    "[Kitchen]\n[?]\nTerm,Meaning\nAl,a\n?:\nTerm,Meaning\nBo,b",
  )
  expect summary(page.replace("?", range)) == summary(page.replace("?", "D"))
}

test "a plain name is deeper than any # heading, and brackets always begin a department" {
  (outer, inner, department) = each(
    ("## Sales", "**Roles**", "Sales"),
    ("[Sales]", "### Roles", "Sales"),
    ("Sales", "### Roles", "Sales"),
    ("[Sales]", "## Roles", "Roles"),
    ("## Sales", "[Roles]", "Roles"),
    ("Sales", "Roles", "Roles"),
    ("## Common terms", "### Roles", "General"),
    ("# Company terms", "## Roles", "Roles"),
    ("# Acme handbook", "## Roles", "Roles"),
  )
  expect summary("{outer}\nAl: a\n\n{inner}\nBo: b")[1] == "{department}|Bo||b"
}

test "an example under an entry is part of it, but a note after a blank line isn't" {
  expect summary("Churn: Customers who leave.\nExample: 5 of 100 left.\n\nNote: A short loan.") == [
    "General|Churn||Customers who leave. Example: 5 of 100 left.",
    "General|Note||A short loan.",
  ]
}

table Aside | written: Str             | text: Str {
  example   | "Example: 5, of 100"     | "Example: 5, of 100"
  note      | "  - **Note:** Roughly"  | "Note: Roughly"
  see_also  | "See also: Bo."          | "See also: Bo."
  capitals  | "SEE ALSO:\u{a0}Bo"      | "SEE ALSO:\u{a0}Bo"
  italic    | "_Note_: Yearly"         | "_Note_: Yearly"
  wrapped   | "Example:\n  Acme left." | "Example: Acme left."
}

const ways_to_define: [Str] = [
  "Al: One.", "- Al - One.", "Al\nOne.", "### Al\nOne.", "### Al\n\nOne.", "[Al]\nOne.",
  "### Al: One.", "Term,Meaning\nAl,One.",
]

test "however an entry is written, the asides under it continue its definition" (
  asides: [Aside; 2],
) {
  for entry in ways_to_define {
    lines = [entry] + asides.map(it => it.written)
    definition = "One. {asides.map(it => it.text).join(" ")}"
    expect summary("## Sales\nNote: A loan.\n\n{lines.join("\n")}\n## Legal\nBo: Two.")
      == ["Sales|Note||A loan.", "Sales|Al||{definition}", "Legal|Bo||Two."]
  }
}

expect summary("### Al - One\nNote: Two.") == ["General|Al||One Note: Two."]
expect summary("## Sales - EMEA\nNote: a\nBo: b") == ["Sales - EMEA|Note||a", "Sales - EMEA|Bo||b"]
expect summary("Al: a\nNote - b\nNotes: c\n### Note: d").size == 4

const plain_wiki = """
  Sales
  Lead
  Someone who might buy.
  Quota
  A target.

  Engineering
  Lead
  The engineer who guides a team.
  Deploy
  Put code live.
  """

test "a plain department or letter above a term is a heading" {
  (first, second, homes) =
    each(("Sales", "Engineering", ["Sales", "Engineering"]), ("A", "B", ["General", "General"]))
  blank_line: Str = each("", "\n")
  source = plain_wiki
    .replace(".\n", ".\n{blank_line}")
    .replace("Sales\n", "{first}\n{blank_line}")
    .replace("Engineering\n", "{second}\n{blank_line}")
  expect summary(source) == [
    "{homes[0]}|Lead||Someone who might buy.",
    "{homes[0]}|Quota||A target.",
    "{homes[1]}|Lead||The engineer who guides a team.",
    "{homes[1]}|Deploy||Put code live.",
  ]
  expect skipped(source).is_empty()
}

expect summary("Sales\nThe team that sells.\nQuota\nA target.")
  == ["General|Sales||The team that sells.", "General|Quota||A target."]

test "a welcome under a plain department is reported, and its entries are its own" {
  source = """
    Engineering
    Lead: The engineer who guides a team.

    Sales
    These are the words that our sellers use.
    Lead: Someone who might buy.
    Quota: A target.
    """
  expect summary(source) == [
    "Engineering|Lead||The engineer who guides a team.",
    "Sales|Lead||Someone who might buy.",
    "Sales|Quota||A target.",
  ]
  expect read(source).skipped
    == [Skipped { line: 5, text: "These are the words that our sellers use." }]
}

table Welcome | text: Str {
  sentence    | "Our words."
  sentences   | "Welcome!\nAsk us (we don't bite.)"
  wrapped     | "These are the words that the\nSales team uses, and that\nyou will hear."
  lead_in     | "Here are our words:"
  aside       | "Our words.\nNote: Ask Jo.\nShe knows."
}

// How a name is written on a plain line.
table Plain | before: Str | after: Str {
  bare      | ""          | "\n"
  apart     | "\n"        | "\n"
  bold      | "**"        | ":**\n"
}

type Body = terms([Wording; 2]) | spaced_terms([Wording; 2]) | welcomed(Welcome)

// A letter only heads terms, and leaves them in the department before.
data Part { plain: Plain, is_letter: Bool, body: Body }

test "a wiki with no heading marks reads back as it was written" (
  has_title: Bool,
  parts: [Part; 3],
) {
  var source = "", department = "General", expected = List<Text>(), left_out = List<Text>()
  if has_title {
    source.add("Acme handbook\n")
    left_out.push("Acme handbook")
  }

  for i, name in ["Sales", "Customer success", "General"] {
    Part { plain, is_letter, body } = parts[i]
    heading: Str = if is_letter and body is not :welcomed(_) { "É" } else { name }
    if heading == name { department = Text(name) }
    source.add("{plain.before}{heading}{plain.after}")
    match body {
      :welcomed(welcome) => {
        source.add("{welcome.text}\nLead: A person.\n")
        expected.push("{department}|Lead||A person.")
        left_out.append(welcome.text.lines().map(line => Text(line)))
      }
      // Three plain ones keep most of the terms plainly terms.
      :terms(drawn) | :spaced_terms(drawn) => for n, it in drawn[..] + [Wording.sentence; 3] {
        source.add("{if body is :terms(_) { "" } else { "\n" }}Term {n}\n{it.text}\n")
        expected.push("{department}|Term {n}||{it.text.replace("\n", " ")}")
      }
    }
  }

  expect summary(source) == expected
  expect read(source).skipped.map(it => it.text) == left_out
}

test "a department's name or a letter is still a term where the text under it is its own" {
  (name, text) = each(
    ("Sales", "The team that sells."),
    ("Sales", "The team that sells our\nproduct."),
    ("Sales", "The team that does these:\nselling, renewing."),
    ("Product", "A thing.\nExample: A phone."),
    ("Support", "1. Email\n2. phone"),
    ("HR", "Human resources"),
    ("IT", "Information technology"),
    ("CS", "Customer success"),
    ("R", "A language."),
  )
  expect summary("{name}\n{text}\nQuota\nA target.\n\nLead: A buyer.") == [
    "General|{name}||{text.replace("\n", " ")}",
    "General|Quota||A target.",
    "General|Lead||A buyer.",
  ]
}

const wrapped_and_listed = """
  Runway: How many months our cash will last, as worked out by the
  Finance team from last quarter's burn rate and the
  ARR that we expect to keep.
  Burn rate: What we spend in a month.
  Qualified lead: A buyer who has all of these:
  - Budget
  - Authority
  - Need

  Quota
  A target.
  """

test "a definition goes on through a list, and through lines that begin with a capital" {
  expect summary(wrapped_and_listed) == [
    "General|Runway||How many months our cash will last, as worked out by the "
      + "Finance team from last quarter's burn rate and the ARR that we expect to keep.",
    "General|Burn rate||What we spend in a month.",
    "General|Qualified lead||A buyer who has all of these: Budget Authority Need",
    "General|Quota||A target.",
  ]
  expect skipped(wrapped_and_listed).is_empty()
  expect unfolded_in(wrapped_and_listed, "general.runway")
    .contains("burn rate (What we spend in a month)")
}

// A later line of a definition, as it's written and as it's read.
table Later | written: Str                    | text: Str {
  name      | "Finance team"                  | "Finance team"
  clause    | "ARR that we keep and the"      | "ARR that we keep and the"
  long      | "One 2 3 4 5 6 7 8 9 10 11 and" | "One 2 3 4 5 6 7 8 9 10 11 and"
  sentence  | "It is set yearly."             | "It is set yearly."
  small     | "sales"                         | "sales"
  lead_in   | "It has all of these:"          | "It has all of these:"
  item      | "- Budget"                      | "Budget"
  numbered  | "1. Need"                       | "1. Need"
  teams     | "• Sales\n• Legal"              | "Sales Legal"
  letters   | "- A\n- B"                      | "A B"
  aside     | "Example: Acme"                 | "Example: Acme"
}

// What comes before the entries, and the department that it puts them in.
table Top | text: Str           | department: Str {
  nothing | ""                  | "General"
  marked  | "## Sales\n"        | "Sales"
  plain   | "Sales\n"           | "Sales"
  welcome | "Sales\nWelcome.\n" | "Sales"
}

type Laters = List<Later> where it.size <= 5

test "a definition keeps all the lines under it, however they begin" (
  top: Top,
  entries: [(Laters, Bool); 3],
) {
  var source = Text(top.text), expected = List<Text>()
  for i, (later, has_blank_line) in entries {
    source.add("Term {i}{[": ", " - ", "\t"][i]}One of the\n")
    source.add(
      "{later.map(it => "{it.written}\n").join("")}{if has_blank_line { "\n" } else { "" }}"
    )
    expected.push("{top.department}|Term {i}||One of the{later.map(it => " {it.text}").join("")}")
  }

  // After a full stop, a name just above an entry may be a department, so it's reported.
  if entries[..2].any(it => it.0 is [.., :sentence, :name]) { return }

  source.add("\nQuota\nA target.")
  expect summary(source) == expected + ["{top.department}|Quota||A target."]
  expect skipped(source).size == if top == :welcome { 1 } else { 0 }
}

// A line of plain text. Each ? stands for a word that no other line has.
table Shape | text: Str {
  blank     | ""
  name      | "?"
  label     | "?:"
  sentence  | "It is ?."
  clause    | "It is ? and the"
  small     | "and ?"
  indented  | "  ?"
  item      | "- ?"
  entry     | "?: A thing"
  aside     | "Note: ?"
  usual     | "Sales"
  letter    | "B"
}

test "whatever its plain lines, each is in an entry, is reported or is a heading" (
  shapes: List<Shape>,
) {
  lines = List.filled_by(shapes.size, at => shapes[at].text.replace("?", "X{at}x"))
  source = lines.join("\n")
  (kept, left_out) = (summary(source).join("\n"), skipped(source))
  for at, shape in shapes {
    is_kept = kept.contains("X{at}x")
    is_reported = left_out.has(at + 1)
    expect not (is_kept and is_reported)

    // Only a name directly above an entry can head a section, whose name isn't kept.
    may_be_section = shapes[at + 1..].first_where(it => it != :blank) is some(:entry | :aside)
      and shape is not :sentence | :entry | :aside
    if shape.text.has('?') { expect is_kept or is_reported or may_be_section }
  }
}

test "departments, letters, rules and tables under an entry aren't more of its definition" {
  (lines, last, left_out) = each(
    ("Sales\nBo: Two.", "Sales|Bo||Two.", 0),
    ("- Sales\n  - Bo: Two.", "Sales|Bo||Two.", 0),
    ("Sales\nBo\nTwo.", "Sales|Bo||Two.", 0),
    ("Sales\nTwo.", "General|Sales||Two.", 0),
    ("Kitchen\nTerm,Meaning\nBo,Two.", "Kitchen|Bo||Two.", 0),
    ("B\nBo\nTwo.", "General|Bo||Two.", 0),
    ("B\nBo: Two.", "General|Bo||Two.", 1),
    ("Kitchen\nBo: Two.", "General|Bo||Two.", 1),
    ("---\nBo: Two.", "General|Bo||Two.", 1),
  )
  source = "Al: One.\n{lines}"
  expect summary(source) == ["General|Al||One.", Text(last)]
  expect skipped(source).size == left_out
}

test "a term with its text beneath needs a blank line after an entry of the other style" {
  (top, home) = each(("", "General"), ("Sales\n", "Sales"), ("[Kitchen]\n", "Kitchen"))
  expect summary("{top}Al: One.\nBo\nTwo.\nCy\nThree.") == ["{home}|Al||One. Bo Two. Cy Three."]
}

expect summary("Kitchen\nAl: One.\nBo\nTwo.") == ["Kitchen|Al||One. Bo Two."]
