// Whether a heading is a term or a department.
import ../helpers { Prose, skipped, summary }

test "a heading that has only sentences under it is a term" {
  source =
    "# Glossary\nHello.\n## Sales\n### Lead\n\nA buyer.\n## Kitchen\nOur words.\nPass: A shelf."
  expect summary(source) == ["Sales|Lead||A buyer.", "Kitchen|Pass||A shelf."]
  expect skipped(source) == [2, 8]
}

test "a colon in a definition doesn't turn its heading into a department" {
  source = """
    ## Sales
    ### Lead
    A likely buyer.
    ### Quota
    A target: what a seller must bring in.
    ### Demo
    Showing a lead the product.
    """
  expect summary(source) == [
    "Sales|Lead||A likely buyer.",
    "Sales|Quota||A target: what a seller must bring in.",
    "Sales|Demo||Showing a lead the product.",
  ]
}

test "a dash in a definition doesn't turn the name above it into a department" {
  source = """
    Churn
    Customers who leave.

    Retention
    Customers who stay - the opposite of churn.

    Runway
    Months of cash left.
    """
  expect summary(source) == [
    "General|Churn||Customers who leave.",
    "General|Retention||Customers who stay - the opposite of churn.",
    "General|Runway||Months of cash left.",
  ]
}

const two_terms = "### Al\nOne.\n### Bo\nTwo.\n"
const two_names = "Al\nOne.\n\nBo\nTwo.\n"

test "a level's headings are all terms only if more than half are, whatever the other levels" {
  expect summary("### Al\nOne.\n### Sales\nCy: c") == ["General|Al||One.", "Sales|Cy||c"]
  expect summary("Al\nOne.\n\nSales\nCy: c") == ["General|Al||One.", "Sales|Cy||c"]

  heading = each("## Sales", "#### Sales", "[Sales]", "### Legal\n### Sales")
  expect summary("{each(two_terms, two_names)}{heading}\nCy: c")
    == ["General|Al||One.", "General|Bo||Two.", "Sales|Cy||c"]
}

test "among terms, a heading with any text under it is a term, and one with none isn't" {
  (rest, last) = each(
    ("### Cy\nA lead.\n\nKinds\n- Warm\n- Cold", "General|Cy||A lead. Kinds Warm Cold"),
    ("### Cy\nNo full stop", "General|Cy||No full stop"),
    ("### Company\nUs.\n#help: ask", "General|Company||Us. #help: ask"),
    ("### Stage 1: Discovery\nA call.", "General|Stage 1: Discovery||A call."),
    ("\n---\n### Sales\n---\n### Cy\nThree.", "Sales|Cy||Three."),
    ("###\nCy: c", "General|Cy||c"),
  )
  expect summary(two_terms + rest) == ["General|Al||One.", "General|Bo||Two.", Text(last)]
}

test "a bare name's text ends at a blank line or a department, and may be indented" {
  (rest, last) = each(
    ("\nCy: c", "General|Cy||c"),
    ("Sales\n\nCy: c", "Sales|Cy||c"),
    ("Cy\n  A sum: what\n  Sales must\n  earn.", "General|Cy||A sum: what Sales must earn."),
  )
  expect summary(two_names + rest) == ["General|Al||One.", "General|Bo||Two.", Text(last)]
}

test "a title with a welcome under it doesn't swallow the entries" {
  source = each("# Handbook\nWelcome.\n\n{two_names}", "Handbook\nWelcome.\nAl: One.\nBo: Two.")
  expect summary(source) == ["General|Handbook||Welcome.", "General|Al||One.", "General|Bo||Two."]
}

// What mustn't be taken for a department.
expect summary("## Lead\nA buyer.\n## Product\nA thing.\n### Plan\nA price.")
  == ["General|Lead||A buyer.", "General|Product||A thing.", "General|Plan||A price."]

expect summary("{two_terms}### Cy\n\nNo stop\n---\n### Di\nFour.")[2..]
  == ["General|Cy||No stop", "General|Di||Four."]

test "among headings that are whole entries, no wording makes one a department" (wording: Prose) {
  source = "## Al - One\n{wording.text}\n## Bo - Two\nMore.\n## Cy - Three\nMore."
  expect summary(source) == [
    "General|Al||One {wording.text.replace("\n", " ")}",
    "General|Bo||Two More.",
    "General|Cy||Three More.",
  ]
}

// How a wiki sets out a term, and whether it leaves a blank line after the definition.
table Layout | before: Str | after: Str | end: Str {
  hashes     | "### "      | "\n"       | "\n"
  spaced     | "### "      | "\n\n"     | "\n\n"
  brackets   | "["         | "]\n"      | "\n"
  bare       | ""          | "\n"       | "\n\n"
  tight      | ""          | "\n"       | "\n"
  bold       | "**"        | ":**\n  "  | "\n\n"
}

data Topic { wording: Prose, begins_department: Bool }

test "a wiki in which most terms are plainly terms reads back as it was written" (
  layout: Layout,
  drawn: List<Topic>,
) {
  var topics = drawn
  while topics.count(it => it.wording.is_plain) * 2 <= topics.size {
    topics.push(Topic { wording: :sentence, begins_department: false })
  }

  var source = "", department = "General", expected = List<Text>()
  for i, topic in topics {
    if topic.begins_department {
      department = "Unit {i}"
      source.add("## {department}\n")
    }

    source.add("{layout.before}Term {i}{layout.after}{topic.wording.text}{layout.end}")
    expected.push("{department}|Term {i}||{topic.wording.text.replace("\n", " ")}")
  }

  expect summary(source) == expected
  expect skipped(source).is_empty()
}
