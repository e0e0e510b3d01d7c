import ./helpers { summary_of }

fn summary(source: Str) -> List<Text> { read(source).entries.map(summary_of) }

test "an entry may have any of the usual separators, a bullet or bold" {
  line = each(
    "1:1: A chat - weekly: always.",
    "1:1 - A chat - weekly: always.",
    "1:1—A chat - weekly: always.",
    "1:1 = A chat - weekly: always.",
    "1:1:\tA chat - weekly: always.\r\n",
    "  - **1:1:** A chat - weekly: always.",
  )
  expect summary(line) == ["General|1:1||A chat - weekly: always."]
}

test "a heading gives its department to the entries below it" {
  heading = each("## Sales", "[Sales]", "Sales:", "Sales", "Sales terms", "# Sales glossary")
  expect summary("Al: a\n{heading}\nBo: b\n\nC\nCy: c\n# Company-wide\nDi: d")
    == ["General|Al||a", "Sales|Bo||b", "Sales|Cy||c", "General|Di||d"]
}

expect summary("# The Acme Glossary\nAl: a") == ["General|Al||a"]
expect summary("Al [Sales]: a\nBo [SALES]: b") == ["Sales|Al||a", "Sales|Bo||b"]

expect summary("1. [Sales] Al: a [b]\n2.\tHR (Human resources): c")
  == ["Sales|Al||a [b]", "General|HR|Human resources|c"]

test "a heading that has only sentences under it is a term" {
  source =
    "# Glossary\nHello.\n## Sales\n### Lead\n\nA buyer.\n## Kitchen\nOur words.\nPass: A shelf."
  expect summary(source) == ["Sales|Lead||A buyer.", "Kitchen|Pass||A shelf."]
  expect read(source).skipped.map(it => it.line) == [2, 8]
}

test "a colon in a definition doesn't turn its heading into a department" {
  source = """
    ## Sales
    ### Lead
    A likely buyer.
    ### Quota
    A target: what a seller must bring in.
    ### Demo
    Showing a lead the product.
    """
  expect summary(source) == [
    "Sales|Lead||A likely buyer.",
    "Sales|Quota||A target: what a seller must bring in.",
    "Sales|Demo||Showing a lead the product.",
  ]
}

test "a dash in a definition doesn't turn the name above it into a department" {
  source = """
    Churn
    Customers who leave.

    Retention
    Customers who stay - the opposite of churn.

    Runway
    Months of cash left.
    """
  expect summary(source) == [
    "General|Churn||Customers who leave.",
    "General|Retention||Customers who stay - the opposite of churn.",
    "General|Runway||Months of cash left.",
  ]
}

test "parentheses hold abbreviations, or a department that's usual or named elsewhere" {
  source = """
    Annual recurring revenue (ARR, run rate) [Finance]: a
    Pipeline (Sales): b
    Human resources (HR): c
    Batch (Kitchen): d
    401(k) [Kitchen]: e
    """
  expect summary(source) == [
    "Finance|Annual recurring revenue|ARR,run rate|a",
    "Sales|Pipeline||b",
    "General|Human resources|HR|c",
    "Kitchen|Batch||d",
    "Kitchen|401(k)||e",
  ]
}

test "a definition may be wrapped, or be on the line below its term" {
  expect summary("Al: one\ntwo\n  Three\nAnd four.\n\nBo\nFive.\nCy:\n  Six")
    == ["General|Al||one two Three And four.", "General|Bo||Five.", "General|Cy||Six"]
}

test "a line that isn't understood is reported, and doesn't become a department" {
  source = "Welcome to the team.\n\nAl: a\nBacklog:\nCy: c\n\nThe end"
  expect summary(source) == ["General|Al||a", "General|Cy||c"]
  expect read(source).skipped.map(it => it.line) == [1, 4, 7]
}

table Scrap | text: Str {
  word      | "Al"
  lower     | "bo"
  colon     | ": "
  dash      | " - "
  newline   | "\n"
  space     | " "
  hash      | "#"
  round     | " (x)"
  square    | " [y]"
  stop      | "."
  bold      | "**"
}

test "whatever is pasted, each entry has a term and a definition" (scraps: List<Scrap>) {
  for found in read(scraps.map(scrap => scrap.text).join("")).entries {
    expect not found.term.is_blank() and not found.definition.is_blank()
  }
}
