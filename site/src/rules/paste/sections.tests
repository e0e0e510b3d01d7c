// Which department an entry is in.
import ../helpers { glossary_of, summary, unfolded_in }

// Headings.

test "a heading gives its department to the entries below it" {
  heading = each("## Sales", "[Sales]", "Sales:", "Sales", "Sales terms", "# Sales glossary")
  expect summary("Al: a\n{heading}\nBo: b\n\nC\nCy: c\n# Company-wide\nDi: d")
    == ["General|Al||a", "Sales|Bo||b", "Sales|Cy||c", "General|Di||d"]
}

test "a department's heading may have a dash or a colon in it" {
  expect summary("## Legal\nDeal: a\n## Sales - EMEA\nLead: b\n## Department: Finance\nClose: c")
    == ["Legal|Deal||a", "Sales - EMEA|Lead||b", "Finance|Close||c"]
}

// How a wiki begins a department, and what that adds to the department's name.
table Opening | before: Str | suffix: Str | after: Str {
  plain       | "## "       | ""          | "\n"
  region      | "## "       | " - EMEA"   | "\n"
  labeled     | "## Team: " | ""          | "\n\n"
  bracketed   | "["         | ": EMEA"    | "]\n"
  underlined  | ""          | ""          | "\n-----\n"
}

test "however departments are headed, each entry is in the one above it" (
  openings: [Opening; 3],
  has_headed_terms: Bool,
) {
  entry: Str = if has_headed_terms { "### Lead\nA person.\n\n" } else { "Lead: A person.\n\n" }
  var source = "", expected = List<Text>()
  for i, name in ["Sales", "Kitchen", "Legal"] {
    source.add("{openings[i].before}{name}{openings[i].suffix}{openings[i].after}{entry}")
    expected.push("{name}{openings[i].suffix}|Lead||A person.")
  }

  expect summary(source) == expected
}

// Titles and letters.

expect summary("# The Acme Glossary\nAl: a") == ["General|Al||a"]

test "a page's title isn't a department, however it's written" {
  title = each("# Acme handbook", "# Acme: words we use", "Acme handbook\n=====")
  expect summary("{title}\nAl: a\n## Sales\nBo: b") == ["General|Al||a", "Sales|Bo||b"]
}

expect summary("# Sales\nAl: a") == ["Sales|Al||a"]
expect summary("# Kitchen\nAl: a\n# Bar\nBo: b") == ["Kitchen|Al||a", "Bar|Bo||b"]

test "a range of letters isn't a department" {
  expect summary("## A-C\nAl: a\n## D-M\nDi: d") == ["General|Al||a", "General|Di||d"]
}

test "a range of letters is read as a single letter is, wherever it stands" {
  range = each("D-M", "D–M", "D - M", "D—M", "D to M", "É-Z")
  page = each(
    "?\nAl: a",
    "Al: a\n\n**?**\nBo: b",
    "Al: a\n?\nBo: b",
    "## Kitchen\n### ?\nAl: a",
    "## Sales\nAl: a\n## ?\n### Bo\nTwo.",
    "[Kitchen]\n[?]\nTerm,Meaning\nAl,a\n?:\nTerm,Meaning\nBo,b",
  )
  expect summary(page.replace("?", range)) == summary(page.replace("?", "D"))
}

// Sections within a department.

test "a section's entries stay in their department" {
  source = """
    ## Sales
    Lead: A likely buyer.
    ### Roles
    Seller: Turns a lead into a customer.
    ## Legal
    ### Roles
    Counsel: Checks contracts.
    ## General
    Lead: The head of a team.
    """
  expect glossary_of(source).departments() == [:general, :named("Sales"), :named("Legal")]
  expect unfolded_in(source, "sales.seller") == "Turns a lead (A likely buyer) into a customer."
}

test "a plain name is deeper than any # heading, and brackets always begin a department" {
  (outer, inner, department) = each(
    ("## Sales", "**Roles**", "Sales"),
    ("[Sales]", "### Roles", "Sales"),
    ("Sales", "### Roles", "Sales"),
    ("[Sales]", "## Roles", "Roles"),
    ("## Sales", "[Roles]", "Roles"),
    ("Sales", "Roles", "Roles"),
    ("## Common terms", "### Roles", "General"),
    ("# Company terms", "## Roles", "Roles"),
    ("# Acme handbook", "## Roles", "Roles"),
  )
  expect summary("{outer}\nAl: a\n\n{inner}\nBo: b")[1] == "{department}|Bo||b"
}

table Label | text: Str          | department: Str | is_usual: Bool {
  sales     | "Sales"            | "Sales"         | true
  legal     | "Legal terms"      | "Legal"         | true
  general   | "General"          | "General"       | true
  everyone  | "Company-wide"     | "General"       | true
  roles     | "Roles"            | "Roles"         | false
  kitchen   | "Kitchen"          | "Kitchen"       | false
  glossary  | "Glossary"         | "General"       | false
  company   | "Company glossary" | "General"       | false
}

// Each heading has from one to four # marks, and an entry under it.
type Depth = Int where 1 <= it <= 4

test "an entry is in the innermost usual department round it, or else its heading's" (
  headings: [(Depth, Label); 6],
) {
  var source = "First: f\n", expected: List<Text> = ["General|First||f"]
  for i, (depth, label) in headings {
    around = List.filled_by(i + 1, at => at).filter(at => {
      headings[at].1.is_usual and headings[at + 1..=i].all(later => later.0 > headings[at].0)
    })

    source.add("{"#".repeat(depth)} {label.text}\nAl: a\n")
    expected.push("{headings[around.last() else i].1.department}|Al||a")
  }

  expect summary(source) == expected
}
