// How tables are read, be they Markdown, cells or CSV.
import ../helpers { skipped, summary, unfolded_in }
import ../pasting { read }

table Format | edge: Str | separator: Str | quote: Str {
  commas     | ""        | ","            | "\""
  semicolons | ""        | ";"            | ""
  cells      | ""        | "\t"           | ""
  markdown   | "|"       | " | "          | ""
}

fn Format.row(self, cells: [Text]) -> Text {
  "{@edge}{cells.map(cell => "{@quote}{cell}{@quote}").join(@separator)}{@edge}\n"
}

table TermTitle | text: Str {
  term          | "Term"
  acronym       | "Acronym"
  abbreviation  | "ABBREVIATION"
  shortened     | "Abbr."
  unknown       | "Business Term"
}

// Which column is which.

test "a header names the columns, in any order" {
  source = "\u{feff}Team,Owner,Definition,Term,Acronym\r\nSales,Jo,\"Sells, a lot\",Account executive,AE; rep\r\n,Jo,A chat,Sync,"
  expect summary(source)
    == ["Sales|Account executive|AE + rep|Sells, a lot", "General|Sync||A chat"]
}

const acronyms = "ARR,What subscribers pay in a year.,Finance\nMRR,A twelfth of ARR.,Finance"

test "a header needn't have a column that's titled as the term" {
  expect summary("Acronym,Definition,Department\n{acronyms}")
    == ["Finance|ARR||What subscribers pay in a year.", "Finance|MRR||A twelfth of ARR."]
  expect summary("Business Term,Definition,Owner\n{acronyms}")
    == ["General|ARR||What subscribers pay in a year.", "General|MRR||A twelfth of ARR."]
}

test "a column titled as the term is the term, and keeps its other names" {
  source =
    "Owner,Stands for,Acronym,Term,Meaning\nJo,Sales rep,SR,Rep,a\nJo,Sync,,Sync,b\nJo,-,,Cy,c"
  expect summary(source) == ["General|Rep|SR + Sales rep|a", "General|Sync||b", "General|Cy||c"]
}

test "what an acronym stands for is another name for it" {
  source =
    "Acronym\tStands for\tDefinition\nAE\tAccount executive\tThe seller who signs new customers."
  expect summary(source) == ["General|AE|Account executive|The seller who signs new customers."]
}

test "what an acronym stands for is its definition, if it has no other" {
  expect summary("Acronym,Stands for\nAE,Account executive\nPR,Pull request")
    == ["General|AE||Account executive", "General|PR||Pull request"]
}

test "cells that were copied without a header are told apart by their length" {
  expect summary(each("Lead\tSales\tA likely buyer", "Lead\tA likely buyer\tSales"))
    == ["Sales|Lead||A likely buyer"]
  expect summary("Lead\tA likely buyer") == ["General|Lead||A likely buyer"]
}

type DefinitionTitle = definition | meaning | description

// Each number says where a column is put in. One that's none is left out.
data Sheet {
  format: Format,
  term: TermTitle,
  definition: (DefinitionTitle, u8),
  department: u8?,
  untitled: u8?,
  has_stands_for: Bool,
  has_owner: Bool,
}

test "a table reads back as it was written, whatever its term's column is called" (sheet: Sheet) {
  var columns: List<(Text, Text)> = [(sheet.term.text, "AE")]
  if sheet.has_stands_for { columns.push(("Stands for", "Accounts, executive")) }
  if sheet.has_owner { columns.push(("Owner", "Jo")) }
  movable: List<(u8?, Text, Text)> = [
    (sheet.definition.1, sheet.definition.0.name, "A seller: signs, deals"),
    (sheet.department, "Team", "Sales"),
    (sheet.untitled, "", "Row"),
  ]
  for (place, title, cell) in movable {
    if place is some(at) { columns.insert(Int(at) % (columns.size + 1), (title, cell)) }
  }

  var source = sheet.format.row(columns.map(it => it.0)), expected = List<Text>()
  for n in 1..=each(0, 1, 3) {
    source.add(sheet.format.row(columns.map(it => "{it.1} {n}")))
    department = if sheet.department is none { "General" } else { "Sales {n}" }
    alias = if sheet.has_stands_for { "Accounts, executive {n}" } else { "" }
    expected.push("{department}|AE {n}|{alias}|A seller: signs, deals {n}")
  }

  expect summary(source) == expected
  expect skipped(source).is_empty()
}

test "a row's number or category isn't its term" {
  header = each("ID,Acronym,Definition", "Category,Acronym,Stands for")
  source = "{header}\n1,ARR,Annual recurring revenue\n2,MRR,A twelfth of ARR"
  expect summary(source)
    == ["General|ARR||Annual recurring revenue", "General|MRR||A twelfth of ARR"]
  expect unfolded_in(source, "general.mrr") == "A twelfth of ARR (Annual recurring revenue)"
}

table Labeling | title: Str {
  id           | "ID"
  hash         | "#"
  short        | "No."
  number       | "NUMBER"
  category     | "Category"
}

test "columns that only label the rows change nothing, unless no other is left" (
  format: Format,
  term: TermTitle?,
  labels: [(Labeling, u8); 2],
) {
  var columns: List<(Text, Text)> = [(each("Definition", "Stands for"), "Accounts, executive")]
  if term is some(title) { columns.insert(0, (title.text, "AE")) }
  for (label, at) in labels {
    columns.insert(Int(at) % (columns.size + 1), (label.title, "7"))
  }

  rows = format.row(columns.map(it => it.0)) + format.row(columns.map(it => it.1))
  expect summary("{each("", "# Glossary\n")}{rows}")
    == ["General|{if term is none { "7" } else { "AE" }}||Accounts, executive"]
}

// Rows and their cells.

test "a Markdown table is a table too" {
  expect summary("| Term | Meaning |\n|:--|---|\n| **Sync** | A chat |") == ["General|Sync||A chat"]
}

test "quotation marks in a cell are kept, and don't swallow the next row" {
  expect summary("Term\tMeaning\nAl\tA \"big\" one\nBo\t\"Done\" means done\nCy\tc")
    == ["General|Al||A \"big\" one", "General|Bo||\"Done\" means done", "General|Cy||c"]
}

test "a cell keeps its line breaks, whatever they begin" {
  cell = "One.\n\n## Legal\nTerm,Meaning"
  source = "## Sales\nTerm,Meaning\nAl,\"{cell}\"\nBo\nCy\nDi,A 5\" pipe"
  expect summary(source) == ["Sales|Al||{cell}", "Sales|Di||A 5\" pipe"]
  expect skipped(source) == [7, 8]
}

expect summary("Term,Meaning\rAl,a\rBo,b") == ["General|Al||a", "General|Bo||b"]
expect summary("| Term | Meaning |\n| Al | \"Big\" one |") == ["General|Al||\"Big\" one"]

test "an empty department cell is general, and a slash lists departments but an ampersand doesn't" {
  source = """
    Term,Department,Definition
    Lead,Sales,A buyer.
    Pipeline,,Open deals.
    Demo,Sales/Marketing,A showing.
    Funnel,Sales & Marketing,The steps to a sale.
    """
  expect summary(source) == [
    "Sales|Lead||A buyer.",
    "General|Pipeline||Open deals.",
    "Sales|Demo||A showing.",
    "Marketing|Demo||A showing.",
    "Sales & Marketing|Funnel||The steps to a sale.",
  ]
  expect skipped(source).is_empty()
}

test "a table's other names come from all their columns, and a dash isn't one" {
  source = "Term,Acronym,Alias,Team,Definition\nAccount executive,AE,rep,Sales,a\nSync,-,N/A,—,b"
  expect summary(source) == ["Sales|Account executive|AE + rep|a", "General|Sync||b"]
}

table Filler | text: Str {
  blank      | ""
  hyphen     | "-"
  dash       | "—"
  query      | "?"
  na         | "N/A"
  word       | "none"
}

// A cell that's none is filled in.
test "a row has just the names and the department that are filled in" (cells: [Filler?; 5]) {
  filled: [Str] = ["AE", "Acct exec", "rep", "Account executive", "Sales"]
  row = List.filled_by(5, at => cells[at]?.text else filled[at]).join(",")
  [entry] = read("Term,Acronym,Abbreviation,Alias,Stands for,Team,Meaning\nSeller,{row},a").entries
    else panic("it has one row")
  expect entry.aliases == [0, 1, 2, 3].filter(at => cells[at] is none).map(at => Text(filled[at]))
  expect entry.department.label() == if cells[4] is none { "Sales" } else { "General" }
}

expect read("Term,Definition\n[[]],a").entries.all(it => not it.term.is_blank())

test "a row with too little or too much is reported" {
  source = "term,definition\nAl,\n\nBo,one, two\nCy,c"
  expect skipped(source) == [2, 4] and summary(source) == ["General|Cy||c"]
}

test "a row without its definition is reported, and doesn't become a department" {
  source = each(
    "Term\tMeaning\nAl\ta\n\nBo\t\nCy\tc",
    "|Term|Meaning|\n|-|-|\n|Al|a|\n|Bo||\n\n|Term|Meaning|\n|Cy|c|",
  )
  expect summary(source) == ["General|Al||a", "General|Cy||c"] and skipped(source) == [4]
}

test "a row may look like a heading, an entry or a header" {
  term = each("#help", "# of seats", "Stage 1: Discovery", "Desc")
  expect summary("# Glossary\nTerm,Meaning\nAl,a\n{term},Description\nBo,b")
    == ["General|Al||a", "General|{term}||Description", "General|Bo||b"]
}

// What isn't a table.

test "an entry isn't taken for a header because it has a title's word in it" {
  expect summary("Spec: A name, description, and owner.\nAl: a, b, c")
    == ["General|Spec||A name, description, and owner.", "General|Al||a, b, c"]
  expect summary("Each has a term, definition, and owner.\nAl: a") == ["General|Al||a"]
  expect summary("Description\tA ticket's text\tProduct\nLead\tA likely buyer\tSales")
    == ["Product|Description||A ticket's text", "Sales|Lead||A likely buyer"]
  expect summary("Meaning\tA sense\nLead\tA likely buyer")
    == ["General|Meaning||A sense", "General|Lead||A likely buyer"]
}

test "a line in the midst of a document isn't a header because it has a title's word" {
  expect summary("Al: a\nSpec: Has a\nname, description, and owner.\nBo: An ID, Name, Meaning") == [
    "General|Al||a",
    "General|Spec||Has a name, description, and owner.",
    "General|Bo||An ID, Name, Meaning",
  ]
  expect summary("[Sales]\nMeaning\tA sense\nDesc\tDescription\nAl\tA likely buyer")
    == ["Sales|Meaning||A sense", "Sales|Desc||Description", "Sales|Al||A likely buyer"]
}

test "a document isn't taken for a table because it has commas or tabs" {
  expect summary("Al: a, b, c\nBo: d, e, f") == ["General|Al||a, b, c", "General|Bo||d, e, f"]
  expect summary("[Sales]\n\t\tAl: a\n\t\tBo: b") == ["Sales|Al||a", "Sales|Bo||b"]
  expect summary("[Sales]\nAl\t\ta\nBo\t\tb") == ["Sales|Al||a", "Sales|Bo||b"]
}

test "the text after a table isn't more rows, though it has commas" {
  source = "Term,Meaning\nAl,a\nBo: b, c\n\nQuota: 1,000 calls\n\nIf in doubt, ask."
  expect summary(source) == ["General|Al||a", "General|Bo||b, c", "General|Quota||1,000 calls"]
  expect skipped(source) == [7]
}

test "a Markdown table of something else is reported, unless it's in a term's text" {
  plans = "| Plan | Price |\n|-|-|\n| Pro | 5 |"
  source = "|Term|Meaning|\n|Al|a|\n\n{plans}"
  expect summary(source) == ["General|Al||a"] and skipped(source) == [4, 6]
  expect summary("### Tier\nA plan.\n{plans}")
    == ["General|Tier||A plan. | Plan | Price | | Pro | 5 |"]
}

// Tables among the other lines of a page.

const wiki_page = """
  # Glossary
  ## Sales
  | Term | Definition |
  |-|-|
  | Lead | A likely buyer. |
  | Demo | Showing a lead the product. |
  ## Engineering
  | Term | Definition |
  |-|-|
  | Lead | The engineer who guides a team. |
  """

const wiki_cells = """
  Sales
  Term\tDefinition
  Lead\tA likely buyer.
  Demo\tShowing a lead the product.
  Engineering
  Term\tDefinition
  Lead\tThe engineer who guides a team.
  """

const titled_csv = """
  Acme glossary
  Term,Definition,Department
  Lead,A likely buyer.,Sales
  Demo,Showing a lead the product.,Sales
  Lead,The engineer who guides a team.,Engineering
  """

test "tables may stand under a title or headings" {
  source = each(wiki_page, wiki_cells, titled_csv)
  expect summary(source) == [
    "Sales|Lead||A likely buyer.",
    "Sales|Demo||Showing a lead the product.",
    "Engineering|Lead||The engineer who guides a team.",
  ]
  expect skipped(source).is_empty()
  expect unfolded_in(source, "sales.demo") == "Showing a lead (A likely buyer) the product."
}

test "a header holds across blank lines and headings, and may be repeated" {
  source = "Jargon,Meaning\nAl,a\n\nBo,b\nJargon,Meaning\n## Sales, EMEA\nCy,c\nLegal\nDi,d"
  expect summary(source) == ["General|Al||a", "General|Bo||b", "Sales, EMEA|Cy||c", "Legal|Di||d"]
  expect skipped(source).is_empty()
}

test "tables with nothing between them each go by their own header" {
  expect summary("Term,Meaning\nAl,a\nDefinition,Acronym\nb,BO\n|Word|Meaning|\n|Cy|c|")
    == ["General|Al||a", "General|BO||b", "General|Cy||c"]
}

test "a table is read among headings that are terms" {
  expect summary("## Al\nOne.\n## Bo\nTwo.\n## Sales\n|Term|Meaning|\n|Cy|c|")
    == ["General|Al||One.", "General|Bo||Two.", "Sales|Cy||c"]
}

table Title | text: Str {
  absent    | ""
  marked    | "# Glossary\n"
  plain     | "Acme glossary\n"
  welcoming | "# Our glossary\nRead it, and ask.\n\n"
}

// How a page begins a department.
table Heading | before: Str | after: Str {
  marked      | "## "       | "\n"
  spaced      | "\n## "     | "\n\n"
  introduced  | "\n## "     | "\nIf in doubt, ask us.\n\n"
  bracketed   | "["         | "]\n"
  plain       | ""          | "\n"
  bold        | "\n**"      | ":**\n\n"
}

// Each row may name a department of its own, if the table has a column for that.
data Section {
  heading: Heading,
  format: Format,
  term: TermTitle,
  is_reversed: Bool,
  has_team: Bool,
  rows: [Bool; 2],
  has_entry_below: Bool,
}

fn Section.row(self, term: Text, definition: Text, team: Text) -> Text {
  var cells: List<Text> = [term, definition]
  if @has_team { cells.push(team) }
  @format.row(if @is_reversed { cells.reversed() } else { cells })
}

test "a page of tables reads back as it was written" (title: Title, sections: [Section; 3]) {
  var source = Text(title.text), expected = List<Text>()
  for i, name in ["Sales", "Kitchen", "Legal"] {
    section = sections[i]
    source.add("{section.heading.before}{name}{section.heading.after}")
    source.add(section.row(section.term.text, "Meaning", "Team"))
    if section.format == :markdown { source.add("|-|-|\n") }

    // A plain "Kitchen" under "## Sales" is a section of Sales.
    is_under_sales = section.heading is :plain | :bold and sections[0].heading.before.has('#')
    home: Str = if name == "Kitchen" and is_under_sales { "Sales" } else { name }
    for n, is_general in section.rows {
      source.add(section.row("Al {n}", "One, or two.", if is_general { "General" } else { "" }))
      department = if is_general and section.has_team { "General" } else { home }
      expected.push("{department}|Al {n}||One, or two.")
    }

    if section.has_entry_below {
      source.add("\nBo: Three, or four; or five.\n")
      expected.push("{home}|Bo||Three, or four; or five.")
    }
  }

  expect summary(source) == expected
}
