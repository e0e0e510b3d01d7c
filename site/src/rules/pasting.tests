import ./helpers { glossary_of, skipped, summary, unfolded_in }

test "a header names the columns, in any order" {
  source = "\u{feff}Team,Owner,Definition,Term,Acronym\r\nSales,Jo,\"Sells, a lot\",Account executive,AE; rep\r\n,Jo,A chat,Sync,"
  expect summary(source)
    == ["Sales|Account executive|AE + rep|Sells, a lot", "General|Sync||A chat"]
}

const acronyms = "ARR,What subscribers pay in a year.,Finance\nMRR,A twelfth of ARR.,Finance"

test "a header needn't have a column that's titled as the term" {
  expect summary("Acronym,Definition,Department\n{acronyms}")
    == ["Finance|ARR||What subscribers pay in a year.", "Finance|MRR||A twelfth of ARR."]
  expect summary("Business Term,Definition,Owner\n{acronyms}")
    == ["General|ARR||What subscribers pay in a year.", "General|MRR||A twelfth of ARR."]
}

test "what an acronym stands for is another name for it" {
  source =
    "Acronym\tStands for\tDefinition\nAE\tAccount executive\tThe seller who signs new customers."
  expect summary(source) == ["General|AE|Account executive|The seller who signs new customers."]
}

test "a column titled as the term is the term, and keeps its other names" {
  source =
    "Owner,Stands for,Acronym,Term,Meaning\nJo,Sales rep,SR,Rep,a\nJo,Sync,,Sync,b\nJo,-,,Cy,c"
  expect summary(source) == ["General|Rep|SR + Sales rep|a", "General|Sync||b", "General|Cy||c"]
}

test "an entry isn't taken for a header because it has a title's word in it" {
  expect summary("Spec: A name, description, and owner.\nAl: a, b, c")
    == ["General|Spec||A name, description, and owner.", "General|Al||a, b, c"]
  expect summary("Each has a term, definition, and owner.\nAl: a") == ["General|Al||a"]
  expect summary("Description\tA ticket's text\tProduct\nLead\tA likely buyer\tSales")
    == ["Product|Description||A ticket's text", "Sales|Lead||A likely buyer"]
  expect summary("Meaning\tA sense\nLead\tA likely buyer")
    == ["General|Meaning||A sense", "General|Lead||A likely buyer"]
}

test "a Markdown table is a table too" {
  expect summary("| Term | Meaning |\n|:--|---|\n| **Sync** | A chat |") == ["General|Sync||A chat"]
}

test "cells that were copied without a header are told apart by their length" {
  expect summary(each("Lead\tSales\tA likely buyer", "Lead\tA likely buyer\tSales"))
    == ["Sales|Lead||A likely buyer"]
  expect summary("Lead\tA likely buyer") == ["General|Lead||A likely buyer"]
}

test "quotation marks in a cell are kept, and don't swallow the next row" {
  expect summary("Term\tMeaning\nAl\tA \"big\" one\nBo\t\"Done\" means done\nCy\tc")
    == ["General|Al||A \"big\" one", "General|Bo||\"Done\" means done", "General|Cy||c"]
}

test "a row with too little or too much is reported" {
  source = "term,definition\nAl,\n\nBo,one, two\nCy,c"
  expect skipped(source) == [2, 4] and summary(source) == ["General|Cy||c"]
}

test "a document isn't taken for a table because it has commas or tabs" {
  expect summary("Al: a, b, c\nBo: d, e, f") == ["General|Al||a, b, c", "General|Bo||d, e, f"]
  expect summary("[Sales]\n\t\tAl: a\n\t\tBo: b") == ["Sales|Al||a", "Sales|Bo||b"]
  expect summary("[Sales]\nAl\t\ta\nBo\t\tb") == ["Sales|Al||a", "Sales|Bo||b"]
}

test "any text can be pasted" (source: Text) { _ = read(source) }

table Format | edge: Str | separator: Str | quote: Str {
  commas     | ""        | ","            | "\""
  semicolons | ""        | ";"            | ""
  cells      | ""        | "\t"           | ""
  markdown   | "|"       | " | "          | ""
}

fn Format.row(self, cells: [Text]) -> Text {
  "{@edge}{cells.map(cell => "{@quote}{cell}{@quote}").join(@separator)}{@edge}\n"
}

table TermTitle | text: Str {
  term          | "Term"
  acronym       | "Acronym"
  abbreviation  | "ABBREVIATION"
  shortened     | "Abbr."
  unknown       | "Business Term"
}

type DefinitionTitle = definition | meaning | description

// Each number says where a column is put in. One that's none is left out.
data Sheet {
  format: Format,
  term: TermTitle,
  definition: (DefinitionTitle, u8),
  department: u8?,
  untitled: u8?,
  has_stands_for: Bool,
  has_owner: Bool,
}

test "a table reads back as it was written, whatever its term's column is called" (sheet: Sheet) {
  var columns: List<(Text, Text)> = [(sheet.term.text, "AE")]
  if sheet.has_stands_for { columns.push(("Stands for", "Accounts, executive")) }
  if sheet.has_owner { columns.push(("Owner", "Jo")) }
  movable: List<(u8?, Text, Text)> = [
    (sheet.definition.1, sheet.definition.0.name, "A seller: signs, deals"),
    (sheet.department, "Team", "Sales"),
    (sheet.untitled, "", "Row"),
  ]
  for (place, title, cell) in movable {
    if place is some(at) { columns.insert(Int(at) % (columns.size + 1), (title, cell)) }
  }

  var source = sheet.format.row(columns.map(it => it.0)), expected = List<Text>()
  for n in 1..=each(0, 1, 3) {
    source.add(sheet.format.row(columns.map(it => "{it.1} {n}")))
    department = if sheet.department is none { "General" } else { "Sales {n}" }
    alias = if sheet.has_stands_for { "Accounts, executive {n}" } else { "" }
    expected.push("{department}|AE {n}|{alias}|A seller: signs, deals {n}")
  }

  expect summary(source) == expected
  expect skipped(source).is_empty()
}

test "a term doesn't keep a word processor's bullet, or the marks around it" {
  expect summary("● Lead: A buyer.\n1) Quota: Ten leads.\n*Deal* (\"DL\"): A sale.")
    == ["General|Lead||A buyer.", "General|Quota||Ten leads.", "General|Deal|DL|A sale."]
}

const list_marks: [Str] = [
  "", "- ", "-\t", "+ ", "– ", "> ", "•", "•\u{a0}", "◦ ", "● ", "▪ ", "·\t", "\u{f0b7}\t", "o\t",
  "1. ", "12) ", "(3) ", "1.2. ", "a. ", "b)\t",
]

const surrounds: [(Str, Str)] = [
  ("", ""), ("*", "*"), ("***", "***"), ("_", "_"), ("__", "__"), ("`", "`"), ("\"", "\""),
  ("“", "”"), ("[[", "]]"), ("[", "](https://example.com/a)"),
]

test "however a list marks its terms, they're spotted in each other's definitions" {
  mark = list_marks[each(0..list_marks.size)]
  (open, close) = surrounds[each(0..surrounds.size)]
  names: [Str] = ["Lead", ".NET", "C++", "401(k)", "#help"]
  lines = names.map(name => "{mark}{open}{name}{close} [Sales]: See {names.join(" or ")}")
  glossary = glossary_of(lines.join("\n"))
  expect glossary.departments() == [:general, :named("Sales")]
  expect glossary.articles.values().map(it => it.entry.term) == names.map(name => Text(name))
  for _, article in glossary.articles {
    expect article.definition.parts.count(part => part.meanings.size == 1) == names.size
  }
}

test "a term that two departments share is each one's own" {
  expect summary("Lead (Sales, Marketing): A buyer.")
    == ["Sales|Lead||A buyer.", "Marketing|Lead||A buyer."]
}

type Unit = sales | marketing | legal | kitchen

test "each department that's listed for a term has it, and no other does" (listed: Set<Unit>) {
  if listed.is_empty() { return }
  names = listed.keys().map(it => it.name)
  list = names.join(each(", ", "; ", "/", " / "))
  source = each(
    "Lead (LD) ({list}): A buyer.\nPass [kitchen]: A shelf.",
    "Lead (LD) [{list}]: A buyer.\nPass [kitchen]: A shelf.",
    "Term\tTeam\tMeaning\nLead (LD)\t{list}\tA buyer.\nPass\tkitchen\tA shelf.",
  )
  expect summary(source) == names.map(it => "{it}|Lead|LD|A buyer.") + ["kitchen|Pass||A shelf."]
}

expect summary("Al [Sales, EMEA]: a\nBo (A/B) [QA/QC]: b")
  == ["Sales, EMEA|Al||a", "QA/QC|Bo|A/B|b"]

test "a table's other names come from all their columns, and a dash isn't one" {
  source = "Term,Acronym,Alias,Team,Definition\nAccount executive,AE,rep,Sales,a\nSync,-,N/A,—,b"
  expect summary(source) == ["Sales|Account executive|AE + rep|a", "General|Sync||b"]
}

table Filler | text: Str {
  blank      | ""
  hyphen     | "-"
  dash       | "—"
  query      | "?"
  na         | "N/A"
  word       | "none"
}

// A cell that's none is filled in.
test "a row has just the names and the department that are filled in" (cells: [Filler?; 5]) {
  filled: [Str] = ["AE", "Acct exec", "rep", "Account executive", "Sales"]
  row = List.filled_by(5, at => cells[at]?.text else filled[at]).join(",")
  [entry] = read("Term,Acronym,Abbreviation,Alias,Stands for,Team,Meaning\nSeller,{row},a").entries
    else panic("it has one row")
  expect entry.aliases == [0, 1, 2, 3].filter(at => cells[at] is none).map(at => Text(filled[at]))
  expect entry.department.label() == if cells[4] is none { "Sales" } else { "General" }
}

expect read("Term,Definition\n[[]],a").entries.all(it => not it.term.is_blank())

const wiki_page = """
  # Glossary
  ## Sales
  | Term | Definition |
  |-|-|
  | Lead | A likely buyer. |
  | Demo | Showing a lead the product. |
  ## Engineering
  | Term | Definition |
  |-|-|
  | Lead | The engineer who guides a team. |
  """

const wiki_cells = """
  Sales
  Term\tDefinition
  Lead\tA likely buyer.
  Demo\tShowing a lead the product.
  Engineering
  Term\tDefinition
  Lead\tThe engineer who guides a team.
  """

const titled_csv = """
  Acme glossary
  Term,Definition,Department
  Lead,A likely buyer.,Sales
  Demo,Showing a lead the product.,Sales
  Lead,The engineer who guides a team.,Engineering
  """

test "tables may stand under a title or headings" {
  source = each(wiki_page, wiki_cells, titled_csv)
  expect summary(source) == [
    "Sales|Lead||A likely buyer.",
    "Sales|Demo||Showing a lead the product.",
    "Engineering|Lead||The engineer who guides a team.",
  ]
  expect skipped(source).is_empty()
  expect unfolded_in(source, "sales.demo") == "Showing a lead (A likely buyer) the product."
}

table Title | text: Str {
  absent    | ""
  marked    | "# Glossary\n"
  plain     | "Acme glossary\n"
  welcoming | "# Our glossary\nRead it, and ask.\n\n"
}

// How a page begins a department.
table Heading | before: Str | after: Str {
  marked      | "## "       | "\n"
  spaced      | "\n## "     | "\n\n"
  introduced  | "\n## "     | "\nIf in doubt, ask us.\n\n"
  bracketed   | "["         | "]\n"
  plain       | ""          | "\n"
  bold        | "\n**"      | ":**\n\n"
}

// Each row may name a department of its own, if the table has a column for that.
data Section {
  heading: Heading,
  format: Format,
  term: TermTitle,
  is_reversed: Bool,
  has_team: Bool,
  rows: [Bool; 2],
  has_entry_below: Bool,
}

fn Section.row(self, term: Text, definition: Text, team: Text) -> Text {
  var cells: List<Text> = [term, definition]
  if @has_team { cells.push(team) }
  @format.row(if @is_reversed { cells.reversed() } else { cells })
}

test "a page of tables reads back as it was written" (title: Title, sections: [Section; 3]) {
  var source = Text(title.text), expected = List<Text>()
  for i, name in ["Sales", "Kitchen", "Legal"] {
    section = sections[i]
    source.add("{section.heading.before}{name}{section.heading.after}")
    source.add(section.row(section.term.text, "Meaning", "Team"))
    if section.format == :markdown { source.add("|-|-|\n") }

    // A plain "Kitchen" under "## Sales" is a section of Sales.
    is_under_sales = section.heading is :plain | :bold and sections[0].heading.before.has('#')
    home: Str = if name == "Kitchen" and is_under_sales { "Sales" } else { name }
    for n, is_general in section.rows {
      source.add(section.row("Al {n}", "One, or two.", if is_general { "General" } else { "" }))
      department = if is_general and section.has_team { "General" } else { home }
      expected.push("{department}|Al {n}||One, or two.")
    }

    if section.has_entry_below {
      source.add("\nBo: Three, or four; or five.\n")
      expected.push("{home}|Bo||Three, or four; or five.")
    }
  }

  expect summary(source) == expected
}

test "a row's number or category isn't its term" {
  header = each("ID,Acronym,Definition", "Category,Acronym,Stands for")
  source = "{header}\n1,ARR,Annual recurring revenue\n2,MRR,A twelfth of ARR"
  expect summary(source)
    == ["General|ARR||Annual recurring revenue", "General|MRR||A twelfth of ARR"]
  expect unfolded_in(source, "general.mrr") == "A twelfth of ARR (Annual recurring revenue)"
}

test "what an acronym stands for is its definition, if it has no other" {
  expect summary("Acronym,Stands for\nAE,Account executive\nPR,Pull request")
    == ["General|AE||Account executive", "General|PR||Pull request"]
}

table Labeling | title: Str {
  id           | "ID"
  hash         | "#"
  short        | "No."
  number       | "NUMBER"
  category     | "Category"
}

test "columns that only label the rows change nothing, unless no other is left" (
  format: Format,
  term: TermTitle?,
  labels: [(Labeling, u8); 2],
) {
  var columns: List<(Text, Text)> = [(each("Definition", "Stands for"), "Accounts, executive")]
  if term is some(title) { columns.insert(0, (title.text, "AE")) }
  for (label, at) in labels {
    columns.insert(Int(at) % (columns.size + 1), (label.title, "7"))
  }

  rows = format.row(columns.map(it => it.0)) + format.row(columns.map(it => it.1))
  expect summary("{each("", "# Glossary\n")}{rows}")
    == ["General|{if term is none { "7" } else { "AE" }}||Accounts, executive"]
}

const full_names = """
  [General]
  Depreciation: The loss of an asset's value over time.
  RACI (Responsible, Accountable, Consulted, Informed): A chart of who does what.
  [Finance]
  EBITDA (Earnings before interest, taxes, depreciation, and amortization): A measure of profit.
  """

test "a piece of an abbreviation's full name doesn't take its definition" {
  expect unfolded_in("{full_names}\nMemo: Depreciation rose. Keep me informed.", "finance.memo")
    == "Depreciation (The loss of an asset's value over time) rose. Keep me informed."

  in_full = "Earnings before interest, taxes, depreciation, and amortization"
  expect unfolded_in("{full_names}\nMemo: {in_full} rose.", "finance.memo")
    == "{in_full} (A measure of profit) rose."
}

test "a full name keeps its commas, but not the departments or abbreviations after it" {
  source = """
    SG&A (Sales, General and Administrative): Our overhead.
    ARR (Annual recurring revenue, Finance): Yearly income.
    PR (Pull request, MR): A change to the code.
    Production (prod, live): What customers use.
    GTM (Sales, Marketing): How we reach buyers.
    """
  expect summary(source) == [
    "General|SG&A|Sales, General and Administrative|Our overhead.",
    "Finance|ARR|Annual recurring revenue|Yearly income.",
    "General|PR|Pull request + MR|A change to the code.",
    "General|Production|prod + live|What customers use.",
    "Sales|GTM||How we reach buyers.",
    "Marketing|GTM||How we reach buyers.",
  ]
}

table Headword | written: Str | term: Str  | is_short: Bool {
  capitals     | "EBITDAR"    | "EBITDAR"  | true
  signed       | "SG&A"       | "SG&A"     | true
  mixed        | "*OpEx*"     | "OpEx"     | true
  word         | "Overhead"   | "Overhead" | false
  code         | "P0"         | "P0"       | false
  phrase       | "Net ARR"    | "Net ARR"  | false
}

// What may stand between the commas in a term's brackets.
table Piece   | text: Str       | is_words: Bool | homes: [Str] {
  word        | "taxes"         | true           | []
  capital     | "Informed"      | true           | []
  words       | "and the EU"    | true           | []
  short       | "MR"            | false          | []
  long        | "EBITDA"        | false          | []
  department  | "Sales"         | false          | ["Sales"]
  departments | "Legal/Finance" | false          | ["Legal", "Finance"]
}

type Pieces = List<Piece> where it.size <= 3

test "brackets read back as they were written, so no piece of a full name is a name" (
  headword: Headword,
  start: Pieces,
  last_words: Piece,
  rest: Pieces,
) {
  name = start + [if last_words.is_words { last_words } else { :word }]
  after = rest.filter(it => not it.is_words)
  comma: Str = each(", ", ",", "; ")
  written = "{headword.written} ({(name + after).map(it => it.text).join(comma)})"

  listed = if headword.is_short { after } else { name + after }
  var aliases = listed.filter(it => it.homes.is_empty()).map(it => Text(it.text))
  if headword.is_short { aliases.insert(0, name.map(it => it.text).join(comma)) }
  homes = Set.of(listed.flat_map(it => it.homes)).keys()
  entry = "{headword.term}|{aliases.join(" + ")}|a"
  expect summary(each("{written}: a", "{written}\na", "Term\tMeaning\n{written}\ta"))
    == (if homes.is_empty() { ["General"] } else { homes }).map(it => "{it}|{entry}")
}

expect summary("RACI (RESPONSIBLE, ACCOUNTABLE, INFORMED, RASCI): a")
  == ["General|RACI|RESPONSIBLE, ACCOUNTABLE, INFORMED + RASCI|a"]

expect summary("PR (pull request,) (patch) (Kitchen): a\nPass [Kitchen]: b")
  == ["Kitchen|PR|pull request + patch|a", "Kitchen|Pass||b"]
