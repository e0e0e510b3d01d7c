// What the brackets after a term hold.
import ../helpers { summary, unfolded_in }

// Departments.

expect summary("Al [Sales]: a\nBo [SALES]: b") == ["Sales|Al||a", "Sales|Bo||b"]

expect summary("1. [Sales] Al: a [b]\n2.\tHR (Human resources): c")
  == ["Sales|Al||a [b]", "General|HR|Human resources|c"]

test "parentheses hold abbreviations, or a department that's usual or named elsewhere" {
  source = """
    Annual recurring revenue (ARR, run rate) [Finance]: a
    Pipeline (Sales): b
    Human resources (HR): c
    Batch (Kitchen): d
    401(k) [Kitchen]: e
    """
  expect summary(source) == [
    "Finance|Annual recurring revenue|ARR + run rate|a",
    "Sales|Pipeline||b",
    "General|Human resources|HR|c",
    "Kitchen|Batch||d",
    "Kitchen|401(k)||e",
  ]
}

test "a term that two departments share is each one's own" {
  expect summary("Lead (Sales, Marketing): A buyer.")
    == ["Sales|Lead||A buyer.", "Marketing|Lead||A buyer."]
}

type Unit = sales | marketing | legal | kitchen

test "each department that's listed for a term has it, and no other does" (listed: Set<Unit>) {
  if listed.is_empty() { return }
  names = listed.keys().map(it => it.name)
  list = names.join(each(", ", "; ", "/", " / "))
  source = each(
    "Lead (LD) ({list}): A buyer.\nPass [kitchen]: A shelf.",
    "Lead (LD) [{list}]: A buyer.\nPass [kitchen]: A shelf.",
    "Term\tTeam\tMeaning\nLead (LD)\t{list}\tA buyer.\nPass\tkitchen\tA shelf.",
  )
  expect summary(source) == names.map(it => "{it}|Lead|LD|A buyer.") + ["kitchen|Pass||A shelf."]
}

expect summary("Al [Sales, EMEA]: a\nBo (A/B) [QA/QC]: b")
  == ["Sales, EMEA|Al||a", "QA/QC|Bo|A/B|b"]

// Full names.

const full_names = """
  [General]
  Depreciation: The loss of an asset's value over time.
  RACI (Responsible, Accountable, Consulted, Informed): A chart of who does what.
  [Finance]
  EBITDA (Earnings before interest, taxes, depreciation, and amortization): A measure of profit.
  """

test "a piece of an abbreviation's full name doesn't take its definition" {
  expect unfolded_in("{full_names}\nMemo: Depreciation rose. Keep me informed.", "finance.memo")
    == "Depreciation (The loss of an asset's value over time) rose. Keep me informed."

  in_full = "Earnings before interest, taxes, depreciation, and amortization"
  expect unfolded_in("{full_names}\nMemo: {in_full} rose.", "finance.memo")
    == "{in_full} (A measure of profit) rose."
}

test "a full name keeps its commas, but not the departments or abbreviations after it" {
  source = """
    SG&A (Sales, General and Administrative): Our overhead.
    ARR (Annual recurring revenue, Finance): Yearly income.
    PR (Pull request, MR): A change to the code.
    Production (prod, live): What customers use.
    GTM (Sales, Marketing): How we reach buyers.
    """
  expect summary(source) == [
    "General|SG&A|Sales, General and Administrative|Our overhead.",
    "Finance|ARR|Annual recurring revenue|Yearly income.",
    "General|PR|Pull request + MR|A change to the code.",
    "General|Production|prod + live|What customers use.",
    "Sales|GTM||How we reach buyers.",
    "Marketing|GTM||How we reach buyers.",
  ]
}

table Headword | written: Str | term: Str  | is_short: Bool {
  capitals     | "EBITDAR"    | "EBITDAR"  | true
  signed       | "SG&A"       | "SG&A"     | true
  mixed        | "*OpEx*"     | "OpEx"     | true
  word         | "Overhead"   | "Overhead" | false
  code         | "P0"         | "P0"       | false
  phrase       | "Net ARR"    | "Net ARR"  | false
}

// What may stand between the commas in a term's brackets.
table Piece   | text: Str       | is_words: Bool | homes: [Str] {
  word        | "taxes"         | true           | []
  capital     | "Informed"      | true           | []
  words       | "and the EU"    | true           | []
  short       | "MR"            | false          | []
  long        | "EBITDA"        | false          | []
  department  | "Sales"         | false          | ["Sales"]
  departments | "Legal/Finance" | false          | ["Legal", "Finance"]
}

type Pieces = List<Piece> where it.size <= 3

test "brackets read back as they were written, so no piece of a full name is a name" (
  headword: Headword,
  start: Pieces,
  last_words: Piece,
  rest: Pieces,
) {
  name = start + [if last_words.is_words { last_words } else { :word }]
  after = rest.filter(it => not it.is_words)
  comma: Str = each(", ", ",", "; ")
  written = "{headword.written} ({(name + after).map(it => it.text).join(comma)})"

  listed = if headword.is_short { after } else { name + after }
  var aliases = listed.filter(it => it.homes.is_empty()).map(it => Text(it.text))
  if headword.is_short { aliases.insert(0, name.map(it => it.text).join(comma)) }
  homes = Set.of(listed.flat_map(it => it.homes)).keys()
  entry = "{headword.term}|{aliases.join(" + ")}|a"
  expect summary(each("{written}: a", "{written}\na", "Term\tMeaning\n{written}\ta"))
    == (if homes.is_empty() { ["General"] } else { homes }).map(it => "{it}|{entry}")
}

expect summary("RACI (RESPONSIBLE, ACCOUNTABLE, INFORMED, RASCI): a")
  == ["General|RACI|RESPONSIBLE, ACCOUNTABLE, INFORMED + RASCI|a"]

expect summary("PR (pull request,) (patch) (Kitchen): a\nPass [Kitchen]: b")
  == ["Kitchen|PR|pull request + patch|a", "Kitchen|Pass||b"]
