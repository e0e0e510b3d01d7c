// Reads a glossary that was copied from a spreadsheet, or saved as CSV.
import csv
import unicode
import ./departments
import ./entry { Entry, Pasted, Skipped }
import ./headwords

type Column = term | definition | department | aliases | other

table column_titled(title: Str) -> Column {
  "term" or "word" or "name"                 => :term
  "definition" or "meaning" or "description" => :definition
  "department" or "dept" or "team"           => :department
  "abbreviation" or "acronym" or "alias" or "aliases" => :aliases
  else                                       => :other
}

// Returns none if the text isn't a table.
pub fn read(source: Str) -> Pasted? {
  separator: csv.Separator = if source.trim().starts_with("|") {
    '|'
  } else {
    csv.guess_separator(source)
  }

  rows = rows_of(source, separator) catch _ { return none }
  titled = (try rows.first()).cells.map(cell => column_titled(cell.lower_ascii()))
  has_header = titled.has(:term) and titled.has(:definition)
  if not has_header and separator != '\t' { return none }

  columns = if has_header { titled } else { try guess_columns(rows) }
  var entries = List<Entry>(), skipped = List<Skipped>()
  for row in rows[if has_header { 1 } else { 0 }..] {
    match row.entry(columns) {
      some(found) => entries.push(found)
      none => skipped.push(Skipped { line: row.line, text: row.cells.join(" ").trim() })
    }
  }

  Pasted { entries: headwords.unpack(entries), skipped }
}

data Row { line: Int, cells: List<Text> }

fn rows_of(source: Str, separator: csv.Separator) -> List<Row> {
  repaired = csv.repair(source, separator, leniency: csv.Leniency { quotes: :allow_stray })
  var reader = csv.reader(repaired, separator), rows = List<Row>()
  while reader.next() {
    cells = reader.row.map(cell => Text(unicode.trim(cell.replace("**", ""))))

    // A Markdown table has a row of dashes under its header.
    is_blank = cells.join("").trim_chars(ascii_set("-:")).is_empty()
    if not is_blank { rows.push(Row { line: reader.line, cells }) }
  }

  rows
}

// With three columns and no header, the term comes first, and the wordier of the rest defines it.
fn guess_columns(rows: [Row]) -> List<Column>? {
  full = rows.filter(row => row.cells.size == 3 and row.cells.all(cell => not cell.is_empty()))
  if full.is_empty() or rows.count(row => row.cells.size == 3) * 2 <= rows.size { return none }
  if full.sum(row => row.cells[1].size) >= full.sum(row => row.cells[2].size) {
    some([:term, :definition, :department])
  } else {
    some([:term, :department, :definition])
  }
}

fn Row.entry(self, columns: [Column]) -> Entry? {
  (term, definition) = (@cell(columns, :term), @cell(columns, :definition))

  // A cell too many usually means an unquoted comma, which has cut the definition short.
  is_too_long = @cells.size > columns.size and not @cells[columns.size..].join("").is_empty()
  if term.is_empty() or definition.is_empty() or is_too_long { return none }

  aliases = headwords.split_names(@cell(columns, :aliases))
  Entry { term, definition, aliases, department: departments.named(@cell(columns, :department)) }
}

fn Row.cell(self, columns: [Column], wanted: Column) -> Str {
  @cells.get(columns.find(wanted) else return "") else ""
}
