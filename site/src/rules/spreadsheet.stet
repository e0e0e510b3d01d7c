// Reads a glossary that was copied from a spreadsheet, or saved as CSV.
import csv
import unicode
import ./departments
import ./document
import ./entry { Entry, Pasted, Skipped }
import ./headwords

type Column = term | definition | department | aliases | stands_for | other | untitled

table column_titled(title: Str) -> Column {
  "term" or "word" or "name"                 => :term
  "definition" or "meaning" or "description" => :definition
  "department" or "dept" or "team"           => :department
  "abbreviation" or "acronym" or "alias" or "aliases" => :aliases
  "stands for"                               => :stands_for
  ""                                         => :untitled
  else                                       => :other
}

// Returns none if the text isn't a table.
pub fn read(source: Str) -> Pasted? {
  separator: csv.Separator = if source.trim().starts_with("|") {
    '|'
  } else {
    csv.guess_separator(source)
  }

  rows = rows_of(source, separator) catch _ { return none }
  header = header_of(rows, separator)
  has_header = header is not none
  if not has_header and separator != '\t' { return none }

  columns = header else try guess_columns(rows)
  var entries = List<Entry>(), skipped = List<Skipped>()
  for row in rows[if has_header { 1 } else { 0 }..] {
    match row.entry(columns) {
      some(found) => entries.push(found)
      none => skipped.push(Skipped { line: row.line, text: row.cells.join(" ").trim() })
    }
  }

  Pasted { entries: headwords.unpack(entries), skipped }
}

data Row { line: Int, cells: List<Text> }

fn rows_of(source: Str, separator: csv.Separator) -> List<Row> {
  repaired = csv.repair(source, separator, leniency: csv.Leniency { quotes: :allow_stray })
  var reader = csv.reader(repaired, separator), rows = List<Row>()
  while reader.next() {
    cells = reader.row.map(cell => Text(unicode.trim(cell.replace("**", ""))))

    // A Markdown table has a row of dashes under its header.
    is_blank = cells.join("").trim_chars(ascii_set("-:")).is_empty()
    if not is_blank { rows.push(Row { line: reader.line, cells }) }
  }

  rows
}

// The columns that the first row names, if it's a header.
fn header_of(rows: [Row], separator: csv.Separator) -> List<Column>? {
  titles = (try rows.first()).cells
  var columns = titles.map(title => column_titled(title.lower_ascii()))
  definition = try columns.find(:definition)
  if columns.has(:term) { return columns }
  term = try columns.find_where(column => column is not (:definition | :department | :untitled))

  // A document isn't a table just because it begins "Spec: A name, description, and owner."
  is_document = titles[..=max(term, definition)].any(it => document.split_entry(it) is not none)
    or rows.count(row => row.cells.size > 1) * 2 <= rows.size
  if is_document or (separator == '\t' and defines_a_title(columns, rows[1..])) { return none }

  columns[term] = :term
  columns
}

// Cells with no header may begin with an entry for the word "Description". Then the first column
// has terms in it, so it isn't the wordiest.
fn defines_a_title(columns: [Column], rows: [Row]) -> Bool {
  sizes = List.filled_by(columns.size, at => rows.sum(row => row.cells.get(at)?.size else 0))
  columns[1..].all(it => it is :other | :untitled) and sizes.any(size => size > sizes[0])
}

// With three columns and no header, the term comes first, and the wordier of the rest defines it.
fn guess_columns(rows: [Row]) -> List<Column>? {
  full = rows.filter(row => row.cells.size == 3 and row.cells.all(cell => not cell.is_empty()))
  if full.is_empty() or rows.count(row => row.cells.size == 3) * 2 <= rows.size { return none }
  if full.sum(row => row.cells[1].size) >= full.sum(row => row.cells[2].size) {
    some([:term, :definition, :department])
  } else {
    some([:term, :department, :definition])
  }
}

fn Row.entry(self, columns: [Column]) -> Entry? {
  (term, definition) = (@cell(columns, :term), @cell(columns, :definition))

  // A cell too many usually means an unquoted comma, which has cut the definition short.
  is_too_long = @cells.size > columns.size and not @cells[columns.size..].join("").is_empty()
  if term.is_empty() or definition.is_empty() or is_too_long { return none }

  // What a term stands for is one name, even if it has commas in it.
  var aliases = @filled(columns, :aliases).flat_map(cell => headwords.split_names(cell))
  for in_full in @filled(columns, :stands_for) {
    if in_full != term and not aliases.has(in_full) { aliases.push(in_full) }
  }

  department = departments.named(@filled(columns, :department).first() else "")
  Entry { term, definition, aliases, department }
}

// Its cells in the columns of one kind, apart from those that only say that they're empty.
fn Row.filled(self, columns: [Column], wanted: Column) -> List<Text> {
  var found = List<Text>()
  for at, cell in @cells {
    if columns.get(at) == wanted and not is_filler(cell) { found.push(cell) }
  }

  found
}

fn is_filler(cell: Str) -> Bool {
  is_dash = cell.char_list().all(char => "-–—?./".contains("{char}"))
  is_dash or cell.lower_ascii() is "n/a" | "none"
}

fn Row.cell(self, columns: [Column], wanted: Column) -> Str {
  @cells.get(columns.find(wanted) else return "") else ""
}
