// Reads the header and the rows of one table, be it Markdown, a spreadsheet's cells or CSV.
import csv
import unicode
import ../departments
import ../entry { Department, Entry }
import ./headwords
import ./syntax

pub type Column = term | definition | department | aliases | stands_for | label | other | untitled

pub table column_titled(title: Str) -> Column {
  "term" or "word" or "name"                 => :term
  "definition" or "meaning" or "description" => :definition
  "department" or "dept" or "team"           => :department
  "abbreviation" or "acronym" or "alias" or "aliases" => :aliases
  "stands for"                               => :stands_for
  "id" or "#" or "no." or "number" or "category" => :label
  ""                                         => :untitled
  else                                       => :other
}

// It has no `titles` if its columns were guessed.
pub type Table {
  pub readonly separator: csv.Separator,
  pub readonly titles: List<Text>,
  columns: List<Column>,
}

// A Markdown table whose header has no term or no definition.
pub fn Table.unknown() -> Table { Table { separator: '|', titles: [], columns: [] } }

pub fn Table.has_terms(self) -> Bool { @columns.has(:term) }

// The table that these titles would head, if they have a term and a definition.
pub fn headed(titles: [Text], separator: csv.Separator) -> Table? {
  var columns = titles.map(title => column_titled(title.lower_ascii()))
  if not columns.has(:definition) {
    definition = try columns.find(:stands_for)
    columns[definition] = :definition
  }

  if not columns.has(:term) {
    term =
      columns.find_where(it => it is :aliases | :stands_for | :other) else try columns.find(:label)
    columns[term] = :term
  }

  Table { separator, titles: copy titles, columns }
}

pub fn Table.names_its_term(self) -> Bool {
  @titles.any(title => column_titled(title.lower_ascii()) is :term | :aliases)
}

// A document isn't a table just because it has "Spec: A name, description, and owner."
pub fn Table.reads_as_entry(self) -> Bool {
  last = @columns.find_last_where(it => it is :term | :definition) else return false
  @titles[..=last].any(title => syntax.is_entry(title))
}

// Nor because a definition wraps before "name, description, and owner."
pub fn Table.reads_as_sentence(self) -> Bool {
  @titles.any(title => column_titled(title.lower_ascii()) is :other | :untitled)
    and @titles.any(title => title.bytes is ['a'..='z', ..])
}

// Cells with no header may begin with an entry for the word "Description". Then the first column
// has terms in it, so it isn't the wordiest.
pub fn Table.defines_a_title(self, rows: [List<Text>]) -> Bool {
  sizes = List.filled_by(@columns.size, at => rows.sum(row => row.get(at)?.size else 0))
  @separator == '\t'
    and @columns[1..].all(it => it is :term | :other | :untitled)
    and not @names_its_term()
    and sizes.any(size => size > sizes[0])
}

// The table that a text begins with, if the whole of it looks like one.
pub fn opening(source: Str) -> Table? {
  separator: csv.Separator = if source.trim().starts_with("|") {
    '|'
  } else {
    csv.guess_separator(source)
  }

  rows = rows_of(source, separator) catch _ { return none }
  if headed(try rows.first(), separator) is some(table) and table.heads(rows) { return table }
  if separator != '\t' { return none }
  Table { separator, titles: [], columns: try guess_columns(rows) }
}

fn Table.heads(self, rows: [List<Text>]) -> Bool {
  if @titles.any(title => column_titled(title.lower_ascii()) == :term) { return true }
  is_document = @reads_as_entry() or rows.count(row => row.size > 1) * 2 <= rows.size
  not is_document and not @defines_a_title(rows[1..])
}

pub fn rows_of(source: Str, separator: csv.Separator) -> List<List<Text>> {
  repaired = csv.repair(source, separator, leniency: csv.Leniency { quotes: :allow_stray })
  rows = csv.rows(repaired, separator).map(row => row.map(cell => tidy(cell)))
  rows.filter(row => not is_blank(row))
}

// Returns none unless the text is just one row, with its quotation marks in order.
pub fn only_row(text: Str, separator: csv.Separator) -> List<Text>? {
  rows = rows_of(text, separator) catch _ { return none }
  if rows is [row] { row } else { none }
}

pub fn tidy(cell: Str) -> Text { unicode.trim(cell.replace("**", "")) }

pub fn is_blank(cells: [Text]) -> Bool { cells.join("").trim_chars(ascii_set("-:")).is_empty() }

// With three columns and no header, the term comes first, and the wordier of the rest defines it.
fn guess_columns(rows: [List<Text>]) -> List<Column>? {
  full = rows.filter(row => row.size == 3 and row.all(cell => not cell.is_empty()))
  if full.is_empty() or rows.count(row => row.size == 3) * 2 <= rows.size { return none }
  if full.sum(row => row[1].size) >= full.sum(row => row[2].size) {
    some([:term, :definition, :department])
  } else {
    some([:term, :department, :definition])
  }
}

// `department` is none if the row doesn't give one.
pub type Row { term: Text, aliases: List<Text>, department: Department?, definition: Text }

pub fn Row.entry(self, under: Department) -> Entry {
  department = @department else under
  Entry { term: @term, aliases: @aliases, department, definition: @definition }
}

pub fn Table.row(self, cells: [Text]) -> Row? {
  (term, definition) = (@cell(cells, :term), @cell(cells, :definition))

  // A cell too many usually means an unquoted comma, which has cut the definition short.
  is_too_long = cells.size > @columns.size and not cells[@columns.size..].join("").is_empty()
  if term.is_empty() or definition.is_empty() or is_too_long { return none }

  // What a term stands for is one name, even if it has commas in it.
  var aliases = @filled(cells, :aliases).flat_map(cell => headwords.split_names(cell))
  for in_full in @filled(cells, :stands_for) {
    if in_full != term and not aliases.has(in_full) { aliases.push(in_full) }
  }

  department = @filled(cells, :department).first().map(name => departments.named(name))
  Row { term, definition, aliases, department }
}

// The cells in the columns of one kind, apart from those that only say that they're empty.
fn Table.filled(self, cells: [Text], wanted: Column) -> List<Text> {
  var found = List<Text>()
  for at, cell in cells {
    if @columns.get(at) == wanted and not is_filler(cell) { found.push(cell) }
  }

  found
}

fn is_filler(cell: Str) -> Bool {
  is_dash = cell.char_list().all(char => "-–—?./".contains("{char}"))
  is_dash or cell.lower_ascii() is "n/a" | "none"
}

fn Table.cell(self, cells: [Text], wanted: Column) -> Text {
  cells.get(@columns.find(wanted) else return "") else ""
}
