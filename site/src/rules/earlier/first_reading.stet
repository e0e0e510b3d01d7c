// Reads a paste as the page did before it had a ledger, since that's where an entry's id then came
// from. It borrows the stages of today's reader that were already there. So a change to one of
// those reaches it too, and has to leave its answers as they are.
import ../departments
import ../entry { Department, Entry }
import ../paste/assembly
import ../paste/classifying
import ../paste/guesses { Guesses }
import ../paste/headwords
import ../paste/line { lines_of }
import ../paste/sections
import ../paste/spreadsheet { column_titled }
import ../paste/tables { Span }

pub fn entries_of(source: Str) -> List<Entry> {
  text = source.trim_prefix("\u{feff}")
  unpack(table_entries(text) else document_entries(text))
}

// The whole text was one table or none, and no column was passed over.
fn table_entries(source: Str) -> List<Entry>? {
  var table = try spreadsheet.opening(source)
  rows = spreadsheet.rows_of(source, table.separator) catch _ { return none }
  has_header = not table.titles.is_empty()
  if has_header {
    titles: List<Text> =
      table.titles.map(it => if column_titled(it.lower_ascii()) == :label { "Other" } else { it })
    table = try spreadsheet.headed(titles, table.separator)
  }

  body = rows[if has_header { 1 } else { 0 }..].filter_map(cells => table.row(cells))
  body.map(row => row.entry(under: :general))
}

// There were no tables, asides or guesses, and any heading but a letter was a department.
fn document_entries(source: Str) -> List<Entry> {
  texts = source.lines()
  spans = List.filled_by(texts.size, i => Span { first: i + 1, last: i + 1, text: texts[i] })
  var lines = lines_of(spans)
  for edit line in lines {
    if line.form == :aside { line.form = :plain }
  }

  kinds = classifying.one_pass(lines, Guesses {})

  var homes = List<Department>(), home = Department.general
  for kind in kinds {
    if kind is :heading(name) and name.char_count() > 1 { home = departments.under_heading(name) }
    if homes.is_empty() and sections.has_title(lines, kinds) { home = :general }
    homes.push(home)
  }

  assembly.assemble(lines, kinds, homes).entries
}

// Even an abbreviation's full name was split at its commas.
fn unpack(take entries: List<Entry>) -> List<Entry> {
  var bracketed = List<List<Text>>()
  for edit entry in entries {
    lists = headwords.take_off_brackets(edit entry)
    bracketed.push(lists.flat_map(list => headwords.split_names(list)))
  }

  headwords.with_names(entries, bracketed)
}
