// Stage 1 finds the tables on a page, wherever they stand among its other lines.
import csv
import unicode
import ../departments
import ./decoration
import ./spreadsheet { Row, Table }
import ./syntax

// An `unread` line is in a table, but makes no entry.
pub type TableLine = header | row(Row) | unread

// The lines from `first` to `last`, counting from 1. Only a table's can have more than one.
pub data Span { first: Int, last: Int, text: Text, in_table: TableLine? = none }

const separators: [csv.Separator] = ['|', '\t', ';', ',']

// All the lines that aren't blank. A header holds until the next, so rows may go on after a
// heading.
pub fn spans_of(source: Str) -> List<Span> {
  lines = with_line_feeds(source).lines().map(line => Text(line))
  var spans = List<Span>(), table = spreadsheet.opening(source), last_row = "", done = 0
  for at, line in lines {
    if at < done or unicode.trim(line).is_empty() { continue }

    is_inside = spans.last() is some(above) and above.last == at and above.in_table is not none
    if table is some(it) and is_rule(line, it.separator) and (is_inside or line.has(it.separator)) {
      if is_inside { spans[spans.size - 1].last += 1 }
      continue
    }

    has_cells = table is some(it) and is_row(line, it.separator, last_row, is_inside)
    var in_table: TableLine? = if is_inside and not stands_alone(line) { :unread } else { none }
    done = at + 1
    if header_at(lines, at, table, is_among_rows: is_inside and has_cells) is some(found) {
      if not ends_its_table(spans, at + 1) { free_headings(edit spans, found.separator) }
      done = at + cells_at(lines[at..], found.separator).line_count
      in_table = if found.has_terms() { :header } else { :unread }
      last_row = line
      table = found
    } else if has_cells and table is some(it) {
      Cells { cells, line_count } = cells_at(lines[at..], it.separator)
      done = at + line_count
      in_table = if it.row(cells) is some(row) { :row(row) } else { :unread }
      last_row = line
    }

    spans.push(Span { first: at + 1, last: done, text: line, in_table })
  }

  spans
}

// An old Mac ends its lines with CR alone.
fn with_line_feeds(source: Str) -> Text {
  if source.cut('\n').0.trim_end().has('\r') { source.replace("\r", "\n") } else { source }
}

// A Markdown table has a row of dashes under its header.
fn is_rule(line: Str, separator: csv.Separator) -> Bool {
  spreadsheet.is_blank(cells_of(line, separator))
}

// Whether a line belongs to the table whose latest row is `last_row`. One that's apart from it, or
// that looks like an entry or a heading, has to be written in the same way.
fn is_row(line: Str, separator: csv.Separator, last_row: Str, is_inside: Bool) -> Bool {
  (first, some(rest)) = cut_outside_quotes(line, separator) else return false
  if is_inside and syntax.begins_aside(plain(line)) { return false }

  (is_heading, is_entry) = (syntax.is_marked(plain(line)), syntax.is_entry(first))
  if is_inside and not is_heading and not is_entry { return true }

  // As in "## Sales, EMEA" and "Quota: 1,000 calls".
  goes_on = rest.bytes is [' ' | '0'..='9', ..] and separator is ',' | ';'
  if goes_on and (is_heading or (is_entry and not is_inside)) { return false }

  // A tab may only be an indent, or follow a bullet.
  has_cells = plain(line).has(separator) or (rest.is_blank() and not is_heading and not is_entry)
  has_cells and style(line, separator) == style(last_row, separator)
}

type Style = edged | spaced | tight

fn style(line: Str, separator: csv.Separator) -> Style {
  if separator == '|' and line.trim().starts_with("|") { return :edged }
  is_spaced =
    separator is ',' | ';' and (cut_outside_quotes(line, separator).1 else "").starts_with(" ")
  if is_spaced { :spaced } else { :tight }
}

// Cuts a line after its first cell, and leaves that out if it's in quotation marks.
fn cut_outside_quotes(line: Str, separator: csv.Separator) -> (Str, Str?) {
  if line.starts_with("\"") and line.cut_text("\"{Char(separator)}").1 is some(rest) {
    return ("", rest)
  }

  line.cut(separator)
}

// Whether it's a heading, an entry or an aside, even directly under a row.
fn stands_alone(line: Str) -> Bool {
  text = plain(line)
  syntax.is_marked(text)
    or syntax.is_entry(text)
    or syntax.begins_aside(text)
    or departments.is_usual(text.trim_suffix(":"))
}

fn plain(line: Str) -> Text {
  decoration.without_list_mark(decoration.without_bullet_or_bold(line))
}

// The table that begins at this line, if one does. `current` is the one before it.
fn header_at(lines: [Text], at: Int, current: Table?, is_among_rows: Bool) -> Table? {
  line = lines[at]
  for separator in separators {
    if not line.has(separator) or (is_among_rows and current?.separator != separator) { continue }

    titles = cells_at(lines[at..], separator).cells
    table = spreadsheet.headed(titles, separator) else continue
    if current == table or is_header(table, lines, at, is_among_rows) { return table }
  }

  // Markdown shows that a row is a header even if its titles mean nothing here.
  is_ruled = lines.get(at + 1) is some(below) and below.has('-') and is_rule(below, '|')
  follows_cells = at > 0 and lines[at - 1].has('|')
  if style(line, '|') == :edged and is_ruled and not follows_cells { Table.unknown() } else { none }
}

// A sentence or a row may happen to have a title's word in it.
fn is_header(table: Table, lines: [Text], at: Int, is_among_rows: Bool) -> Bool {
  separator = table.separator
  is_spaced = style(lines[at], separator) == :spaced
  if table.reads_as_entry() or (is_spaced and table.reads_as_sentence()) { return false }
  if table.names_its_term() and not is_spaced { return true }

  follows_cells = at > 0 and filled_cells(lines[at - 1], separator).size > 1
  if follows_cells and (is_among_rows or separator == '\t') { return false }

  below = lines[at + 1..]
  end = below.find_where(line => not (line.is_blank() or line.has(separator))) else below.size
  rows = below[..end].filter(line => not line.is_blank()).map(line => cells_of(line, separator))
  not rows.is_empty() and not table.defines_a_title(rows)
}

// Whether the last span has cells, is directly under a row, and has a blank line between it and
// `line`.
fn ends_its_table(spans: [Span], line: Int) -> Bool {
  [.., above, span] = spans else return false
  above.in_table is some(:row(_))
    and above.last + 1 == span.first
    and span.last + 1 < line
    and separators.any(it => span.text.has(it))
}

// The line above a header is its heading, and no row of the table before. A spreadsheet puts empty
// cells after it, and after any title above that.
fn free_headings(edit spans: List<Span>, separator: csv.Separator) {
  for at in reverse 0..spans.size {
    is_nearest = at == spans.size - 1
    edit span = spans[at]
    if span.in_table is not none and not (is_nearest and span.in_table == :unread) { return }
    [name] = filled_cells(span.text, separator) else return
    if span.text.has(separator) { span.text = name }
    if not separators.any(it => name.has(it)) { span.in_table = none }
  }
}

// The cells of the row that begins at a line. One that's in quotation marks may have line breaks.
data Cells { cells: List<Text>, line_count: Int }

fn cells_at(lines: [Text], separator: csv.Separator) -> Cells {
  if has_odd_quotes(lines[0])
      and spreadsheet.only_row(lines[0], separator) is none
      and lines[1..].find_where(line => has_odd_quotes(line)) is some(more)
      and spreadsheet.only_row(lines[..more + 2].join("\n"), separator) is some(cells) {
    return Cells { cells, line_count: more + 2 }
  }

  Cells { cells: cells_of(lines[0], separator), line_count: 1 }
}

fn has_odd_quotes(line: Str) -> Bool { line.count("\"") % 2 == 1 }

// Quotation marks that CSV wouldn't allow are just text, as they are in Markdown.
fn cells_of(line: Str, separator: csv.Separator) -> List<Text> {
  if line.has('"') and spreadsheet.only_row(line, separator) is some(cells) { return cells }
  line.split(separator).list().map(spreadsheet.tidy)
}

fn filled_cells(line: Str, separator: csv.Separator) -> List<Text> {
  cells_of(line, separator).filter(cell => not cell.is_empty())
}
