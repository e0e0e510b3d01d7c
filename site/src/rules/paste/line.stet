// Stage 2 takes the bullets and bold marks off each line, and sees what it looks like. A line
// doesn't change after that. Its `Form` is how it looks, and its `Kind` is what stage 3 takes it
// for.
import unicode
import ./decoration
import ./spreadsheet { Row }
import ./syntax
import ./tables { Span, TableLine }

// A `marked` line has a heading's # marks or square brackets. An `aside`, such as "Example: Acme.",
// has text directly above it.
pub type Form = in_table(TableLine) | marked | aside | plain

// An entry's `definition` is empty if it only begins on the next line.
pub type Kind =
  | heading(Text)
  | entry(term: Text, definition: Text)
  | more_definition
  | header
  | row(Row)
  | skipped

// Whether it has both a term and a definition on its line.
pub fn Kind.is_whole_entry(self) -> Bool {
  self is :entry(_, definition) and not definition.is_empty()
}

// A line that isn't blank. `is_attached` says that there's text on the line just above it.
// `text` is without a list's mark. `whole` has it, since a wrapped line may begin with "2019."
// `as_entry` has the term and the definition, if it looks like an entry and is in no table.
pub data Line {
  number: Int,
  indent: Int,
  is_attached: Bool,
  is_item: Bool,
  text: Text,
  whole: Text,
  form: Form,
  as_entry: (Text, Text)?,
}

pub fn lines_of(spans: [Span]) -> List<Line> {
  var lines = List<Line>(), last: Int? = none
  for span in spans {
    whole = decoration.without_bullet_or_bold(span.text)
    if whole.is_empty() { continue }

    is_attached = last == span.first - 1
    if is_attached and syntax.hashes_for(whole) is some(hashes) and may_be_underlined(lines) {
      edit heading = lines[lines.size - 1]
      heading.text = "{hashes} {heading.text}"
      heading.form = :marked
      continue
    }

    text = Text(decoration.without_list_mark(whole))
    lines.push(Line {
      number: span.first,
      indent: span.text.size - span.text.trim_start().size,
      is_attached,
      is_item: decoration.has_bullet(span.text) or text != whole,
      form: if span.in_table is some(it) { :in_table(it) } else { form_of(text, is_attached) },
      as_entry: if span.in_table is none { syntax.split_entry(text) } else { none },
      text,
      whole,
    })

    last = span.last
  }

  lines
}

fn form_of(text: Str, is_attached: Bool) -> Form {
  if syntax.is_marked(text) { return :marked }
  if is_attached and syntax.begins_aside(text) { :aside } else { :plain }
}

// Whether the last line is a name that stands apart, and isn't the text of a heading above it.
fn may_be_underlined(lines: [Line]) -> Bool {
  line = lines.last() else return false
  if lines is [.., above, _] and (line.is_attached or above.hash_count() > 1) { return false }
  line.is_prose() and syntax.is_name(line.text) and not line.text.ends_with(".")
}

pub fn Line.name(self) -> Str { @text.trim_suffix(":") }

pub fn Line.looks_like_entry(self) -> Bool { @as_entry is not none }

// Whether it's the header or a row of a table of terms.
pub fn Line.is_tabled(self) -> Bool { @form is :in_table(:header | :row(_)) }

pub fn Line.begins_entries(self) -> Bool {
  @is_tabled() or @looks_like_entry() or (@form == :in_table(:unread) and syntax.is_entry(@text))
}

pub fn Line.is_prose(self) -> Bool { @form is :plain | :aside and not @looks_like_entry() }

pub fn Line.is_plain_name(self) -> Bool {
  @is_prose() and not @ends_sentence() and syntax.is_name(@text)
}

pub fn Line.begins_small(self) -> Bool { @text.first_chars(1).char_list().any(unicode.is_lower) }

pub fn Line.ends_sentence(self) -> Bool {
  text = unicode.split_suffix_where(@text, char => "\"'”’)*_".contains("{char}")).0
  text.bytes is [.., '.' | '!' | '?']
}

// A line of more words than this may be part of a sentence, though it has no full stop.
const most_words_in_short_name = 3

pub fn Line.is_long(self) -> Bool {
  @text.cut_text(" (").0.words().list().size > most_words_in_short_name
}

// Bullets are already off a line's `whole`, and other marks aren't.
pub fn Line.is_in_list_with(self, other: Line) -> Bool {
  other.is_item and other.indent == @indent and (other.text == other.whole) == (@text == @whole)
}

// How many # marks it begins with.
pub fn Line.hash_count(self) -> Int {
  if @form is :in_table(_) { 0 } else { @text.skip(0, ascii_set("#")) }
}

// The ways to write a heading. `bare` is that of the names on lines of their own.
pub type Level = hashes(Int) | brackets | bare

pub fn Line.level(self) -> Level {
  if @form != :marked { return :bare }
  if @hash_count() > 0 { :hashes(@hash_count()) } else { :brackets }
}
