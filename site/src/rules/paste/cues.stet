// Text from a wiki or a PDF has no marks, so this tells what its lines are from those around them.
import unicode
import ../departments
import ./document { Kind, Line }
import ./headwords
import ./syntax

// A heading stands over a term that has its text beneath, or over a welcome and then entries.
pub type Cue = absent | over_term | over_welcome | welcome

pub fn Cue.is_heading(self) -> Bool { self is :over_term | :over_welcome }

// A line of more words than this may be part of a sentence, though it has no full stop.
const most_words_in_short_name = 3

pub fn mark(edit lines: List<Line>) {
  mark_headings(edit lines)
  mark_sequels(edit lines, lines.map(it => is_entry(it) and not it.is_aside), is_sure: false)
}

// Whether a name is a term, and so whether a line under it is an entry, may depend on the whole
// page. Once that has been read as `kinds`, this mends the cues, and says whether any was wrong.
pub fn correct(edit lines: List<Line>, kinds: [Kind]) -> Bool {
  before = lines.map(line => (line.cue, line.is_sequel))
  for at in 0..lines.size {
    if lines[at].cue != :over_term or kinds[at + 1] is :entry(_, "") { continue }
    is_over_letter = lines[at + 1].cue == :over_term and is_letter(lines[at + 1])
    if is_letter(lines[at]) or not is_over_letter { lines[at].cue = :absent }
  }

  mark_sequels(edit lines, kinds.map(kind => kind.is_whole_entry()), is_sure: true)
  lines.map(line => (line.cue, line.is_sequel)) != before
}

// It goes upward, since a department may stand over a letter.
fn mark_headings(edit lines: List<Line>) {
  for at in reverse 0..lines.size {
    line = lines[at]
    if not is_plain_name(line) or line.is_item { continue }
    if at > 0 and spells_out(line, lines[at - 1]) { continue }

    is_department = departments.is_usual(line.name())
    if is_department and welcome_size(lines[at + 1..]) is some(size) {
      lines[at].cue = :over_welcome
      for below in at + 1..=at + size { lines[below].cue = :welcome }
    } else if (is_department or is_letter(line)) and may_head_term(line, lines[at + 1..]) {
      lines[at].cue = :over_term
    }
  }
}

fn may_head_term(heading: Line, below: [Line]) -> Bool {
  [term, text, ..] = below else return false
  runs_on = is_long(term) and (text.begins_small() or term.text.ends_with(":"))
  is_list = term.is_item and is_in_list_with(term, text)
  is_plain_name(term)
    and not (runs_on or is_list or spells_out(term, heading))
    and (text.is_attached or term.cue == :over_term)
}

// How many lines of sentences there are before an entry, with no blank line among them.
fn welcome_size(lines: [Line]) -> Int? {
  size = try lines.find_where(line => {
    is_sentence = line.is_aside or (is_prose(line) and (ends_sentence(line) or is_long(line)))
    not line.is_attached or not is_sentence
  })

  (last, entry) = (try lines[..size].last(), lines[size])
  if lines[0].is_aside or lines[0].begins_small() { return none }
  if not ends_sentence(last) and not last.text.ends_with(":") { return none }
  if entry.is_attached and is_entry(entry) and not entry.is_marked() { size } else { none }
}

// Marks the lines that go on with a "Term: definition" entry. Until it `is_sure`, an entry under a
// name may only be that name's text, so what looks like the next term is left to be one.
fn mark_sequels(edit lines: List<Line>, are_entries: [Bool], is_sure: Bool) {
  var entry: Int? = none, is_in_doubt = false
  for at in 0..lines.size {
    line = lines[at]
    below: read Line? = lines.get(at + 1)
    is_in_doubt = is_in_doubt and line.is_attached
    is_sequel = not are_entries[at]
      and entry is some(first)
      and goes_on(line, lines[first], lines[at - 1], below)
      and not (is_in_doubt and looks_like_term(line, below))

    if are_entries[at] {
      entry = at
    } else if not is_sequel {
      entry = none
      if not is_sure and is_plain_name(line) and not may_be_heading(line) { is_in_doubt = true }
    }

    lines[at].is_sequel = is_sequel
  }
}

// `first` began the entry whose text is `above`.
fn goes_on(line: Line, first: Line, above: Line, below: read Line?) -> Bool {
  if not line.is_attached or line.form != :text or line.is_marked() { return false }
  if line.is_aside or document.continues(line, first) { return true }
  if is_entry(line) or syntax.is_rule(line.text) { return false }

  is_above_entry = below is some(next) and is_entry(next) and not next.is_aside

  // In a list, "Sales" and "A" are items like any others.
  is_item = line.is_item and not is_in_list_with(line, first)
  is_above_item = below is some(next) and next.is_attached and is_in_list_with(line, next)
  if is_item and (is_in_list_with(line, above) or (is_above_item and not is_above_entry)) {
    return true
  }

  if may_be_heading(line) or below?.is_tabled() == true { return false }

  // Between whole entries, a name may be an unusual department, or a term that lacks its text.
  stands_apart = line.text.ends_with(":") or ends_sentence(above)
  is_item or is_long(line) or not (stands_apart and is_above_entry and is_plain_name(line))
}

// Bullets are already off a line's `whole`, and other marks aren't.
fn is_in_list_with(item: Line, other: Line) -> Bool {
  other.is_item
    and other.indent == item.indent
    and (other.text == other.whole) == (item.text == item.whole)
}

fn looks_like_term(line: Line, below: read Line?) -> Bool {
  text = below else return false
  has_text = text.is_attached and is_prose(text) and (ends_sentence(text) or is_long(text))
  has_text and is_plain_name(line) and not line.is_item and not is_long(line)
}

fn may_be_heading(line: Line) -> Bool {
  departments.is_usual(line.name()) or syntax.is_letters(line.name())
}

// In a list of abbreviations, "HR" over "Human resources" is an entry, and neither is a heading.
fn spells_out(line: Line, above: Line) -> Bool {
  not is_letter(above) and headwords.is_short_for(above.name(), line.text)
}

fn is_letter(line: Line) -> Bool {
  syntax.is_letters(line.name()) and line.text.char_list().any(unicode.is_letter)
}

fn is_entry(line: Line) -> Bool { line.form == :text and syntax.is_entry(line.text) }

fn is_prose(line: Line) -> Bool {
  line.form == :text and not is_entry(line) and not line.is_marked()
}

fn is_plain_name(line: Line) -> Bool {
  not ends_sentence(line) and syntax.is_name(line.text) and is_prose(line)
}

fn is_long(line: Line) -> Bool {
  line.text.cut_text(" (").0.words().list().size > most_words_in_short_name
}

fn ends_sentence(line: Line) -> Bool {
  text = unicode.split_suffix_where(line.text, char => "\"'”’)*_".contains("{char}")).0
  text.bytes is [.., '.' | '!' | '?']
}
