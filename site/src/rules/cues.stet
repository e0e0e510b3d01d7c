// Text from a wiki or a PDF has no marks, so this tells what its lines are from those around them.
import unicode
import ./departments
import ./document { Kind, Line }
import ./headwords

// A heading stands over a term that has its text beneath, or over a welcome and then entries.
pub type Cue = absent | over_term | over_welcome | welcome

pub fn Cue.is_heading(self) -> Bool { self is :over_term | :over_welcome }

// A line of more words than this may be part of a sentence, though it has no full stop.
const most_words_in_short_name = 3

// It goes upward, since a department may stand over a letter.
pub fn mark_headings(edit lines: List<Line>) {
  for at in reverse 0..lines.size {
    line = lines[at]
    if not is_plain_name(line) or line.is_item { continue }
    if at > 0 and spells_out(line, lines[at - 1]) { continue }

    is_department = departments.is_usual(line.name())
    if is_department and welcome_size(lines[at + 1..]) is some(size) {
      lines[at].cue = :over_welcome
      for below in at + 1..=at + size { lines[below].cue = :welcome }
    } else if (is_department or is_letter(line)) and may_head_term(line, lines[at + 1..]) {
      lines[at].cue = :over_term
    }
  }
}

// Whether a name is a term may depend on the whole page. So once that has been read as `kinds`,
// this takes back the cues that turned out wrong, and says whether there were any.
pub fn correct(edit lines: List<Line>, kinds: [Kind]) -> Bool {
  before = lines.map(line => line.cue)
  for at in 0..lines.size {
    if lines[at].cue != :over_term { continue }
    is_over_letter = lines[at + 1].cue == :over_term and is_letter(lines[at + 1])
    if kinds[at + 1] is not :entry(_, "") and not (is_over_letter and not is_letter(lines[at])) {
      lines[at].cue = :absent
    }
  }

  lines.map(line => line.cue) != before
}

fn may_head_term(heading: Line, below: [Line]) -> Bool {
  [term, text, ..] = below else return false
  runs_on = is_long(term) and (text.begins_small() or term.text.ends_with(":"))
  is_plain_name(term) and not runs_on and not spells_out(term, heading)
    and (text.is_attached or term.cue == :over_term)
}

// How many lines of sentences there are before an entry, with no blank line among them.
fn welcome_size(lines: [Line]) -> Int? {
  size = try lines.find_where(line => {
    is_sentence = line.is_aside or (is_prose(line) and (ends_sentence(line) or is_long(line)))
    not line.is_attached or not is_sentence
  })

  (last, entry) = (try lines[..size].last(), lines[size])
  is_entry = entry.role == :text and not entry.is_marked() and document.is_entry(entry.text)
  is_whole = not lines[0].begins_small() and (ends_sentence(last) or last.text.ends_with(":"))
  if entry.is_attached and is_entry and is_whole and not lines[0].is_aside { size } else { none }
}

// In a list of abbreviations, "HR" over "Human resources" is an entry, and neither is a heading.
fn spells_out(line: Line, above: Line) -> Bool {
  not is_letter(above) and headwords.is_short_for(above.name(), line.text)
}

fn is_letter(line: Line) -> Bool {
  document.is_letters(line.name()) and line.text.char_list().any(unicode.is_letter)
}

fn is_prose(line: Line) -> Bool {
  line.role == :text and not line.is_marked() and not document.is_entry(line.text)
}

fn is_plain_name(line: Line) -> Bool {
  not ends_sentence(line) and document.is_name(line.text) and is_prose(line)
}

fn is_long(line: Line) -> Bool {
  line.text.cut_text(" (").0.words().list().size > most_words_in_short_name
}

fn ends_sentence(line: Line) -> Bool {
  text = unicode.split_suffix_where(line.text, char => "\"'”’)*_".contains("{char}")).0
  text.bytes is [.., '.' | '!' | '?']
}
