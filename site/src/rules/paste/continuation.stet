// Does a line continue the definition above it? Every rule for that is here.
//
// - `continues` decides, as the page is read from the top. It goes by `is_wrapped` and `sequels`.
// - `text_under` overrules it, where a vote finds that a heading is a term after all.
import ../departments
import ./line { Kind, Level, Line }
import ./syntax

// `first` began the entry that's being read, and `above` is the kind of the line above.
pub fn continues(line: Line, first: Line, above: Kind, is_sequel: Bool) -> Bool {
  if above is :entry(_, "") { return not line.is_tabled() }
  match line.form {
    :in_table(_) | :marked => false
    :aside => true
    :plain => is_sequel or (above is not :row(_) and is_wrapped(line, first))
  }
}

// Whether it's prose that's indented, begins in a small letter or ends in a full stop. `first`
// began the entry.
pub fn is_wrapped(line: Line, first: Line) -> Bool {
  line.is_attached
    and not line.looks_like_entry()
    and (line.indent > first.indent or line.begins_small() or line.text.ends_with("."))
}

// The places of the lines that go on with a "Term: definition" entry, even in capitals or as a
// list. `are_entries` says which lines are such entries. Until that `is_sure`, one under a name may
// only be that name's text, so what looks like the next term is left to be one.
pub fn sequels(lines: [Line], are_entries: [Bool], is_sure: Bool) -> Set<Int> {
  var places = Set<Int>(), entry: Int? = none, is_in_doubt = false
  for at, line in lines {
    below: read Line? = lines.get(at + 1)
    is_in_doubt = is_in_doubt and line.is_attached
    if are_entries[at] {
      entry = at
    } else if entry is some(first)
        and is_sequel(line, lines[first], lines[at - 1], below)
        and not (is_in_doubt and looks_like_term(line, below)) {
      _ = places.add(at)
    } else {
      entry = none
      if not is_sure and line.is_plain_name() and not may_be_heading(line) { is_in_doubt = true }
    }
  }

  places
}

// `first` began the entry whose text is `above`.
fn is_sequel(line: Line, first: Line, above: Line, below: read Line?) -> Bool {
  if not line.is_attached or line.form is :in_table(_) | :marked { return false }
  if line.form == :aside or is_wrapped(line, first) { return true }
  if line.looks_like_entry() or syntax.is_rule(line.text) { return false }

  is_above_entry = below is some(next) and next.looks_like_entry() and next.form != :aside

  // In a list, "Sales" and "A" are items like any others.
  is_item = line.is_item and not line.is_in_list_with(first)
  is_above_item = below is some(next) and next.is_attached and line.is_in_list_with(next)
  if is_item and (line.is_in_list_with(above) or (is_above_item and not is_above_entry)) {
    return true
  }

  if may_be_heading(line) or below?.is_tabled() == true { return false }

  // Between whole entries, a name may be an unusual department, or a term that lacks its text.
  stands_apart = line.text.ends_with(":") or above.ends_sentence()
  is_item or line.is_long() or not (stands_apart and is_above_entry and line.is_plain_name())
}

fn looks_like_term(line: Line, below: read Line?) -> Bool {
  text = below else return false
  has_text = text.is_attached and text.is_prose() and (text.ends_sentence() or text.is_long())
  has_text and line.is_plain_name() and not line.is_item and not line.is_long()
}

fn may_be_heading(line: Line) -> Bool {
  departments.is_usual(line.name()) or syntax.is_letters(line.name())
}

// The places of the lines from the heading at `start` up to the next heading or table, apart from
// rules such as "---". Only a marked heading ends a marked heading's text, and a blank line also
// ends a bare name's. `levels` has the level of each line that may be a heading.
pub fn text_under(start: Int, lines: [Line], kinds: [Kind], levels: [Level?]) -> List<Int> {
  var places = List<Int>()
  for at in start + 1..lines.size {
    line = lines[at]
    if line.is_tabled() or levels[at] is some(:hashes(_) | :brackets) { break }
    if levels[start] == :bare {
      is_next_name = levels[at] is not none or kinds[at] is :heading(_)
      if not line.is_attached or (is_next_name and not is_wrapped(line, lines[start])) { break }
    }

    if not syntax.is_rule(line.text) { places.push(at) }
  }

  places
}
