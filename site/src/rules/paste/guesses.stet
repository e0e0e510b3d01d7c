// Text from a wiki or a PDF has no marks, so what some of its lines are depends on those far above
// or below. This guesses at those before the page is read, and corrects the guesses afterwards.
import unicode
import ../departments
import ./continuation
import ./headwords
import ./line { Kind, Line }
import ./syntax
import ./welcomes

// Each has places among the lines. The `headings` are plain departments and letters. Each stands
// over a term that has its text beneath, or over a welcome and then entries.
pub data Guesses {
  headings: Set<Int> = Set(),
  welcomes: Set<Int> = Set(),
  sequels: Set<Int> = Set(),
}

pub fn from_looks(lines: [Line]) -> Guesses {
  are_entries = lines.map(line => line.looks_like_entry() and line.form != :aside)
  var guesses = Guesses { sequels: continuation.sequels(lines, are_entries, is_sure: false) }

  // It goes upward, since a department may stand over a letter.
  for at, line in reverse lines {
    if not line.is_plain_name() or line.is_item { continue }
    if at > 0 and spells_out(line, lines[at - 1]) { continue }

    is_department = departments.is_usual(line.name())
    if is_department and welcomes.size_above_entry(lines[at + 1..]) is some(size) {
      _ = guesses.headings.add(at)
      for below in at + 1..=at + size {
        _ = guesses.headings.swap_remove(below)
        _ = guesses.welcomes.add(below)
      }
    } else if (is_department or is_letter(line)) and guesses.may_head_term(lines, at) {
      _ = guesses.headings.add(at)
    }
  }

  guesses
}

// The guesses that fit the page, now that it has been read as `kinds`. A heading has to have a term
// under it after all, or be a department over a letter, and only a real entry has sequels.
pub fn Guesses.corrected(self, lines: [Line], kinds: [Kind]) -> Guesses {
  var headings = @headings
  headings.retain(at => {
    is_over_letter = @is_over_term(at + 1) and is_letter(lines[at + 1]) and not is_letter(lines[at])
    not @is_over_term(at) or kinds[at + 1] is :entry(_, "") or is_over_letter
  })

  sequels = continuation.sequels(lines, kinds.map(kind => kind.is_whole_entry()), is_sure: true)
  Guesses { headings, welcomes: @welcomes, sequels }
}

fn Guesses.is_over_term(self, at: Int) -> Bool { @headings.has(at) and not @welcomes.has(at + 1) }

fn Guesses.may_head_term(self, lines: [Line], at: Int) -> Bool {
  [heading, term, text, ..] = lines[at..] else return false
  runs_on = term.is_long() and (text.begins_small() or term.text.ends_with(":"))
  is_list = term.is_item and term.is_in_list_with(text)
  term.is_plain_name()
    and not (runs_on or is_list or spells_out(term, heading))
    and (text.is_attached or @is_over_term(at + 1))
}

// In a list of abbreviations, "HR" over "Human resources" is an entry, and neither is a heading.
fn spells_out(line: Line, above: Line) -> Bool {
  not is_letter(above) and headwords.is_short_for(above.name(), line.text)
}

fn is_letter(line: Line) -> Bool {
  syntax.is_letters(line.name()) and line.text.char_list().any(unicode.is_letter)
}
