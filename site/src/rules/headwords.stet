// Reads what stands before a definition, as in "Annual recurring revenue (ARR) [Finance]".
import unicode
import ./decoration
import ./departments { Register }
import ./entry { Department, Entry }
import ./forms
import ./words

// Takes entries whose terms are still as they were written, and moves what's in their brackets to
// their aliases and departments. A term that departments share becomes an entry in each.
pub fn unpack(take entries: List<Entry>) -> List<Entry> {
  var register = Register()
  for edit entry in entries {
    entry.term = decoration.without_link(entry.term)
    if take_bracketed(edit entry.term, "[", "]") is some(name) {
      entry.department = departments.named(name)
    }

    entry.department = register.enter(entry.department)
  }

  // A department that's first named further down counts too, so this needs a second pass.
  var unpacked = List<Entry>()
  for edit entry in entries {
    var owners = List<Department>()
    for note in take_notes(edit entry.term) {
      if not is_short_for(note, entry.term)
          and not is_short_for(entry.term, note)
          and register.enter_listed(note) is some(listed) {
        owners.append(listed)
      } else {
        entry.aliases.push(note)
      }
    }

    if owners.is_empty() {
      owners = register.enter_listed(entry.department.label()) else panic("it was entered above")
    }

    entry.term = Text(decoration.without_emphasis(entry.term))
    for department in Set.of(owners) { unpacked.push(Entry { ..entry, department }) }
  }

  unpacked
}

// The names in a list such as "ARR, run rate".
pub fn split_names(list: Str) -> List<Text> {
  names = list.split_in(ascii_set(",;")).map(name => Text(decoration.without_emphasis(name)))
  names.filter(name => not name.is_empty())
}

// A parenthesis only counts after a space, so "401(k)" keeps its own.
fn take_notes(edit term: Text) -> List<Text> {
  var notes = List<Text>()
  while take_bracketed(edit term, " (", ")") is some(list) { notes.append(split_names(list)) }
  notes
}

fn take_bracketed(edit text: Text, open: Str, close: Str) -> Text? {
  (before, some(rest)) = text.cut_text(open) else return none
  (inside, some(after)) = rest.cut_text(close) else return none
  if before.is_blank() and after.is_blank() { return none }

  found = Text(unicode.trim(inside))
  text = "{before.trim_end()}{after}".trim()
  found
}

// In "Human resources (HR)", the note is an abbreviation, though it's also a department.
fn is_short_for(note: Str, term: Str) -> Bool {
  forms.initials(words.name_key(term)).has(words.name_key(note))
}
