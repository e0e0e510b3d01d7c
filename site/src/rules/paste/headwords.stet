// Stage 6 reads what stands before a definition, as in "Annual recurring revenue (ARR) [Finance]".
import unicode
import ../capitals
import ../departments { Register }
import ../entry { Department, Entry }
import ../forms
import ../words
import ./decoration

const commas = ascii_set(",;")

// Takes entries whose terms are still as they were written, and moves what's in their brackets to
// their aliases and departments. A term that departments share becomes an entry in each.
pub fn unpack(take entries: List<Entry>) -> List<Entry> {
  var bracketed = List<List<Text>>()
  for edit entry in entries {
    lists = take_off_brackets(edit entry)
    bracketed.push(lists.flat_map(list => names_after(entry.term, list)))
  }

  with_names(entries, bracketed)
}

// Square brackets give the entry its department, and this returns what's in the round ones. A
// parenthesis only counts after a space, so "401(k)" keeps its own.
pub fn take_off_brackets(edit entry: Entry) -> List<Text> {
  entry.term = decoration.without_link(entry.term)
  if take_bracketed(edit entry.term, "[", "]") is some(name) {
    entry.department = departments.named(name)
  }

  var lists = List<Text>()
  while take_bracketed(edit entry.term, " (", ")") is some(list) { lists.push(list) }
  lists
}

// `bracketed` has the names that followed each entry's term. Each is an alias or a department.
pub fn with_names(take entries: List<Entry>, bracketed: [List<Text>]) -> List<Entry> {
  var register = Register()
  for edit entry in entries { entry.department = register.enter(entry.department) }

  // A department that's first named further down counts too, so this needs a second pass.
  var unpacked = List<Entry>()
  for at, edit entry in entries {
    var owners = List<Department>()
    for name in bracketed[at] {
      if not is_short_for(name, entry.term)
          and not is_short_for(entry.term, name)
          and register.enter_listed(name) is some(listed) {
        owners.append(listed)
      } else {
        entry.aliases.push(name)
      }
    }

    if owners.is_empty() {
      owners = register.enter_listed(entry.department.label()) else panic("it was entered above")
    }

    entry.term = Text(decoration.without_emphasis(entry.term))
    for department in Set.of(owners) { unpacked.push(Entry { ..entry, department }) }
  }

  unpacked
}

// The names in a list such as "ARR, run rate".
pub fn split_names(list: Str) -> List<Text> {
  names = list.split_in(commas).map(name => Text(decoration.without_emphasis(name)))
  names.filter(name => not name.is_empty())
}

fn names_after(term: Str, list: Str) -> List<Text> {
  if capitals.is_one_word_abbreviation(term) {
    split_after_full_name(list)
  } else {
    split_names(list)
  }
}

// A full name keeps its commas, but usual departments and other abbreviations may follow it.
fn split_after_full_name(list: Str) -> List<Text> {
  // Where every word is in capitals, those don't show that a long one is an abbreviation.
  has_small_letters = list.char_list().any(unicode.is_lower)
  var end = list.size
  for piece in reverse list.split_in(commas) {
    name = decoration.without_emphasis(piece)
    is_short = capitals.is_short_abbreviation(name)
      or (has_small_letters and capitals.is_one_word_abbreviation(name))
    if not is_short and not name.split('/').list().all(departments.is_usual) {
      in_full = list.first_bytes(end)
      return [Text(decoration.without_emphasis(in_full))] + split_names(list.trim_prefix(in_full))
    }

    end -= piece.size + 1
  }

  split_names(list)
}

fn take_bracketed(edit text: Text, open: Str, close: Str) -> Text? {
  (before, some(rest)) = text.cut_text(open) else return none
  (inside, some(after)) = rest.cut_text(close) else return none
  if before.is_blank() and after.is_blank() { return none }

  found = Text(unicode.trim(inside))
  text = "{before.trim_end()}{after}".trim()
  found
}

// In "Human resources (HR)", "HR" is an abbreviation, though it's also a department.
pub fn is_short_for(short: Str, term: Str) -> Bool {
  forms.initials(words.name_key(term)).has(words.name_key(short))
}
