// Is a line a welcome? A department's name with sentences under it looks just like a term with its
// definition, so only what comes next can tell them apart. That may be an entry, a table or a
// deeper heading, and each has its rule here. The name is then a heading, and its welcome is left
// out.
import ../departments
import ./line { Kind, Line }

// How many lines of welcome there are between a usual department's plain name and a
// "Term: definition" line, with no blank line among them. `lines` are those below the name.
pub fn size_above_entry(lines: [Line]) -> Int? {
  size = try lines.find_where(line => {
    is_sentence =
      line.form == :aside or (line.is_prose() and (line.ends_sentence() or line.is_long()))
    not line.is_attached or not is_sentence
  })

  (last, entry) = (try lines[..size].last(), lines[size])
  if lines[0].form == :aside or lines[0].begins_small() { return none }
  if not last.ends_sentence() and not last.text.ends_with(":") { return none }
  if entry.is_attached and entry.looks_like_entry() and entry.form != :marked { size } else { none }
}

// Whether any text below this plain name is a welcome, since a table's header comes next. It has to
// be a usual department or the page's title.
pub fn is_above_table(name: Str, below: [Line]) -> Bool {
  if not departments.is_usual(name) and departments.under_heading(name) != :general { return false }
  below.first_where(it => it.form == :marked or it.begins_entries())?.form == :in_table(:header)
}

// How many lines of welcome a department with # marks has. `kinds` are those of the lines between
// it and a deeper heading, from when it was taken for a term.
pub fn size_above_heading(kinds: [Kind]) -> Int {
  kinds.find_where(kind => kind != :more_definition) else kinds.size
}
