// Is a line a welcome? That's a sentence or two under a department's name, which is no definition.
import ./line { Line }

// How many lines of sentences there are before an entry, with no blank line among them. `lines` are
// those under a usual department's plain name.
pub fn size_above_entry(lines: [Line]) -> Int? {
  size = try lines.find_where(line => {
    is_sentence =
      line.form == :aside or (line.is_prose() and (line.ends_sentence() or line.is_long()))
    not line.is_attached or not is_sentence
  })

  (last, entry) = (try lines[..size].last(), lines[size])
  if lines[0].form == :aside or lines[0].begins_small() { return none }
  if not last.ends_sentence() and not last.text.ends_with(":") { return none }
  if entry.is_attached and entry.looks_like_entry() and entry.form != :marked { size } else { none }
}
