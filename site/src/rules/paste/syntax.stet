// What a piece of text looks like by itself: an entry, a heading with marks, an aside, a rule or a
// name. Every stage of reading a paste asks this, and it asks nothing of them.
import unicode

const separators: [Str] = [": ", " - ", " – ", "—", " = ", "\t"]

const aside_labels: [Str] = ["example", "note", "see also"]
const range_signs: [Str] = ["-", "–", "—", " to "]

// More words than this make a sentence, and not a term or a heading.
const most_words_in_name = 10

pub fn is_entry(text: Str) -> Bool { split_entry(text) is not none }

// Cuts a line at its first separator, into a term and a definition.
pub fn split_entry(text: Str) -> (Text, Text)? {
  if is_letters(text.trim_start_chars(ascii_set("#"))) { return none }

  plain = with_plain_spaces(text)
  separator = try separators.min_by(it => plain.find_bytes(it) else plain.size)
  (before, some(_)) = plain.cut_text(separator) else return none
  after = text.trim_prefix(text.first_chars(before.char_count() + separator.char_count()))
  (term, definition) = (unicode.trim(before).trim_suffix(":"), unicode.trim(after))
  if is_name(term) and not definition.is_empty() { (Text(term), Text(definition)) } else { none }
}

// A wiki often puts a no-break space after a bold term.
fn with_plain_spaces(text: Str) -> Text {
  unicode.split_where(text, char => unicode.category(char) == :space_separator).join(" ")
}

pub fn is_name(text: Str) -> Bool {
  name = text.cut_text(" (").0
  name.char_list().any(unicode.is_word_char) and name.words().list().size <= most_words_in_name
}

// The name in "## Finance" or "[Finance]".
pub fn marked_heading(text: Str) -> Str? {
  looks_like_entry = split_entry(text) is not none
  if text.starts_with("#") and not looks_like_entry { return without_hashes(text) }

  // "[Sales] Lead: A buyer [new]" is an entry.
  name = (try (try text.strip_prefix("[")).strip_suffix("]")).trim()
  if looks_like_entry and name.has(']') { none } else { name }
}

// "## Stage 1: Discovery" is marked as a heading, though it looks like an entry. "#help: Ask"
// isn't.
pub fn is_marked(text: Str) -> Bool {
  text.cut(' ').0.trim_chars(ascii_set("#")).is_empty() or marked_heading(text) is not none
}

// Marks that close a heading stand apart from it, so "## C#" keeps its own.
pub fn without_hashes(text: Str) -> Str {
  name = text.trim_start_chars(ascii_set("#"))
  unclosed = name.trim_end_chars(ascii_set("#"))
  (if unclosed.ends_with(" ") { unclosed } else { name }).trim_chars(ascii_set(": "))
}

// An aside, such as "Example: Acme.", belongs to the definition above it.
pub fn begins_aside(text: Str) -> Bool {
  (label, some(_)) = text.cut(':') else return false
  aside_labels.has(with_plain_spaces(label).trim_chars(ascii_set("*_ ")).lower_ascii())
}

pub fn is_rule(text: Str) -> Bool { text.trim_chars(ascii_set("-=_*")).is_empty() }

// The marks that a heading's underline stands for.
pub fn hashes_for(underline: Str) -> Str? {
  if underline.size < 3 or not is_rule(underline) { return none }
  if underline.starts_with("=") { "#" } else { "##" }
}

// "A" and "A-C" head parts of an alphabetical list, and aren't departments.
pub fn is_letters(name: Str) -> Bool {
  name.char_count() <= 1 or range_signs.any(sign => {
    name.cut_text(sign) is (from, some(to)) and is_one_letter(from) and is_one_letter(to)
  })
}

fn is_one_letter(text: Str) -> Bool {
  letter = unicode.trim(text).trim_suffix(":")
  letter.char_count() == 1
    and letter.char_list().all(it => unicode.is_upper(it) or unicode.is_lower(it))
}
