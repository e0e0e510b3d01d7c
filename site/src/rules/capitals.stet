// Every way that the page judges a word by its capitals. The rules differ because a wrong guess
// costs something different in each job. capitals.tests shows how each judges the same words.
//
// - `is_short_abbreviation`: must one of the glossary's names be written with its capitals?
// - `casing_of`: is a word in a text written with them, in the singular or the plural?
// - `is_one_word_abbreviation`: do the brackets after a pasted term hold its full name?
// - `as_gap`: does a word that the glossary lacks look like jargon?
import unicode
import ./words

const longest_short_abbreviation = 5
const longest_gap = 6

// Whether it has capitals that the start of a sentence wouldn't explain, as "IT" and "SaaS" have.
// The next two rules rest on this.
fn has_deliberate_capitals(text: Str) -> Bool {
  spec upper = text.char_list().count(unicode.is_upper)
  claim if upper == 0 { not result }                                             // "it"
  claim if upper == 1 and text.char_list().any(unicode.is_lower) { not result }  // "It"
  claim if upper >= 2 { result }                                                 // "IT"

  letters = text.char_list()
  capitals = letters.count(unicode.is_upper)
  capitals > 1 or (capitals == 1 and not letters.any(unicode.is_lower))
}

// Such a name only fits in capitals, so "IT" isn't "it". A longer one, such as "RUNWAY", may just
// be a word in a glossary that writes all its terms that way, so it fits in any.
pub fn is_short_abbreviation(name: Str) -> Bool {
  name.char_count() <= longest_short_abbreviation and has_deliberate_capitals(name)
}

// The plural "POs" is another word than "POS", though they have the same key.
pub type Casing = ordinary | capitals | capitals_and_small_s

// A short abbreviation fits a word that has its casing.
pub fn casing_of(text: Str) -> Casing {
  spec has_capitals = has_deliberate_capitals(text) or is_plural_code(text)
  claim (result == :ordinary) == not has_capitals
  claim (result == :capitals_and_small_s) == (has_capitals and text.bytes.last() == 's')

  if not has_deliberate_capitals(text) and not is_plural_code(text) { return :ordinary }
  if text.ends_with("s") { :capitals_and_small_s } else { :capitals }
}

// "P0s" has just one capital, as "As" has, but its digit shows that it's no ordinary word. Only
// `casing_of` asks, so that it fits the name "P0". As a name itself, "P0s" is no abbreviation.
fn is_plural_code(text: Str) -> Bool {
  claim if result {
    text.char_list().any(unicode.is_digit) and text.bytes.last() == 's'
  }

  text.ends_with("s")
    and text.char_list().any(unicode.is_digit)
    and has_deliberate_capitals(text.trim_suffix("s"))
}

// Such a term stands for a full name, which may have commas in it. That's so however long it is, as
// with "EBITDA", but one capital isn't enough, since "P0" stands for nothing.
pub fn is_one_word_abbreviation(name: Str) -> Bool {
  unicode.words(name).size == 1 and name.char_list().count(unicode.is_upper) >= 2
}

// The word without a plural's s, if it's such a word as "NRR" or "B2B". No glossary vouches for it,
// so this is the only rule that allows no small letter or sign.
pub fn as_gap(written: Str) -> Text? {
  // Most words are in small letters, and this passes over them quickly.
  if written.bytes is [_] | ['a'..='z', ..] | [_, 'a'..='z', ..] { return none }

  word = words.as_seen(written).trim_suffix("s")
  if are_gap_letters(word.char_list()) { Text(word) } else { none }
}

fn are_gap_letters(letters: [Char]) -> Bool {
  [first, ..] = letters else return false
  letters.size <= longest_gap
    and letters.all(it => unicode.is_upper(it) or unicode.is_digit(it))
    and unicode.is_upper(first)
    and letters[1..].any(unicode.is_upper)
}
