// Finds the words that look like jargon, and that the glossary lacks.
import unicode
import ./lexicon { Mention }
import ./words { Token }

const most_capitals = 6

// The names that were spotted in a text, with the gaps between them, from left to right.
pub fn among(names: [Mention], text: Str, tokens: [Token]) -> List<Mention> {
  // No name is lost to a gap, and a gap has no meaning.
  claim every name in names { result.has(name) }
  claim every it in result {
    names.has(it) or (it.gap is not none and it.meanings.is_empty())
  }

  var mentions = List<Mention>(), from = 0
  for name in names {
    mentions.append(between(from, name.start, text, tokens))
    mentions.push(name)
    from = name.end
  }

  mentions + between(from, text.size, text, tokens)
}

fn between(start: Int, end: Int, text: Str, tokens: [Token]) -> List<Mention> {
  claim every it in result { it.gap is not none and it.meanings.is_empty() }

  first = tokens.partition_point(token => token.start < start)
  after = tokens.partition_point(token => token.start < end)
  var found = List<Mention>()
  for at in first..after {
    token = tokens[at]
    written = text.slice(token.start, token.end) else panic("a token is made of whole characters")
    word = in_capitals(written) else continue
    if words.ends_in_time(tokens[..=at]) { continue }
    found.push(Mention { start: token.start, end: token.end, gap: word })
  }

  found
}

// The word without a plural's s, if it's such a word as "NRR" or "B2B".
fn in_capitals(written: Str) -> Text? {
  // Most words are in small letters, and this passes over them quickly.
  if written.bytes is ['a'..='z', ..] or written.size < 2 { return none }

  word = words.as_seen(written).trim_suffix("s")
  if are_capitals(word.char_list()) { Text(word) } else { none }
}

fn are_capitals(letters: [Char]) -> Bool {
  [first, ..] = letters else return false
  letters.size <= most_capitals
    and letters.all(it => unicode.is_upper(it) or unicode.is_digit(it))
    and unicode.is_upper(first)
    and letters[1..].any(unicode.is_upper)
}
