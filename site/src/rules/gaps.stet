// Finds the words that the glossary lacks: those that look like jargon, and those that she typed
// in.
import unicode
import ./capitals
import ./lexicon { Mention }
import ./words { Token }

// The words and phrases that she has typed in, by their keys. `beginnings` has each key's first
// token, its first two, and so on.
pub type Phrases { by_key: Map<Text, Text> = Map(), beginnings: Set<Text> = Set() }

pub fn Phrases.new(typed: [Text]) -> Phrases {
  var phrases = Phrases {}
  for phrase in typed {
    var key = ""
    for token in words.tokenize(phrase) {
      words.add_to_key(edit key, token)
      _ = phrases.beginnings.add(key)
    }

    phrases.by_key[key] = phrase
  }

  phrases
}

// The longest of them that these tokens begin with.
fn Phrases.longest(self, text: Str, tokens: [Token]) -> Mention? {
  claim if result is some(it) { is_gap(it) }

  if @by_key.is_empty() { return none }
  var longest: Mention? = none, key = ""
  for token in tokens {
    words.add_to_key(edit key, token)
    singular = if text[token.end - 1] == 's' { key.trim_suffix("s") } else { key[..] }
    if (@by_key.get(key) else @by_key.get(singular)) is some(phrase) {
      longest = Mention { start: tokens[0].start, end: token.end, gap: copy phrase }
    }

    if not @beginnings.has(key) { break }
  }

  longest
}

// The names that were spotted in a text, with the gaps between them, from left to right.
pub fn among(names: [Mention], text: Str, tokens: [Token], typed: Phrases) -> List<Mention> {
  // No name is lost to a gap, and a gap has no meaning.
  claim every name in names { result.has(name) }
  claim every it in result { names.has(it) or is_gap(it) }

  var mentions = List<Mention>(), from = 0
  for name in names {
    mentions.append(between(from, name.start, text, tokens, typed))
    mentions.push(name)
    from = name.end
  }

  mentions + between(from, text.size, text, tokens, typed)
}

spec fn is_gap(mention: Mention) -> Bool { mention.gap is not none and mention.meanings.is_empty() }

fn between(start: Int, end: Int, text: Str, tokens: [Token], typed: Phrases) -> List<Mention> {
  claim every it in result { is_gap(it) }

  first = tokens.partition_point(token => token.start < start)
  after = tokens.partition_point(token => token.start < end)
  var found = List<Mention>()
  for at in first..after {
    if found.last() is some(previous) and tokens[at].start < previous.end { continue }
    gap = gap_at(text, tokens[at..after], typed) else continue
    if not words.ends_in_time(tokens[..=at]) { found.push(gap) }
  }

  found
}

// A phrase wins over its first word. A word in capitals is the same gap whatever she has typed.
fn gap_at(text: Str, tokens: [Token], typed: Phrases) -> Mention? {
  claim if result is some(it) { is_gap(it) }

  (start, end) = (tokens[0].start, tokens[0].end)
  phrase = typed.longest(text, tokens)
  if phrase is some(longer) and longer.end > end { return phrase }

  written = text.slice(start, end) else panic("a token is made of whole characters")
  word = capitals.as_gap(written) else return phrase
  Mention { start, end, gap: word }
}

// What she has typed, on one line, and in the singular if it's a word in capitals.
pub fn as_asked(typed: Str) -> Text {
  phrase = unicode.words(words.as_seen(typed)).join(" ")
  capitals.as_gap(phrase) else phrase
}
