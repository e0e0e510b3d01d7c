// Splits text into the words and signs that names are matched by.
import unicode

// A word, or one sign such as "&". `start` and `end` count bytes, and `key` ignores case.
pub data Token { start: Int, end: Int, key: Text, follows_space: Bool }

// Spaces aren't tokens, and nor is a hyphen after a word, so "burn-rate" reads as "burn rate".
pub fn tokenize(text: Str) -> List<Token> {
  var tokens = List<Token>(), is_in_word = false, follows_space = false
  for (start, char) in unicode.char_indices(text) {
    if is_unseen(char) { continue }

    end = start + "{char}".size
    is_letter = unicode.is_word_char(char)
    is_space = unicode.trim("{char}").is_empty() or (is_in_word and char is '-' | '‐' | '‑')
    key = if char == '’' { "'" } else { "{unicode.lower_char(char)}" }
    if is_letter and is_in_word {
      edit word = tokens[tokens.size - 1]
      word.end = end
      word.key.add(key)
    } else if not is_space {
      tokens.push(Token { start, end, key, follows_space })
    }

    is_in_word = is_letter
    follows_space = is_space
  }

  // An accent may have been typed apart from its letter.
  for edit token in tokens {
    if token.key.char_count() > 1 { token.key = unicode.nfc(token.key) }
  }

  tokens
}

// A soft hyphen, a zero-width space and the like. What shapes or joins an emoji can be seen.
fn is_unseen(char: Char) -> Bool {
  unicode.is_default_ignorable(char) and char is not ('\u{fe0f}' | '\u{200d}')
}

// The text without what can't be seen, and with each accent joined to its letter.
pub fn as_seen(text: Str) -> Text { unicode.nfc(unicode.split_where(text, is_unseen).join("")) }

// Two names have the same key if they differ only in case, spacing and hyphens.
pub fn name_key(name: Str) -> Text {
  var key = ""
  for token in tokenize(name) { add_to_key(edit key, token) }
  key
}

pub fn add_to_key(edit key: Text, token: Token) {
  if token.follows_space and not key.is_empty() { key.add(" ") }
  key.add(token.key)
}

// Whether these tokens end in a time such as "3 PM" or "4:30 AM".
pub fn ends_in_time(tokens: [Token]) -> Bool {
  [.., _, last] = tokens else return false
  if last.key is not ("am" | "pm") { return false }

  before = tokens[..tokens.size - 1]
  if has_fraction(before) {
    minutes = before[before.size - 1].key
    minutes.bytes is ['0'..='5', '0'..='9'] and ends_in_hour(before[..before.size - 2])
  } else {
    ends_in_hour(before)
  }
}

fn ends_in_hour(tokens: [Token]) -> Bool {
  hour = (tokens.last() else return false).key
  hour.size <= 2 and hour.parse_digits(10) is some(1..=12) and not has_fraction(tokens)
}

// Whether the last token is joined to a number before it, as in "13:10" and "2.5".
fn has_fraction(tokens: [Token]) -> Bool {
  [.., whole, sign, last] = tokens else return false
  whole.key.parse_digits(10) is not none
    and sign.key is ":" | "."
    and not (sign.follows_space or last.follows_space)
}

expect name_key("  Go-to-Market\u{a0} plan ") == "go to market plan"
expect name_key("P&L") == "p&l"
expect name_key("burn - rate") == "burn - rate"
expect name_key("Employer’s Café") == "employer's café"
expect tokenize("é, b").map(token => (token.start, token.end)) == [(0, 2), (2, 3), (4, 5)]
