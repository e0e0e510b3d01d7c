// Takes off the marks that a word processor or a wiki puts round a line or a name.
import unicode

const bullets: [Str] = ["- ", "* "]

// The last two are how Word's symbol fonts are pasted.
const bullet_signs = "•◦●○▪■‣·\u{f0b7}\u{f0a7}"

const emphases: [(Str, Str)] = [("*", "*"), ("_", "_"), ("`", "`"), ("\"", "\""), ("“", "”")]

pub fn without_bullet_or_bold(line: Str) -> Text {
  var text = unicode.trim(line)
  for bullet in bullets { text = text.trim_prefix(bullet) }
  (_, rest) = unicode.split_prefix_where(text, char => bullet_signs.contains("{char}"))
  unicode.trim(rest.replace("**", ""))
}

pub fn has_bullet(line: Str) -> Bool {
  text = unicode.trim(line)
  bullets.any(bullet => text.starts_with(bullet)) or bullet_signs.contains(text.first_chars(1))
}

// Drops a mark such as "1." or "+", which might mean something in the midst of a definition.
pub fn without_list_mark(line: Str) -> Str {
  (mark, rest) = unicode.split_prefix_where(line, char => not char.is_space())
  is_mark = mark is "-" | "*" | "+" | "–" | ">" or line.starts_with("o\t") or is_numbering(mark)
  if is_mark and not rest.is_empty() { unicode.trim(rest) } else { line }
}

// As in "1.", "1.2.", "(3)" and "b)".
fn is_numbering(mark: Str) -> Bool {
  label = (mark.strip_suffix(".") else mark.strip_suffix(")") else return false).trim_prefix("(")
  label.bytes is ['a'..='z'] or label.replace(".", "").parse_digits(10) is not none
}

// Keeps just the words of a link that begins the text, as in "[Lead](address)" or "[[Lead]]".
pub fn without_link(text: Str) -> Text {
  inside = text.strip_prefix("[") else return text
  if inside.strip_prefix("[") is some(page) and page.cut_text("]]") is (name, some(after)) {
    return if name.is_blank() { text } else { "{name}{after}" }
  }

  (label, some(rest)) = inside.cut(']') else return text
  (_, some(after)) = (rest.strip_prefix("(") else return text).cut(')') else return text
  if label.is_blank() { text } else { "{label}{after}" }
}

// Drops the italics, backticks or quotation marks round the whole of a name.
pub fn without_emphasis(name: Str) -> Str {
  var plain = unicode.trim(name)
  for (open, close) in emphases {
    while plain.strip_prefix(open)?.strip_suffix(close) is some(inside) and not inside.is_blank() {
      plain = inside
    }
  }

  plain
}
