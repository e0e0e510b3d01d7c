// When a note is refused, and when it's set aside.
import ./glossary { Glossary }
import ./notebook { Topic }
import ./words

// Why this answer can't be saved, if it can't.
pub fn refusal(text: Str) -> Text? {
  if words.name_key(text).is_empty() { return "Write an answer first. A note can't be blank." }
  none
}

// Why her note on this topic isn't used, if it isn't.
pub fn why_set_aside(topic: Topic, glossary: Glossary) -> Text? {
  :entry(id) = topic else return none
  if glossary.articles.has(id) { none } else { "Its entry is no longer in the glossary." }
}
