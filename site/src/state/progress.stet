// What the reader has marked, which is kept in this browser.
import storage
import ../rules/circles { Links }
import ../rules/reader { Choice, Question, Reader }
import ./library

live saved = storage.slot("glossary.reader", Reader {})

pub live marks = @saved.value

// Marks on entries that have left the glossary are kept, in case they come back, but not counted.
pub live known_count = library.glossary.articles.count((id, _) => @marks.known.has(id))

// Her choices decide where some words lead, so they can make or break a circle.
pub live links = Links(library.glossary, @marks)
pub live circles_found = @links.circles()

pub fn knows(id: Str) -> Bool { @marks.known.has(id) }

pub fn set_known(id: Str, is_known: Bool) { @saved.change(it => it.set_known(id, is_known)) }

pub fn choose(question: Question, choice: Choice) {
  @saved.change(it => it.choose(question, choice))
}

pub fn set_takes_only_meanings(is_on: Bool) { @saved.change(it => it.takes_only_meanings = is_on) }

pub fn forget_choices_in(passage: Str) {
  if @marks.has_answered_in(passage) { @saved.change(it => it.forget_answers_in(passage)) }
}
