// Her questions and notes, which are kept in this browser, apart from the text that she pasted.
import storage
import unicode
import ../rules/answering
import ../rules/asking
import ../rules/entry { Department }
import ../rules/notebook { Context, Notebook, Topic, topic_of }
import ../rules/passage { Passage }
import ./library
import ./progress

live own = storage.slot("glossary.notebook", Notebook())
live of_sample = storage.slot("glossary.sample_notebook", Notebook())

pub live own_notebook = @own.value
pub live notebook = if library.is_sample { @of_sample.value } else { @own_notebook }
pub live open_count = @notebook.questions.count((_, question) => question.note is none)

pub fn has_asked(topic: Topic) -> Bool { @notebook.questions.has(topic) }

// The word is the gap at `position` in `passage`.
pub fn ask_about_gap(word: Str, passage: Passage, position: Int) {
  context = asking.context_of(passage, position, library.glossary)
  change(it => it.ask(topic_of(word), word, context))
}

pub fn ask_about_entry(id: Str) {
  entry = copy library.glossary.article(id).entry
  context = Context { department: entry.department.label(), text: entry.definition }
  change(it => it.ask(:entry(id), entry.term, context))
}

// To type in a word takes back having said that she knows it.
pub fn type_in(word: Str) {
  change(it => it.type_in(word))
  if progress.reader.knows_word(word) { progress.set_word_known(word, false) }
}

// Returns the reason if the answer is refused. Only a note on a gap goes in the `picked`
// department.
pub fn answer(topic: Topic, text: Str, picked: Department) -> Text? {
  question = try @notebook.questions.get(topic)
  department: Department? = if topic is :word(_) { picked } else { none }
  if answering.refusal(question, text, department, library.glossary) is some(reason) {
    return reason
  }

  change(it => it.answer(topic, unicode.trim(text), department?.label()))
  none
}

pub fn delete_note(topic: Topic) { change(it => it.delete_note(topic)) }

pub fn drop(topic: Topic) { change(it => it.drop(topic)) }

fn change(make_change: pure fn(edit Notebook)) {
  if library.is_sample { @of_sample.change(make_change) } else { @own.change(make_change) }
}
