// The questions that she means to ask a colleague, and her notes of the answers.
import json { Json }
import ./words

// What a question is about: a word, by its key, or an entry, by its id.
pub type Topic = word(Text) | entry(Text)
pub Topic is Json

pub fn topic_of(word: Str) -> Topic { :word(words.name_key(word)) }

// Where she first asked: a department's label, and a gap's sentence or an entry's definition. It
// `is_hers` if the sentence is from one of her notes.
pub data Context { department: Text, text: Text, is_hers: Bool = false }
pub Context is Json

pub data Note { text: Text }
pub Note is Json

// A word that she has typed in is a gap in any capitals. It has no context if that was how she first
// asked.
pub data Inquiry { term: Text, context: Context? = none, is_typed: Bool = false, note: Note? = none }
pub Inquiry is Json

// `inquiries` is in the order that she asked them.
pub type Notebook { pub readonly inquiries: Map<Topic, Inquiry> = Map() }
pub Notebook is Json

pub fn Notebook.new() -> Notebook { Notebook {} }

pub fn Notebook.ask(edit self, topic: Topic, term: Str, context: Context) {
  // To ask again changes nothing, and a new question goes last.
  claim if (old @inquiries).has(topic) {
    identical(self, old self)
  } else {
    @inquiries.keys() == (old @inquiries).keys() + [topic]
      and @inquiries.get(topic) == Inquiry { term, context }
  }

  claim @has_the_rest_of(old self, topic)

  if not @inquiries.has(topic) { @inquiries[topic] = Inquiry { term, context } }
}

pub fn Notebook.type_in(edit self, word: Str) {
  spec asked = (old @inquiries).get(topic_of(word)) else Inquiry { term: word }
  claim @inquiries.get(topic_of(word)) == Inquiry { ..asked, is_typed: true }
  claim @has_the_rest_of(old self, topic_of(word))

  @inquiries.get_or_insert(topic_of(word), Inquiry { term: word }).is_typed = true
}

// Another tab may have dropped the question meanwhile.
pub fn Notebook.answer(edit self, topic: Topic, text: Str) {
  claim match (old @inquiries).get(topic) {
    some(asked) => @inquiries.get(topic) == Inquiry { ..asked, note: Note { text } }
    none => not @inquiries.has(topic)
  }

  claim @has_the_rest_of(old self, topic)

  if edit @inquiries.get(topic) is some(inquiry) { inquiry.note = Note { text } }
}

pub fn Notebook.delete_note(edit self, topic: Topic) {
  claim @inquiries.get(topic) == (old @inquiries).get(topic).map(it => Inquiry { ..it, note: none })
  claim @has_the_rest_of(old self, topic)

  if edit @inquiries.get(topic) is some(inquiry) { inquiry.note = none }
}

pub fn Notebook.drop(edit self, topic: Topic) {
  claim not @inquiries.has(topic) and @has_the_rest_of(old self, topic)

  @inquiries.retain((other, _) => other != topic)
}

spec fn Notebook.has_the_rest_of(self, before: Notebook, topic: Topic) -> Bool {
  every other: Topic {
    other == topic or @inquiries.get(other) == before.inquiries.get(other)
  }
}

// The entries that her questions are about.
pub fn Notebook.ids(self) -> List<Text> {
  @inquiries.keys().filter_map(topic => if topic is :entry(id) { some(copy id) } else { none })
}

// The words and phrases that are gaps because she typed them in.
pub fn Notebook.typed(self) -> List<Text> {
  @inquiries.values().filter(it => it.is_typed).map(it => copy it.term)
}

// Her notes, as a glossary takes them. `on_entries` is by the entries' ids.
pub data Notes { on_entries: Map<Text, Text> = Map() }

pub fn Notebook.notes(self) -> Notes {
  claim every id: Text { result.on_entries.get(id) == @inquiries.get(:entry(id))?.note?.text }

  var notes = Notes {}
  for topic, inquiry in @inquiries {
    if topic is :entry(id) and inquiry.note is some(note) { notes.on_entries[id] = note.text }
  }

  notes
}
