// The questions that she means to ask a colleague, and her notes of the answers.
import json { Json }
import ./departments { Register }
import ./entry { Department, Entry }
import ./words

// What a question is about: a word, by its key, or an entry, by its id.
pub type Topic = word(Text) | entry(Text)
pub Topic is Json

pub fn topic_of(word: Str) -> Topic { :word(words.name_key(word)) }

// Where she first asked: a department's label, and a gap's sentence or an entry's definition. It
// `is_hers` if the sentence is from one of her notes.
pub data Context { department: Text, text: Text, is_hers: Bool = false }
pub Context is Json

// Only a note on a gap has a `department`, which is a label.
pub data Note { number: Int, text: Text, department: Text? = none }
pub Note is Json

// The id of the entry that a note on a gap becomes. None of the company's is the same, since
// theirs all have a dot.
pub fn Note.id(self) -> Text { "note-{@number}" }

// A word that she has typed in is a gap in any capitals. It has no context if that was how she
// first asked.
pub data Question {
  term: Text,
  context: Context? = none,
  is_typed: Bool = false,
  note: Note? = none,
}

pub Question is Json

// `questions` is in the order that she asked them. A note's number is never given to another, so
// no mark can pass from one to the next.
pub type Notebook { pub readonly questions: Map<Topic, Question> = Map(), notes_written: Int = 0 }
  // allow(slow-guard): She writes each note by hand, so there are few.
  claim every topic, question in @questions {
    if question.note is some(note) {
      note.number <= @notes_written
        and every other, it in @questions { other == topic or it.note?.number != note.number }
    }
  }

pub Notebook is Json { questions as "inquiries" }

pub fn Notebook.new() -> Notebook { Notebook {} }

pub fn Notebook.ask(edit self, topic: Topic, term: Str, context: Context) {
  // To ask again changes nothing, and a new question goes last.
  claim if (old @questions).has(topic) {
    identical(self, old self)
  } else {
    @questions.keys() == (old @questions).keys() + [topic]
      and @questions.get(topic) == Question { term, context }
  }

  claim @has_the_rest_of(old self, topic)

  if not @questions.has(topic) { @questions[topic] = Question { term, context } }
}

pub fn Notebook.type_in(edit self, word: Str) {
  spec asked = (old @questions).get(topic_of(word)) else Question { term: word }
  claim @questions.get(topic_of(word)) == Question { ..asked, is_typed: true }
  claim @has_the_rest_of(old self, topic_of(word))

  @questions.get_or_insert(topic_of(word), Question { term: word }).is_typed = true
}

// Another tab may have dropped the question meanwhile.
pub fn Notebook.answer(edit self, topic: Topic, text: Str, department: Text?) {
  claim match (old @questions).get(topic) {
    some(asked) => @questions.get(topic) is some(now)
      and now == Question { ..asked, note: now.note }
      and now.note is some(note)
      and note.text == text
      and note.department == department
      and note.number == (asked.note?.number else (old @notes_written) + 1)
    none => identical(self, old self)
  }

  claim @has_the_rest_of(old self, topic)

  edit question = @questions.get(topic) else return
  if question.note is none { @notes_written += 1 }
  question.note = Note { number: question.note?.number else @notes_written, text, department }
}

pub fn Notebook.delete_note(edit self, topic: Topic) {
  claim @questions.get(topic)
    == (old @questions).get(topic).map(it => Question { ..it, note: none })
  claim @has_the_rest_of(old self, topic)

  if edit @questions.get(topic) is some(question) { question.note = none }
}

pub fn Notebook.drop(edit self, topic: Topic) {
  claim not @questions.has(topic) and @has_the_rest_of(old self, topic)

  @questions.retain((other, _) => other != topic)
}

spec fn Notebook.has_the_rest_of(self, before: Notebook, topic: Topic) -> Bool {
  every other: Topic {
    other == topic or @questions.get(other) == before.questions.get(other)
  }
}

// The entries that her questions are about.
pub fn Notebook.ids(self) -> List<Text> {
  @questions.keys().filter_map(topic => if topic is :entry(id) { some(copy id) } else { none })
}

// The words and phrases that are gaps because she typed them in, and has yet to answer them.
pub fn Notebook.typed(self) -> List<Text> {
  @questions.values().filter(it => it.is_typed and it.note is none).map(it => copy it.term)
}

// Her notes, as a glossary takes them. Each is by the id of the entry that it's on, or that it is.
pub data Notes { on_entries: Map<Text, Text> = Map(), on_gaps: Map<Text, Entry> = Map() }

// `in_use` are the company's departments, which an edit may have spelled anew.
pub fn Notebook.notes(self, in_use: [Department]) -> Notes {
  claim every id: Text {
    result.on_entries.get(id) == @questions.get(:entry(id))?.note?.text
  }

  var notes = Notes {}, register = Register()
  for department in in_use { _ = register.enter(department) }
  for topic, question in @questions {
    invariant every id: Text {
      notes.on_entries.get(id)
        == if _rest.has(:entry(id)) { none } else { @questions.get(:entry(id))?.note?.text }
    }

    note = question.note else continue
    if topic is :entry(id) {
      notes.on_entries[id] = note.text
    } else if note.department is some(label) {
      department = register.enter(departments.named(label))
      notes.on_gaps[note.id()] = Entry { term: question.term, department, definition: note.text }
    }
  }

  notes
}
