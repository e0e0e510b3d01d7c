// Puts her questions into words that a colleague can answer.
import unicode
import ./glossary { Glossary }
import ./notebook { Context, Notebook, Question, Topic }
import ./passage { Passage }

// The department and the original sentence of the part at `position`.
pub fn context_of(passage: Passage, position: Int, glossary: Glossary) -> Context {
  start = passage.parts[..position].sum(part => part.text.size)
  is_hers = glossary.articles.get(passage.id)?.is_hers() == true
  Context { department: passage.home.label(), text: sentence_at(passage.text, start), is_hers }
}

// The sentence that has the byte at `place`.
fn sentence_at(text: Str, place: Int) -> Text {
  var sentence = "", follows_stop = false
  for (at, char) in unicode.char_indices(text) {
    if is_line_break(char) or (follows_stop and unicode.trim("{char}").is_empty()) {
      if at > place { break }
      sentence = ""
    }

    sentence.push_char(char)
    follows_stop = char is '.' | '?' | '!'
  }

  unicode.trim(sentence)
}

fn is_line_break(char: Char) -> Bool { char is '\n'..='\r' | '\u{85}' | '\u{2028}' | '\u{2029}' }

// A question about an entry goes by its latest words, for as long as it's in the glossary.
pub fn brought_up_to_date(topic: Topic, question: Question, glossary: Glossary) -> Question {
  :entry(id) = topic else return question
  entry = glossary.articles.get(id)?.as_pasted() else return question
  context = Context { department: entry.department.label(), text: entry.definition }
  Question { ..question, term: entry.term, context }
}

// The words that come before a question's sentence or definition.
pub fn lead_in(topic: Topic, context: Context, glossary: Glossary) -> Text {
  match topic {
    :word(_) => "Seen in {context.department}:"
    :entry(id) if glossary.articles.has(id) => "The glossary says:"
    :entry(_) => "The glossary said:"
  }
}

// The unanswered questions, a line each.
pub fn open_questions(notebook: Notebook, glossary: Glossary) -> Text {
  var lines = List<Text>()
  for topic, question in notebook.questions {
    if question.note is none { lines.push(line_for(topic, question, glossary)) }
  }

  lines.join("\n")
}

fn line_for(topic: Topic, question: Question, glossary: Glossary) -> Text {
  latest = brought_up_to_date(topic, question, glossary)
  var line = "What does \"{latest.term}\" mean?"
  if latest.context is some(context) {
    line.add(" {lead_in(topic, context, glossary)} \"{context.text}\"")
  }

  unicode.split_where(line, is_line_break).join(" ")
}
