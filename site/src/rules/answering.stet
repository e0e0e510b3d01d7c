// When a note is refused, and when it's set aside.
import ./entry { Department }
import ./glossary { Glossary }
import ./notebook { Question, Topic }
import ./words

// The department that her note on a gap is in, as the glossary now spells it.
pub fn department_of(question: Question, glossary: Glossary) -> Department? {
  key = words.name_key(try question.note?.department)
  glossary.departments().first_where(it => words.name_key(it.label()) == key)
}

// Why this answer can't be saved, if it can't. `department` is the one that she picked for a gap.
// She can always reword a note where it is, even one that's set aside.
pub fn refusal(
  question: Question,
  text: Str,
  department: Department?,
  glossary: Glossary,
) -> Text? {
  if words.name_key(text).is_empty() { return "Write an answer first. A note can't be blank." }

  picked = try department
  if department_of(question, glossary) == picked { return none }
  holder = try glossary.holder_of(question.term, picked)
  kind: Str = if holder.origin == :note_on_gap { "your note" } else { "the entry" }
  "{picked.label()} already has this name, in {kind} “{holder.entry.term}”."
}

// Why her note isn't used, if it isn't.
pub fn why_set_aside(topic: Topic, question: Question, glossary: Glossary) -> Text? {
  note = try question.note
  if topic is :entry(id) {
    return if glossary.articles.has(id) { none } else { "Its entry is no longer in the glossary." }
  }

  if glossary.articles.has(note.id()) { return none }
  department = try department_of(question, glossary)
  holder = try glossary.holder_of(question.term, department)
  "{department.label()} now has this name, in the entry “{holder.entry.term}”."
}
