// One of her questions, with her note or the form in which to write one.
import widgets/dialog
import ../rules/answering
import ../rules/asking
import ../rules/departments
import ../rules/notebook { Question, Topic }
import ../state/library
import ../state/place
import ../state/questions
import ./department_badge { DepartmentBadge }
import ./note_label { NoteLabel }

pub view QuestionCard(topic: Topic, question: Question) {
  var is_rewording = false

  live latest = asking.brought_up_to_date(topic, question, library.glossary)
  live entry_id: Text? = if topic is :entry(id) { id } else { question.note?.id() }

  action drop() {
    skip if running

    prompt = "Drop this question, and delete your note?"
    if question.note is none or await dialog.confirm(prompt, accept: "Drop", is_destructive: true) {
      questions.drop(topic)
    }
  }

  action delete_note() {
    skip if running

    prompt = "Delete your note? Its question will be open again."
    if await dialog.confirm(prompt, accept: "Delete", is_destructive: true) {
      questions.delete_note(topic)
    }
  }

  <li class="question-card" tabindex="-1">
    <header>
      <h2>
        if @entry_id is some(id) and library.glossary.articles.has(id) {
          <a href={place.link_to(id)}>{@latest.term}</a>
        } else {
          {@latest.term}
        }
      </h2>
      if answering.department_of(question, library.glossary) is some(department) {
        <DepartmentBadge department={department}/>
      } else if topic is :entry(_) and @latest.context is some(context) {
        <DepartmentBadge department={departments.named(context.department)}/>
      }
      <button class="small ghost" aria-label="Drop {@latest.term}" on.click={drop()}>"Drop"</button>
    </header>
    if @latest.context is some(context) {
      <p class="context">
        "{asking.lead_in(topic, context, library.glossary)} "
        if context.is_hers { <NoteLabel/> }
        "“{context.text}”"
      </p>
    }
    if answering.why_set_aside(topic, question, library.glossary) is some(why) {
      <p class="alert warning set-aside">"Your note is set aside. {why}"</p>
    }
    if question.note is some(note) and not @is_rewording {
      <p class="note"><NoteLabel/><span>{note.text}</span></p>
      <div class="row">
        <button
          class="small"
          aria-label="Reword note on {@latest.term}"
          on.click={@is_rewording = true}
        >
          "Reword"
        </button>
        <button
          class="small ghost"
          aria-label="Delete note on {@latest.term}"
          on.click={delete_note()}
        >
          "Delete note"
        </button>
      </div>
    } else {
      <AnswerForm topic={topic} question={@latest} on.close={@is_rewording = false}/>
    }
  </li>
}

view AnswerForm(topic: Topic, question: Question, on.close) {
  var text = question.note?.text else ""
  var label = (answering.department_of(question, library.glossary) else :general).label()
  var refusal: Text? = none

  live picked = library.departments.first_where(it => it.label() == @label) else :general

  fn save() {
    @refusal = questions.answer(topic, @text, @picked)
    if @refusal is none { on.close() }
  }

  <form on.submit={save()}>
    <textarea
      aria-label="Your note on {question.term}"
      placeholder="The answer, in your own words"
      autofocus={question.note is not none}
      value={edit @text}
    ></textarea>
    if @refusal is some(reason) { <p class="danger refusal" role="alert">{reason}</p> }
    <div class="row">
      if topic is :word(_) {
        <span class="muted">"Department"</span>
        <select
          aria-label="Department for {question.term}"
          value={@picked.label()}
          on.change={@label = value}
        >
          for department in library.departments key department.label() {
            <option value={department.label()}>{department.label()}</option>
          }
        </select>
      }
      <button aria-label="Save note on {question.term}">"Save note"</button>
      if question.note is not none {
        <button type="button" class="ghost" on.click={on.close()}>"Cancel"</button>
      }
    </div>
  </form>
}
