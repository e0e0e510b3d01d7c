// What she wants to ask, the answers that she has had, and the words that she needn't ask about.
import icons { Icon }
import widgets/toasts
import ../rules/asking
import ../rules/gaps
import ../rules/notebook { topic_of }
import ../rules/words
import ../state/library
import ../state/progress
import ../state/questions
import ./copying
import ./question_card { QuestionCard }

pub view QuestionsScreen() {
  <title>"Questions · The Unfolding Glossary"</title>
  <main class="screen" tabindex="-1">
    <hgroup>
      <h1>"Ask a colleague"</h1>
      <p>"Keep your questions here, and then the answers. They stay in this browser."</p>
    </hgroup>
    <div class="row tools">
      <TypeIn/>
      <button
        class="primary"
        disabled={questions.open_count == 0}
        on.click={copying.copy_text(asking.open_questions(questions.notebook, library.glossary))}
      >
        <Icon name={icons.clipboard_copy}/>"Copy questions"
      </button>
    </div>
    if questions.notebook.questions.is_empty() {
      <p class="empty">
        "No questions yet. Press a word that isn't in the glossary, or “Ask about this” on an entry."
      </p>
    } else {
      <ol class="questions">
        for topic, question in questions.notebook.questions key topic {
          <QuestionCard topic={topic} question={question}/>
        }
      </ol>
    }
    <KnownWords/>
  </main>
}

view TypeIn() {
  var typed = ""

  live word = gaps.as_asked(@typed)

  fn add_question() {
    if questions.has_asked(topic_of(@word)) { toasts.show("“{@word}” is already on your list.") }
    questions.type_in(@word)
    @typed = ""
  }

  <form class="type-in" on.submit={add_question()}>
    <input aria-label="A word or phrase" placeholder="Any word or phrase" value={edit @typed}/>
    <button disabled={words.name_key(@word).is_empty()}>"Add question"</button>
  </form>
}

view KnownWords() {
  if progress.reader.known_words.is_empty() { return }
  <section class="stack known-words">
    <hgroup>
      <h2>"Words that you know"</h2>
      <p>"These aren't marked as missing from the glossary. Press one to take that back."</p>
    </hgroup>
    <div class="row">
      for word in progress.reader.known_words.values() {
        <button aria-label="Take back {word}" on.click={progress.set_word_known(word, false)}>
          {word}<Icon name={icons.x}/>
        </button>
      }
    </div>
  </section>
}
