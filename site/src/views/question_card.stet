// One of her questions.
import ../rules/asking
import ../rules/notebook { Inquiry, Topic }
import ../state/library
import ../state/place
import ../state/questions

pub view QuestionCard(topic: Topic, inquiry: Inquiry) {
  live latest = asking.brought_up_to_date(topic, inquiry, library.glossary)

  <li class="question-card" tabindex="-1">
    <header>
      <h2>
        if topic is :entry(id) and library.glossary.articles.has(id) {
          <a href={place.link_to(id)}>{@latest.term}</a>
        } else {
          {@latest.term}
        }
      </h2>
      <button class="small ghost" aria-label="Drop {@latest.term}" on.click={questions.drop(topic)}>
        "Drop"
      </button>
    </header>
    if @latest.context is some(context) {
      <p class="context">"{asking.lead_in(topic, context, library.glossary)} “{context.text}”"</p>
    }
  </li>
}
