import ../state/library
import ../state/place
import ../state/questions

// Adds an entry to her questions, and then leads to them.
pub view AskButton(id: Str) {
  live term = library.glossary.term(id)
  live is_hers = library.glossary.article(id).is_hers()
  live label: Str = if @is_hers { "Change your note" } else { "See your question" }

  // It takes the focus when the button gives way to the link.
  <span class="ask-button" tabindex="-1">
    if @is_hers or questions.has_asked(:entry(id)) {
      <a
        class="button small"
        href={place.link_to_screen(:questions)}
        aria-label="{@label}: {@term}"
      >
        {@label}
      </a>
    } else {
      <button
        class="small"
        aria-label="Ask about this: {@term}"
        on.click={questions.ask_about_entry(id)}
      >
        "Ask about this"
      </button>
    }
  </span>
}
