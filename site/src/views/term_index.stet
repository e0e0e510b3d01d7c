// The list of the terms, to search and to filter.
import icons { Icon }
import ../rules/finding
import ../state/library
import ../state/place
import ../state/progress
import ./note_label { NoteLabel }

table Filter | label: Str  | tip: Str                                       | if_empty: Str {
  every      | "All"       | "Every term"                                   | "No term matches."
  ready      | "Easy next" | "Terms defined in words that you already know" | "No easy terms here."
  known      | "Known"     | "Terms that you've marked"                     | "No known terms here."
}

fn Filter.admits(self, id: Str) -> Bool {
  match self {
    :every => true
    :ready => finding.is_ready_to_learn(library.glossary.article(id), progress.reader)
    :known => progress.knows(id)
  }
}

pub view TermIndex(on.pick) {
  var query = ""
  var filter = Filter.every

  live matches = finding.search(library.glossary, @query)
  live shown = @matches.filter(id => @filter.admits(id))

  <nav class="index" aria-label="All terms">
    <label class="tally">
      "You know {progress.known_count} of {library.glossary.articles.size.with_noun("term", "terms")}"
      <progress value={progress.known_count} max={library.glossary.articles.size}></progress>
    </label>
    <input type="search" aria-label="Find a term" placeholder="Find a term" value={edit @query}/>
    <div class="segmented" role="group" aria-label="Show">
      for choice in Filter.all {
        <button aria-pressed={@filter == choice} data-tip={choice.tip} on.click={@filter = choice}>
          {choice.label}
        </button>
      }
    </div>
    if @shown.is_empty() { <p class="muted">{@filter.if_empty}</p> }
    <ul>
      for id in @shown { <li><IndexLink term_id={id} on.click={on.pick()}/></li> }
    </ul>
  </nav>
}

view IndexLink(term_id: Str, ...a) {
  article = library.glossary.article(term_id)
  entry = article.entry
  <a href={place.link_to(term_id)} aria-current={if place.trail.last() == term_id { "page" }} ...>
    <span class="index-term">
      {entry.term}
      if progress.knows(term_id) {
        <span class="tick" role="img" aria-label="known"><Icon name={icons.check}/></span>
      }
    </span>
    if article.is_hers() { <NoteLabel/> }
    <small>{entry.department.label()}</small>
  </a>
}
