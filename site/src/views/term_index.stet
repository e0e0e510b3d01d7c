// The list of all the terms, from A to Z.
import icons { Icon }
import text_search
import ../state/library
import ../state/place
import ../state/progress

pub view TermIndex() {
  live sorted = library.glossary.articles.values().sorted_by(it => text_search.fold(it.entry.term))

  <nav class="index" aria-label="All terms">
    <label class="tally">
      "You know {progress.known_count} of {@sorted.size.with_noun("term", "terms")}"
      <progress value={progress.known_count} max={@sorted.size}></progress>
    </label>
    <ul>
      for article in @sorted {
        <li>
          <a
            href={place.link_to(article.id)}
            aria-current={if place.trail.last() == article.id { "page" }}
          >
            <span class="index-term">
              {article.entry.term}
              if progress.knows(article.id) {
                <span class="tick" role="img" aria-label="known"><Icon name={icons.check}/></span>
              }
            </span>
            <small>{article.entry.department.label()}</small>
          </a>
        </li>
      }
    </ul>
  </nav>
}
