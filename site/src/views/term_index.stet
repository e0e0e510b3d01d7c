// The list of all the terms, from A to Z.
import text_search
import ../state/library
import ../state/place

pub view TermIndex() {
  live sorted = library.glossary.articles.values().sorted_by(it => text_search.fold(it.entry.term))

  <nav class="index" aria-label="All terms">
    <ul>
      for article in @sorted row_height 34 {
        <li>
          <a
            href={place.link_to(article.id)}
            aria-current={if place.trail.last() == article.id { "page" }}
          >
            <span class="index-term">{article.entry.term}</span>
            <small>{article.entry.department.label()}</small>
          </a>
        </li>
      }
    </ul>
  </nav>
}
