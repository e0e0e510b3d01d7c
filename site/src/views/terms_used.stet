// The terms in a passage, to follow one at a time.
import ../rules/meaning { Reason, Settled }
import ../rules/passage { Passage }
import ../rules/reader { Reader }
import ../state/library
import ../state/place
import ./department_badge { DepartmentBadge }

table explain(reason: Reason) -> Str {
  :own_department => "Its own department's meaning"
  :general        => "The general meaning"
  :chosen         => "Your choice"
}

pub view TermsUsed(passage: Passage) {
  live terms = passage.terms()

  if @terms.is_empty() { return }
  <section class="stack">
    <h2>"The terms that it uses"</h2>
    <ul class="terms-used">
      for i, part in @terms key i {
        if (Reader {}).sense(part, passage) is :settled(meant) {
          <li><SettledTerm meant={meant}/></li>
        }
      }
    </ul>
  </section>
}

view SettledTerm(meant: Settled) {
  live entry = library.glossary.article(meant.id).entry

  <header>
    <a href={place.link_onward(meant.id)} aria-label="Follow {@entry.term}">{@entry.term}</a>
    <DepartmentBadge department={@entry.department}/>
  </header>
  <p>{@entry.definition}</p>
  <footer><small>{explain(meant.reason)}</small></footer>
}
