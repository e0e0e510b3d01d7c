// The terms in a passage, to follow one at a time.
import ../rules/meaning { Reason, Settled }
import ../rules/passage { Passage }
import ../state/library
import ../state/place
import ../state/progress
import ./department_badge { DepartmentBadge }
import ./known_box { KnownBox }

table explain(reason: Reason) -> Str {
  :own_department => "Its own department's meaning"
  :general        => "The general meaning"
  :chosen         => "Your choice"
}

pub view TermsUsed(passage: Passage) {
  live terms = passage.terms()

  if @terms.is_empty() { return }
  <section class="stack">
    <h2>"The terms that it uses"</h2>
    <ul class="terms-used">
      for i, part in @terms key i {
        if progress.marks.sense(part, passage) is :settled(meant) {
          <li class.known={progress.knows(meant.id)}><SettledTerm meant={meant}/></li>
        }
      }
    </ul>
  </section>
}

view SettledTerm(meant: Settled) {
  live entry = library.glossary.article(meant.id).entry

  <header>
    <a href={place.link_onward(meant.id)} aria-label="Follow {@entry.term}">{@entry.term}</a>
    <DepartmentBadge department={@entry.department}/>
  </header>
  <p>{@entry.definition}</p>
  <footer><small>{explain(meant.reason)}</small><KnownBox id={meant.id} class="known-box"/></footer>
}
