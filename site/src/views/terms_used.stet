// The terms in a passage, to follow one at a time.
import ../rules/meaning { Reason, Settled }
import ../rules/passage { Part, Passage }
import ../rules/reader { question_about }
import ../state/library
import ../state/place
import ../state/progress
import ./chooser { Chooser }
import ./department_badge { DepartmentBadge }
import ./known_box { KnownBox }

table explain(reason: Reason) -> Str {
  :own_department => "Its own department's meaning"
  :general        => "The general meaning"
  :chosen         => "Your choice"
}

pub view TermsUsed(passage: Passage) {
  live terms = passage.terms()

  if @terms.is_empty() { return }
  <section class="stack">
    <h2>"The terms that it uses"</h2>
    <ul class="terms-used">
      for i, part in @terms key i {
        match progress.marks.sense(part, passage) {
          :settled(meant) => <li class.known={progress.knows(meant.id)}>
            <SettledTerm meant={meant}>
              <Chooser part={part} passage={passage} class="link" aria-label="Change {part.text}">
                "Change"
              </Chooser>
            </SettledTerm>
          </li>
          :undecided => <li class="undecided"><OpenTerm part={part} passage={passage}/></li>
          :ordinary_word | :no_term => {}
        }
      }
    </ul>
  </section>
}

view SettledTerm(meant: Settled, children: view()) {
  live entry = library.glossary.article(meant.id).entry

  <header>
    <a href={place.link_onward(meant.id)} aria-label="Follow {@entry.term}">{@entry.term}</a>
    <DepartmentBadge department={@entry.department}/>
  </header>
  <p>{@entry.definition}</p>
  <footer>
    <small>
      {explain(meant.reason)} if meant.reason == :chosen { " · " children() }
    </small>
    <KnownBox id={meant.id} class="known-box"/>
  </footer>
}

view OpenTerm(part: Part, passage: Passage) {
  live options = question_about(part, passage).options
  live owners =
    Set.of(@options.map(id => library.glossary.article(id).entry.department.label())).keys()

  <header><span>{part.text}</span></header>
  <p>
    "It has {@options.size.with_noun("meaning", "meanings")} in {@owners.join(" and ")}, so it's for you to say what fits here."
  </p>
  <footer>
    <Chooser
      part={part}
      passage={passage}
      class="small"
      aria-label="Choose a meaning for {part.text}"
    >
      "Choose a meaning"
    </Chooser>
  </footer>
}
