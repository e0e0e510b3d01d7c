// A card for each term that shows in the text, from which to follow it or mark it as known.
import ../rules/choosing { ambiguity_of }
import ../rules/layers
import ../rules/meaning { Reason, Settled }
import ../rules/passage { Part, Passage }
import ../rules/unfolding { Piece, Reading }
import ../state/library
import ../state/place
import ../state/progress
import ./chooser { Chooser }
import ./department_badge { DepartmentBadge }
import ./known_box { KnownBox }
import ./note_label { NoteLabel }

table explain(reason: Reason) -> Str {
  :own_department => "Its own department's meaning"
  :general        => "The general meaning"
  :chosen         => "Your choice"
}

pub view TermsUsed(reading: Reading, pieces: [Piece]) {
  live mentions = layers.first_mentions(reading, pieces)

  <section class="stack">
    <h2>"Terms to follow"</h2>
    <ul class="terms-used" tabindex="-1">
      for piece in @mentions key piece.address() {
        source = reading.source(piece.within)
        if piece.role is :term(meant, state) {
          <li class.known={state == :known}>
            <SettledTerm meant={meant} part={piece.part} source={source}/>
          </li>
        } else {
          <li class="undecided"><OpenTerm part={piece.part} source={source}/></li>
        }
      }
    </ul>
  </section>
}

view SettledTerm(meant: Settled, part: Part, source: Passage) {
  live entry = library.glossary.article(meant.id).entry

  <header>
    <a href={place.link_onward(meant.id)} aria-label="Follow {@entry.term}">{@entry.term}</a>
    <DepartmentBadge department={@entry.department}/>
  </header>
  <p>
    if library.glossary.article(meant.id).is_hers() { <NoteLabel/> }
    {@entry.definition}
  </p>
  <footer>
    <small>
      {explain(meant.reason)}
      if meant.reason == :chosen {
        " · "
        <Chooser part={part} passage={source} class="link" aria-label="Change {part.text}">
          "Change"
        </Chooser>
      }
    </small>
    <KnownBox id={meant.id} class="known-box"/>
  </footer>
}

view OpenTerm(part: Part, source: Passage) {
  live options = ambiguity_of(part, source).options
  live owners = Set.of(@options.map(id => library.glossary.article(id).entry.department.label()))

  <header>
    <span>{part.text}</span>
    <Chooser
      part={part}
      passage={source}
      class="small"
      aria-label="Choose a meaning for {part.text}"
    >
      "Choose a meaning"
    </Chooser>
  </header>
  <p>
    "It has {@options.size.with_noun("meaning", "meanings")} ({@owners.keys().join(", ")}), "
    "and it's for you to say what fits here."
  </p>
}
