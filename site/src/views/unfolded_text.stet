// Draws the pieces of a passage as one paragraph, with a tint and an underline for each layer.
import icons { Icon }
import ../rules/circles
import ../rules/folds { Route }
import ../rules/layers
import ../rules/meaning { Settled }
import ../rules/passage { Part, Passage }
import ../rules/prose
import ../rules/unfolding { Piece, Reading, State }
import ../state/library
import ../state/place
import ./chooser { Chooser }
import ./gap_menu { GapMenu }
import ./note_label { NoteLabel }

const tint_count = 5

pub view UnfoldedText(reading: Reading, pieces: [Piece], on.unfold: Route, on.fold: Route) {
  live explained = layers.explained(pieces)
  live closings = circles.closings(pieces)

  // It takes the focus from a gap that she has come to know.
  <p class="passage" tabindex="-1">
    for i, piece in pieces key piece.address() {
      words = prose.wording(reading, piece)
      if words.is_empty() { continue }

      // An unfolded term is drawn as the label of its definition, one layer down.
      depth = piece.within.size + (if piece.role is :term(_, :unfolded) { 1 } else { 0 })
      tint = if depth == 0 { 0 } else { (depth - 1) % tint_count + 1 }
      ends_layer = (pieces.get(i + 1)?.within.size else 0) < piece.within.size
      <span class="layer-{tint}" class.inner={depth > 0} class.ends-layer={ends_layer}>
        match piece.role {
          :term(meant, state) => <Term
            text={piece.part.text}
            meant={meant}
            state={state}
            is_repeat={state == :folded and @explained.has(meant.id)}
            closes_circle={@closings.has(i)}
            on.toggle={
              route = piece.route(meant.id)
              if state == :unfolded { on.fold(route) } else { on.unfold(route) }
            }
          />
          :no_term => <span class="words">{words}</span>
          :gap => <GapMenu piece={piece} source={reading.source(piece.within)}/>
          :undecided | :ordinary_word => {}
        }
        for part in reading.choosable_at(piece) key part.text {
          <InlineChooser part={part} piece={piece} source={reading.source(piece.within)}/>
        }
        if piece.role is :term(meant, :unfolded) and reading.glossary.article(meant.id).is_hers() {
          <NoteLabel/>
        }
      </span>
    }
  </p>
}

view Term(
  text: Str,
  meant: Settled,
  state: State,
  is_repeat: Bool,
  closes_circle: Bool,
  on.toggle,
) {
  live name = library.glossary.article(meant.id).title()

  match state {
    :folded | :unfolded => <button
      class="plain term"
      class.unfolded={state == :unfolded}
      class.repeat={is_repeat}
      class.circle={closes_circle}
      aria-expanded={state == :unfolded}
      data-tip={tip(@name, is_repeat, closes_circle)}
      on.click={on.toggle()}
    >
      {text}
      if closes_circle { <Icon name={icons.rotate_ccw}/> }
    </button>
    :itself => <span class="words">{text}</span>
    :known => <a class="term known" href={place.link_onward(meant.id)} data-tip="You know {@name}">
      {text}
    </a>
    :circle => <a
      class="term circle"
      href={place.link_onward(meant.id)}
      data-tip="A circle: you're already inside {@name}"
    >
      {text}<Icon name={icons.rotate_ccw}/>
    </a>
  }
}

fn tip(name: Str, is_repeat: Bool, closes_circle: Bool) -> Text {
  if closes_circle {
    return "A circle: {name} is unfolded earlier, and leads back here"
  }

  if is_repeat { "{name} is unfolded elsewhere in this text" } else { name }
}

// The word itself opens the menu. Once it has a meaning, or has given way to the terms inside it, a
// small arrow after its last piece does.
view InlineChooser(part: Part, piece: Piece, source: Passage) {
  live is_opened = part != piece.part

  <Chooser
    part={part}
    passage={source}
    class="plain term choosable"
    class.ordinary={@is_opened or piece.role == :ordinary_word}
    aria-label="{part.text}: choose its meaning"
    data-tip={if @is_opened { "You've called “{part.text}” ordinary here" }}
  >
    if @is_opened or piece.role is :term(..) {
      <Icon name={icons.chevron_down}/>
    } else {
      {part.text}
      if piece.role == :undecided { <Icon name={icons.circle_question_mark}/> }
    }
  </Chooser>
}
