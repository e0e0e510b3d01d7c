// A map of the terms beneath a passage, which lights up as they're unfolded.
import icons { Icon }
import ../rules/folds { Folds }
import ../rules/outline { Outline }
import ../rules/unfolding { Piece, Reading }
import ../state/library

const row_pixels = 38

pub view TermMap(reading: Reading, edit folds: Folds) {
  live outline = Outline(reading)

  <section class="stack map">
    <h2>"What it rests on"</h2>
    <ol style.grid-auto-rows="{row_pixels}px">
      for node in @outline.nodes key node.piece.address() {
        <li
          class="layer-{node.column + 1}"
          aria-level={node.column + 1}
          style.grid-column="{node.column + 1}"
          style.grid-row="{node.row + 1}"
        >
          <span class="branch" style.height="{node.drop * row_pixels}px"></span>
          <MapTerm piece={node.piece} closes_circle={node.closes_circle} folds={edit @folds}/>
          if @outline.nodes.any(other => other.row == node.row and other.column > node.column) {
            <span class="stem"></span>
          }
        </li>
      }
    </ol>
    if @outline.is_cut_short {
      <p class="muted">"It goes deeper than this map can show."</p>
    }
    <p class="row legend">
      <span><Icon name={icons.check}/>"You know it"</span>
      <span><Icon name={icons.rotate_ccw}/>"A circle"</span>
      <span><Icon name={icons.circle_question_mark}/>"Yours to choose"</span>
      <span><Icon name={icons.pencil}/>"Has your note"</span>
    </p>
  </section>
}

view MapTerm(piece: Piece, closes_circle: Bool, edit folds: Folds) {
  if piece.role is :term(meant, state) {
    (article, route) = (library.glossary.article(meant.id), piece.route(meant.id))
    name = if article.is_hers() { article.title() } else { article.entry.term }
    match state {
      :known => <span class="node known" data-tip={name}>
        {piece.part.text}<Icon name={icons.check}/>
      </span>
      :circle | :itself => <span class="node circle" data-tip={name}>
        {piece.part.text}<Icon name={icons.rotate_ccw}/>
      </span>
      :folded | :unfolded => <button
        class="plain node"
        class.circle={closes_circle}
        aria-label="{piece.part.text} on the map"
        aria-pressed={@folds.is_open(route)}
        data-tip={name}
        on.click={
          if @folds.is_open(route) { @folds.fold(route) } else { @folds.unfold_down_to(route) }
        }
      >
        {piece.part.text}
        if article.is_hers() { <Icon name={icons.pencil}/> }
        if closes_circle { <Icon name={icons.rotate_ccw}/> }
      </button>
    }
  } else {
    <span class="node undecided">{piece.part.text}<Icon name={icons.circle_question_mark}/></span>
  }
}
