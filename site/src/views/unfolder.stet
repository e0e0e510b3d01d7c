// A passage whose terms unfold in place, with the buttons that unfold and fold all of them.
import icons { Icon }
import ../rules/folds { Folds }
import ../rules/layers
import ../rules/passage { Passage }
import ../rules/prose
import ../rules/unfolding { Reading }
import ../state/library
import ../state/progress
import ./copying
import ./note_label { NoteLabel }
import ./term_map { TermMap }
import ./terms_used { TermsUsed }
import ./unfolded_text { UnfoldedText }

pub view Unfolder(passage: Passage) {
  var folds = Folds()

  live reading = Reading { glossary: library.glossary, reader: progress.reader, passage }
  live pieces = @reading.pieces(@folds)
  live terms_left = layers.next_layer(@pieces).size
  live is_original = @pieces.all(piece => piece.within.is_empty())
  live has_terms = @pieces.any(piece => piece.role.is_listed())
  live origin = library.glossary.articles.get(passage.id)?.origin else :company

  <section class="sheet" aria-label="The text">
    <header>
      <div class="row">
        <button
          class="primary"
          disabled={@terms_left == 0}
          on.click={layers.unfold_all(@reading, edit @folds)}
        >
          <Icon name={icons.unfold_horizontal}/>"Unfold all"
        </button>
        <button disabled={@terms_left == 0} on.click={layers.unfold_layer(@reading, edit @folds)}>
          <Icon name={icons.layers}/>"One layer"
        </button>
        <button disabled={@is_original} on.click={@folds = Folds()}>
          <Icon name={icons.fold_horizontal}/>"Fold back"
        </button>
        <button class="ghost" on.click={copying.copy_text(prose.plain_text(@reading, @pieces))}>
          <Icon name={icons.clipboard_copy}/>"Copy"
        </button>
      </div>
      <p class="outlook" role="status">{prose.outlook(@pieces)}</p>
    </header>
    if @origin != :company { <p class="byline"><NoteLabel/></p> }
    <UnfoldedText
      reading={@reading}
      pieces={@pieces}
      on.unfold={@folds.unfold(value)}
      on.fold={@folds.fold(value)}
    />
    if @origin is :note_on_entry(words) {
      <p class="company-words"><strong>"The glossary says:"</strong> " {words}"</p>
    }
  </section>
  if @has_terms {
    <div class="beneath">
      <TermMap reading={@reading} folds={edit @folds}/>
      <TermsUsed reading={@reading} pieces={@pieces}/>
    </div>
  }
}
