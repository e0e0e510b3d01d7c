// A word that the glossary lacks, with the menu in which she says what to do about it.
import widgets/menus
import widgets/toasts
import ../rules/notebook { topic_of }
import ../rules/passage { Passage }
import ../rules/unfolding { Piece }
import ../state/place
import ../state/progress
import ../state/questions

pub view GapMenu(piece: Piece, source: Passage) {
  word = piece.part.gap else return

  <menus.Menu
    class="plain term gap"
    aria-label="{piece.part.text}: not in the glossary"
    popup_label="“{word}” isn't in the glossary"
    popup_class="chooser"
  >
    view label() { {piece.part.text} }
    <p class="ask">"“{word}” isn't in the glossary."</p>
    if questions.has_asked(topic_of(word)) {
      <menus.MenuLink href={place.link_to_screen(:questions)}>"See your question"</menus.MenuLink>
    } else {
      <menus.MenuItem
        on.click={
          questions.ask_about_gap(word, source, piece.position)
          toasts.show("Added to Questions.", kind: :success)
        }
      >
        "Ask about it"
      </menus.MenuItem>
    }
    <menus.MenuItem on.click={progress.set_word_known(word, true)}>
      "I know this word"
    </menus.MenuItem>
  </menus.Menu>
}
