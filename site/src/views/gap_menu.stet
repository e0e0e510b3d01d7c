// A word that the glossary lacks, with the menu in which she says what to do about it.
import widgets/menus
import ../rules/passage { Part }
import ../state/progress

pub view GapMenu(part: Part) {
  word = part.gap else return

  <menus.Menu
    class="plain term gap"
    aria-label="{part.text}: not in the glossary"
    popup_label="“{word}” isn't in the glossary"
    popup_class="chooser"
  >
    view label() { {part.text} }
    <p class="ask">"“{word}” isn't in the glossary."</p>
    <menus.MenuItem on.click={progress.set_word_known(word, true)}>
      "I know this word"
    </menus.MenuItem>
  </menus.Menu>
}
