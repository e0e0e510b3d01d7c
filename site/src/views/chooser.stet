// The menu in which the reader says what a word means.
import widgets/menus
import ../rules/choosing { ambiguity_of }
import ../rules/passage { Part, Passage }
import ../state/library
import ../state/progress
import ./department_badge { DepartmentBadge }
import ./note_label { NoteLabel }

// `children` is what its button shows.
pub view Chooser(part: Part, passage: Passage, children: view(), ...button) {
  live ambiguity = ambiguity_of(part, passage)
  live sense = progress.reader.sense(part, passage)
  live takes_only = progress.reader.takes_only_meanings

  <menus.Menu popup_label="What does “{part.text}” mean here?" popup_class="chooser" ...>
    view label() { children() }
    <p class="ask">"What does “{part.text}” mean here?"</p>
    for id in @ambiguity.options {
      article = library.glossary.article(id)
      entry = article.entry
      <menus.RadioItem
        checked={@sense is :settled(meant) and meant.id == id}
        on.click={progress.choose(@ambiguity, :meaning(id))}
      >
        <span class="option">
          <span>
            <strong>{entry.term}</strong> " " <DepartmentBadge department={entry.department}/>
          </span>
          <small>
            if article.is_hers() { <NoteLabel/> }
            {entry.definition}
          </small>
        </span>
      </menus.RadioItem>
    }
    <menus.RadioItem
      checked={@sense == :ordinary_word}
      on.click={progress.choose(@ambiguity, :ordinary_word)}
    >
      "It's an ordinary word here"
    </menus.RadioItem>
    if @ambiguity.options.size == 1 {
      <menus.CheckboxItem
        checked={@takes_only}
        on.click={progress.set_takes_only_meanings(not @takes_only)}
      >
        "Always take a word's only meaning"
      </menus.CheckboxItem>
    }
  </menus.Menu>
}
