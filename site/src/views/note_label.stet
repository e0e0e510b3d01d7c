import icons { Icon }

// Says that the words beside it are hers, and not the company's.
pub view NoteLabel() {
  <span class="note-label"><Icon name={icons.pencil}/>"Your note"</span>
}
