import ../state/library
import ../state/progress

// The checkbox that marks a term as known.
pub view KnownBox(id: Str, ...label) {
  <label ...>
    <input
      type="checkbox"
      aria-label="I know this: {library.glossary.term(id)}"
      checked={progress.knows(id)}
      on.change={progress.set_known(id, checked)}
    />
    "I know this"
  </label>
}
