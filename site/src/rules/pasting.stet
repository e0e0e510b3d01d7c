import ./document
import ./entry { Pasted }
import ./spreadsheet

// Reads a glossary in whichever form it came.
pub fn read(source: Str) -> Pasted {
  text = source.trim_prefix("\u{feff}")
  spreadsheet.read(text) else document.read(text)
}
