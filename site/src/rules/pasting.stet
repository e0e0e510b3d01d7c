import ./document
import ./entry { Pasted }

// Reads a glossary in whichever form it came.
pub fn read(source: Str) -> Pasted { document.read(source.trim_prefix("\u{feff}")) }
