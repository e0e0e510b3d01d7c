import ./entry { Pasted }
import ./paste/document

// Reads a glossary in whichever form it came.
pub fn read(source: Str) -> Pasted { document.read(source.trim_prefix("\u{feff}")) }
