// Reads a glossary in whichever form it came. Each stage is a module in paste/, and these answer
// the questions about one line:
//
// - Is it in a table? tables.stet, which has spreadsheet.stet read the cells.
// - What does it look like by itself? line.stet, which asks syntax.stet.
// - Does it continue the definition above it? continuation.stet.
// - Is it a welcome? welcomes.stet.
// - Is it a heading, a term or an entry? headings.stet, and then votes.stet. For a department or a
//   letter that has no marks, guesses.stet comes first.
// - What department is it in? sections.stet.
import ./entry { Pasted }
import ./paste/assembly
import ./paste/classifying
import ./paste/headwords
import ./paste/line { lines_of }
import ./paste/sections
import ./paste/tables

pub fn read(source: Str) -> Pasted {
  // 1. Find the tables.
  spans = tables.spans_of(source.trim_prefix("\u{feff}"))

  // 2. See what each line looks like.
  lines = lines_of(spans)

  // 3. Decide what each line is.
  kinds = classifying.kinds_of(lines)

  // 4. Find each line's department.
  homes = sections.departments_of(lines, kinds)

  // 5. Join the lines into entries.
  Pasted { entries, skipped } = assembly.assemble(lines, kinds, homes)

  // 6. Read the brackets after each term.
  Pasted { entries: headwords.unpack(entries), skipped }
}
