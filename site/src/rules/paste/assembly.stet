// Stage 5 joins the lines into entries, and lists those that are left out.
import ../entry { Department, Entry, Pasted, Skipped }
import ./line { Kind, Line }

// `homes` has each line's department. The terms still have their brackets.
pub fn assemble(lines: [Line], kinds: [Kind], homes: [Department]) -> Pasted {
  var entries = List<Entry>(), skipped = List<Skipped>()
  for i, line in lines {
    department = homes[i]
    match kinds[i] {
      :heading(_) | :header => {}
      :entry(term, definition) => entries.push(Entry { term, department, definition })
      :more_definition => extend(edit entries[entries.size - 1].definition, line.whole)
      :row(row) => entries.push(row.entry(under: department))
      :skipped => skipped.push(Skipped { line: line.number, text: line.text })
    }
  }

  Pasted { entries, skipped }
}

fn extend(edit definition: Text, more: Str) {
  if not definition.is_empty() { definition.add(" ") }
  definition.add(more)
}
