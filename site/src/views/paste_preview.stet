// Shows what was made of a pasted text, and how to write one.
import fields
import extra/data_table { DataTable }
import ../rules/entry { Pasted, Skipped }

const most_skipped_shown = 5

data PreviewRow { number: Int, term: Text, aliases: Text, department: Text, definition: Text }
pub PreviewRow is fields.Fields

fn rows_of(pasted: Pasted) -> List<PreviewRow> {
  List.filled_by(pasted.entries.size, number => {
    found = pasted.entries[number]
    PreviewRow {
      number,
      term: found.term,
      aliases: found.aliases.join(", "),
      department: found.department.label(),
      definition: found.definition,
    }
  })
}

pub view Preview(pasted: Pasted) {
  live rows = rows_of(pasted)
  live columns = [
    data_table.column("term", "Term"),
    data_table.column("aliases", "Also called"),
    data_table.column("department", "Department", filter: true),
    data_table.column("definition", "Definition", sortable: false, cell_class: "definition"),
  ]
  live table = data_table.table(@rows, row => "{row.number}", @columns)

  if not pasted.skipped.is_empty() { <SkippedLines skipped={pasted.skipped}/> }
  if not @rows.is_empty() {
    <section class="stack preview">
      <h2>"{@rows.size.with_noun("entry", "entries")} found"</h2>
      <DataTable table={@table} label="Entries"/>
    </section>
  }
}

view SkippedLines(skipped: [Skipped]) {
  <div class="alert warning skipped" role="status">
    <div>
      <strong>
        "{skipped.size.with_noun("line", "lines")} couldn't be read as a term and its definition, and will be left out."
      </strong>
      <ul>
        for it in skipped[..min(skipped.size, most_skipped_shown)] key it.line {
          <li>"Line {it.line}: {it.text}"</li>
        }
        if skipped.size > most_skipped_shown {
          <li>"And {skipped.size - most_skipped_shown} more."</li>
        }
      </ul>
    </div>
  </div>
}

pub view FormatHelp() {
  <section class="stack">
    <h2>"What it understands"</h2>
    <div class="columns">
      <div>
        <pre>"Sprint: Two weeks of work.\nPull request (PR) - A change."</pre>
        <p>
          "An entry on each line, with any abbreviations in parentheses. Plurals are found for you."
        </p>
      </div>
      <div>
        <pre>"[Sales]\nLead: A likely buyer."</pre>
        <p>
          "A department as a heading, or after one term, as in “Lead [Sales]”. The rest is general."
        </p>
      </div>
      <div>
        <pre>"Term,Department,Definition\nLead,Sales,A likely buyer."</pre>
        <p>
          "Cells from a spreadsheet, or CSV. There may be Abbreviation and “Stands for” columns too."
        </p>
      </div>
    </div>
  </section>
}
