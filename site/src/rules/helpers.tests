import ./entry { Entry }
import ./folds { Folds }
import ./glossary { Glossary }
import ./layers
import ./ledger { first_ids }
import ./notebook { Notebook }
import ./pasting
import ./prose
import ./reader { Reader }
import ./unfolding { Reading }

// Each entry that a paste is read as: its department, term, other names and definition.
pub fn summary(source: Str) -> List<Text> { pasting.read(source).entries.map(summary_of) }

// A name may have a comma in it, so " + " stands between the other names, and none may have that.
fn summary_of(it: Entry) -> Text {
  expect it.aliases.all(name => not name.contains(" + "))
  "{it.department.label()}|{it.term}|{it.aliases.join(" + ")}|{it.definition}"
}

// The numbers of the lines that are reported as left out.
pub fn skipped(source: Str) -> List<Int> { pasting.read(source).skipped.map(it => it.line) }

pub fn glossary_of(source: Str, notebook: Notebook = Notebook()) -> Glossary {
  entries = pasting.read(source).entries
  notes = notebook.notes(entries.map(entry => copy entry.department))
  Glossary(entries, first_ids(entries), typed: notebook.typed(), notes: notes)
}

// What she would copy from an entry after "Unfold all", if she had only marked those in `known`.
pub fn unfolded_in(source: Str, id: Str, known: List<Text> = []) -> Text {
  (glossary, reader) = (glossary_of(source), Reader { known: Set.of(known) })
  reading = Reading { glossary, reader, passage: glossary.article(id).definition }
  var folds = Folds()
  layers.unfold_all(reading, edit folds)
  prose.plain_text(reading, reading.pieces(folds))
}

// What may stand under a term. Only the first two show by themselves that it's a term.
pub table Prose | is_plain: Bool | text: Str {
  sentence      | true           | "A target."
  sentences     | true           | "A target.\nIt's set yearly."
  colon         | false          | "A target: a sum."
  hyphen        | false          | "A target - a sum."
  dash          | false          | "A target—a sum."
  equals        | false          | "Sum = price times count"
  wrapped       | false          | "A target: what a\nseller must\nbring in."
  labeled       | false          | "Means: a target.\nExample: ten deals."
}
