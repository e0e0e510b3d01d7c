import ./entry { Entry }
import ./folds { Folds }
import ./glossary { Glossary }
import ./layers
import ./ledger { first_ids }
import ./pasting
import ./prose
import ./reader { Reader }
import ./unfolding { Reading }

pub fn glossary_of(source: Str) -> Glossary {
  entries = pasting.read(source).entries
  Glossary(entries, first_ids(entries))
}

pub fn summary_of(it: Entry) -> Text {
  "{it.department.label()}|{it.term}|{it.aliases.join(",")}|{it.definition}"
}

// What a new reader would copy from an entry, after "Unfold all".
pub fn unfolded_in(source: Str, id: Str) -> Text {
  (glossary, reader) = (glossary_of(source), Reader {})
  reading = Reading { glossary, reader, passage: glossary.article(id).definition }
  var folds = Folds()
  layers.unfold_all(reading, edit folds)
  prose.plain_text(reading, reading.pieces(folds))
}
