// The glossary that's being read. It's the sample until the reader has pasted one, so it's never
// empty.
import storage
import ../rules/glossary { Glossary }
import ../rules/ledger { Ledger }
import ../rules/pasting
import ./progress

pub const sample: Str = embed "sample.txt"

// Her glossary is saved just as she pasted it, lines that weren't understood included.
live saved = storage.slot("glossary.source", Text(""))
live own_entries = pasting.read(@source).entries
live entries = if @is_sample { pasting.read(sample).entries } else { @own_entries }

live saved_ledger = storage.slot("glossary.ledger", Ledger())
live ids = if @is_sample { Ledger().ids_for(@entries) } else { @saved_ledger.value.ids_for(@entries) }
live linked = Glossary(@entries, @ids)

pub live source = @saved.value
pub live is_sample = @own_entries.is_empty()
pub live glossary = @linked.as_read_by(progress.choices)
pub live departments = @linked.departments()

// The next edit is compared with this version, whichever tab saved it.
task follow_edits {
  restart on @source

  var ledger = copy @saved_ledger.value
  in_use = ledger.enter(@own_entries) + progress.own_marks.ids()
  ledger.keep_only(Set.of(in_use))
  if ledger != @saved_ledger.value { @saved_ledger.set(ledger) }
}

pub fn save(text: Str) { @saved.set(text) }
