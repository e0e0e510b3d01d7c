// The glossary that's being read. It's the sample until the reader has pasted one, so it's never
// empty.
import storage
import ../rules/earlier/upgrade
import ../rules/glossary { Glossary }
import ../rules/ledger { first_ids }
import ../rules/pasting
import ./progress
import ./questions

pub const sample: Str = embed "sample.txt"

// Her glossary is saved just as she pasted it, lines that weren't understood included.
live saved = storage.slot("glossary.source", Text(""))
live own_entries = pasting.read(@source).entries
live entries = if @is_sample { pasting.read(sample).entries } else { @own_entries }

// There's none beside a glossary that an earlier version of the page saved.
live saved_ledger = storage.slot("glossary.ledger", upgrade.new_ledger())

live own_ledger = if @saved_ledger.found is some(found) {
  upgrade.keep_ledger(found, @own_entries)
} else {
  upgrade.first_ledger(@source, @own_entries, progress.own_reader)
}

live entered = @own_ledger.after_edit(@own_entries)
live ids = if @is_sample { first_ids(@entries) } else { @entered.ids }
live typed = questions.notebook.typed().filter(word => not progress.reader.knows_word(word))
live company_departments = Set.of(@entries.map(entry => copy entry.department)).keys()
live notes = questions.notebook.notes(@company_departments)
live linked = Glossary(@entries, @ids, typed: @typed, notes: @notes)

pub live source = @saved.value
pub live is_sample = @own_entries.is_empty()
pub live glossary = @linked.as_read_by(progress.choosing_reader)
pub live departments = @linked.departments()

// The next edit is compared with this version, whichever tab saved it.
task follow_edits {
  restart on @source

  var ledger = copy @entered.ledger
  ledger.keep_only(Set.of(@entered.ids + progress.own_reader.ids() + questions.own_notebook.ids()))
  if ledger != @saved_ledger.value { @saved_ledger.set(ledger) }
}

pub fn save(text: Str) {
  if @saved_ledger.found is none { @saved_ledger.set(@own_ledger) }
  @saved.set(text)
}
