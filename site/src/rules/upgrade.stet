// Before there was a ledger, an id came from the way that the page then read the glossary. This
// works those ids out again, so that the marks that were saved under them stay with their meanings.
import ./document
import ./entry { Entry }
import ./ledger { Ledger, first_ids }
import ./spreadsheet

// `entries` are what `source` is read as now, and `marked` has the ids in her marks and choices.
pub fn first_ledger(source: Str, entries: [Entry], marked: Set<Text>) -> Ledger {
  text = source.trim_prefix("\u{feff}")
  before = spreadsheet.read_as_before(text) else document.read_as_before(text)
  (were, are) = (Set.of(before), Set.of(entries))

  var changed = entries.filter(entry => not were.has(entry)), ledger = Ledger()
  distinct = were.keys()
  ids = first_ids(distinct)
  for at, id in ids {
    entry = distinct[at]
    if not are.has(entry) and changed.find_where(it => has_become(entry, it)) is some(place) {
      ledger.add(id, changed.remove(place), is_current: true)
    } else {
      ledger.add(id, entry, is_current: are.has(entry))
    }
  }

  // She may have marked entries that have since gone.
  present = Set.of(ids)
  for id in marked {
    if not present.has(id) {
      ledger.add_unworded(id, is_current: not marked.has("{id}.2"))
    }
  }

  ledger
}

// It may have changed its department, taken its term from another column, or gained an example.
fn has_become(before: Entry, now: Entry) -> Bool {
  now.definition == before.definition
    or (now.term == before.term and now.definition.starts_with(before.definition))
}
