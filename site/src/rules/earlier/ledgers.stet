// Keeps each entry's id, though an earlier version of the page read the same glossary differently.
import ../entry { Entry }
import ../ledger { Ledger, Record, Wording, first_ids, slug, stem_of, wording_of }

// An earlier edition may have found a term and its definition in another department. That record
// then moves to where the entry is now.
pub fn refiled(saved: Ledger, entries: [Entry]) -> Ledger {
  present = Set.of(entries.map(entry => (stem_of(entry), wording_of(entry))))
  var ledger = saved, strays = Map<Text, List<(Text, Record)>>()
  for stem, records in saved.records {
    for record in records {
      if record.is_current and not present.has((stem, record.wording)) {
        strays.get_or_insert(record.wording.definition, []).push((stem, record))
      }
    }
  }

  for entry in entries {
    wording = wording_of(entry)
    if (ledger.records.get(stem_of(entry)) else []).any(it => it.wording == wording) { continue }

    edit alike = strays.get(wording.definition) else continue
    at = alike.find_where(((stem, _)) => stem.ends_with(".{slug(entry.term)}")) else continue
    (stem, record) = alike.remove(at)
    ledger.records[stem].retain(it => it.id != record.id)
    add(edit ledger, record.id, entry, is_current: true)
  }

  ledger
}

// The ledger that a version without one would have saved. It read her glossary as `before`, which
// is now read as `entries`. `marked` has the ids in her marks and choices.
pub fn worked_out(before: [Entry], entries: [Entry], marked: Set<Text>) -> Ledger {
  (were, are) = (Set.of(before), Set.of(entries))

  var changed = entries.filter(entry => not were.has(entry)), ledger = Ledger()
  distinct = were.keys()
  ids = first_ids(distinct)
  for at, id in ids {
    entry = distinct[at]
    if not are.has(entry) and changed.find_where(it => has_become(entry, it)) is some(place) {
      add(edit ledger, id, changed.remove(place), is_current: true)
    } else {
      add(edit ledger, id, entry, is_current: are.has(entry))
    }
  }

  // She may have marked entries that have since gone.
  present = Set.of(ids)
  for id in marked {
    if not present.has(id) {
      add_unworded(edit ledger, id, is_current: not marked.has("{id}.2"))
    }
  }

  ledger
}

// It may have changed its department, taken its term from another column, or gained an example.
fn has_become(before: Entry, now: Entry) -> Bool {
  now.definition == before.definition
    or (now.term == before.term and now.definition.starts_with(before.definition))
}

fn add(edit ledger: Ledger, id: Str, entry: Entry, is_current: Bool) {
  record = Record { id, wording: wording_of(entry), is_current }
  ledger.records.get_or_insert(stem_of(entry), []).push(record)
}

// Records an id whose entry isn't known, so only a term that's defined once can take it over.
fn add_unworded(edit ledger: Ledger, id: Str, is_current: Bool) {
  record = Record { id, wording: Wording { names: "", definition: "" }, is_current }
  ledger.records.get_or_insert(id, []).push(record)
}
