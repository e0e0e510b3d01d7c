// Keeps what an earlier version of the page saved with its meanings, though that version read the
// same glossary differently.
import ./document
import ./entry { Entry }
import ./glossary { Glossary }
import ./ledger { Ledger, first_ids }
import ./passage { Passage }
import ./reader { Reader, ambiguity_of }
import ./spreadsheet

// Add one to this whenever a glossary that hasn't been edited may be read or spotted differently.
pub const edition = 1

// She's asked again when an edit changes a word's meanings, but not when a new edition does.
pub fn keep_choices(edit reader: Reader, glossary: Glossary, message: Passage) {
  for _, article in glossary.articles { keep_choices_in(edit reader, glossary, article.definition) }
  keep_choices_in(edit reader, glossary, message)
  reader.edition = edition
}

fn keep_choices_in(edit reader: Reader, glossary: Glossary, passage: Passage) {
  if not reader.has_chosen_in(passage.id) { return }
  for part in passage.parts {
    ambiguity = ambiguity_of(part, passage)
    if reader.earlier_choice(ambiguity) is some(choice) { reader.choose(ambiguity, choice) }
  }

  // A name that's ordinary again may show shorter ones, about which she has chosen too.
  reread = glossary.reread(passage, reader)
  if reread.parts != passage.parts { keep_choices_in(edit reader, glossary, reread) }
}

// Before there was a ledger, an id came from the way that the page then read the glossary, so this
// works those ids out again. `entries` are what `source` is read as now, and `marked` has the ids
// in her marks and choices.
pub fn first_ledger(source: Str, entries: [Entry], marked: Set<Text>) -> Ledger {
  text = source.trim_prefix("\u{feff}")
  before = spreadsheet.read_as_before(text) else document.read_as_before(text)
  (were, are) = (Set.of(before), Set.of(entries))

  var changed = entries.filter(entry => not were.has(entry)), ledger = Ledger()
  distinct = were.keys()
  ids = first_ids(distinct)
  for at, id in ids {
    entry = distinct[at]
    if not are.has(entry) and changed.find_where(it => has_become(entry, it)) is some(place) {
      ledger.add(id, changed.remove(place), is_current: true)
    } else {
      ledger.add(id, entry, is_current: are.has(entry))
    }
  }

  // She may have marked entries that have since gone.
  present = Set.of(ids)
  for id in marked {
    if not present.has(id) {
      ledger.add_unworded(id, is_current: not marked.has("{id}.2"))
    }
  }

  ledger
}

// It may have changed its department, taken its term from another column, or gained an example.
fn has_become(before: Entry, now: Entry) -> Bool {
  now.definition == before.definition
    or (now.term == before.term and now.definition.starts_with(before.definition))
}
