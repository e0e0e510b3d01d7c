// Keeps what an earlier version of the page saved with its meanings, though that version read the
// same glossary differently.
import ../choosing { Ambiguity, Choice, Chosen }
import ../document
import ../entry { Entry }
import ../glossary { Glossary }
import ../ledger { Ledger, first_ids }
import ../passage { Passage }
import ../reader { Reader }
import ../spreadsheet
import ./wordless

// Add one to this whenever a glossary that hasn't been edited may be read or spotted differently.
pub const edition = 1

// She's asked again when an edit changes a word's meanings, but not when a new edition does.
pub fn keep_choices(edit reader: Reader, glossary: Glossary, message: Passage) {
  for _, article in glossary.articles { keep_choices_in(edit reader, glossary, article.definition) }
  keep_choices_in(edit reader, glossary, message)
  reader.edition = edition
}

fn keep_choices_in(edit reader: Reader, glossary: Glossary, passage: Passage) {
  if not reader.has_chosen_in(passage.id) { return }
  for part in passage.parts {
    ambiguity = choosing.ambiguity_of(part, passage)
    if earlier_choice(reader, ambiguity) is some(choice) { reader.choose(ambiguity, choice) }
  }

  // A name that's ordinary again may show shorter ones, about which she has chosen too.
  reread = glossary.reread(passage, reader)
  if reread.parts != passage.parts { keep_choices_in(edit reader, glossary, reread) }
}

// What she said when a word that awaits her choice had other options, if it still allows that.
fn earlier_choice(reader: Reader, ambiguity: Ambiguity) -> Choice? {
  // No choice is made up for her, or taken from another text or another word.
  claim if result is some(choice) {
    choosing.has_said(reader.chosen, choice, ambiguity.passage, ambiguity.word)
      or wordless.has_said(reader.wordless_choices, choice, ambiguity.passage)
  }

  claim if reader.choice_for(ambiguity) is not none { result is none }

  if ambiguity.options.is_empty() or reader.choice_for(ambiguity) is not none { return none }
  choice = latest_for_word(reader.chosen, ambiguity)
    else try wordless.choice_among(reader.wordless_choices, ambiguity)
  if ambiguity.allows(choice) { choice } else { none }
}

fn latest_for_word(chosen: Chosen, ambiguity: Ambiguity) -> Choice? {
  claim if result is some(choice) {
    choosing.has_said(chosen, choice, ambiguity.passage, ambiguity.word)
  }

  var latest: Choice? = none
  for saved, said in chosen {
    if saved.passage == ambiguity.passage and saved.word == ambiguity.word { latest = said }
  }

  latest
}

// Before there was a ledger, an id came from the way that the page then read the glossary, so this
// works those ids out again. `entries` are what `source` is read as now, and `marked` has the ids
// in her marks and choices.
pub fn first_ledger(source: Str, entries: [Entry], marked: Set<Text>) -> Ledger {
  text = source.trim_prefix("\u{feff}")
  before = spreadsheet.read_as_before(text) else document.read_as_before(text)
  (were, are) = (Set.of(before), Set.of(entries))

  var changed = entries.filter(entry => not were.has(entry)), ledger = Ledger()
  distinct = were.keys()
  ids = first_ids(distinct)
  for at, id in ids {
    entry = distinct[at]
    if not are.has(entry) and changed.find_where(it => has_become(entry, it)) is some(place) {
      ledger.add(id, changed.remove(place), is_current: true)
    } else {
      ledger.add(id, entry, is_current: are.has(entry))
    }
  }

  // She may have marked entries that have since gone.
  present = Set.of(ids)
  for id in marked {
    if not present.has(id) {
      ledger.add_unworded(id, is_current: not marked.has("{id}.2"))
    }
  }

  ledger
}

// It may have changed its department, taken its term from another column, or gained an example.
fn has_become(before: Entry, now: Entry) -> Bool {
  now.definition == before.definition
    or (now.term == before.term and now.definition.starts_with(before.definition))
}
