// What each earlier version of the page saved in her browser, and what carries it over. All of that
// is in this folder, and today's rules can be read without it.
//
// 1. At first, a choice was saved without its word. Those are in `Reader.wordless_choices`, and
//    wordless.stet reads them for as long as she has any.
// 2. Until the sample had marks of its own, all were saved together. Nothing carries those over, so
//    they count as marks on her own glossary.
// 3. Until there was a ledger, an entry's id came from the way that her glossary was then read.
//    `first_ledger` has first_reading.stet read it that way again, and keeps each entry's id.
// 4. Until there were editions, marks and ledgers had no `edition`, which reads as 0. Edition 1
//    finds more meanings for some words, and files some entries in other departments. So
//    `keep_choices` carries her choices over, and `keep_ledger` her entries' ids, once each.
//
// Three fields are still saved under the names that they first had: `Reader.chosen` as "answers",
// `Reader.wordless_choices` as "choices", and `Notebook.questions` as "inquiries". Every other
// field that an earlier version lacked starts empty.
import ../choosing { Ambiguity, Choice, Chosen }
import ../entry { Entry }
import ../glossary { Glossary }
import ../ledger { Ledger }
import ../passage { Passage }
import ../reader { Reader }
import ./first_reading
import ./ledgers
import ./wordless

// Add one to this whenever a glossary that hasn't been edited may be read or spotted differently.
pub const edition = 1

// What she starts with, which needs no carrying over.
pub fn new_reader() -> Reader { Reader { edition } }
pub fn new_ledger() -> Ledger { Ledger { edition } }

// She's asked again when an edit changes a word's meanings, but not when a new edition does.
pub fn keep_choices(edit reader: Reader, glossary: Glossary, message: Passage) {
  for _, article in glossary.articles { keep_choices_in(edit reader, glossary, article.definition) }
  keep_choices_in(edit reader, glossary, message)
  reader.edition = edition
}

fn keep_choices_in(edit reader: Reader, glossary: Glossary, passage: Passage) {
  if not reader.has_chosen_in(passage.id) { return }
  for part in passage.parts {
    ambiguity = choosing.ambiguity_of(part, passage)
    if earlier_choice(reader, ambiguity) is some(choice) { reader.choose(ambiguity, choice) }
  }

  // A name that's ordinary again may show shorter ones, about which she has chosen too.
  reread = glossary.reread(passage, reader)
  if reread.parts != passage.parts { keep_choices_in(edit reader, glossary, reread) }
}

// What she said when a word that awaits her choice had other options, if it still allows that.
fn earlier_choice(reader: Reader, ambiguity: Ambiguity) -> Choice? {
  // No choice is made up for her, or taken from another text or another word.
  claim if result is some(choice) {
    choosing.has_said(reader.chosen, choice, ambiguity.passage, ambiguity.word)
      or wordless.has_said(reader.wordless_choices, choice, ambiguity.passage)
  }

  claim if reader.choice_for(ambiguity) is not none { result is none }

  if ambiguity.options.is_empty() or reader.choice_for(ambiguity) is not none { return none }
  choice = latest_for_word(reader.chosen, ambiguity)
    else try wordless.choice_among(reader.wordless_choices, ambiguity)
  if ambiguity.allows(choice) { choice } else { none }
}

fn latest_for_word(chosen: Chosen, ambiguity: Ambiguity) -> Choice? {
  claim if result is some(choice) {
    choosing.has_said(chosen, choice, ambiguity.passage, ambiguity.word)
  }

  var latest: Choice? = none
  for saved, said in chosen {
    if saved.passage == ambiguity.passage and saved.word == ambiguity.word { latest = said }
  }

  latest
}

// `entries` are what her glossary is read as now.
pub fn keep_ledger(saved: Ledger, entries: [Entry]) -> Ledger {
  if saved.edition >= edition { return saved }
  Ledger { ..ledgers.refiled(saved, entries), edition }
}

// `entries` are what `source` is read as now, and `reader` has her marks and choices about them.
pub fn first_ledger(source: Str, entries: [Entry], reader: Reader) -> Ledger {
  before = first_reading.entries_of(source)
  Ledger { ..ledgers.worked_out(before, entries, Set.of(reader.ids())), edition }
}
