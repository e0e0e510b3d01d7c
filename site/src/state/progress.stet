// What the reader has marked, which is kept in this browser.
import storage
import ../rules/choosing { Ambiguity, Choice }
import ../rules/circles { Links }
import ../rules/earlier/upgrade
import ../rules/reader { Reader }
import ./library
import ./message

// The sample is another company's, so what she knows of it says nothing of her own glossary.
live own = storage.slot("glossary.reader", upgrade.new_reader())
live of_sample = storage.slot("glossary.sample_reader", upgrade.new_reader())

pub live own_reader = @own.value
pub live reader = if library.is_sample { @of_sample.value } else { @own_reader }

// The reader with her choices alone, so that to mark a term as known doesn't cut the glossary
// afresh.
pub live choosing_reader = Reader {
  chosen: @reader.chosen,
  wordless_choices: @reader.wordless_choices,
  known_words: Map(),
  edition: upgrade.edition,
}

// Marks on entries that have left the glossary are kept, in case they come back, but not counted.
pub live known_count = library.glossary.articles.count((id, _) => @reader.known.has(id))

// Her choices decide where some words lead, so they can make or break a circle.
pub live links = Links(library.glossary, @reader)
pub live circles_found = @links.circles()

task keep_earlier_choices {
  run while @reader.edition < upgrade.edition
  restart on library.is_sample

  (glossary, passage) = (copy library.glossary, copy message.passage)
  change(it => upgrade.keep_choices(edit it, glossary, passage))
}

pub fn knows(id: Str) -> Bool { @reader.known.has(id) }

pub fn set_known(id: Str, is_known: Bool) { change(it => it.set_known(id, is_known)) }

pub fn set_word_known(word: Str, is_known: Bool) { change(it => it.set_word_known(word, is_known)) }

pub fn choose(ambiguity: Ambiguity, choice: Choice) { change(it => it.choose(ambiguity, choice)) }

pub fn set_takes_only_meanings(is_on: Bool) { change(it => it.takes_only_meanings = is_on) }

// A message stays when the glossary changes, so it may have choices in both.
pub fn forget_choices_in(passage: Str) {
  if @own.value.has_chosen_in(passage) { @own.change(it => it.forget_choices_in(passage)) }
  if @of_sample.value.has_chosen_in(passage) {
    @of_sample.change(it => it.forget_choices_in(passage))
  }
}

fn change(make_change: pure fn(edit Reader)) {
  if library.is_sample { @of_sample.change(make_change) } else { @own.change(make_change) }
}
