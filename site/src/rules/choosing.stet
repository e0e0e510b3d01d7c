// Her choices: what she has said that a word means, where the departments don't settle it.
import json { Json }
import ./ledger
import ./meaning
import ./passage { Part, Passage }
import ./words

// She may also say that a word isn't jargon where it stands, as with "close" in "close the door".
pub type Choice = meaning(Text) | ordinary_word
pub Choice is Json

// A word that the departments don't settle: its passage's id, its key, and its meanings' ids.
pub data Ambiguity { passage: Text, word: Text, options: List<Text> }
pub Ambiguity is Json

pub fn ambiguity_of(part: Part, passage: Passage) -> Ambiguity {
  claim result.passage == passage.id and result.word == words.name_key(part.text)

  // She's offered all that the order of departments allows, and nothing else.
  claim every id: Text {
    result.options.has(id) == meaning.may_mean(id, part.meanings, passage.home)
  }

  options = meaning.shortlist(part.meanings, passage.home).map(option => option.id)
  Ambiguity { passage: passage.id, word: words.name_key(part.text), options }
}

// It's the same one if the glossary's entries change places.
pub fn Ambiguity.as_saved(self) -> Ambiguity { Ambiguity { ..self, options: @options.sorted() } }

// It's alike if it differs only in which definitions a department has for one term.
fn Ambiguity.is_like(self, other: Ambiguity) -> Bool {
  @passage == other.passage and @word == other.word and have_same_terms(@options, other.options)
}

pub fn have_same_terms(options: [Text], others: [Text]) -> Bool {
  options.all(id => has_term(others, id)) and others.all(id => has_term(options, id))
}

fn has_term(options: [Text], id: Str) -> Bool {
  options.any(option => ledger.without_number(option) == ledger.without_number(id))
}

pub fn Ambiguity.allows(self, choice: Choice) -> Bool {
  if choice is :meaning(id) { @options.has(id) } else { true }
}

// Her choices, from the first to the latest.
pub type Chosen = Map<Ambiguity, Choice>

// She made this choice in this passage, and for this word.
pub spec fn has_said(chosen: Chosen, choice: Choice, passage: Text, word: Text) -> Bool {
  any saved, said in chosen {
    said == choice and saved.passage == passage and saved.word == word
  }
}

// Her latest choice for an ambiguity that's like this one. So a choice follows its definition when
// a twin of that comes, goes or is reworded.
pub fn choice_like(chosen: Chosen, ambiguity: Ambiguity) -> Choice? {
  claim if result is some(choice) {
    chosen.any((saved, said) => said == choice and saved.is_like(ambiguity))
  }

  var latest: Choice? = none
  for saved, said in chosen {
    if saved.is_like(ambiguity) { latest = said }
  }

  latest
}

pub fn add(edit chosen: Chosen, ambiguity: Ambiguity, choice: Choice) {
  chosen.retain((saved, _) => not (saved.is_like(ambiguity) and saved.allows(choice)))
  chosen[ambiguity.as_saved()] = choice
}

pub fn ids(chosen: Chosen) -> List<Text> {
  chosen.keys().flat_map(saved => [saved.passage] + saved.options)
}

pub fn has_any_in(chosen: Chosen, passage: Str) -> Bool {
  chosen.any((saved, _) => saved.passage == passage)
}

pub fn forget_in(edit chosen: Chosen, passage: Str) {
  chosen.retain((saved, _) => saved.passage != passage)
}
