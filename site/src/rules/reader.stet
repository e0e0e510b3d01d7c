// What one reader knows, and the meanings that she has chosen.
import json { Json }
import ./ledger
import ./meaning { Settled }
import ./passage { Part, Passage }
import ./words

// She may also say that a word isn't jargon where it stands, as with "close" in "close the door".
pub type Choice = meaning(Text) | ordinary_word
pub Choice is Json

// A word that the departments don't settle: its passage's id, its key, and its meanings' ids.
pub data Ambiguity { passage: Text, word: Text, options: List<Text> }
pub Ambiguity is Json

// It's the same one if the glossary's entries change places.
fn Ambiguity.as_saved(self) -> Ambiguity { Ambiguity { ..self, options: @options.sorted() } }

// It's alike if it differs only in which definitions a department has for one term.
fn Ambiguity.is_like(self, other: Ambiguity) -> Bool {
  @passage == other.passage and @word == other.word and have_same_terms(@options, other.options)
}

fn have_same_terms(options: [Text], others: [Text]) -> Bool {
  options.all(id => has_term(others, id)) and others.all(id => has_term(options, id))
}

fn has_term(options: [Text], id: Str) -> Bool {
  options.any(option => ledger.without_number(option) == ledger.without_number(id))
}

fn Ambiguity.allows(self, choice: Choice) -> Bool {
  if choice is :meaning(id) { @options.has(id) } else { true }
}

// Earlier versions of the page saved a choice without its word.
pub data WordlessAmbiguity { passage: Text, options: List<Text> }
pub WordlessAmbiguity is Json

// `wordless_choices` are the ones that those versions saved, which hold until she chooses again.
// `takes_only_meanings` is her standing choice wherever there's just one option.
// `known_words` has the words that are no gaps to her, by their keys. `edition` is for
// upgrade.stet.
pub data Reader {
  known: Set<Text> = Set(),
  chosen: Map<Ambiguity, Choice> = Map(),
  wordless_choices: Map<WordlessAmbiguity, Choice> = Map(),
  takes_only_meanings: Bool = false,
  known_words: Map<Text, Text> = Map(),
  edition: Int = 0,
}

pub Reader is Json {
  wordless_choices as "choices"
  chosen as "answers"
}

pub type Sense = no_term | settled(Settled) | undecided | ordinary_word

pub spec fn Sense.means(self, id: Str) -> Bool { self is :settled(meant) and meant.id == id }

pub fn ambiguity_of(part: Part, passage: Passage) -> Ambiguity {
  claim result.passage == passage.id and result.word == words.name_key(part.text)

  // She's offered all that the order of departments allows, and nothing else.
  claim every id: Text {
    result.options.has(id) == meaning.may_mean(id, part.meanings, passage.home)
  }

  options = meaning.shortlist(part.meanings, passage.home).map(option => option.id)
  Ambiguity { passage: passage.id, word: words.name_key(part.text), options }
}

// What a part of a passage means to her.
pub fn Reader.sense(self, part: Part, passage: Passage) -> Sense {
  spec own = part.meanings.filter(it => it.department == passage.home)
  spec general = part.meanings.filter(it => it.department == :general)
  spec is_clear = not part.is_miscased and (own.size == 1 or (own.is_empty() and general.size == 1))
  spec nearest = if not own.is_empty() {
    own
  } else if not general.is_empty() {
    general
  } else {
    part.meanings
  }

  claim if is_clear { result.means(nearest[0].id) }

  // A word that lacks its capitals is never taken for a term without her say.
  claim if part.is_miscased and result is :settled(it) {
    it.reason == :chosen
      and (@has_said(:meaning(it.id), part, passage)
        or (@takes_only_meanings and nearest.size == 1))
  }

  claim if own.is_empty() and general.is_empty() and result is :settled(it) {
    @has_said(:meaning(it.id), part, passage) or (@takes_only_meanings and part.meanings.size == 1)
  }

  claim if result == :ordinary_word { @has_said(:ordinary_word, part, passage) }

  // Nothing that she has saved gets round the order of departments.
  claim if result is :settled(it) { meaning.may_mean(it.id, part.meanings, passage.home) }

  // A term that the departments don't settle is what she said of it here, and waits until she has.
  claim (result == :no_term) == part.meanings.is_empty()
  claim if not is_clear and not part.meanings.is_empty() {
    match @choice_for(ambiguity_of(part, passage)) {
      some(:ordinary_word) => result == :ordinary_word
      some(:meaning(id)) if meaning.may_mean(id, part.meanings, passage.home) => result.means(id)
      none if @takes_only_meanings and nearest.size == 1 => result.means(nearest[0].id)
      else => result == :undecided
    }
  }

  if part.meanings.is_empty() { return :no_term }
  choice = @choice_or_only_meaning(ambiguity_of(part, passage))
  chosen: Text? = if choice is some(:meaning(id)) { id } else { none }
  settled = if part.is_miscased {
    meaning.as_chosen(part.meanings, passage.home, chosen)
  } else {
    meaning.settle(part.meanings, passage.home, chosen)
  }

  if settled is some(it) { return :settled(it) }
  if choice == :ordinary_word { :ordinary_word } else { :undecided }
}

fn Reader.choice_or_only_meaning(self, ambiguity: Ambiguity) -> Choice? {
  if @choice_for(ambiguity) is some(choice) { return choice }
  if @takes_only_meanings and ambiguity.options is [only] { :meaning(only) } else { none }
}

// A choice follows its definition when a twin of that comes, goes or is reworded.
fn Reader.choice_for(self, ambiguity: Ambiguity) -> Choice? {
  if @chosen.get(ambiguity.as_saved()) is some(choice) { return choice }

  choice = try @choice_like(ambiguity)
  if ambiguity.allows(choice) { choice } else { none }
}

// Her latest choice for an ambiguity that's like this one.
fn Reader.choice_like(self, ambiguity: Ambiguity) -> Choice? {
  claim if result is some(choice) {
    @wordless_choices.any((saved, said) => said == choice and saved.passage == ambiguity.passage)
      or @chosen.any((saved, said) => said == choice and saved.is_like(ambiguity))
  }

  var latest = @wordless_choices.get(WordlessAmbiguity {
    passage: ambiguity.passage,
    options: ambiguity.options,
  })

  for saved, said in @wordless_choices {
    if latest is none
        and saved.passage == ambiguity.passage
        and have_same_terms(saved.options, ambiguity.options) {
      latest = said
    }
  }

  for saved, said in @chosen {
    if saved.is_like(ambiguity) { latest = said }
  }

  latest
}

// She made this choice in this passage, and for this word, if its word was saved.
spec fn Reader.has_said(self, choice: Choice, part: Part, passage: Passage) -> Bool {
  @wordless_choices.any((saved, said) => said == choice and saved.passage == passage.id)
    or any saved, said in @chosen {
      said == choice and saved.passage == passage.id and saved.word == words.name_key(part.text)
    }
}

pub fn Reader.set_known(edit self, id: Str, is_known: Bool) {
  claim every other: Text {
    @known.has(other) == if other == id { is_known } else { (old @known).has(other) }
  }

  claim identical(self, Reader { ..old self, known: @known })

  if is_known { _ = @known.add(id) } else { _ = @known.swap_remove(id) }
}

pub fn Reader.knows_word(self, word: Str) -> Bool { @known_words.has(words.name_key(word)) }

pub fn Reader.is_gap(self, part: Part) -> Bool { part.gap is some(word) and not @knows_word(word) }

pub fn Reader.set_word_known(edit self, word: Str, is_known: Bool) {
  spec key = words.name_key(word)
  claim every other: Text {
    @known_words.has(other) == if other == key { is_known } else { (old @known_words).has(other) }
  }

  claim identical(self, Reader { ..old self, known_words: @known_words })

  wanted = words.name_key(word)
  if is_known { @known_words[wanted] = word } else { @known_words.retain((it, _) => it != wanted) }
}

pub fn Reader.choose(edit self, ambiguity: Ambiguity, choice: Choice) {
  claim @choice_for(ambiguity) == choice
  claim identical(self, Reader { ..old self, chosen: @chosen })

  @chosen.retain((saved, _) => not (saved.is_like(ambiguity) and saved.allows(choice)))
  @chosen[ambiguity.as_saved()] = choice
}

// What she said when a word that awaits her choice had other options, if it still allows that.
pub fn Reader.earlier_choice(self, ambiguity: Ambiguity) -> Choice? {
  // No choice is made up for her, or taken from another text or another word.
  claim if result is some(choice) {
    @wordless_choices.any((saved, said) => said == choice and saved.passage == ambiguity.passage)
      or any saved, said in @chosen {
        said == choice and saved.passage == ambiguity.passage and saved.word == ambiguity.word
      }
  }

  claim if @choice_for(ambiguity) is not none { result is none }

  if ambiguity.options.is_empty() or @choice_for(ambiguity) is not none { return none }
  var latest: Choice? = none
  for saved, said in @wordless_choices {
    if saved.passage == ambiguity.passage and saved.options.all(id => ambiguity.options.has(id)) {
      latest = said
    }
  }

  for saved, said in @chosen {
    if saved.passage == ambiguity.passage and saved.word == ambiguity.word { latest = said }
  }

  choice = try latest
  if ambiguity.allows(choice) { choice } else { none }
}

// The entries that her marks and choices are about.
pub fn Reader.ids(self) -> List<Text> {
  @known.keys()
    + @chosen.keys().flat_map(saved => [saved.passage] + saved.options)
    + @wordless_choices.keys().flat_map(saved => [saved.passage] + saved.options)
}

pub fn Reader.has_chosen_in(self, passage: Str) -> Bool {
  @chosen.any((saved, _) => saved.passage == passage)
    or @wordless_choices.any((saved, _) => saved.passage == passage)
}

pub fn Reader.forget_choices_in(edit self, passage: Str) {
  claim not @has_chosen_in(passage)

  @chosen.retain((saved, _) => saved.passage != passage)
  @wordless_choices.retain((saved, _) => saved.passage != passage)
}
