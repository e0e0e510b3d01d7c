// What one reader knows, and the meanings that she has chosen.
import json { Json }
import ./choosing { Ambiguity, Choice, Chosen, ambiguity_of }
import ./earlier/wordless { WordlessChoices }
import ./meaning { Settled }
import ./passage { Part, Passage }
import ./words

// `takes_only_meanings` is her standing choice wherever there's just one option. `known_words` has
// the words that are no gaps to her, by their keys. earlier/upgrade.stet explains
// `wordless_choices` and `edition`.
pub data Reader {
  known: Set<Text> = Set(),
  chosen: Chosen = Map(),
  wordless_choices: WordlessChoices = Map(),
  takes_only_meanings: Bool = false,
  known_words: Map<Text, Text> = Map(),
  edition: Int = 0,
}

pub Reader is Json {
  chosen as "answers"
  wordless_choices as "choices"
}

pub type Sense = no_term | settled(Settled) | undecided | ordinary_word

pub spec fn Sense.means(self, id: Str) -> Bool { self is :settled(meant) and meant.id == id }

// What a part of a passage means to her.
pub fn Reader.sense(self, part: Part, passage: Passage) -> Sense {
  spec own = part.meanings.filter(it => it.department == passage.home)
  spec general = part.meanings.filter(it => it.department == :general)
  spec is_clear = not part.is_miscased and (own.size == 1 or (own.is_empty() and general.size == 1))
  spec nearest = if not own.is_empty() {
    own
  } else if not general.is_empty() {
    general
  } else {
    part.meanings
  }

  claim if is_clear { result.means(nearest[0].id) }

  // A word that lacks its capitals is never taken for a term without her say.
  claim if part.is_miscased and result is :settled(it) {
    it.reason == :chosen
      and (@has_said(:meaning(it.id), part, passage)
        or (@takes_only_meanings and nearest.size == 1))
  }

  claim if own.is_empty() and general.is_empty() and result is :settled(it) {
    @has_said(:meaning(it.id), part, passage) or (@takes_only_meanings and part.meanings.size == 1)
  }

  claim if result == :ordinary_word { @has_said(:ordinary_word, part, passage) }

  // Nothing that she has saved gets round the order of departments.
  claim if result is :settled(it) { meaning.may_mean(it.id, part.meanings, passage.home) }

  // A term that the departments don't settle is what she said of it here, and waits until she has.
  claim (result == :no_term) == part.meanings.is_empty()
  claim if not is_clear and not part.meanings.is_empty() {
    match @choice_for(ambiguity_of(part, passage)) {
      some(:ordinary_word) => result == :ordinary_word
      some(:meaning(id)) if meaning.may_mean(id, part.meanings, passage.home) => result.means(id)
      none if @takes_only_meanings and nearest.size == 1 => result.means(nearest[0].id)
      else => result == :undecided
    }
  }

  if part.meanings.is_empty() { return :no_term }
  choice = @choice_or_only_meaning(ambiguity_of(part, passage))
  chosen: Text? = if choice is some(:meaning(id)) { id } else { none }
  settled = if part.is_miscased {
    meaning.as_chosen(part.meanings, passage.home, chosen)
  } else {
    meaning.settle(part.meanings, passage.home, chosen)
  }

  if settled is some(it) { return :settled(it) }
  if choice == :ordinary_word { :ordinary_word } else { :undecided }
}

fn Reader.choice_or_only_meaning(self, ambiguity: Ambiguity) -> Choice? {
  if @choice_for(ambiguity) is some(choice) { return choice }
  if @takes_only_meanings and ambiguity.options is [only] { :meaning(only) } else { none }
}

pub fn Reader.set_known(edit self, id: Str, is_known: Bool) {
  claim every other: Text {
    @known.has(other) == if other == id { is_known } else { (old @known).has(other) }
  }

  claim identical(self, Reader { ..old self, known: @known })

  if is_known { _ = @known.add(id) } else { _ = @known.swap_remove(id) }
}

pub fn Reader.knows_word(self, word: Str) -> Bool { @known_words.has(words.name_key(word)) }

pub fn Reader.is_gap(self, part: Part) -> Bool { part.gap is some(word) and not @knows_word(word) }

pub fn Reader.set_word_known(edit self, word: Str, is_known: Bool) {
  spec key = words.name_key(word)
  claim every other: Text {
    @known_words.has(other) == if other == key { is_known } else { (old @known_words).has(other) }
  }

  claim identical(self, Reader { ..old self, known_words: @known_words })

  wanted = words.name_key(word)
  if is_known { @known_words[wanted] = word } else { @known_words.retain((it, _) => it != wanted) }
}

pub fn Reader.choose(edit self, ambiguity: Ambiguity, choice: Choice) {
  claim @choice_for(ambiguity) == choice
  claim identical(self, Reader { ..old self, chosen: @chosen })

  choosing.add(edit @chosen, ambiguity, choice)
}

// Each function below asks `choosing`, which has today's rules, and then falls back on `wordless`.
// That adds nothing unless the first version of the page saved some of her choices.

pub fn Reader.choice_for(self, ambiguity: Ambiguity) -> Choice? {
  if @chosen.get(ambiguity.as_saved()) is some(choice) { return choice }

  choice = choosing.choice_like(@chosen, ambiguity)
    else try wordless.choice_like(@wordless_choices, ambiguity)
  if ambiguity.allows(choice) { choice } else { none }
}

spec fn Reader.has_said(self, choice: Choice, part: Part, passage: Passage) -> Bool {
  choosing.has_said(@chosen, choice, passage.id, words.name_key(part.text))
    or wordless.has_said(@wordless_choices, choice, passage.id)
}

// The entries that her marks and choices are about.
pub fn Reader.ids(self) -> List<Text> {
  @known.keys() + choosing.ids(@chosen) + wordless.ids(@wordless_choices)
}

pub fn Reader.has_chosen_in(self, passage: Str) -> Bool {
  choosing.has_any_in(@chosen, passage) or wordless.has_any_in(@wordless_choices, passage)
}

pub fn Reader.forget_choices_in(edit self, passage: Str) {
  claim not @has_chosen_in(passage)

  choosing.forget_in(edit @chosen, passage)
  wordless.forget_in(edit @wordless_choices, passage)
}
