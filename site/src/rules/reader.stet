// What one reader knows, and the meanings that she has chosen.
import json { Json }
import ./meaning { Settled }
import ./passage { Part, Passage }

// She may also say that a word isn't jargon where it stands, as with "close" in "close the door".
pub type Choice = meaning(Text) | ordinary_word
pub Choice is Json

// A word that the departments don't settle: the id of its passage, and those of its meanings.
pub data Question { passage: Text, options: List<Text> }
pub Question is Json

// `takes_only_meanings` is her standing answer to the questions that have just one option.
pub data Reader {
  known: Set<Text> = Set(),
  choices: Map<Question, Choice> = Map(),
  takes_only_meanings: Bool = false,
}

pub Reader is Json

pub type Sense = no_term | settled(Settled) | undecided | ordinary_word

pub spec fn Sense.means(self, id: Str) -> Bool { self is :settled(meant) and meant.id == id }

pub fn question_about(part: Part, passage: Passage) -> Question {
  claim result.passage == passage.id

  // She's offered all that the order of departments allows, and nothing else.
  claim every id: Text {
    result.options.has(id) == meaning.may_mean(id, part.meanings, passage.home)
  }

  options = meaning.shortlist(part.meanings, passage.home).map(option => option.id)
  Question { passage: passage.id, options }
}

// What a part of a passage means to her.
pub fn Reader.sense(self, part: Part, passage: Passage) -> Sense {
  spec own = part.meanings.filter(it => it.department == passage.home)
  spec general = part.meanings.filter(it => it.department == :general)
  spec is_clear = own.size == 1 or (own.is_empty() and general.size == 1)

  claim if own.size == 1 { result is :settled(it) and it.id == own[0].id }
  claim if own.is_empty() and general.size == 1 {
    result is :settled(it) and it.id == general[0].id
  }

  claim if own.is_empty() and general.is_empty() and result is :settled(it) {
    @choices.any((question, choice) => question.passage == passage.id and choice == :meaning(it.id))
      or (@takes_only_meanings and part.meanings.size == 1)
  }

  // Nothing that she has saved gets round the order of departments.
  claim if result is :settled(it) { meaning.may_mean(it.id, part.meanings, passage.home) }

  // A term that the departments don't settle is what she said of it here, and waits until she has.
  claim (result == :no_term) == part.meanings.is_empty()
  claim if not is_clear and not part.meanings.is_empty() {
    match @choices.get(question_about(part, passage)) {
      some(:ordinary_word) => result == :ordinary_word
      some(:meaning(id)) if meaning.may_mean(id, part.meanings, passage.home) => result.means(id)
      none if @takes_only_meanings and part.meanings.size == 1 => result.means(part.meanings[0].id)
      else => result == :undecided
    }
  }

  if part.meanings.is_empty() { return :no_term }
  choice = @answer(question_about(part, passage))
  chosen: Text? = if choice is some(:meaning(id)) { id } else { none }
  if meaning.settle(part.meanings, passage.home, chosen) is some(it) { return :settled(it) }
  if choice == :ordinary_word { :ordinary_word } else { :undecided }
}

fn Reader.answer(self, question: Question) -> Choice? {
  if @choices.get(question) is some(choice) { return choice }
  if @takes_only_meanings and question.options is [only] { :meaning(only) } else { none }
}

pub fn Reader.set_known(edit self, id: Str, is_known: Bool) {
  claim every other: Text {
    @known.has(other) == if other == id { is_known } else { (old @known).has(other) }
  }

  claim identical(self, Reader { ..old self, known: @known })

  if is_known { _ = @known.add(id) } else { _ = @known.swap_remove(id) }
}
