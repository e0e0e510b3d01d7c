// Which meaning a term takes: its own department's, then the general one, then the reader's choice.
import ./entry { Department }

// An entry that a word could stand for.
pub data Meaning { id: Text, department: Department }

pub type Reason = own_department | general | chosen
pub data Settled { id: Text, reason: Reason }

// The meanings that are in the running, for a word in a text of the department `home`.
pub fn shortlist(meanings: [Meaning], home: Department) -> List<Meaning> {
  claim result.is_empty() == meanings.is_empty()
  claim every meaning: Meaning {
    result.has(meaning) == (meanings.has(meaning) and is_nearest(meaning, meanings, home))
  }

  own = meanings.filter(meaning => meaning.department == home)
  if not own.is_empty() { return own }

  general = meanings.filter(meaning => meaning.department == :general)
  if not general.is_empty() { return general }

  meanings
}

// Returns none while the reader has yet to choose. `chosen` is the id that she picked, if any.
pub fn settle(meanings: [Meaning], home: Department, chosen: Text?) -> Settled? {
  spec own = meanings.filter(meaning => meaning.department == home)
  spec general = meanings.filter(meaning => meaning.department == :general)
  spec is_clear = own.size == 1 or (own.is_empty() and general.size == 1)

  claim if own.size == 1 { result?.id == own[0].id }
  claim if own.is_empty() and general.size == 1 { result?.id == general[0].id }
  claim if own.is_empty() and general.is_empty() {
    every meaning in meanings {
      if chosen == meaning.id { result?.id == chosen }
    }
  }

  // The page never guesses.
  claim if not is_clear and result is some(settled) { chosen == settled.id }

  // Nothing, not even a choice, gives a word a foreign meaning where its department has its own.
  claim if not own.is_empty() and result is some(settled) {
    own.any(meaning => meaning.id == settled.id)
  }

  // Where two are general, a choice stays between them. And it's always one of the word's meanings.
  claim if result is some(settled) { may_mean(settled.id, meanings, home) }

  // Any choice that the order allows is taken.
  claim if chosen is some(id) and may_mean(id, meanings, home) { result?.id == id }

  // She's told truly why, which also decides whether she can change it.
  claim if result is some(settled) {
    (settled.reason == :chosen) == not is_clear
      and (settled.reason == :own_department) == (own.size == 1 and home != :general)
  }

  if shortlist(meanings, home) is [only] {
    if only.department == :general { return Settled { id: only.id, reason: :general } }
    if only.department == home { return Settled { id: only.id, reason: :own_department } }
  }

  as_chosen(meanings, home, chosen)
}

// The meaning that she picked, if the order of departments allows it.
pub fn as_chosen(meanings: [Meaning], home: Department, chosen: Text?) -> Settled? {
  id = try chosen
  options = shortlist(meanings, home)
  if options.any(option => option.id == id) { Settled { id, reason: :chosen } } else { none }
}

// Whether the order of departments lets a word with these meanings stand for the entry `id`.
pub spec fn may_mean(id: Str, meanings: [Meaning], home: Department) -> Bool {
  any meaning in meanings { meaning.id == id and is_nearest(meaning, meanings, home) }
}

spec fn is_nearest(meaning: Meaning, meanings: [Meaning], home: Department) -> Bool {
  every other in meanings {
    distance(meaning.department, home) <= distance(other.department, home)
  }
}

spec fn distance(department: Department, home: Department) -> Int {
  if department == home { 0 } else if department == :general { 1 } else { 2 }
}
