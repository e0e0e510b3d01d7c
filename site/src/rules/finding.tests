import ./choosing { Ambiguity }
import ./helpers { glossary_of }

test "a term that names itself is easy, but one that waits for her choice isn't" {
  glossary = glossary_of("Sprint: A sprint is short.\nDoor: It can close.\nClose [Finance]: Sums.")
  var reader = Reader {}
  expect is_ready_to_learn(glossary.article("general.sprint"), reader)
  expect not is_ready_to_learn(glossary.article("general.door"), reader)

  reader.choose(
    Ambiguity { passage: "general.door", word: "close", options: ["finance.close"] },
    :ordinary_word,
  )
  expect is_ready_to_learn(glossary.article("general.door"), reader)
}
