import ./helpers { glossary_of }

const source = """
  Memo: pipelines
  Note: pipeline
  Door: close
  Pipeline [Sales]: Deals.
  Pipeline [Data]: Steps.
  Close [Finance]: Sums.
  """

fn passage_of(id: Str) -> Passage { glossary_of(source).article("general.{id}").definition }
fn question_in(id: Str) -> Question { question_about(passage_of(id).parts[0], passage_of(id)) }

fn sense_in(id: Str, reader: Reader) -> Sense {
  reader.sense(passage_of(id).parts[0], passage_of(id))
}

test "a choice holds only in the entry where it was made" {
  var reader = Reader {}
  reader.choices[question_in("memo")] = :meaning("data.pipeline")
  expect sense_in("memo", reader) == :settled(Settled { id: "data.pipeline", reason: :chosen })
  expect sense_in("note", reader) == :undecided
}

test "her standing answer covers a word with one meaning, until she says that it's ordinary" {
  expect sense_in("door", Reader {}) == :undecided

  var reader = Reader { takes_only_meanings: true }
  expect sense_in("door", reader) == :settled(Settled { id: "finance.close", reason: :chosen })
  expect sense_in("note", reader) == :undecided

  reader.choices[question_in("door")] = :ordinary_word
  expect sense_in("door", reader) == :ordinary_word
}
