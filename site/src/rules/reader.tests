import ./helpers { glossary_of }

const source = """
  Memo: pipelines

  Note: pipeline
  Door: close
  Pipeline [Sales]: Deals.
  Pipeline [Data]: Steps.
  Close [Finance]: Sums.
  """

fn passage_of(id: Str) -> Passage { glossary_of(source).article("general.{id}").definition }
fn ambiguity_in(id: Str) -> Ambiguity { ambiguity_of(passage_of(id).parts[0], passage_of(id)) }

fn sense_in(id: Str, reader: Reader) -> Sense {
  reader.sense(passage_of(id).parts[0], passage_of(id))
}

test "a choice holds only in the entry where it was made" {
  var reader = Reader {}
  reader.choose(ambiguity_in("memo"), :meaning("data.pipeline"))
  expect sense_in("memo", reader) == :settled(Settled { id: "data.pipeline", reason: :chosen })
  expect sense_in("note", reader) == :undecided
}

test "her standing choice covers a word with one meaning, until she says that it's ordinary" {
  expect sense_in("door", Reader {}) == :undecided

  var reader = Reader { takes_only_meanings: true }
  expect sense_in("door", reader) == :settled(Settled { id: "finance.close", reason: :chosen })
  expect sense_in("note", reader) == :undecided

  reader.choose(ambiguity_in("door"), :ordinary_word)
  expect sense_in("door", reader) == :ordinary_word
}

// The ways in which a department may come to have a meaning for "SOW" and "SOWs", or have none.
table Naming | headword: Str {
  absent     | "Other"
  term       | "SOW"
  plural     | "SOWs"
  word       | "Sow"
  alias      | "Wallet (SOW)"
  initials   | "Statement of work"
}

test "however each department names a term, its own comes first, then the general one" (
  own: Naming,
  general: Naming,
  sales: Naming,
  finance: Naming,
) {
  namings = [("legal", own), ("general", general), ("sales", sales), ("finance", finance)]
  lines = namings.map(((department, naming)) => "{naming.headword} [{department}]: {department}")
  glossary = glossary_of("Deal [legal]: {each("SOW", "SOWs")}\n{lines.join("\n")}")
  deal = glossary.article("legal.deal").definition
  sense = Reader {}.sense(deal.parts[0], deal)

  owners = namings.filter(it => it.1 != :absent).map(it => Text(it.0))
  if own != :absent or general != :absent {
    expect sense is :settled(meant) and glossary.article(meant.id).entry.definition == owners[0]
  } else {
    options = ambiguity_of(deal.parts[0], deal).options
    expect options.map(id => glossary.article(id).entry.definition) == owners
    expect sense == if owners.is_empty() { Sense.no_term } else { Sense.undecided }
  }
}

// Ways to write one entry's names. Those with the same number are the same word.
table Written | word: Int | text: Str {
  lower       | 0         | "product manager"
  hyphenated  | 0         | "Product-Manager"
  short       | 1         | "PM"
  alias       | 2         | "lead"
  capitals    | 2         | "LEAD"
  plural      | 3         | "leads"
}

test "a choice holds for just the word that it was made for" (
  asked: Written,
  other: Written,
  is_ordinary: Bool,
) {
  glossary = glossary_of("Product manager (PM, lead) [Product]: A planner.")
  passage = glossary.link("message", :general, "{asked.text}, {other.text}")
  var reader = Reader {}
  choice: Choice = if is_ordinary { :ordinary_word } else { :meaning("product.product-manager") }
  reader.choose(ambiguity_of(passage.parts[0], passage), choice)
  expect (reader.sense(passage.parts[2], passage) != :undecided) == (asked.word == other.word)
}

type Team = sales | legal | finance

test "a choice holds while the word has the same meanings, in whatever order" (
  before: [Team; 3],
  after: [Team; 3],
) {
  (asked, edited) = (message_among(before), message_among(after))
  var reader = Reader {}
  reader.choose(ambiguity_of(asked.parts[0], asked), :meaning("{before[0].name}.pm"))
  has_same_meanings = Team.all.all(team => before.has(team) == after.has(team))
  expect reader.sense(edited.parts[0], edited)
    == if has_same_meanings { reader.sense(asked.parts[0], asked) } else { Sense.undecided }
}

fn message_among(teams: [Team]) -> Passage {
  lines = teams.map(team => "PM [{team.name}]: A job.")
  glossary_of(lines.join("\n")).link("message", :general, "PM")
}

// A way to give a name, and whether it's an abbreviation that's worth asking about.
table Given | headword: Str            | letters: Str | may_ask: Bool {
  absent    | "Other"                  | ""           | false
  term      | "DMS"                    | "DMS"        | true
  plural    | "DMSs"                   | "DMS"        | true
  alias     | "Store (DmS)"            | "DMS"        | true
  signed    | "D&M"                    | "D&M"        | true
  short     | "DM"                     | "DM"         | false
  shorts    | "DMs"                    | "DM"         | false
  initials  | "Data management system" | "DMS"        | false
}

test "whatever its capitals, an abbreviation goes by the order of departments" (
  given: [Given; 4],
  takes_only_meanings: Bool,
) {
  places: [Str] = ["legal", "general", "sales", "finance"]
  lines = [0, 1, 2, 3].map(at => "{given[at].headword} [{places[at]}]: {at}")
  glossary = glossary_of(lines.join("\n"))
  for word in ["DMS", "DMSs", "DMs", "dms", "Dms", "dmss", "DMSS", "dm", "d&m", "D&MS"] {
    exact = [0, 1, 2, 3].filter(at => word.trim_suffix("s") == given[at].letters)
    loose = [0, 1, 2, 3].filter(at => {
      given[at].may_ask and ["", "S"].any(end => word.upper_ascii() == "{given[at].letters}{end}")
    })

    owners = if exact.is_empty() { loose } else { exact }
    is_near = owners is [0 | 1, ..]
    offered =
      owners[..if is_near { 1 } else { owners.size }].map(at => glossary.articles.keys()[at])

    passage = glossary.link("message", :named("legal"), word)
    sense = Reader { takes_only_meanings }.sense(passage.parts[0], passage)
    expect ambiguity_of(passage.parts[0], passage).options == offered
    if is_near and not exact.is_empty() {
      expect sense is :settled(meant) and meant.id == offered[0] and meant.reason != :chosen
    } else if takes_only_meanings and offered is [only] {
      expect sense == :settled(Settled { id: only, reason: :chosen })
    } else {
      expect sense == if offered.is_empty() { Sense.no_term } else { Sense.undecided }
    }
  }
}
