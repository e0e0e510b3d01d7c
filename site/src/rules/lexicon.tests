import unicode
import ./entry { Department }
import ./passage { Passage }

fn term(name: Str, aliases: List<Text> = [], department: Department = :general) -> Entry {
  Entry { term: name, aliases, department, definition: "" }
}

fn lexicon_of(entries: [Entry]) -> Lexicon {
  var lexicon = Lexicon()
  for entry in entries { lexicon.add(entry.term, entry) }
  lexicon
}

// Each term that's found, as it's written, with the entries that it may stand for. A question mark
// says that it lacks its capitals.
fn spotted(entries: [Entry], text: Str) -> List<Text> {
  passage = Passage("", :general, text, lexicon_of(entries).spot(text, words.tokenize(text)))
  terms = passage.parts.filter(part => not part.meanings.is_empty())
  terms.map(part => {
    "{part.text}{if part.is_miscased { "?" } else { "=" }}{part.meanings.map(it => it.id).join("|")}"
  })
}

test "terms are spotted in any case, as plurals, with hyphens and before 's" {
  entries = [term("Sprint"), term("Burn rate"), term("Café")]
  expect spotted(entries, "SPRINTS, a sprint’s burn-rate, CAFÉS.")
    == ["SPRINTS=Sprint", "sprint=Sprint", "burn-rate=Burn rate", "CAFÉS=Café"]
}

test "a term isn't spotted inside a word, or across a full stop" {
  entries = [term("Lead"), term("Burn rate")]
  expect spotted(entries, "Leaders mislead. Fires burn. Rate them. éLead").is_empty()
}

test "the longest name wins, and a shorter one is found if the longer breaks off" {
  entries = [term("Net"), term("Net revenue retention"), term("Revenue")]
  expect spotted(entries, "net revenue retention, net revenue")
    == ["net revenue retention=Net revenue retention", "net=Net", "revenue=Revenue"]
}

test "an abbreviation needs its capitals" {
  entries = [term("IT"), term("Month on month", aliases: ["MoM"]), term("OKRs"), term("AWS")]
  expect spotted(entries, "It has its mom. IT has an OKR, MoM. AW, AWS")
    == ["mom?Month on month", "IT=IT", "OKR=OKRs", "MoM=Month on month", "AWS=AWS"]
}

test "initials are guessed, unless their department gives them to another term" {
  work = term("Statement of work")
  expect spotted([work], "Sow SOWs, an SoW") == ["SOWs=Statement of work", "SoW=Statement of work"]
  expect spotted([work, term("Wallet", aliases: ["SOW"])], "SOW") == ["SOW=Wallet"]
}

test "names may have signs in them" {
  entries = [term("P&L"), term("1:1"), term("C"), term("C++"), term(".NET")]
  expect spotted(entries, "P&Ls, 1:1s, C++, C and .NET. NET")
    == ["P&Ls=P&L", "1:1s=1:1", "C++=C++", "C=C", ".NET=.NET"]
}

test "an exact name beats a plural in the same department, but not in another" {
  expect spotted([term("Booking"), term("Bookings")], "bookings") == ["bookings=Bookings"]
  rooms = term("Booking", department: :named("Facilities"))
  expect spotted([rooms, term("Bookings")], "bookings") == ["bookings=Booking|Bookings"]
}

test "any name is found where it stands alone, and any text can be cut" (name: Text, other: Text) {
  _ = spotted([term(name), term(other)], "{other}{name} {name}-{other}")
  expect spotted([term(name)], " {name} ").size == if words.name_key(name) == "" { 0 } else { 1 }
}

test "an abbreviation that ends in a capital S isn't a plural" {
  expect spotted([term("HRIS"), term("KPIs")], "HRI, HRIS, KPI") == ["HRIS=HRIS", "KPI=KPIs"]
}

test "a name that doesn't fit neither counts nor beats one that does" {
  expect spotted([term("ADS"), term("Ad")], "ads, Ads, ADS") == ["ads=Ad", "Ads=Ad", "ADS=ADS"]
}

test "initials yield to a plural in their department" {
  expect spotted([term("Cost of goods sold"), term("Cog")], "COGS") == ["COGS=Cog"]
}

test "a department keeps both of its definitions, and an entry that fits twice counts once" {
  entries = [term("Pull request", aliases: ["PR", "pr"]), term("Press release", aliases: ["PR"])]
  expect spotted(entries, "PR, PRs")
    == ["PR=Pull request|Press release", "PRs=Pull request|Press release"]
}

// "cashflow" begins with another word, and "café" has more bytes than letters.
table Noun | text: Str  | capitals: Str {
  cash     | "cash"     | "CASH"
  cashflow | "cashflow" | "Cashflow"
  cafe     | "café"     | "CAFÉ"
}

// What follows a word, and whether a name can go on across it.
table Space | text: Str   | joins: Bool {
  plain     | " "         | true
  wrap      | " \n\u{a0}" | true
  hyphen    | "-"         | true
  stop      | ". "        | false
  dash      | " - "       | false
}

data Typed { noun: Noun, has_capitals: Bool, is_plural: Bool, space: Space }
type Name = List<Noun> where 1 <= it.size <= 3

fn Typed.word(self) -> Text {
  "{if @has_capitals { @noun.capitals } else { @noun.text }}{if @is_plural { "s" } else { "" }}"
}

fn text_of(typed: [Typed]) -> Text { typed.map(it => "{it.word()}{it.space.text}").join("") }
fn spelled(name: [Noun]) -> Text { name.map(noun => noun.text).join(" ") }

// The slow and obvious model, which goes by whole words and never looks at the text.
fn spotted_slowly(names: [Name], typed: [Typed]) -> List<Text> {
  if typed.is_empty() { return [] }
  for size in reverse 1..=typed.size {
    (first, last) = (typed[..size - 1], typed[size - 1])
    name = typed[..size].map(it => it.noun)
    if names.any(it => it == name) and first.all(it => it.space.joins and not it.is_plural) {
      return ["{text_of(first)}{last.word()}={spelled(name)}"]
        + spotted_slowly(names, typed[size..])
    }
  }

  spotted_slowly(names, typed[1..])
}

test "spotting agrees with a search for the longest name, from left to right" (
  names: List<Name>,
  typed: List<Typed>,
) {
  entries = names.map(name => term(spelled(name)))
  expect spotted(entries, text_of(typed)) == spotted_slowly(names, typed)
}

test "POS isn't the plural of PO, and POs aren't a POS" {
  entries = [term("PO", department: each(:general, :named("Finance"))), term("POS"), term("AE")]
  expect spotted(entries, "POs, POS, AES, AEs") == ["POs=PO", "POS=POS", "AEs=AE"]
}

// A way to give an abbreviation, and the letters that it gives.
table Abbreviated | name: Str                       | letters: Str {
  bare            | "DMS"                           | "DMS"
  shorter         | "DM"                            | "DM"
  plural          | "DMs"                           | "DM"
  longer          | "DMSS"                          | "DMSS"
  initials        | "Data management system"        | "DMS"
  more_initials   | "Data management system server" | "DMSS"
}

test "an abbreviation is its capitals, and only a small s makes it a plural" (
  given: Set<Abbreviated>,
  written: Abbreviated,
  is_plural: Bool,
) {
  names = given.keys()
  text = "{written.letters}{if is_plural { "s" } else { "" }}"
  found = lexicon_of(names.map(it => term(it.name, department: :named(it.name))))
    .spot(text, words.tokenize(text))
  fitting = found.filter(mention => not mention.is_miscased)
  expect fitting.flat_map(mention => mention.meanings.map(meaning => meaning.id))
    == names.filter(it => it.letters == written.letters).map(it => Text(it.name))
}

test "a term is spotted though it has a character that can't be seen, or a separate accent" {
  expect spotted([term("\u{200b}Sprint")], "a sprint").size == 1
  expect spotted([term("Backlog")], "the back\u{ad}log") == ["back\u{ad}log=Backlog"]
  expect spotted([term("Café")], "cafe\u{301}s") == ["cafe\u{301}s=Café"]
}

test "texts that look the same have the same terms" (in_name: u8, in_text: u8) {
  unseen = each("\u{200b}", "\u{ad}", "\u{feff}", "\u{200e}", "\u{2060}")
  name = with_inserted("Café rate", in_name, unseen)
  cafe = each("café", "cafe\u{301}")
  text = with_inserted("a {cafe}-rates, café rater, {cafe} rated", in_text, unseen)
  found = spotted([term(name)], text).map(it => unicode.nfc(it.replace(unseen, "")))
  expect found == ["café-rates=Café rate", "café rated=Café rate"]
}

fn with_inserted(text: Str, place: u8, extra: Str) -> Text {
  start = text.first_chars(Int(place) % (text.char_count() + 1))
  "{start}{extra}{text.trim_prefix(start)}"
}

test "a very long name doesn't hang the search of a text that nearly has it" {
  set_time_limit(60s)
  name = "-".repeat(4351)
  expect spotted([term(name)], "{name.trim_suffix("-")} and {name}").size == 1
}

test "a word without its capitals may be an abbreviation, or another's plural" {
  expect spotted([term("COGS"), term("COG"), term("OKRs")], "cogs, COGs, okr, OKRS")
    == ["cogs?COGS|COG", "COGs=COG", "okr?OKRs", "OKRS?OKRs"]
}

test "AM or PM is no term just when it follows a time on the clock" {
  entries = [term("AM"), term("Product manager", aliases: ["PM"])]
  (before, half) = (each("", "At ", "9-", "when:"), each("AM", "PM"))
  (minutes, are_minutes) = each(
    ("", true),
    (":00", true),
    (".59", true),
    (":60", false),
    (":1", false),
    (".5", false),
    (":10", true),
  )
  for hour in 0..=24 {
    text = "{before}{hour}{minutes} {half}, ask the {half}"
    expect spotted(entries, text).size == if 1 <= hour <= 12 and are_minutes { 1 } else { 2 }
  }
}

expect spotted([term("PM")], "Q3 PM, 3 PMs, at 3, PM, 2003 PM, 09:30\u{a0}PM").size == 4

test "a verb form is spotted in any capitals, of any of a term's names, and only as whole words" {
  entries = [term("Deploy", aliases: ["Roll out"]), term("RUNWAY")]
  expect spotted(entries, "DEPLOYED, Deploying, rolled-out, runwayed")
    == ["DEPLOYED=Deploy", "Deploying=Deploy", "rolled-out=Deploy", "runwayed=RUNWAY"]
  expect spotted(entries, "redeployed, deployedly, deployings, rolled outside, rolled. Out")
    .is_empty()
}

test "abbreviations and initials have no verb forms, and an ending is never taken off a name" {
  entries = [term("SMART"), term("OpEx"), term("Cost of goods sold"), term("Onboarding")]
  expect spotted(entries, "SMARTED, SMARTed, smarting, OpExed, COGSED, onboarded, onboard")
    .is_empty()
}

test "a word that a department defines is no verb form there, but still is in another" {
  places: [Department] = [:general, :named("Sales"), :named("Finance")]
  (name, home, other) = (each("Booking", "Bookings"), each(0..3), each(0..3))
  entries = [term("Book", department: places[home]), term(name, department: places[other])]
  expect spotted(entries, "booking, booked")
    == [if home == other { "booking={name}" } else { "booking=Book|{name}" }, "booked=Book"]
}

test "an abbreviation or initials only beat a verb form where they have their capitals" {
  other = each("CODED", "Cash on delivery every day")
  expect spotted([term("Code"), term(other)], "coded, CODED") == ["coded=Code", "CODED={other}"]
}

test "a verb form has the meaning of each name that it may come from" {
  entries = [term("Scrap"), term("Scrape"), term("Scrapes", department: :named("Legal"))]
  expect spotted(entries, "scraped, scrapped") == ["scraped=Scrap|Scrape", "scrapped=Scrap"]
}

// "fee" is too short to have these by itself, and "shipping" is also a form of "ship".
table Verb | past: Str    | ongoing: Str {
  ship     | "shipped"    | "shipping"
  shipping | "shippinged" | "shippinging"
  verify   | "verified"   | "verifying"
  fee      | "feed"       | "feing"
}

type Tense = present | past | ongoing

fn Verb.in_tense(self, tense: Tense) -> Text {
  match tense {
    :present => @name
    :past => @past
    :ongoing => @ongoing
  }
}

type Verbs = List<Verb> where 1 <= it.size <= 3
data Defined { verbs: Verbs, is_in_sales: Bool }

fn Defined.name(self) -> Text { @verbs.map(verb => verb.name).join(" ") }

// The name with the word at `place` in this tense.
fn Defined.said(self, place: Int, tense: Tense) -> List<Text> {
  List.filled_by(@verbs.size, at => @verbs[at].in_tense(if at == place { tense } else { :present }))
}

// The slow and obvious model, from the ticket's words.
fn called_slowly(defined: [Defined], written: [Text]) -> List<Text> {
  itself = defined.filter(it => it.said(0, :present) == written)
  meant = defined.filter(it => {
    is_verb_form = it.name() != "fee"
      and [0, it.verbs.size - 1].any(at => Tense.all.any(tense => it.said(at, tense) == written))
    itself.has(it) or (is_verb_form and itself.all(word => word.is_in_sales != it.is_in_sales))
  })

  meant.map(it => it.name())
}

fn verbs_spotted_slowly(defined: [Defined], written: [Text]) -> List<Text> {
  if written.is_empty() { return [] }
  for size in reverse 1..=min(3, written.size) {
    meant = called_slowly(defined, written[..size])
    if not meant.is_empty() {
      return ["{written[..size].join(" ")}={meant.join("|")}"]
        + verbs_spotted_slowly(defined, written[size..])
    }
  }

  verbs_spotted_slowly(defined, written[1..])
}

// Each use picks a name, and any one of its words to put in a tense.
test "spotting verb forms agrees with a slow search" (
  first: Defined,
  more: Set<Defined>,
  uses: List<(u8, u8, Tense)>,
) {
  defined = Set.of([first] + more.keys()).keys()
  written = uses.flat_map(((pick, place, tense)) => {
    used = defined[Int(pick) % defined.size]
    used.said(Int(place) % used.verbs.size, tense)
  })

  entries = defined.map(it => {
    term(it.name(), department: if it.is_in_sales { :named("Sales") } else { :general })
  })

  expect spotted(entries, written.join(" ")) == verbs_spotted_slowly(defined, written)
}

table Character | text: Str {
  capital       | "P"
  accented      | "É"
  small         | "v"
  digit         | "0"
  hyphenated    | "-1"
  dotted        | ".2"
  spaced        | " 3"
}

type Code = List<Character> where 1 <= it.size <= 6

// A lone capital is left out, since "As" and "Is" are words.
test "whatever capitals and digits a name has, it's spotted with a small s" (code: Code) {
  name = Text(code.map(it => it.text).join("").trim())
  if code is [:capital | :accented] { return }
  expect spotted([term(name)], "Two {name}s.") == ["{name}s={name}"]
}

expect spotted([term("A"), term("I"), term("P0")], "As, Is, p0s, P0S").is_empty()
