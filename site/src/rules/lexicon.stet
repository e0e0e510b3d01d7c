// Every way that the glossary's terms may be written, and the search for them in a text.
import ./capitals { Casing }
import ./entry { Department, Entry }
import ./forms
import ./meaning { Meaning }
import ./words { Token }

// How a spelling came to be known: the glossary gives it, or it's a plural, a guess or a verb form.
type Source = given | inflected | initials | verb_form

// Only an abbreviation has a `casing`, in which it must be written. `may_be_miscased` says that
// she's asked about it if it isn't.
data Spelling { meaning: Meaning, source: Source, casing: Casing?, may_be_miscased: Bool = false }

// A shorter abbreviation would too often be a word, as "IT" and "AM" would.
const shortest_miscased = 3

// The bytes from `start` to `end` name a term, which has these meanings. If it `is_miscased`, they
// would only name it with other capitals, as "opex" would OpEx. If they're a word that the glossary
// lacks, it has no meanings, and `gap` is that word in the singular.
pub data Mention {
  start: Int,
  end: Int,
  meanings: List<Meaning> = [],
  is_miscased: Bool = false,
  gap: Text? = none,
}

// The spellings' tokens make a tree, whose nodes are numbered. A search follows its branches.
const root = 0

data Branch { from: Int, follows_space: Bool, key: Text }

fn branch(from: Int, token: Token) -> Branch {
  Branch { from, follows_space: from != root and token.follows_space, key: token.key }
}

// `spellings` is by the node at which they end.
pub type Lexicon { spellings: Map<Int, List<Spelling>> = Map(), nodes: Map<Branch, Int> = Map() }

pub fn Lexicon.new() -> Lexicon { Lexicon {} }

// Whether some spelling has this meaning.
pub spec fn Lexicon.has(self, meaning: Meaning) -> Bool {
  opaque
  any _, spellings in @spellings { spellings.any(spelling => spelling.meaning == meaning) }
}

pub fn Lexicon.add(edit self, id: Str, entry: Entry) {
  claim every it: Meaning {
    if @has(it) {
      (old self).has(it) or (it.id == id and it.department == entry.department)
    }
  }

  meaning = Meaning { id, department: entry.department }
  for name in entry.names() {
    key = words.name_key(name)
    casing: Casing? = if capitals.is_short_abbreviation(name) {
      capitals.casing_of(name)
    } else {
      none
    }

    may_be_miscased = name.trim_suffix("s").char_count() >= shortest_miscased
    given = Spelling { meaning, source: :given, casing, may_be_miscased }
    @add_spelling(key, given)
    for (form, form_casing) in other_forms(key, casing) {
      @add_spelling(form, Spelling { ..given, source: :inflected, casing: form_casing })
    }

    if casing is none {
      verb = Spelling { meaning, source: :verb_form, casing: none }
      for form in forms.verb_forms(key) { @add_spelling(form, verb) }
    }
  }

  for letters in forms.likely_abbreviations(words.name_key(entry.term)) {
    guess = Spelling { meaning, source: :initials, casing: :capitals }
    @add_spelling(letters, guess)
    @add_spelling("{letters}s", Spelling { ..guess, casing: :capitals_and_small_s })
  }
}

// A name's plurals, or its singular. "OKRs" is the plural of "OKR", but "AWS" isn't that of "AW".
fn other_forms(key: Str, casing: Casing?) -> List<(Text, Casing?)> {
  if casing == :capitals_and_small_s { return [(Text(key.trim_suffix("s")), :capitals)] }

  var found = List<(Text, Casing?)>()
  for form in forms.inflections(key) {
    if casing is none {
      found.push((form, none))
    } else if form.size > key.size {
      found.push((form, :capitals_and_small_s))
    }
  }

  found
}

fn Lexicon.add_spelling(edit self, key: Str, spelling: Spelling) {
  claim every it: Meaning {
    if @has(it) { (old self).has(it) or it == spelling.meaning }
  }

  var node = root
  for token in words.tokenize(key) {
    unused = @nodes.size + 1
    node = @nodes.get_or_insert(branch(node, token), unused)
  }

  @spellings.get_or_insert(node, []).push(spelling)
}

// An entry of this department that already goes by this name, or whose plural or initials it is. A
// verb form holds no name, since it yields to an entry for the word itself.
pub fn Lexicon.holder_of(self, name: Str, department: Department) -> Text? {
  var node = root
  for token in words.tokenize(name) { node = try @nodes.get(branch(node, token)) }

  // A name that's no abbreviation would fit in any capitals, so "opex" would take over "OpEx".
  (casing, fits_any) = (capitals.casing_of(name), not capitals.is_short_abbreviation(name))
  holder = try (try @spellings.get(node)).first_where(it => {
    it.meaning.department == department
      and it.source != :verb_form
      and (it.casing is none or it.casing == casing or (fits_any and it.source != :initials))
  })

  holder.meaning.id
}

// Finds the terms in a text, from left to right. Where names overlap, the longest wins.
pub fn Lexicon.spot(self, text: Str, tokens: [Token]) -> List<Mention> {
  claim every mention in result { mention.meanings.all(meaning => @has(meaning)) }

  @spot_among(text, tokens, most_tokens: tokens.size)
}

// Finds the shorter names within one, in the same way.
pub fn Lexicon.spot_within(self, name: Str) -> List<Mention> {
  claim every mention in result { mention.meanings.all(meaning => @has(meaning)) }

  tokens = words.tokenize(name)
  @spot_among(name, tokens, most_tokens: tokens.size - 1)
}

fn Lexicon.spot_among(self, text: Str, tokens: [Token], most_tokens: Int) -> List<Mention> {
  claim every mention in result { mention.meanings.all(meaning => @has(meaning)) }

  var mentions = List<Mention>()
  for i, token in tokens {
    if mentions.last() is some(previous) and token.start < previous.end { continue }
    if words.ends_in_time(tokens[..=i]) { continue }

    ahead = tokens[i..min(i + most_tokens, tokens.size)]
    if @longest_mention(text, ahead) is some(mention) { mentions.push(mention) }
  }

  mentions
}

fn Lexicon.longest_mention(self, text: Str, tokens: [Token]) -> Mention? {
  claim if result is some(mention) { mention.meanings.all(meaning => @has(meaning)) }

  var longest: Mention? = none, node = root
  for token in tokens {
    node = @nodes.get(branch(node, token)) else break
    spellings = @spellings.get(node) else continue

    (start, end) = (tokens[0].start, token.end)
    written = text.slice(start, end) else panic("a token is made of whole characters")
    fitting = meanings_of(written, spellings)
    is_miscased = fitting.is_empty()
    meanings = if is_miscased { miscased_meanings(spellings) } else { fitting }
    if not meanings.is_empty() { longest = Mention { start, end, meanings, is_miscased } }
  }

  longest
}

// Without its capitals, "cogs" is as likely COGS as the plural of COG, so neither yields.
fn miscased_meanings(spellings: [Spelling]) -> List<Meaning> {
  claim every meaning: Meaning {
    result.has(meaning) == spellings.any(it => it.may_be_miscased and it.meaning == meaning)
  }

  claim result.all_distinct(meaning => meaning)

  var meanings = List<Meaning>()
  for it in spellings {
    if it.may_be_miscased and not meanings.has(it.meaning) { meanings.push(it.meaning) }
  }

  meanings
}

fn meanings_of(written: Str, spellings: [Spelling]) -> List<Meaning> {
  // A department that has a meaning for a word keeps one, whatever the others call by that word.
  claim every spelling in spellings {
    if fits(spelling, written) {
      result.any(meaning => meaning.department == spelling.meaning.department)
    }
  }

  // A word has no meaning but those whose spellings count, and it has each of those once.
  claim every meaning in result {
    any spelling in spellings {
      spelling.meaning == meaning and counts(spelling, written, spellings)
    }
  }

  claim every spelling in spellings {
    if counts(spelling, written, spellings) { result.has(spelling.meaning) }
  }

  claim result.all_distinct(meaning => meaning)

  casing = capitals.casing_of(written)
  fitting = spellings.filter(spelling => spelling.casing is none or spelling.casing == casing)

  var meanings = List<Meaning>()
  for i, spelling in fitting {
    invariant every done in fitting[..i] {
      meanings.has(done.meaning) or fitting.any(other => outranks(other, done))
    }

    if fitting.any(other => outranks(other, spelling)) { continue }
    if not meanings.has(spelling.meaning) { meanings.push(spelling.meaning) }
  }

  meanings
}

// A plural yields to a given name, as when Sales has both "booking" and "bookings", a guess yields
// to either, and a verb form to all three. That's only within a department, since between them the
// context decides.
fn outranks(a: Spelling, b: Spelling) -> Bool {
  a.meaning.department == b.meaning.department and match b.source {
    :given => false
    :inflected => a.source == :given
    :initials => a.source is :given | :inflected
    :verb_form => a.source != :verb_form
  }
}

// A spelling counts if it fits what's written, and none of its department's that fits is surer.
spec fn counts(spelling: Spelling, written: Str, spellings: [Spelling]) -> Bool {
  fits(spelling, written) and every other in spellings {
    if fits(other, written) and other.meaning.department == spelling.meaning.department {
      doubt(spelling.source) <= doubt(other.source)
    }
  }
}

spec fn fits(spelling: Spelling, written: Str) -> Bool {
  spelling.casing is none or spelling.casing == capitals.casing_of(written)
}

spec fn doubt(source: Source) -> Int {
  match source {
    :given => 0
    :inflected => 1
    :initials => 2
    :verb_form => 3
  }
}
