// A glossary whose definitions have been linked to each other.
import ./entry { Department, Entry }
import ./gaps { Phrases }
import ./lexicon { Lexicon, Mention }
import ./meaning { Meaning }
import ./notebook { Notes }
import ./passage { Passage }
import ./reader { Reader }
import ./words

// Whose words a definition is in. A note on an entry keeps those that it has taken the place of.
pub type Origin = company | note_on_entry(company_words: Text) | note_on_gap

// An entry as she reads it, with its definition cut at the terms that it uses.
pub data Article { key id: Text, entry: Entry, definition: Passage, origin: Origin }

pub fn Article.is_hers(self) -> Bool { @origin != :company }

pub fn Article.as_pasted(self) -> Entry? {
  match @origin {
    :company => @entry
    :note_on_entry(definition) => Entry { ..@entry, definition }
    :note_on_gap => none
  }
}

// The term with its department, which tells it from its namesakes.
pub fn Article.title(self) -> Text {
  "{@entry.term} ({@entry.department.label()}{if @is_hers() { ", your note" } else { "" }})"
}

// `articles` is by id, in the order that they were written.
pub type Glossary { pub readonly articles: Map<Text, Article>, lexicon: Lexicon, phrases: Phrases }
  // A definition is its entry's own text, and is read in its entry's department.
  claim every id, article in @articles { article.is_filed_under(id) }
  // Each meaning that's found for a word is one of these entries, and has that entry's department.
  claim every _, article in @articles { links_to(@articles, article.definition) }
  claim every meaning: Meaning {
    if @lexicon.has(meaning) { is_among(@articles, meaning) }
  }

spec fn links_to(articles: Map<Text, Article>, passage: Passage) -> Bool {
  every part in passage.parts {
    every meaning in part.meanings { is_among(articles, meaning) }
  }
}

spec fn is_among(articles: Map<Text, Article>, meaning: Meaning) -> Bool {
  articles.get(meaning.id)?.entry.department == meaning.department
}

spec fn Article.is_filed_under(self, id: Str) -> Bool {
  @id == id
    and @definition.id == id
    and @definition.home == @entry.department
    and @definition.text == @entry.definition
}

// What's called the company's is the company's, and what's called hers is her note.
spec fn Article.is_true_to(self, entries: [Entry], notes: Notes) -> Bool {
  note = notes.on_entries.get(@id)
  pasted = @as_pasted() else return notes.on_gaps.get(@id) == @entry
  entries.has(pasted) and if @is_hers() { note == @entry.definition } else { note is none }
}

// `ids` has one for each entry, from a ledger. `typed` has the words and phrases that she has said
// are gaps.
pub fn Glossary.new(
  entries: [Entry],
  ids: [Text],
  typed: [Text] = [],
  notes: Notes = Notes {},
) -> Glossary {
  // No entry is lost to a namesake or changed by a note, and none is made up.
  claim every entry in entries {
    any _, article in result.articles { article.as_pasted() == entry }
  }

  claim every _, article in result.articles { article.is_true_to(entries, notes) }

  named = with_ids(entries, ids)
  var lexicon = Lexicon(), articles = Map<Text, Article>()
  for id, entry in named {
    invariant every it: Meaning {
      if lexicon.has(it) { named.get(it.id)?.department == it.department }
    }

    lexicon.add(id, entry)
  }

  (added, phrases) = (gap_notes_in_use(notes, named, lexicon), Phrases(typed))
  for id, entry in added {
    invariant every it: Meaning {
      if lexicon.has(it) {
        named.get(it.id)?.department == it.department
          or added.get(it.id)?.department == it.department
      }
    }

    lexicon.add(id, entry)
  }

  for id, entry in named {
    invariant every done, kept in named {
      _rest.has(done) or articles.get(done)?.as_pasted() == kept
    }

    invariant every done, article in articles {
      article.is_filed_under(done) and article.is_true_to(entries, notes) and article.is_in(lexicon)
    }

    articles[id] = if notes.on_entries.get(id) is some(note) {
      hers = Entry { ..copy entry, definition: note }
      linked(id, hers, :note_on_entry(entry.definition), lexicon, phrases)
    } else {
      linked(id, entry, :company, lexicon, phrases)
    }
  }

  for id, entry in added {
    invariant every done, kept in named { articles.get(done)?.as_pasted() == kept }
    invariant every done, kept in added { _rest.has(done) or articles.get(done)?.entry == kept }
    invariant every done, article in articles {
      article.is_filed_under(done) and article.is_true_to(entries, notes) and article.is_in(lexicon)
    }

    articles[id] = linked(id, entry, :note_on_gap, lexicon, phrases)
  }

  prove every it: Meaning {
    if lexicon.has(it) { is_among(articles, it) }
  }

  Glossary { articles, lexicon, phrases }
}

// A note on a gap is set aside while the company has its name in that department.
fn gap_notes_in_use(notes: Notes, named: Map<Text, Entry>, names: Lexicon) -> Map<Text, Entry> {
  claim every id, entry in result { notes.on_gaps.get(id) == entry and not named.has(id) }
  claim every id, entry in notes.on_gaps {
    result.has(id) == (not named.has(id) and names.holder_of(entry.term, entry.department) is none)
  }

  var in_use = notes.on_gaps
  in_use.retain((id, it) => not named.has(id) and names.holder_of(it.term, it.department) is none)
  in_use
}

fn linked(id: Str, entry: Entry, origin: Origin, lexicon: Lexicon, phrases: Phrases) -> Article {
  claim result.entry == entry and result.origin == origin
  claim result.is_filed_under(id) and result.is_in(lexicon)

  mentions = mentions_in(entry.definition, lexicon, phrases)
  Article {
    id,
    entry,
    definition: Passage(id, entry.department, entry.definition, mentions),
    origin,
  }
}

// Each meaning in its definition comes from this lexicon.
spec fn Article.is_in(self, lexicon: Lexicon) -> Bool {
  every part in @definition.parts {
    every it in part.meanings { lexicon.has(it) }
  }
}

// An entry that was pasted twice is kept once. Two that differ both stay, even if their digests in
// the ledger are the same.
fn with_ids(entries: [Entry], ids: [Text]) -> Map<Text, Entry> {
  claim every entry in entries {
    any _, kept in result { kept == entry }
  }

  claim every _, kept in result { entries.has(kept) }

  var named = Map<Text, Entry>()
  for at, entry in entries {
    var id = ids[at]
    while named.get(id) is some(other) and other != entry { id.add(".1") }
    named[id] = entry
  }

  named
}

fn mentions_in(text: Str, lexicon: Lexicon, phrases: Phrases) -> List<Mention> {
  claim every mention in result { mention.meanings.all(meaning => lexicon.has(meaning)) }

  tokens = words.tokenize(text)
  gaps.among(lexicon.spot(text, tokens), text, tokens, phrases)
}

pub fn Glossary.article(self, id: Str) -> read Article {
  @articles.get(id) else panic("an id comes from this glossary")
}

pub fn Glossary.term(self, id: Str) -> Str { @article(id).entry.term }

// The entry that already has this name in this department, if any.
pub fn Glossary.holder_of(self, name: Str, department: Department) -> read Article? {
  @articles.get(try @lexicon.holder_of(name, department))
}

// Links a text that isn't in the glossary, such as a colleague's message.
pub fn Glossary.link(self, id: Str, home: Department, text: Str) -> Passage {
  claim result.id == id and result.home == home and result.text == text
  claim links_to(@articles, result)

  Passage(id, home, text, mentions_in(text, @lexicon, @phrases))
}

// The glossary with each name that she has called ordinary cut at the shorter names within it.
pub fn Glossary.as_read_by(self, reader: Reader) -> Glossary {
  claim every id: Text { result.articles.get(id)?.entry == @articles.get(id)?.entry }
  claim every id: Text { result.articles.get(id)?.origin == @articles.get(id)?.origin }

  var articles = @articles
  for id, article in @articles {
    if not reader.has_chosen_in(id) { continue }
    articles[id] = Article { ..article, definition: @reread(article.definition, reader) }
  }

  Glossary { articles, lexicon: @lexicon, phrases: @phrases }
}

// The same for one text.
pub fn Glossary.reread(self, passage: Passage, reader: Reader) -> Passage {
  claim result.id == passage.id and result.home == passage.home and result.text == passage.text
  claim if links_to(@articles, passage) { links_to(@articles, result) }

  // No name that's left as ordinary hides a term, and no other term is lost.
  claim every part in result.parts {
    if reader.sense(part, passage) == :ordinary_word { @lexicon.spot_within(part.text).is_empty() }
  }

  claim every part in passage.parts {
    result.parts.has(part) or reader.sense(part, passage) == :ordinary_word
  }

  var reread = passage, position = 0
  while position < reread.parts.size {
    part = reread.parts[position]
    is_ordinary = reader.sense(part, passage) == :ordinary_word
    inside: List<Mention> = if is_ordinary { @lexicon.spot_within(part.text) } else { [] }
    if inside.is_empty() { position += 1 } else { reread.open(position, inside) }
  }

  reread
}

// General comes first, whether or not it has entries, and then the others as they're first met.
pub fn Glossary.departments(self) -> List<Department> {
  var found: List<Department> = [:general]
  for _, article in @articles {
    if not found.has(article.entry.department) { found.push(article.entry.department) }
  }

  found
}
