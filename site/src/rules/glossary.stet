// A glossary whose definitions have been linked to each other.
import ./entry { Department, Entry }
import ./lexicon { Lexicon }
import ./passage { Passage }
import ./words

// An entry, with its definition cut at the terms that it uses.
pub data Article { key id: Text, entry: Entry, definition: Passage }

// `articles` is by id, in the order that they were written.
pub type Glossary { pub readonly articles: Map<Text, Article>, lexicon: Lexicon }

pub fn Glossary.new(entries: [Entry]) -> Glossary {
  named = with_ids(entries)
  var lexicon = Lexicon(), articles = Map<Text, Article>()
  for id, entry in named { lexicon.add(id, entry) }
  for id, entry in named {
    definition = Passage(id, entry.department, entry.definition, lexicon.spot(entry.definition))
    articles[id] = Article { id, entry, definition }
  }

  Glossary { articles, lexicon }
}

// An id such as "finance.burn-rate" doesn't depend on the entry's place or its definition, so a
// reader's marks outlast an edit. An entry that was pasted twice is kept once.
fn with_ids(entries: [Entry]) -> Map<Text, Entry> {
  var named = Map<Text, Entry>()
  for entry in entries {
    stem = "{slug(entry.department.label())}.{slug(entry.term)}"
    var id = stem, number = 1
    while named.get(id) is some(other) and other != entry {
      number += 1
      id = "{stem}.{number}"
    }

    named[id] = entry
  }

  named
}

// It has no comma, since commas separate the ids in an address.
fn slug(name: Str) -> Text { words.name_key(name).replace(" ", "-").replace(",", "") }

pub fn Glossary.article(self, id: Str) -> read Article {
  @articles.get(id) else panic("an id comes from this glossary")
}

pub fn Glossary.term(self, id: Str) -> Str { @article(id).entry.term }

// Links a text that isn't in the glossary, such as a colleague's message.
pub fn Glossary.link(self, id: Str, home: Department, text: Str) -> Passage {
  claim result.text == text

  Passage(id, home, text, @lexicon.spot(text))
}

// General comes first, whether or not it has entries, and then the others as they're first met.
pub fn Glossary.departments(self) -> List<Department> {
  var found: List<Department> = [:general]
  for _, article in @articles {
    if not found.has(article.entry.department) { found.push(article.entry.department) }
  }

  found
}
