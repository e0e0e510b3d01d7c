// Ways to find an entry.
import text_search
import ./glossary { Article, Glossary }
import ./reader { Reader }

// The entries that have `query` in a name, or that it's another form or an abbreviation of, and
// then those that only have it in their definition or department. Each group is from A to Z.
pub fn search(glossary: Glossary, query: Str) -> List<Text> {
  wanted = query.trim()
  meant = entries_called(glossary, wanted)
  var found = List<(Bool, Text, Text)>()
  for id, article in glossary.articles {
    entry = article.entry
    is_named = meant.has(id) or entry.names().any(name => text_search.contains(name, wanted))
    if is_named or text_search.contains("{entry.definition} {entry.department.label()}", wanted) {
      found.push((not is_named, text_search.fold(entry.term), id))
    }
  }

  found.sorted().map(((_, _, id)) => id)
}

// The other entries that go by one of this one's names.
pub fn namesakes(glossary: Glossary, article: Article) -> List<Text> {
  ids = Set.of(article.entry.names().flat_map(name => entries_called(glossary, name)))
  ids.keys().filter(id => id != article.id)
}

fn entries_called(glossary: Glossary, name: Str) -> List<Text> {
  passage = glossary.link("", :general, name)
  [whole] = passage.parts else return []
  whole.meanings.map(meaning => meaning.id)
}

// Whether she doesn't yet know a term, but does know every other term in its definition, and
// that has no gap.
pub fn is_ready_to_learn(article: Article, reader: Reader) -> Bool {
  claim if result {
    every part in article.definition.parts {
      not (part.meanings.is_empty() and reader.is_gap(part))
    }
  }

  not reader.known.has(article.id) and article.definition.parts.all(part => {
    match reader.sense(part, article.definition) {
      :settled(meant) => reader.known.has(meant.id) or meant.id == article.id
      :undecided => false
      :no_term => not reader.is_gap(part)
      :ordinary_word => true
    }
  })
}
