// The other ways that a name may be written in English. Names here are keys, so they're lower case.

// Each pair is the ending of a singular, and that of its plural.
const endings: [(Str, Str)] = [
  ("", "s"), ("s", "ses"), ("x", "xes"), ("z", "zzes"), ("ch", "ches"), ("sh", "shes"),
  ("o", "oes"), ("y", "ies"), ("lf", "lves"), ("ife", "ives"), ("sis", "ses"), ("dex", "dices"),
  ("dix", "dices"), ("rix", "rices"), ("erion", "eria"), ("ndum", "nda"), ("man", "men"),
  ("person", "people"), ("child", "children"), ("z", "zes"), ("tex", "tices"), ("culum", "cula"),
  ("mnus", "mni"),
]

// These look like plurals, but mean something else without their "s".
const false_plurals: [Str] = ["news", "goods", "means", "sales", "minutes", "terms", "ops"]

const small_words: [Str] = ["a", "and", "for", "in", "of", "on", "per", "the", "to", "&"]

// Two initials would too often spell something else, as "user story" does "US".
const fewest_initials = 3

// A name's plurals, and its singulars if it's a plural itself. Some aren't words, such as
// "policys", which does no harm, since they're only looked for.
pub fn inflections(name: Str) -> List<Text> {
  var found = inflect_last_word(name)

  // In "statement of work", it's the word before "of" that changes.
  words = name.words().list()
  if words.find_where(word => small_words.has(word)) is some(at) and at > 0 {
    for head in inflect_last_word(words[..at].join(" ")) {
      found.push("{head} {words[at..].join(" ")}")
    }
  }

  found
}

fn inflect_last_word(name: Str) -> List<Text> {
  last_word = name.cut_last(' ').1 else name
  may_be_plural = name.size > 3 and not name.ends_with("ss") and not false_plurals.has(last_word)

  var found = List<Text>()
  for (singular, plural) in endings {
    if name.strip_suffix(singular) is some(stem) { found.push("{stem}{plural}") }
    if may_be_plural and name.strip_suffix(plural) is some(stem) { found.push("{stem}{singular}") }
  }

  found
}

// A name's initials, with its small words and without them.
pub fn initials(name: Str) -> List<Text> {
  words = name.words().list()
  main_words = words.filter(word => not small_words.has(word))
  [first_letters(words), first_letters(main_words)]
}

// The initials that are long enough to be trusted when the glossary doesn't give them.
pub fn likely_abbreviations(name: Str) -> List<Text> {
  initials(name).filter(letters => letters.char_count() >= fewest_initials)
}

fn first_letters(words: [Str]) -> Text { words.map(word => word.first_chars(1)).join("") }
