// The other ways that a name may be written in English. Names here are keys, so they're lower case.
import unicode

// Each pair is the ending of a singular, and that of its plural.
const endings: [(Str, Str)] = [
  ("", "s"), ("s", "ses"), ("x", "xes"), ("z", "zzes"), ("ch", "ches"), ("sh", "shes"),
  ("o", "oes"), ("y", "ies"), ("lf", "lves"), ("ife", "ives"), ("sis", "ses"), ("dex", "dices"),
  ("dix", "dices"), ("rix", "rices"), ("erion", "eria"), ("ndum", "nda"), ("man", "men"),
  ("person", "people"), ("child", "children"), ("z", "zes"), ("tex", "tices"), ("culum", "cula"),
  ("mnus", "mni"),
]

// These look like plurals, but mean something else without their "s".
const false_plurals: [Str] = ["news", "goods", "means", "sales", "minutes", "terms", "ops"]

const small_words: [Str] = ["a", "and", "for", "in", "of", "on", "per", "the", "to", "&"]

// Two initials would too often spell something else, as "user story" does "US".
const fewest_initials = 3

// A shorter name's verb forms would too often be other words, as "feed" is to "fee".
const fewest_verb_letters = 4

const consonants = ascii_set("bcdfghjklmnpqrstvwxyz")

// A name's plurals, and its singulars if it's a plural itself. Some aren't words, such as
// "policys", which does no harm, since they're only looked for.
pub fn inflections(name: Str) -> List<Text> {
  var found = inflect_last_word(name)

  // In "statement of work", it's the word before "of" that changes.
  words = name.words().list()
  if words.find_where(word => small_words.has(word)) is some(at) and at > 0 {
    for head in inflect_last_word(words[..at].join(" ")) {
      found.push("{head} {words[at..].join(" ")}")
    }
  }

  found
}

fn inflect_last_word(name: Str) -> List<Text> {
  last_word = name.cut_last(' ').1 else name
  may_be_plural = name.size > 3 and not name.ends_with("ss") and not false_plurals.has(last_word)

  var found = List<Text>()
  for (singular, plural) in endings {
    if name.strip_suffix(singular) is some(stem) { found.push("{stem}{plural}") }
    if may_be_plural and name.strip_suffix(plural) is some(stem) { found.push("{stem}{singular}") }
  }

  found
}

// The name with "ed" or "ing" on its last word, or on its first. As with plurals, some aren't
// words.
pub fn verb_forms(name: Str) -> List<Text> {
  if name.char_list().count(unicode.is_letter) < fewest_verb_letters { return [] }

  (first, after_first) = name.cut(' ')
  rest = after_first else return with_verb_endings(name)

  // Nothing would be left of the first word of "e sign", or the last of "plan e".
  var found: List<Text> = if name.ends_with(" e") { [] } else { with_verb_endings(name) }
  if first != "e" {
    found.append(with_verb_endings(first).map(form => "{form} {rest}"))
  }

  found
}

fn with_verb_endings(verb: Str) -> List<Text> {
  if verb.strip_suffix("e") is some(stem) { return ["{stem}ed", "{stem}ing"] }
  if verb.strip_suffix("y") is some(stem) and final_consonant(stem) is not none {
    return ["{stem}ied", "{stem}ying"]
  }

  plain: List<Text> = ["{verb}ed", "{verb}ing"]
  doubled = final_consonant(verb) else return plain
  if doubled == 'y' { plain } else { plain + ["{verb}{doubled}ed", "{verb}{doubled}ing"] }
}

fn final_consonant(word: Str) -> Char? {
  last = try word.bytes.last()
  if consonants.has(last) { Char(last) } else { none }
}

// A name's initials, with its small words and without them.
pub fn initials(name: Str) -> List<Text> {
  words = name.words().list()
  main_words = words.filter(word => not small_words.has(word))
  [first_letters(words), first_letters(main_words)]
}

// The initials that are long enough to be trusted when the glossary doesn't give them.
pub fn likely_abbreviations(name: Str) -> List<Text> {
  initials(name).filter(letters => letters.char_count() >= fewest_initials)
}

fn first_letters(words: [Str]) -> Text { words.map(word => word.first_chars(1)).join("") }
