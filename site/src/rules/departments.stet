// Recognizes departments in the ways that people write them.
import ./entry { Department }
import ./words

const general_names: [Str] = [
  "", "-", "all", "all departments", "common", "company", "company wide", "everyone", "general",
  "shared",
]

const usual_names: [Str] = [
  "accounting", "compliance", "customer success", "customer support", "data", "design",
  "engineering", "facilities", "finance", "hr", "human resources", "it", "legal", "marketing",
  "operations", "ops", "people", "procurement", "product", "recruiting", "sales", "security",
  "support",
]

const title_words: [Str] = ["glossary", "jargon", "terms", "department:", "dept:", "team:"]

pub fn named(name: Str) -> Department {
  if general_names.has(words.name_key(name)) { :general } else { :named(name) }
}

// Whether most companies have a department of this name, counting "general".
pub fn is_usual(name: Str) -> Bool {
  key = words.name_key(without_title(name))
  usual_names.has(key) or general_names.has(key)
}

// "Finance terms" begins a department, but "Acme glossary" is just the document's title.
pub fn under_heading(heading: Str) -> Department {
  name = without_title(heading)
  is_title = heading.lower_ascii().contains("glossary") and not is_usual(name)
  if is_title { :general } else { named(name) }
}

// "Glossary" and "Company glossary" are general, but aren't the heading of General. `is_top` says
// that it has a single # mark.
pub fn is_mere_title(heading: Str, is_top: Bool) -> Bool {
  key = words.name_key(without_title(heading))
  is_titled =
    heading.lower_ascii().contains("glossary") or (is_top and key != words.name_key(heading))
  key.is_empty() or (is_titled and key != "general" and general_names.has(key))
}

fn without_title(heading: Str) -> Text {
  heading.words().list().filter(word => not title_words.has(word.lower_ascii())).join(" ")
}

// The departments that have been met, so that "SALES" and "Sales" come out as one.
pub type Register { first_spellings: Map<Text, Text> = Map() }

pub fn Register.new() -> Register { Register {} }

fn Register.recognizes(self, name: Str) -> Bool {
  @first_spellings.has(words.name_key(name)) or is_usual(name)
}

// The departments in "Sales" or "Sales, Marketing". It's none if they aren't recognized, and it's
// only a list if all of them are, so "Sales, EMEA" stays whole.
pub fn Register.enter_listed(edit self, list: Str) -> List<Department>? {
  names = list.split_in(ascii_set(",;/")).map(it => it.trim()).filter(it => not it.is_empty())
  if names.size > 1 and names.all(name => @recognizes(name)) {
    return names.map(name => @enter(named(name)))
  }

  if @recognizes(list) { some([@enter(named(list))]) } else { none }
}

// Returns the department as it was first spelled.
pub fn Register.enter(edit self, department: Department) -> Department {
  :named(name) = department else return :general
  :named(copy @first_spellings.get_or_insert(words.name_key(name), name))
}
