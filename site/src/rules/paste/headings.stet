// Is a line a heading, a term or an entry? This goes by the line and those below it. votes.stet may
// then overrule it, going by the other headings of its level.
import ../departments
import ./continuation
import ./guesses { Guesses }
import ./line { Kind, Line }
import ./syntax
import ./welcomes

// More words than this lead into a table, as "Here are our terms:" does, and name no department.
const most_words_before_colon = 3

// The line at `at` is in no table, and continues no definition. `is_among_entries` says that an
// entry's text is directly above it.
pub fn kind_of(at: Int, lines: [Line], guessed: Guesses, is_among_entries: Bool) -> Kind {
  line = lines[at]
  if line.form == :marked and kind_of_marked(line, lines[at + 1..]) is some(kind) { return kind }
  if guessed.headings.has(at) { return :heading(line.name()) }
  if line.as_entry is some((term, definition)) { return :entry(term, definition) }
  kind_of_bare_name(at, lines, guessed, is_among_entries)
}

fn kind_of_marked(line: Line, rest: [Line]) -> Kind? {
  if syntax.marked_heading(line.text) is some(name) {
    return if heads_a_definition(name, rest) { :entry(name, "") } else { :heading(name) }
  }

  // "## Sales - EMEA" has entries or deeper headings under it, and "## Lead - a buyer" doesn't.
  text = syntax.without_hashes(line.text)
  (term, definition) = try syntax.split_entry(text)
  is_heading = not line.text.ends_with(".")
    and rest.first_where(it => it.form != :aside) is some(below)
    and heads(line, below)
  if is_heading { :heading(text) } else { :entry(term, definition) }
}

// Whether `below` is a deeper heading, or begins entries.
pub fn heads(heading: Line, below: Line) -> Bool {
  if below.form == :marked {
    below.hash_count() > heading.hash_count()
  } else {
    below.begins_entries()
  }
}

// A wiki often makes each term a heading, with only sentences between it and the next.
fn heads_a_definition(name: Str, rest: [Line]) -> Bool {
  section = rest[..rest.find_where(it => it.form == :marked) else rest.size]
  first = section.first() else return false
  has_entries =
    first.begins_entries() or section.any(it => it.begins_entries() and it.form != :aside)
  is_prose = first.text.ends_with(".") and not has_entries
  is_prose and syntax.is_name(name) and departments.under_heading(name) != :general
}

// A name on a line of its own is a heading if entries follow it, and a term if prose does.
fn kind_of_bare_name(at: Int, lines: [Line], guessed: Guesses, is_among_entries: Bool) -> Kind {
  (line, rest) = (lines[at], lines[at + 1..])
  below = rest.first() else return :skipped
  name = bare_name(at, lines, guessed) else return :skipped
  if kind_above_table(name, line, rest) is some(kind) { return kind }
  if below.looks_like_entry() {
    // In the midst of other entries, it's more likely a term whose definition is missing.
    return if is_among_entries and not departments.is_usual(name) {
      :skipped
    } else {
      :heading(name)
    }
  }

  if below.is_attached and not syntax.is_rule(below.text) { :entry(name, "") } else { :skipped }
}

// A name heads the table under it. A title or a usual department does even with a welcome between.
fn kind_above_table(name: Str, line: Line, rest: [Line]) -> Kind? {
  below = try rest.first()
  if below.form == :in_table(:unread) { return :skipped }
  if below.is_tabled() {
    is_lead_in = line.text.ends_with(":") and name.words().list().size > most_words_before_colon
    return if is_lead_in { :skipped } else { :heading(name) }
  }

  if welcomes.is_above_table(name, rest) { return :heading(name) }

  // The table's department isn't this name's definition.
  if rest.get(1)?.form == :in_table(:header) and departments.is_usual(below.text) {
    :skipped
  } else {
    none
  }
}

// The name on the line at `at`, if it may be a heading or a term.
pub fn bare_name(at: Int, lines: [Line], guessed: Guesses) -> Text? {
  [line, below, ..] = lines[at..] else return none
  name = line.name()
  is_above_heading = (below.form == :marked and syntax.marked_heading(below.text) is not none)
    or (guessed.headings.has(at + 1) and not continuation.is_wrapped(below, line))
  if not syntax.is_name(name) or name.ends_with(".") or is_above_heading {
    none
  } else {
    Text(name)
  }
}
