// Reads a glossary that was pasted from a document or a wiki, with an entry on each line or row.
import ../departments
import ../entry { Department, Entry, Pasted, Skipped }
import ./continuation
import ./guesses { Guesses }
import ./headwords
import ./line { Kind, Level, Line, lines_of }
import ./syntax
import ./tables
import ./welcomes

// More words than this lead into a table, as "Here are our terms:" does, and name no department.
const most_words_before_colon = 3

// A department in brackets or on a plain line stands beside those with ## marks.
fn is_deeper(level: Level, outer: Level) -> Bool {
  match level {
    :hashes(count) => count > if outer is :hashes(fewer) { fewer } else { 2 }
    :brackets => false
    :bare => outer is :hashes(_)
  }
}

// It may name either a department or a term. `at` is its place among the lines.
data Heading { at: Int, level: Level, name: Text }

pub fn read(source: Str) -> Pasted {
  lines = lines_of(tables.spans_of(source))
  guessed = guesses.from_looks(lines)
  var kinds = settled_kinds(lines, guessed)
  corrected = guessed.corrected(lines, kinds)
  if corrected != guessed { kinds = settled_kinds(lines, corrected) }

  Pasted { entries, skipped } = assemble(lines, kinds, departments_of(lines, kinds))
  Pasted { entries: headwords.unpack(entries), skipped }
}

pub fn settled_kinds(lines: [Line], guessed: Guesses) -> List<Kind> {
  var kinds = kinds_of(lines, guessed)
  settle_departments(lines, guessed, edit kinds)
  settle_levels(lines, guessed, edit kinds)
  kinds
}

// The terms still have their brackets.
pub fn assemble(lines: [Line], kinds: [Kind], homes: [Department]) -> Pasted {
  var entries = List<Entry>(), skipped = List<Skipped>()
  for i, line in lines {
    department = homes[i]
    match kinds[i] {
      :heading(_) | :header => {}
      :entry(term, definition) => entries.push(Entry { term, department, definition })
      :more_definition => extend(edit entries[entries.size - 1].definition, line.whole)
      :row(row) => entries.push(row.entry(under: department))
      :skipped => skipped.push(Skipped { line: line.number, text: line.text })
    }
  }

  Pasted { entries, skipped }
}

// The department that each line is in. `around` has the usual ones whose headings it's under.
fn departments_of(lines: [Line], kinds: [Kind]) -> List<Department> {
  var found = List<Department>(), around = List<(Level, Department)>(), current = Department.general
  for at, line in lines {
    level = line.level()
    if level is :hashes(_) or (kinds[at] is :heading(name) and not syntax.is_letters(name)) {
      around.truncate(around.find_where(outer => not is_deeper(level, outer.0)) else around.size)
    }

    if kinds[at] is :heading(name)
        and not syntax.is_letters(name)
        and not (at == 0 and has_title(lines, kinds)) {
      own = departments.under_heading(name)
      is_title = departments.is_mere_title(name, is_top: level == :hashes(1))
      if departments.is_usual(name) and not is_title { around.push((level, own)) }
      current = around.last()?.1 else own
    }

    found.push(current)
  }

  found
}

// What each line seems to be, going by the lines around it.
fn kinds_of(lines: [Line], guessed: Guesses) -> List<Kind> {
  var kinds = List<Kind>(), entry_line: read Line? = none
  for at, line in lines {
    if entry_line is some(first)
        and continuation.continues(line, first, kinds[at - 1], guessed.sequels.has(at)) {
      kinds.push(:more_definition)
      continue
    }

    is_among_entries = line.is_attached and entry_line is not none and kinds[at - 1] is not :row(_)
    kind: Kind = match line.form {
      :in_table(:header) => :header
      :in_table(:row(row)) => :row(row)
      :in_table(:unread) => :skipped
      _ if entry_line is none and guessed.welcomes.has(at) => :skipped
      else => kind_of(at, lines, guessed, is_among_entries)
    }

    entry_line = if kind is :entry(..) | :row(_) { line } else { none }
    kinds.push(kind)
  }

  kinds
}

// `is_among_entries` says that an entry's text is directly above it.
fn kind_of(at: Int, lines: [Line], guessed: Guesses, is_among_entries: Bool) -> Kind {
  (line, rest) = (lines[at], lines[at + 1..])
  if syntax.marked_heading(line.text) is some(name) {
    return if heads_a_definition(name, rest) { :entry(name, "") } else { :heading(name) }
  }

  // "## Sales - EMEA" has entries or deeper headings under it, and "## Lead - a buyer" doesn't.
  if syntax.is_marked(line.text)
      and syntax.split_entry(syntax.without_hashes(line.text)) is some((term, definition)) {
    is_heading = not line.text.ends_with(".")
      and rest.first_where(it => it.form != :aside) is some(below)
      and heads(line, below)
    return if is_heading {
      :heading(syntax.without_hashes(line.text))
    } else {
      :entry(term, definition)
    }
  }

  if guessed.headings.has(at) { return :heading(line.name()) }
  if line.as_entry is some((term, definition)) { return :entry(term, definition) }

  kind_of_bare_name(at, lines, guessed, is_among_entries)
}

fn heads(heading: Line, below: Line) -> Bool {
  if below.form == :marked {
    below.hash_count() > heading.hash_count()
  } else {
    below.begins_entries()
  }
}

// A wiki often makes each term a heading, with only sentences between it and the next.
fn heads_a_definition(name: Str, rest: [Line]) -> Bool {
  section = rest[..rest.find_where(it => it.form == :marked) else rest.size]
  first = section.first() else return false
  has_entries =
    first.begins_entries() or section.any(it => it.begins_entries() and it.form != :aside)
  is_prose = first.text.ends_with(".") and not has_entries
  is_prose and syntax.is_name(name) and departments.under_heading(name) != :general
}

// A name on a line of its own is a heading if entries follow it, and a term if prose does.
fn kind_of_bare_name(at: Int, lines: [Line], guessed: Guesses, is_among_entries: Bool) -> Kind {
  (line, rest) = (lines[at], lines[at + 1..])
  below = rest.first() else return :skipped
  name = bare_name(at, lines, guessed) else return :skipped
  if kind_above_table(name, line, rest) is some(kind) { return kind }
  if below.looks_like_entry() {
    // In the midst of other entries, it's more likely a term whose definition is missing.
    return if is_among_entries and not departments.is_usual(name) {
      :skipped
    } else {
      :heading(name)
    }
  }

  if below.is_attached and not syntax.is_rule(below.text) { :entry(name, "") } else { :skipped }
}

// A name heads the table under it. A title or a usual department does even with a welcome between.
fn kind_above_table(name: Str, line: Line, rest: [Line]) -> Kind? {
  below = try rest.first()
  if below.form == :in_table(:unread) { return :skipped }
  if below.is_tabled() {
    is_lead_in = line.text.ends_with(":") and name.words().list().size > most_words_before_colon
    return if is_lead_in { :skipped } else { :heading(name) }
  }

  if welcomes.is_above_table(name, rest) { return :heading(name) }

  // The table's department isn't this name's definition.
  if rest.get(1)?.form == :in_table(:header) and departments.is_usual(below.text) {
    :skipped
  } else {
    none
  }
}

fn bare_name(at: Int, lines: [Line], guessed: Guesses) -> Text? {
  [line, below, ..] = lines[at..] else return none
  name = line.name()
  is_above_heading = (below.form == :marked and syntax.marked_heading(below.text) is not none)
    or (guessed.headings.has(at + 1) and not continuation.is_wrapped(below, line))
  if not syntax.is_name(name) or name.ends_with(".") or is_above_heading {
    none
  } else {
    Text(name)
  }
}

// Where more than half of a level's headings are usual departments, so is each that has deeper
// headings under it. Any sentences before those are a welcome, and not its definition.
fn settle_departments(lines: [Line], guessed: Guesses, edit kinds: List<Kind>) {
  by_line = List.filled_by(lines.size, at => heading_at(at, lines, guessed, kinds[at]))
  headings = by_line.filter_map(it => it).filter(it => it.level is :hashes(_))
  for level in Set.of(headings.map(it => it.level)) {
    peers = headings.filter(it => it.level == level)
    if peers.count(it => departments.is_usual(it.name)) * 2 <= peers.size { continue }

    for i, heading in headings {
      next = headings.get(i + 1) else break
      if heading.level != level or not heads(lines[heading.at], lines[next.at]) { continue }

      kinds[heading.at] = :heading(heading.name)
      below = heading.at + 1
      kinds[below..below + welcomes.size_above_heading(kinds[below..next.at])].fill(:skipped)
    }
  }
}

// Where more than half of a level's headings are terms, so is each that has text under it, and all
// that text is its definition.
fn settle_levels(lines: [Line], guessed: Guesses, edit kinds: List<Kind>) {
  by_line = List.filled_by(lines.size, at => heading_at(at, lines, guessed, kinds[at]))
  (headings, levels) = (by_line.filter_map(it => it), by_line.map(it => it?.level))

  // Bare names come last, since those that turn out to be in a definition don't count.
  for level in Set.of(headings.map(it => it.level)).keys().sorted_by(it => it == :bare) {
    peers = headings.filter(it => it.level == level and kinds[it.at] != :more_definition)
    settle_whole_entries(peers, lines, levels, edit kinds)
    if peers.count(it => kinds[it.at] is :entry(_, "")) * 2 <= peers.size { continue }

    for heading in peers {
      if heading.name.is_empty() or kinds[heading.at] == :more_definition { continue }
      text = continuation.text_under(heading.at, lines, kinds, levels)

      // One heading alone, with entries under it, is the page's title.
      is_title = peers.size == 1 and text.any(at => kinds[at] is :entry(..))
      if text.is_empty() or is_title { continue }

      kinds[heading.at] = :entry(heading.name, "")
      for at in text { kinds[at] = :more_definition }
    }
  }
}

// A page that begins with its only # heading has a title, unless that names a usual department.
pub fn has_title(lines: [Line], kinds: [Kind]) -> Bool {
  [:heading(name), ..] = kinds else return false
  lines[0].hash_count() == 1
    and not departments.is_usual(name)
    and not lines[1..].any(line => line.hash_count() == 1 and line.form == :marked)
}

// Where more than half of them are whole entries, as "## PR - Pull request" is, so are the others
// that look like one.
fn settle_whole_entries(peers: [Heading], lines: [Line], levels: [Level?], edit kinds: List<Kind>) {
  whole = peers.count(it => kinds[it.at].is_whole_entry())
  if whole * 2 <= peers.size { return }

  for heading in peers {
    if kinds[heading.at] is not :heading(_) { continue }
    (term, definition) = syntax.split_entry(heading.name) else continue
    kinds[heading.at] = :entry(term, definition)
    for at in continuation.text_under(heading.at, lines, kinds, levels) {
      kinds[at] = :more_definition
    }
  }
}

fn heading_at(at: Int, lines: [Line], guessed: Guesses, kind: Kind) -> Heading? {
  if lines[at].form is :in_table(_) or guessed.headings.has(at) or guessed.welcomes.has(at) {
    return none
  }

  text = lines[at].text
  if kind == :more_definition or (kind.is_whole_entry() and lines[at].form != :marked) {
    return none
  }

  hashes = lines[at].hash_count()
  if hashes > 0 {
    return Heading { at, level: :hashes(hashes), name: syntax.without_hashes(text) }
  }

  if syntax.marked_heading(text) is some(name) { return Heading { at, level: :brackets, name } }

  below = try lines.get(at + 1)
  if not below.is_attached { return none }
  Heading { at, level: :bare, name: try bare_name(at, lines, guessed) }
}

fn extend(edit definition: Text, more: Str) {
  if not definition.is_empty() { definition.add(" ") }
  definition.add(more)
}
