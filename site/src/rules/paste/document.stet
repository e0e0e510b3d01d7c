// Reads a glossary that was pasted from a document or a wiki, with an entry on each line or row.
import unicode
import ../departments
import ../entry { Department, Entry, Pasted, Skipped }
import ./cues { Cue }
import ./decoration
import ./headwords
import ./spreadsheet { Row }
import ./syntax
import ./tables { Form, Span }

// More words than this lead into a table, as "Here are our terms:" does, and name no department.
const most_words_before_colon = 3

// A line that isn't blank. `is_attached` says that there's text on the line just above it.
// `text` is without a list's mark. `whole` has it, since a wrapped line may begin with "2019."
// `is_aside` says that it continues the entry above it, if there is one, and `is_sequel` that it's
// more of a "Term: definition" entry.
pub data Line {
  number: Int,
  indent: Int,
  is_attached: Bool,
  is_aside: Bool,
  is_item: Bool,
  text: Text,
  whole: Text,
  form: Form,
  cue: Cue = :absent,
  is_sequel: Bool = false,
}

pub fn Line.name(self) -> Str { @text.trim_suffix(":") }

pub fn Line.begins_small(self) -> Bool { @text.first_chars(1).char_list().any(unicode.is_lower) }

pub fn Line.is_marked(self) -> Bool { @form == :text and syntax.is_marked(@text) }

// Whether it's the header or a row of a table of terms.
pub fn Line.is_tabled(self) -> Bool { @form is :header | :row(_) }

fn Line.begins_entries(self) -> Bool { @is_tabled() or syntax.is_entry(@text) }

pub type Kind =
  | heading(Text)
  | entry(term: Text, definition: Text)
  | more_definition
  | header
  | row(Row)
  | unclear

// Whether it has both a term and a definition on its line.
pub fn Kind.is_whole_entry(self) -> Bool {
  self is :entry(_, definition) and not definition.is_empty()
}

// `bare` is the level of the names on lines of their own, with text directly under them.
type Level = hashes(Int) | brackets | bare

fn Line.level(self) -> Level {
  if not @is_marked() { return :bare }
  if level_of(self) > 0 { :hashes(level_of(self)) } else { :brackets }
}

// A department in brackets or on a plain line stands beside those with ## marks.
fn Level.is_deeper(self, outer: Level) -> Bool {
  match self {
    :hashes(count) => count > if outer is :hashes(fewer) { fewer } else { 2 }
    :brackets => false
    :bare => outer is :hashes(_)
  }
}

// It may name either a department or a term. `at` is its place among the lines.
data Heading { at: Int, level: Level, name: Text }

pub fn read(source: Str) -> Pasted {
  var lines = lines_of(tables.spans_of(source))
  cues.mark(edit lines)
  var kinds = settled_kinds(lines)
  if cues.correct(edit lines, kinds) { kinds = settled_kinds(lines) }

  Pasted { entries, skipped } = assemble(lines, kinds, departments_of(lines, kinds))
  Pasted { entries: headwords.unpack(entries), skipped }
}

pub fn settled_kinds(lines: [Line]) -> List<Kind> {
  var kinds = kinds_of(lines)
  settle_departments(lines, edit kinds)
  settle_levels(lines, edit kinds)
  kinds
}

// The terms still have their brackets.
pub fn assemble(lines: [Line], kinds: [Kind], homes: [Department]) -> Pasted {
  var entries = List<Entry>(), skipped = List<Skipped>()
  for i, line in lines {
    department = homes[i]
    match kinds[i] {
      :heading(_) | :header => {}
      :entry(term, definition) => entries.push(Entry { term, department, definition })
      :more_definition => extend(edit entries[entries.size - 1].definition, line.whole)
      :row(row) => entries.push(row.entry(under: department))
      :unclear => skipped.push(Skipped { line: line.number, text: line.text })
    }
  }

  Pasted { entries, skipped }
}

// The department that each line is in. `around` has the usual ones whose headings it's under.
fn departments_of(lines: [Line], kinds: [Kind]) -> List<Department> {
  var found = List<Department>(), around = List<(Level, Department)>(), current = Department.general
  for at, line in lines {
    level = line.level()
    if level is :hashes(_) or (kinds[at] is :heading(name) and not syntax.is_letters(name)) {
      around.truncate(around.find_where(outer => not level.is_deeper(outer.0)) else around.size)
    }

    if kinds[at] is :heading(name)
        and not syntax.is_letters(name)
        and not (at == 0 and has_title(lines, kinds)) {
      own = departments.under_heading(name)
      is_title = departments.is_mere_title(name, is_top: level == :hashes(1))
      if departments.is_usual(name) and not is_title { around.push((level, own)) }
      current = around.last()?.1 else own
    }

    found.push(current)
  }

  found
}

pub fn lines_of(spans: [Span]) -> List<Line> {
  var lines = List<Line>(), last: Int? = none
  for span in spans {
    whole = decoration.without_bullet_or_bold(span.text)
    if whole.is_empty() { continue }

    indent = span.text.size - span.text.trim_start().size
    is_attached = last == span.first - 1
    if is_attached and syntax.hashes_for(whole) is some(hashes) and may_be_underlined(lines) {
      edit heading = lines[lines.size - 1]
      heading.text = "{hashes} {heading.text}"
      continue
    }

    text = Text(decoration.without_list_mark(whole))
    is_aside = is_attached and span.form == :text and syntax.begins_aside(text)
    lines.push(Line {
      number: span.first,
      indent,
      is_attached,
      is_aside,
      is_item: decoration.has_bullet(span.text) or text != whole,
      text,
      whole,
      form: span.form,
    })

    last = span.last
  }

  lines
}

// Whether the last line is a name that stands apart, and isn't the text of a heading above it.
fn may_be_underlined(lines: [Line]) -> Bool {
  line = lines.last() else return false
  if lines is [.., above, _] and (line.is_attached or level_of(above) > 1) { return false }
  line.form == :text
    and syntax.is_name(line.text)
    and not (line.text.ends_with(".") or syntax.is_marked(line.text) or syntax.is_entry(line.text))
}

// What each line seems to be, going by the lines around it.
fn kinds_of(lines: [Line]) -> List<Kind> {
  var kinds = List<Kind>(), entry_line: read Line? = none
  for i, line in lines {
    awaits_definition = kinds.last() is some(:entry(_, ""))
    kind: Kind = match line.form {
      :header => :header
      :row(row) => :row(row)
      :text | :unread if awaits_definition => :more_definition
      :unread => :unclear
      :text if line.cue == :welcome and entry_line is none => :unclear
      :text if (line.is_aside or line.is_sequel) and entry_line is not none => :more_definition
      :text if kinds.last() is some(:row(_)) => kind_of(line, none, lines[i + 1..])
      :text => kind_of(line, entry_line, lines[i + 1..])
    }

    if kind is not :more_definition {
      entry_line = if kind is :entry(..) | :row(_) { line } else { none }
    }

    kinds.push(kind)
  }

  kinds
}

// `entry_line` began the entry that's being read, if there is one.
fn kind_of(line: Line, entry_line: read Line?, rest: [Line]) -> Kind {
  if syntax.marked_heading(line.text) is some(name) {
    return if heads_a_definition(name, rest) { :entry(name, "") } else { :heading(name) }
  }

  // "## Sales - EMEA" has entries or deeper headings under it, and "## Lead - a buyer" doesn't.
  if syntax.is_marked(line.text)
      and syntax.split_entry(syntax.without_hashes(line.text)) is some((term, definition)) {
    is_heading = not line.text.ends_with(".")
      and rest.first_where(it => not it.is_aside) is some(below)
      and heads(line, below)
    return if is_heading {
      :heading(syntax.without_hashes(line.text))
    } else {
      :entry(term, definition)
    }
  }

  if entry_line is some(first) and continues(line, first) { return :more_definition }
  if line.cue.is_heading() { return :heading(line.name()) }
  if syntax.split_entry(line.text) is some((term, definition)) { return :entry(term, definition) }

  kind_of_bare_name(line, rest, is_among_entries: line.is_attached and entry_line is not none)
}

fn heads(heading: Line, below: Line) -> Bool {
  if below.is_marked() { level_of(below) > level_of(heading) } else { below.begins_entries() }
}

// How many # marks a line begins with.
fn level_of(line: Line) -> Int {
  if line.form == :text { line.text.skip(0, ascii_set("#")) } else { 0 }
}

// A wiki often makes each term a heading, with only sentences between it and the next.
fn heads_a_definition(name: Str, rest: [Line]) -> Bool {
  section = rest[..rest.find_where(it => it.is_marked()) else rest.size]
  first = section.first() else return false
  has_entries = first.begins_entries() or section.any(it => it.begins_entries() and not it.is_aside)
  is_prose = first.text.ends_with(".") and not has_entries
  is_prose and syntax.is_name(name) and departments.under_heading(name) != :general
}

// A name on a line of its own is a heading if entries follow it, and a term if prose does.
fn kind_of_bare_name(line: Line, rest: [Line], is_among_entries: Bool) -> Kind {
  below = rest.first() else return :unclear
  name = bare_name(line, below) else return :unclear
  if kind_above_table(name, line, rest) is some(kind) { return kind }
  if syntax.is_entry(below.text) {
    // In the midst of other entries, it's more likely a term whose definition is missing.
    return if is_among_entries and not departments.is_usual(name) {
      :unclear
    } else {
      :heading(name)
    }
  }

  if below.is_attached and not syntax.is_rule(below.text) { :entry(name, "") } else { :unclear }
}

// A name heads the table under it. A title or a usual department does even with a welcome between.
fn kind_above_table(name: Str, line: Line, rest: [Line]) -> Kind? {
  below = try rest.first()
  if below.form == :unread { return :unclear }
  if below.is_tabled() {
    is_lead_in = line.text.ends_with(":") and name.words().list().size > most_words_before_colon
    return if is_lead_in { :unclear } else { :heading(name) }
  }

  if departments.is_usual(name) or departments.under_heading(name) == :general {
    next: read Line? = rest.first_where(it => it.is_marked() or it.begins_entries())
    if next?.form == :header { return :heading(name) }
  }

  // The table's department isn't this name's definition.
  if rest.get(1)?.form == :header and departments.is_usual(below.text) { :unclear } else { none }
}

fn bare_name(line: Line, below: Line) -> Text? {
  name = line.name()
  is_above_heading = (below.form == :text and syntax.marked_heading(below.text) is not none)
    or (below.cue.is_heading() and not continues(below, line))
  if not syntax.is_name(name) or name.ends_with(".") or is_above_heading {
    none
  } else {
    Text(name)
  }
}

// Where more than half of a level's headings are usual departments, so is each that has deeper
// headings under it. Any sentences before those are a welcome, and not its definition.
fn settle_departments(lines: [Line], edit kinds: List<Kind>) {
  by_line = List.filled_by(lines.size, at => heading_at(at, lines, kinds[at]))
  headings = by_line.filter_map(it => it).filter(it => it.level is :hashes(_))
  for level in Set.of(headings.map(it => it.level)) {
    peers = headings.filter(it => it.level == level)
    if peers.count(it => departments.is_usual(it.name)) * 2 <= peers.size { continue }

    for i, heading in headings {
      next = headings.get(i + 1) else break
      if heading.level != level or not heads(lines[heading.at], lines[next.at]) { continue }

      kinds[heading.at] = :heading(heading.name)
      for at in heading.at + 1..next.at {
        if kinds[at] != :more_definition { break }
        kinds[at] = :unclear
      }
    }
  }
}

// Where more than half of a level's headings are terms, so is each that has text under it, and all
// that text is its definition.
fn settle_levels(lines: [Line], edit kinds: List<Kind>) {
  by_line = List.filled_by(lines.size, at => heading_at(at, lines, kinds[at]))
  headings = by_line.filter_map(it => it)

  // Bare names come last, since those that turn out to be in a definition don't count.
  for level in Set.of(headings.map(it => it.level)).keys().sorted_by(it => it == :bare) {
    peers = headings.filter(it => it.level == level and kinds[it.at] != :more_definition)
    settle_whole_entries(peers, lines, by_line, edit kinds)
    if peers.count(it => kinds[it.at] is :entry(_, "")) * 2 <= peers.size { continue }

    for heading in peers {
      if heading.name.is_empty() or kinds[heading.at] == :more_definition { continue }
      text = text_under(heading, lines, kinds, by_line)

      // One heading alone, with entries under it, is the page's title.
      is_title = peers.size == 1 and text.any(at => kinds[at] is :entry(..))
      if text.is_empty() or is_title { continue }

      kinds[heading.at] = :entry(heading.name, "")
      for at in text { kinds[at] = :more_definition }
    }
  }
}

// A page that begins with its only # heading has a title, unless that names a usual department.
pub fn has_title(lines: [Line], kinds: [Kind]) -> Bool {
  [:heading(name), ..] = kinds else return false
  level_of(lines[0]) == 1
    and not departments.is_usual(name)
    and not lines[1..].any(line => level_of(line) == 1 and line.is_marked())
}

// Where more than half of them are whole entries, as "## PR - Pull request" is, so are the others
// that look like one.
fn settle_whole_entries(
  peers: [Heading],
  lines: [Line],
  by_line: [Heading?],
  edit kinds: List<Kind>,
) {
  whole = peers.count(it => kinds[it.at].is_whole_entry())
  if whole * 2 <= peers.size { return }

  for heading in peers {
    if kinds[heading.at] is not :heading(_) { continue }
    (term, definition) = syntax.split_entry(heading.name) else continue
    kinds[heading.at] = :entry(term, definition)
    for at in text_under(heading, lines, kinds, by_line) { kinds[at] = :more_definition }
  }
}

fn heading_at(at: Int, lines: [Line], kind: Kind) -> Heading? {
  if lines[at].form != :text or lines[at].cue != :absent { return none }

  text = lines[at].text
  if kind == :more_definition or (kind.is_whole_entry() and not syntax.is_marked(text)) {
    return none
  }

  hashes = level_of(lines[at])
  if hashes > 0 {
    return Heading { at, level: :hashes(hashes), name: syntax.without_hashes(text) }
  }

  if syntax.marked_heading(text) is some(name) { return Heading { at, level: :brackets, name } }

  below = try lines.get(at + 1)
  if not below.is_attached { return none }
  Heading { at, level: :bare, name: try bare_name(lines[at], below) }
}

// The places of the lines up to the next heading or table, apart from rules such as "---". Only a
// marked heading ends a marked heading's text, and a blank line also ends a bare name's.
fn text_under(heading: Heading, lines: [Line], kinds: [Kind], by_line: [Heading?]) -> List<Int> {
  var places = List<Int>()
  for at in heading.at + 1..lines.size {
    line = lines[at]
    if line.is_tabled() or (by_line[at] is some(next) and next.level != :bare) { break }
    if heading.level == :bare {
      is_next_name = by_line[at] is not none or kinds[at] is :heading(_)
      if not line.is_attached or (is_next_name and not continues(line, lines[heading.at])) { break }
    }

    if not syntax.is_rule(line.text) { places.push(at) }
  }

  places
}

pub fn continues(line: Line, first: Line) -> Bool {
  is_prose = syntax.split_entry(line.text) is none
  is_wrapped = line.indent > first.indent or line.begins_small()
  line.is_attached and is_prose and (is_wrapped or line.text.ends_with("."))
}

fn extend(edit definition: Text, more: Str) {
  if not definition.is_empty() { definition.add(" ") }
  definition.add(more)
}
