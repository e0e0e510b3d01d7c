// One heading alone can't always show whether it's a department or a term, so it goes the way of
// most headings of its level.
import ../departments
import ./continuation
import ./guesses { Guesses }
import ./headings { bare_name, heads }
import ./line { Kind, Level, Line }
import ./syntax
import ./welcomes

// It may name either a department or a term. `at` is its place among the lines.
data Heading { at: Int, level: Level, name: Text }

pub fn settle(lines: [Line], guessed: Guesses, edit kinds: List<Kind>) {
  settle_departments(lines, guessed, edit kinds)
  settle_terms(lines, guessed, edit kinds)
}

// Where more than half of a level's headings are usual departments, so is each that has deeper
// headings under it. Any sentences before those are a welcome, and not its definition.
fn settle_departments(lines: [Line], guessed: Guesses, edit kinds: List<Kind>) {
  by_line = List.filled_by(lines.size, at => heading_at(at, lines, guessed, kinds[at]))
  headings = by_line.filter_map(it => it).filter(it => it.level is :hashes(_))
  for level in Set.of(headings.map(it => it.level)) {
    peers = headings.filter(it => it.level == level)
    if peers.count(it => departments.is_usual(it.name)) * 2 <= peers.size { continue }

    for i, heading in headings {
      next = headings.get(i + 1) else break
      if heading.level != level or not heads(lines[heading.at], lines[next.at]) { continue }

      kinds[heading.at] = :heading(heading.name)
      below = heading.at + 1
      kinds[below..below + welcomes.size_above_heading(kinds[below..next.at])].fill(:skipped)
    }
  }
}

// Where more than half of a level's headings are terms, so is each that has text under it, and all
// that text is its definition.
fn settle_terms(lines: [Line], guessed: Guesses, edit kinds: List<Kind>) {
  by_line = List.filled_by(lines.size, at => heading_at(at, lines, guessed, kinds[at]))
  (headings, levels) = (by_line.filter_map(it => it), by_line.map(it => it?.level))

  // Bare names come last, since those that turn out to be in a definition don't count.
  for level in Set.of(headings.map(it => it.level)).keys().sorted_by(it => it == :bare) {
    peers = headings.filter(it => it.level == level and kinds[it.at] != :more_definition)
    settle_whole_entries(peers, lines, levels, edit kinds)
    if peers.count(it => kinds[it.at] is :entry(_, "")) * 2 <= peers.size { continue }

    for heading in peers {
      if heading.name.is_empty() or kinds[heading.at] == :more_definition { continue }
      text = continuation.text_under(heading.at, lines, kinds, levels)

      // One heading alone, with entries under it, is the page's title.
      is_title = peers.size == 1 and text.any(at => kinds[at] is :entry(..))
      if text.is_empty() or is_title { continue }

      kinds[heading.at] = :entry(heading.name, "")
      for at in text { kinds[at] = :more_definition }
    }
  }
}

// Where more than half of them are whole entries, as "## PR - Pull request" is, so are the others
// that look like one.
fn settle_whole_entries(peers: [Heading], lines: [Line], levels: [Level?], edit kinds: List<Kind>) {
  whole = peers.count(it => kinds[it.at].is_whole_entry())
  if whole * 2 <= peers.size { return }

  for heading in peers {
    if kinds[heading.at] is not :heading(_) { continue }
    (term, definition) = syntax.split_entry(heading.name) else continue
    kinds[heading.at] = :entry(term, definition)
    for at in continuation.text_under(heading.at, lines, kinds, levels) {
      kinds[at] = :more_definition
    }
  }
}

fn heading_at(at: Int, lines: [Line], guessed: Guesses, kind: Kind) -> Heading? {
  line = lines[at]
  is_guessed = guessed.headings.has(at) or guessed.welcomes.has(at)
  is_entry_text = kind == :more_definition or (kind.is_whole_entry() and line.form != :marked)
  if line.form is :in_table(_) or is_guessed or is_entry_text { return none }

  if line.hash_count() > 0 {
    return Heading { at, level: :hashes(line.hash_count()), name: syntax.without_hashes(line.text) }
  }

  if line.form == :marked {
    return Heading { at, level: :brackets, name: try syntax.marked_heading(line.text) }
  }

  below = try lines.get(at + 1)
  if not below.is_attached { return none }
  Heading { at, level: :bare, name: try bare_name(at, lines, guessed) }
}
