// Stage 3 decides what each line is. It guesses at the plain lines, reads the page from the top,
// and lets the headings vote. If that shows a guess to be wrong, it reads the page once more.
//
// The second pass is needed because the vote and the guesses each depend on the other:
//
//     Quota
//     A target: ten deals.
//     Demo
//     A showing.
//
// If Quota is a term, the second line is its definition, and Demo is the next term. If Quota is a
// department, the second line is an entry, and the last two continue it. Only the vote can say
// which, and for that, Demo has to be counted first. So the first pass takes Demo for a term. Here
// the vote is a tie, which leaves Quota a department, and the second pass joins Demo to "A target".
// With one more term below, all three would be terms, and one pass would do.
import ./continuation
import ./guesses { Guesses }
import ./headings
import ./line { Kind, Line }
import ./votes

pub fn kinds_of(lines: [Line]) -> List<Kind> {
  guessed = guesses.from_looks(lines)
  kinds = one_pass(lines, guessed)
  corrected = guessed.corrected(lines, kinds)
  if corrected == guessed { kinds } else { one_pass(lines, corrected) }
}

pub fn one_pass(lines: [Line], guessed: Guesses) -> List<Kind> {
  var kinds = from_the_top(lines, guessed)
  votes.settle(lines, guessed, edit kinds)
  kinds
}

// What each line seems to be, going by the lines around it. `entry_line` began the entry that's
// being read, if there is one.
fn from_the_top(lines: [Line], guessed: Guesses) -> List<Kind> {
  var kinds = List<Kind>(), entry_line: read Line? = none
  for at, line in lines {
    if entry_line is some(first)
        and continuation.continues(line, first, kinds[at - 1], guessed.sequels.has(at)) {
      kinds.push(:more_definition)
      continue
    }

    is_among_entries = line.is_attached and entry_line is not none and kinds[at - 1] is not :row(_)
    kind: Kind = match line.form {
      :in_table(:header) => :header
      :in_table(:row(row)) => :row(row)
      :in_table(:unread) => :skipped
      _ if entry_line is none and guessed.welcomes.has(at) => :skipped
      else => headings.kind_of(at, lines, guessed, is_among_entries)
    }

    entry_line = if kind is :entry(..) | :row(_) { line } else { none }
    kinds.push(kind)
  }

  kinds
}
