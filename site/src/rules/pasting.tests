// What holds of any paste. The tests of each rule are in paste/.
import ./helpers { skipped, summary }

test "any text can be pasted" (source: Text) { _ = read(source) }

table Scrap | text: Str {
  word      | "Al"
  lower     | "bo"
  colon     | ": "
  dash      | " - "
  newline   | "\n"
  space     | " "
  hash      | "#"
  round     | " (x)"
  square    | " [y]"
  stop      | "."
  bold      | "**"
  section   | "\n## "
  deeper    | "\n### "
  usual     | "Sales"
  underline | "\n---\n"
  bullet    | "\n• "
  number    | "\n1) "
  italic    | "_"
  open      | "["
  close     | "]"
  link      | "](z)"
  header    | "\nTerm,Meaning\n"
  ruled     | "\n|Al|\n|-|\n"
  comma     | ","
  quote     | "\""
}

test "whatever is pasted, each entry has a term and a definition" (scraps: List<Scrap>) {
  for found in read(scraps.map(scrap => scrap.text).join("")).entries {
    expect not found.term.is_blank() and not found.definition.is_blank()
  }
}

test "a line that isn't understood is reported, and doesn't become a department" {
  source = "Welcome to the team.\n\nAl: a\nBacklog:\nCy: c\n\nThe end"
  expect summary(source) == ["General|Al||a", "General|Cy||c"]
  expect skipped(source) == [1, 4, 7]
}

// A line of plain text. Each ? stands for a word that no other line has.
table Shape | text: Str {
  blank     | ""
  name      | "?"
  label     | "?:"
  sentence  | "It is ?."
  clause    | "It is ? and the"
  small     | "and ?"
  indented  | "  ?"
  item      | "- ?"
  entry     | "?: A thing"
  aside     | "Note: ?"
  usual     | "Sales"
  letter    | "B"
}

test "whatever its plain lines, each is in an entry, is reported or is a heading" (
  shapes: List<Shape>,
) {
  lines = List.filled_by(shapes.size, at => shapes[at].text.replace("?", "X{at}x"))
  source = lines.join("\n")
  (kept, left_out) = (summary(source).join("\n"), skipped(source))
  for at, shape in shapes {
    is_kept = kept.contains("X{at}x")
    is_reported = left_out.has(at + 1)
    expect not (is_kept and is_reported)

    // Only a name directly above an entry can head a section, whose name isn't kept.
    may_be_section = shapes[at + 1..].first_where(it => it != :blank) is some(:entry | :aside)
      and shape is not :sentence | :entry | :aside
    if shape.text.has('?') { expect is_kept or is_reported or may_be_section }
  }
}
