import ./helpers { glossary_of }
import ./reader { Reader }

fn outline_of(source: Str) -> Outline {
  (glossary, reader) = (glossary_of(source), Reader {})
  Outline(Reading { glossary, reader, passage: glossary.article("general.t0").definition })
}

test "each branch gets the rows that its leaves need" {
  outline = outline_of("t0: al, bo\nAl: cy, di\nBo: ed, t0\nCy: x\nDi: x\nEd: x")
  expect outline.nodes.map(it => "{it.piece.part.text} {it.column} {it.row} {it.drop}")
    == ["al 0 0 0", "cy 1 0 0", "di 1 1 1", "bo 0 2 2", "ed 1 2 0", "t0 1 3 1"]
  expect not outline.is_cut_short
}

test "a tree that's too deep or too wide is cut short, at a whole layer" {
  deep = outline_of(List.filled_by(9, n => "t{n}: t{n + 1}").join("\n"))
  expect deep.nodes.size == 5 and deep.is_cut_short

  wide =
    outline_of(List.filled_by(200, n => "t{n}: t{3 * n + 1} t{3 * n + 2} t{3 * n + 3}").join("\n"))
  expect wide.nodes.size == 3 + 9 + 27 and wide.is_cut_short
}
