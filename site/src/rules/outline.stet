// The tree of the terms that a passage rests on, laid out on a grid.
import ./circles
import ./folds { Folds }
import ./layers
import ./unfolding { Piece, Reading }

const most_columns = 5
const most_nodes = 48

// A term's first child is on its row, and the others are below. `drop` is how many rows a node is
// below its parent. The passage itself is the parent of the first column, and is on row 0.
pub data Node { piece: Piece, column: Int, row: Int, drop: Int, closes_circle: Bool }

// `is_cut_short` says that there are deeper layers, which didn't fit.
pub data Outline { nodes: List<Node>, is_cut_short: Bool }

pub fn Outline.new(reading: Reading) -> Outline {
  var folds = Folds(), terms = terms_of(reading, Folds())
  for _ in 1..most_columns {
    layers.unfold_layer(reading, edit folds)
    deeper = terms_of(reading, folds)
    if deeper.size > most_nodes { break }
    terms = deeper
  }

  Outline { nodes: lay_out(terms), is_cut_short: not layers.next_layer(terms).is_empty() }
}

fn terms_of(reading: Reading, folds: Folds) -> List<Piece> {
  reading.pieces(folds).filter(piece => piece.role.is_listed())
}

fn lay_out(terms: [Piece]) -> List<Node> {
  closings = circles.closings(terms)
  var nodes = List<Node>(), row = 0
  for at, piece in terms {
    column = piece.within.size
    if nodes.last() is some(previous) and column <= previous.column { row += 1 }
    parent_row = nodes.last_where(node => node.column < column)?.row else 0
    nodes.push(Node { piece, column, row, drop: row - parent_row, closes_circle: closings.has(at) })
  }

  nodes
}
