import ./choosing { Ambiguity }
import ./folds { Folds }
import ./helpers { glossary_of }
import ./layers
import ./prose
import ./unfolding { Piece, Reading }

test "a closed circle is told from one with a way out, and what leads into one isn't in it" {
  links = Links(glossary_of("Al: bo\nBo: al, cy\nCy: a cy\nDi: ed\nEd: fay\nFay: eds"), Reader {})
  expect links.circles() == [
    Circle { members: ["general.ed", "general.fay"], ways_out: [] },
    Circle { members: ["general.al", "general.bo"], ways_out: ["general.cy"] },
  ]
  expect links.way_round("general.bo") == some(["general.bo", "general.al", "general.bo"])
  expect links.way_round("general.di") is none
}

test "a circle goes by meanings and not by spellings" {
  glossary = glossary_of("Al: bo\nBo: plain\nBo [Sales]: al")
  expect Links(glossary, Reader {}).circles().is_empty()
}

test "a circle between departments is found, and a choice can complete one" {
  expect Links(glossary_of("Al [Legal]: bo\nBo [Sales]: al"), Reader {}).circles().size == 1

  glossary = glossary_of("Al: bo\nBo [Legal]: plain\nBo [Sales]: al")
  var reader = Reader {}
  expect Links(glossary, reader).circles().is_empty()

  ambiguity = Ambiguity { passage: "general.al", word: "bo", options: ["legal.bo", "sales.bo"] }
  reader.choose(ambiguity, :meaning("sales.bo"))
  expect Links(glossary, reader).circles()
    == [Circle { members: ["general.al", "sales.bo"], ways_out: [] }]
}

test "a word that she has called ordinary leads nowhere" {
  var reader = Reader {}
  reader.choose(
    Ambiguity { passage: "legal.al", word: "bo", options: ["sales.bo"] },
    :ordinary_word,
  )
  expect Links(glossary_of("Al [Legal]: bo\nBo [Sales]: al"), reader).circles().is_empty()
}

test "a circle isn't called closed while a word in it waits for her choice" {
  glossary = glossary_of("Al: bo\nBo: al, cy\nCy [Legal]: plain\nCy [Sales]: plain")
  expect Links(glossary, Reader {}).circles()
    == [Circle { members: ["general.al", "general.bo"], ways_out: ["legal.cy", "sales.cy"] }]
}

const node_count = 5
type Node = Int where 0 <= it < node_count

// The slow and obvious model: whether one node leads to another in from 1 to `steps` steps.
fn reaches(edges: [(Node, Node)], from: Int, to: Int, steps: Int = node_count) -> Bool {
  if steps == 0 { return false }
  for next in 0..node_count {
    is_linked = edges.any(edge => edge.0 == from and edge.1 == next)
    if is_linked and (next == to or reaches(edges, next, to, steps: steps - 1)) { return true }
  }

  false
}

const nodes = List.filled_by(node_count, node => node)

fn glossary_with(edges: [(Node, Node)]) -> Glossary {
  lines = nodes.map(node => {
    "t{node}: see {edges.filter(edge => edge.0 == node).map(edge => "t{edge.1}").join(" ")}"
  })

  glossary_of(lines.join("\n"))
}

test "circles agree with a search of every way through the glossary" (edges: List<(Node, Node)>) {
  circles = Links(glossary_with(edges), Reader {}).circles()
  for node in nodes {
    others = nodes.filter(other => other != node and reaches(edges, node, other))
    partners = others.filter(other => reaches(edges, other, node))
    circle = circles.first_where(it => it.members.has("general.t{node}"))
    expect (circle is none) == partners.is_empty()
    if circle is some(found) {
      expect found.members.sorted() == (partners + [node]).sorted().map(it => "general.t{it}")
      expect found.is_closed() == (partners == others)
    }
  }
}

// Whether some of the nodes `among` lead round to each other, without leaving them.
fn has_circle(edges: [(Node, Node)], among: [Int]) -> Bool {
  inner = edges.filter(((from, to)) => from != to and among.has(from) and among.has(to))
  among.any(node => reaches(inner, node, node))
}

fn is_unfolded(node: Int, pieces: [Piece]) -> Bool {
  pieces.any(piece => piece.within.last()?.id == "general.t{node}")
}

// That's room for every edge among the nodes, and for repeats. Each pick lays out the text again.
type Edges = List<(Node, Node)> where it.size <= 40
type Picks = List<u8> where it.size <= 40

// The text is t0's definition, which she reads either as that entry or as a message.
test "the status reports a circle just when unknown terms in the text lead round" (
  edges: Edges,
  known: Node?,
  picks: Picks,
) {
  set_time_limit(120s)
  is_entry = each(true, false)
  glossary = glossary_with(edges)
  definition = glossary.article("general.t0").definition
  passage = if is_entry { definition } else { glossary.link("message", :general, definition.text) }
  reader = Reader { known: Set.of(nodes.filter(it => known == it).map(it => "general.t{it}")) }
  reading = Reading { glossary, reader, passage }
  unknown = nodes.filter(node => known != node)

  var folds = Folds()
  for pick in picks {
    routes = reading.pieces(folds).filter_map(piece => {
      :term(meant, :folded) = piece.role else return none
      some(piece.route(meant.id))
    })

    if routes.is_empty() { break }
    folds.unfold(routes[Int(pick) % routes.size])
    pieces = reading.pieces(folds)
    shown = unknown.filter(node => is_unfolded(node, pieces) or (is_entry and node == 0))
    expect prose.outlook(pieces).contains("circle") == has_circle(edges, shown)
    expect_marked_terms_counted(pieces)
  }

  if each(true, false) { folds = Folds() }
  layers.unfold_all(reading, edit folds)
  status = prose.outlook(reading.pieces(folds))
  rests_on = unknown.filter(node => reaches(edges.filter(edge => known != edge.1), 0, node))
  expect status.contains("circle") == has_circle(edges, rests_on)
  expect (status == "Only familiar words remain.") == not has_circle(edges, rests_on)
  expect_marked_terms_counted(reading.pieces(folds))
}

fn expect_marked_terms_counted(pieces: [Piece]) {
  marked = closings(pieces).keys().map(at => copy pieces[at].part.text)
  count = nodes.count(node => marked.has("t{node}"))
  sentence = " {count.with_noun("term leads", "terms lead")} back in a circle."
  expect " {prose.outlook(pieces)}".ends_with(sentence) == (count > 0)
}
