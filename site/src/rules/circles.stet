// Finds the definitions that lead back to each other.
import graph { Graph }
import ./choosing { ambiguity_of }
import ./glossary { Article, Glossary }
import ./layers
import ./reader { Reader }
import ./unfolding { Piece }

part proofs/circles

// Each member leads to every other. `ways_out` are the other entries that they mention, so if there
// are none, these definitions only lead to each other.
pub data Circle { members: List<Text>, ways_out: List<Text> }

pub fn Circle.is_closed(self) -> Bool { @ways_out.is_empty() }

// The entries that a definition leads to, and those that it may, depending on a choice.
data Targets { sure: Set<Text> = Set(), possible: Set<Text> = Set() }

// A graph of the sure links. Its nodes are numbered by their places in `ids`.
pub type Links { ids: List<Text>, targets: Map<Text, Targets>, graph: Graph }

pub fn Links.new(glossary: Glossary, reader: Reader) -> Links {
  ids = glossary.articles.keys()
  var nodes = Map<Text, Int>(), targets = Map<Text, Targets>()
  for node, id in ids {
    nodes[id] = node
    targets[id] = targets_of(glossary.article(id), reader)
  }

  edges = Graph.of_lists(ids.map(id => targets[id].sure.keys().map(target => nodes[target])))
  Links { ids, targets, graph: edges }
}

fn targets_of(article: Article, reader: Reader) -> Targets {
  var targets = Targets {}
  for part in article.definition.parts {
    options: List<Text> = match reader.sense(part, article.definition) {
      :settled(meant) => [meant.id]
      :undecided => ambiguity_of(part, article.definition).options
      :no_term | :ordinary_word => continue
    }

    // A word with one option can lead nowhere else, so its circle shows before she has chosen.
    for id in options.filter(option => option != article.id) {
      _ = targets.possible.add(id)
      if options.size == 1 { _ = targets.sure.add(id) }
    }
  }

  targets
}

pub fn Links.leads_to(self, from: Str, to: Str) -> Bool { @targets[from].sure.has(to) }

// The closed circles come first. A definition that just repeats its own term isn't a circle.
pub fn Links.circles(self) -> List<Circle> {
  groups = @graph.strongly_connected_components().to_lists().filter(nodes => nodes.size > 1)
  found = groups.map(nodes => @circle_of(nodes.reversed().map(node => copy @ids[node])))
  found.sorted_by(circle => not circle.is_closed())
}

fn Links.circle_of(self, take members: List<Text>) -> Circle {
  inside = Set.of(members)
  mentioned = Set.of(members.flat_map(id => @targets[id].possible.keys()))
  Circle { members, ways_out: mentioned.keys().filter(id => not inside.has(id)) }
}

// The shortest way from an entry back to itself, which has that entry at both ends.
pub fn Links.way_round(self, id: Str) -> List<Text>? {
  start = try @ids.find(id)
  nodes = try @graph.shortest_path(start, node => node == start)
  nodes.map(node => copy @ids[node])
}

// The places among `pieces` where a circle closes. That's at a term inside its own definition, or
// at a repeat whose definition was unfolded earlier in the text and leads round to it.
pub fn closings(pieces: [Piece]) -> Set<Int> {
  claim every at in 0..pieces.size {
    if closes_circle(pieces, at) { result.has(at) }
  }

  claim every at in result {
    0 <= at < pieces.size and (pieces[at].role is :term(_, :circle) or repeats(pieces, at))
  }

  groups = side_by_side_groups(pieces)
  var earlier = Set<Text>(), found = Set<Int>()
  for at, piece in pieces {
    invariant every id: Text { earlier.has(id) == layers.is_explained(id, pieces[..at]) }
    invariant every done in 0..at {
      if closes_circle(pieces, done) { found.has(done) }
    }

    :term(meant, state) = piece.role else continue
    if state == :unfolded { _ = earlier.add(meant.id) }

    source = piece.within.last() else continue
    is_repeat = state == :folded and earlier.has(meant.id)
    if state == :circle or (is_repeat and groups[meant.id] == groups[source.id]) {
      _ = found.add(at)
    }
  }

  found
}

// Gives the same number to the definitions that lead to each other in the text. A term inside its
// own definition isn't followed, since every circle through it already closes there.
fn side_by_side_groups(pieces: [Piece]) -> Map<Text, Int> {
  claim every ring: List<Text> {
    if is_ring(pieces, ring) {
      every id in ring { result.get(id) == result.get(ring[0]) }
    }
  } by {
    ring_is_one_group(pieces, ring, result)
  }

  var edges = List<(Text, Text)>(), groups = Map<Text, Int>()
  for at, piece in pieces {
    invariant every done in pieces[..at] {
      if done.role is :term(meant, :folded | :unfolded) and done.within.last() is some(source) {
        edges.has((source.id, meant.id))
      }
    }

    if piece.role is :term(meant, :folded | :unfolded) and piece.within.last() is some(source) {
      edges.push((source.id, meant.id))
    }
  }

  for number, ids in graph.strongly_connected_components(edges.map(edge => edge.0), edges) {
    for id in ids { groups[id] = number }
  }

  // The library's search isn't proved, so this checks what the claim needs of it.
  if edges.any(edge => groups[edge.0] < groups[edge.1]) {
    panic("a group comes after those that it leads to")
  }

  groups
}

// The piece is a term inside its own definition, or a repeat that's on a ring with the definition
// that it's in.
pub spec fn closes_circle(pieces: [Piece], at: Int) -> Bool {
  require 0 <= at < pieces.size

  :term(meant, state) = pieces[at].role else return false
  source = pieces[at].within.last() else return false
  state == :circle
    or (repeats(pieces, at) and any ring: List<Text> {
      is_ring(pieces, ring) and ring.has(source.id) and ring.has(meant.id)
    })
}

spec fn repeats(pieces: [Piece], at: Int) -> Bool {
  require 0 <= at < pieces.size

  pieces[at].role is :term(meant, :folded) and layers.is_explained(meant.id, pieces[..at])
}

// In the text, each of these entries' definitions has the next, and the last entry is the first.
pub spec fn is_ring(pieces: [Piece], ring: [Text]) -> Bool {
  ring.size > 1
    and ring[0] == ring[ring.size - 1]
    and every i in 1..ring.size { shows_link(pieces, ring[i - 1], ring[i]) }
}

pub spec fn shows_link(pieces: [Piece], from: Text, to: Text) -> Bool {
  any piece in pieces {
    piece.role is :term(meant, :folded | :unfolded)
      and meant.id == to
      and piece.within.last()?.id == from
  }
}
