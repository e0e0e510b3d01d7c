import ./helpers { glossary_of }
import ./reader { Question }

test "a closed circle is told from one with a way out, and what leads into one isn't in it" {
  links = Links(glossary_of("Al: bo\nBo: al, cy\nCy: a cy\nDi: ed\nEd: fay\nFay: eds"), Reader {})
  expect links.circles() == [
    Circle { members: ["general.ed", "general.fay"], ways_out: [] },
    Circle { members: ["general.al", "general.bo"], ways_out: ["general.cy"] },
  ]
  expect links.way_round("general.bo") == some(["general.bo", "general.al", "general.bo"])
  expect links.way_round("general.di") is none
}

test "a circle goes by meanings and not by spellings" {
  glossary = glossary_of("Al: bo\nBo: plain\nBo [Sales]: al")
  expect Links(glossary, Reader {}).circles().is_empty()
}

test "a circle between departments is found, and a choice can complete one" {
  expect Links(glossary_of("Al [Legal]: bo\nBo [Sales]: al"), Reader {}).circles().size == 1

  glossary = glossary_of("Al: bo\nBo [Legal]: plain\nBo [Sales]: al")
  var reader = Reader {}
  expect Links(glossary, reader).circles().is_empty()

  question = Question { passage: "general.al", options: ["legal.bo", "sales.bo"] }
  reader.choices[question] = :meaning("sales.bo")
  expect Links(glossary, reader).circles()
    == [Circle { members: ["general.al", "sales.bo"], ways_out: [] }]
}

const node_count = 5
type Node = Int where 0 <= it < node_count

// The slow and obvious model: whether one node leads to another in from 1 to `steps` steps.
fn reaches(edges: [(Node, Node)], from: Int, to: Int, steps: Int = node_count) -> Bool {
  if steps == 0 { return false }
  for next in 0..node_count {
    is_linked = edges.any(edge => edge.0 == from and edge.1 == next)
    if is_linked and (next == to or reaches(edges, next, to, steps: steps - 1)) { return true }
  }

  false
}

test "circles agree with a search of every way through the glossary" (edges: List<(Node, Node)>) {
  nodes = List.filled_by(node_count, node => node)
  lines = nodes.map(node => {
    "t{node}: see {edges.filter(edge => edge.0 == node).map(edge => "t{edge.1}").join(" ")}"
  })

  circles = Links(glossary_of(lines.join("\n")), Reader {}).circles()
  for node in nodes {
    others = nodes.filter(other => other != node and reaches(edges, node, other))
    partners = others.filter(other => reaches(edges, other, node))
    circle = circles.first_where(it => it.members.has("general.t{node}"))
    expect (circle is none) == partners.is_empty()
    if circle is some(found) {
      expect found.members.sorted() == (partners + [node]).sorted().map(it => "general.t{it}")
      expect found.is_closed() == (partners == others)
    }
  }
}
