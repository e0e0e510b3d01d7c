import ./helpers { glossary_of, unfolded_in }
import ./prose

const chain = "Epic: Many stories.\nStory: A few tasks.\nTask: A job."

test "unfolding goes down to plain words, or to a known term" {
  expect unfolded_in(chain, "general.epic") == "Many stories (A few tasks (A job))."
  expect unfolded_in(chain, "general.epic", known: ["general.task"])
    == "Many stories (A few tasks)."
  expect unfolded_in(chain, "general.epic", known: ["general.story"]) == "Many stories."
}

test "unfolding stops where a circle closes, whether or not the entry is on it" {
  expect unfolded_in("Al: al, bo\nBo: al", "general.al") == "al, bo (al)"
  expect unfolded_in("Al: bo\nBo: cy\nCy: bo, di\nDi: plain", "general.al")
    == "bo (cy (bo, di (plain)))"
}

test "each layer is read in its own entry's department" {
  source = "[Sales]\nDemo: lead, build\nLead: buyer\n[Data]\nLead: boss\n[General]\nBuild: lead\nLead: metal"
  expect unfolded_in(source, "sales.demo") == "lead (buyer), build (lead (metal))"
}

test "a word that's waiting for a choice stays folded" {
  expect unfolded_in("Memo: lead\nLead [Sales]: buyer\nLead [Data]: boss", "general.memo") == "lead"
}

test "a term that's mentioned again is explained once, nearest the top" {
  expect unfolded_in("Al: bo, cy, cy\nBo: cy\nCy: plain", "general.al") == "bo (cy), cy (plain), cy"

  var doubling = ""
  for n in 0..40 { doubling.add("t{n}: t{n + 1} t{n + 1}\n") }
  expect unfolded_in(doubling, "general.t0").count("(") == 39
}

type Name = al | bo | cy | di
type Place = general | sales | legal
data Written { name: Name, place: Place, uses: (Name, Name) }

test "folding undoes any unfolding, step by step" (
  first: Written,
  rest: List<Written>,
  picks: List<u8>,
) {
  lines = ([first] + rest).map(it => {
    "{it.name.name} [{it.place.name}]: É  {it.uses.0.name}s, {it.uses.1.name.upper_ascii()}."
  })

  glossary = glossary_of(lines.join("\n"))
  reader = Reader { takes_only_meanings: true }
  passage = glossary.articles.values()[0].definition
  reading = Reading { glossary, reader, passage }

  var folds = Folds(), history = List<(Route, List<Piece>)>()
  for pick in picks {
    before = reading.pieces(folds)
    routes = before.filter_map(it => if it.role is :term(meant, :folded) {
      some(it.route(meant.id))
    } else {
      none
    })

    if routes.is_empty() { break }
    route = routes[Int(pick) % routes.size]
    folds.unfold(route)
    expect reading.pieces(folds).size > before.size
    history.push((route, before))
  }

  for (route, before) in reverse history {
    folds.fold(route)
    expect reading.pieces(folds) == before
  }

  expect prose.plain_text(reading, reading.pieces(folds)) == lines[0].cut_text(": ").1
}
