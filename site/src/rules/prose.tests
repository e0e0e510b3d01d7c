// Compares the copied text and the status with a plain model, which shares no code with the page.
import ./choosing { Ambiguity }
import ./entry { Entry }
import ./folds { Route, Step }
import ./glossary { Glossary }
import ./ledger { first_ids }
import ./notebook { Notes }
import ./passage { End }
import ./reader { Reader }

type Word = al | bo | cy
type Place = general | sales | legal

// A word that the glossary lacks.
table Lacked | written: Str | word: Str {
  single     | "QBR"        | "QBR"
  plural     | "QBRs"       | "QBR"
  other      | "NRR"        | "NRR"
}

// If it `is_noted`, these are her words, which have taken the place of the company's.
data Written { word: Word, place: Place, uses: (Word, Word), lacks: Lacked?, is_noted: Bool }

fn Written.opening(self, at: Int) -> Text {
  if @lacks is some(it) { "é{at} {it.written}" } else { "é{at}" }
}

type Entries = List<Written> where it.size <= 6

// A number picks one of the words that show, and a second number picks a choice.
type Move =
  | press(u8)
  | toggle_known(u8)
  | toggle_word(Lacked)
  | choose(u8, u8)
  | toggle_only_meanings
  | one_layer
  | unfold_all
  | fold_back

type Moves = List<Move> where it.size <= 12

// An entry is its place in `entries`, and she's reading the first. A way has, for each word on the
// way in, which of its definition's two words it is, and the entry that it means.
type Way = List<(Int, Int)>

// A choice of none says that the word is ordinary.
data Model {
  entries: List<Written>,
  open: List<Way> = [],
  known: List<Int> = [],
  known_words: Set<Text> = Set(),
  choices: Map<(Int, Word), Int?> = Map(),
  takes_only_meanings: Bool = false,
}

// A word that shows, in the definition of the entry `source`.
data Seen { source: Int, word: Word, meant: Int?, way: Way, can_unfold: Bool, is_unfolded: Bool }

fn Model.options(self, source: Int, word: Word) -> List<Int> {
  named = List.filled_by(@entries.size, at => at).filter(at => @entries[at].word == word)
  for place in [@entries[source].place, :general] {
    there = named.filter(at => @entries[at].place == place)
    if not there.is_empty() { return there }
  }

  named
}

fn Model.meant(self, source: Int, word: Word) -> Int? {
  options = @options(source, word)
  if options is [only] and [@entries[source].place, :general].has(@entries[only].place) {
    return only
  }

  if @choices.get((source, word)) is some(choice) { return choice }
  if @takes_only_meanings and options is [only] { only } else { none }
}

// The definition that `within` leads to, without its full stop. Its words are added to `seen`.
fn Model.text(self, within: Way, edit seen: List<Seen>) -> Text {
  source = within.last()?.1 else 0
  var text = @entries[source].opening(source)
  for which, word in [@entries[source].uses.0, @entries[source].uses.1] {
    meant = @meant(source, word)
    way = within + [(which, meant else 0)]
    can_unfold =
      meant is some(it) and it != 0 and not @known.has(it) and within.all(step => step.1 != it)
    is_unfolded = can_unfold and @open.has(way)
    seen.push(Seen { source, word, meant, way, can_unfold, is_unfolded })
    text.add(". {word.name}")
    if is_unfolded { text.add(" ({@text(way, edit seen)})") }
  }

  text
}

fn Model.seen(self) -> List<Seen> {
  var seen = List<Seen>()
  _ = @text([], edit seen)
  seen
}

fn Model.next_layer(self) -> List<Way> {
  terms = @seen().filter(it => it.can_unfold)
  left = terms.filter(it => not terms.any(other => other.is_unfolded and other.meant == it.meant))
  left.filter(it => left.first_where(other => other.meant == it.meant) == it).map(it => it.way)
}

fn Model.status_before_circles(self) -> Text {
  left = @next_layer().size
  waiting = @seen().count(it => { it.meant is none and not @choices.has((it.source, it.word)) })

  var sentences = List<Text>()
  if left > 0 {
    sentences.push(if left == 1 { "1 term to unfold." } else { "{left} terms to unfold." })
  }

  if waiting == 1 { sentences.push("1 word needs your choice.") }
  if waiting > 1 { sentences.push("{waiting} words need your choice.") }
  sentences.join(" ")
}

fn Model.status_of_gaps(self) -> Text {
  lacked = @seen().filter_map(it => Text((try @entries[it.source].lacks).word))
  match Set.of(lacked.filter(word => not @known_words.has(word))).size {
    0 => ""
    1 => " 1 word isn't in the glossary."
    else => " 2 words aren't in the glossary."
  }
}

// Drops each link that leads to a dead end, until only circles could be left.
fn Model.has_circle(self) -> Bool {
  var links = @seen().filter(it => it.meant is some(to) and to != it.source and not @known.has(to))
  for _ in @entries {
    links = links.filter(link => links.any(next => link.meant == next.source))
  }

  not links.is_empty()
}

fn linked(entries: [Written]) -> Glossary {
  texts = List.filled_by(entries.size, at => {
    "{entries[at].opening(at)}. {entries[at].uses.0.name}. {entries[at].uses.1.name}."
  })

  written = List.filled_by(entries.size, at => {
    Written { word, place, is_noted, .. } = entries[at]
    Entry {
      term: word.name,
      department: if place == :general { :general } else { :named(place.name) },
      definition: if is_noted { "OLD al {at}" } else { texts[at] },
    }
  })

  ids = first_ids(written)
  var notes = Notes {}
  for at, entry in entries {
    if entry.is_noted { notes.on_entries[ids[at]] = texts[at] }
  }

  Glossary(written, ids, notes: notes)
}

// Every word has an entry, so a definition's two words are its first and second names.
fn route_of(way: Way, ids: [Text]) -> Route {
  way.map(((which, entry)) => Step { end: End { number: which + 1 }, id: ids[entry] })
}

test "whatever she does, the copy and the status agree with a plain model" (
  first: [Written; 3],
  more: Entries,
  moves: Moves,
) {
  set_time_limit(120s)
  entries = Word.all.map(word => Written { ..first[Int(word)], word }) + more

  glossary = linked(entries)
  ids = glossary.articles.keys()
  passage = glossary.article(ids[0]).definition
  var model = Model { entries }, reader = Reader {}, folds = Folds()
  for move in [Move.unfold_all] + moves + [Move.unfold_all] {
    seen = model.seen()
    match move {
      :press(pick) => {
        word = seen[Int(pick) % seen.size]
        if word.is_unfolded {
          model.open.retain(way => way[..min(way.size, word.way.size)] != word.way)
          folds.fold(route_of(word.way, ids))
        } else if word.can_unfold {
          model.open.push(word.way)
          folds.unfold(route_of(word.way, ids))
        }
      }
      :toggle_known(pick) => {
        entry = seen[Int(pick) % seen.size].meant else continue
        if model.known.has(entry) {
          model.known.retain(it => it != entry)
        } else {
          model.known.push(entry)
        }

        reader.set_known(ids[entry], model.known.has(entry))
      }
      :toggle_word(lacked) => {
        if not model.known_words.add(lacked.word) { _ = model.known_words.swap_remove(lacked.word) }
        reader.set_word_known(lacked.word, model.known_words.has(lacked.word))
      }
      :choose(pick, option) => {
        Seen { source, word, .. } = seen[Int(pick) % seen.size]
        options = model.options(source, word)
        choice: Int? = options.get(Int(option) % (options.size + 1))
        model.choices[(source, word)] = choice
        ambiguity = Ambiguity {
          passage: ids[source],
          word: word.name,
          options: options.map(it => copy ids[it]),
        }

        reader.choose(
          ambiguity,
          if choice is some(it) { :meaning(ids[it]) } else { :ordinary_word },
        )
      }
      :toggle_only_meanings => {
        model.takes_only_meanings = not model.takes_only_meanings
        reader.takes_only_meanings = model.takes_only_meanings
      }
      :one_layer => {
        model.open.append(model.next_layer())
        layers.unfold_layer(Reading { glossary, reader, passage }, edit folds)
      }
      :unfold_all => {
        for _ in entries { model.open.append(model.next_layer()) }
        layers.unfold_all(Reading { glossary, reader, passage }, edit folds)
      }
      :fold_back => {
        model.open.clear()
        folds = Folds()
      }
    }

    reading = Reading { glossary, reader, passage }
    expect_agreement(model, reading, reading.pieces(folds))
  }
}

fn expect_agreement(model: Model, reading: Reading, pieces: [Piece]) {
  var seen = List<Seen>()
  text = model.text([], edit seen)
  expect plain_text(reading, pieces) == "{text}."

  (status, start) = (outlook(pieces), model.status_before_circles())
  end = model.status_of_gaps()
  if model.has_circle() {
    expect status.starts_with(start) and status.ends_with("back in a circle.{end}")
  } else {
    whole = "{start}{end}".trim()
    expect status == if whole.is_empty() { "Only familiar words remain." } else { whole }
  }
}
