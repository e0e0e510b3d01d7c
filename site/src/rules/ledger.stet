// Gives each entry the id that her marks and choices go by, and keeps it with its meaning through
// edits to the glossary.
import codec
import json { Json }
import sha256
import ./entry { Entry }
import ./words

// Digests, so that the glossary isn't saved a second time.
internal data Wording { names: Text, definition: Text }
Wording is Json

internal fn wording_of(entry: Entry) -> Wording {
  names = (entry.names() + [entry.department.label()]).join("\n")
  Wording { names: digest(names), definition: digest(entry.definition) }
}

fn digest(text: Str) -> Text { codec.hex(sha256.sha256(text)[..8]) }

// An id, and how its entry was last worded. It `is_current` if that entry was there the last time
// that its term was defined at all.
internal data Record { id: Text, wording: Wording, is_current: Bool }
Record is Json

// `records` is by department and term, as in "finance.burn-rate". It keeps those of entries that
// have gone, so that their ids aren't given to other meanings. earlier/upgrade.stet explains
// `edition`.
pub type Ledger { internal records: Map<Text, List<Record>> = Map(), internal edition: Int = 0 }
pub Ledger is Json

pub fn Ledger.new() -> Ledger { Ledger {} }

// Takes these as the glossary's entries after an edit, and returns each one's id.
pub fn Ledger.enter(edit self, entries: [Entry]) -> ignorable List<Text> {
  keys = entries.map(entry => (stem_of(entry), wording_of(entry)))
  distinct = Set.of(keys).keys()
  var by_stem = Map<Text, List<Wording>>()
  for (stem, wording) in distinct { by_stem.get_or_insert(stem, []).push(wording) }

  var taken = Set.of(@records.values().flat_map(records => records.map(it => it.id)))
  var ids = Map<(Text, Wording), Text>()
  for (stem, wording) in distinct {
    id = inherited_id(wording, by_stem[stem], @records.get(stem) else []) else new_id(stem, taken)
    _ = taken.add(id)
    ids[(stem, wording)] = id
  }

  for stem, wordings in by_stem {
    current =
      wordings.map(wording => Record { id: ids[(stem, wording)], wording, is_current: true })
    gone = (@records.get(stem) else []).filter(record => current.all(it => it.id != record.id))
    @records[stem] = current + gone.map(record => Record { ..record, is_current: false })
  }

  keys.map(key => copy ids[key])
}

pub data Entered { ledger: Ledger, ids: List<Text> }

pub fn Ledger.after_edit(self, entries: [Entry]) -> Entered {
  var ledger = self
  ids = ledger.enter(entries)
  Entered { ledger, ids }
}

// The ids in a glossary that has never been edited.
pub fn first_ids(entries: [Entry]) -> List<Text> { Ledger().after_edit(entries).ids }

// The id that an entry takes over, if any. `twins` are all of its department's entries for its
// term, itself included, and `records` are those from before the edit.
fn inherited_id(wording: Wording, twins: [Wording], records: [Record]) -> Text? {
  spec is_defined_once = twins.size == 1 and records.count(it => it.is_current) == 1

  // A mark never moves to another definition of a term that has two, before the edit or after it.
  claim if result is some(id) {
    any record in records {
      record.id == id
        and (record.wording.definition == wording.definition
          or (is_defined_once and record.is_current))
    }
  }

  // An entry that hasn't changed keeps its marks, and so does one whose term is defined once.
  claim if records.any(it => it.wording == wording) {
    records.any(it => it.wording == wording and result == it.id)
  }

  claim if is_defined_once { result is not none }

  if records.first_where(it => it.wording == wording) is some(same) { return same.id }

  alike = records.filter(it => it.wording.definition == wording.definition)
  if alike is [renamed] and twins.count(it => it.definition == wording.definition) == 1 {
    return renamed.id
  }

  current = records.filter(it => it.is_current)
  if twins.size == 1 and current is [reworded] { reworded.id } else { none }
}

fn new_id(stem: Str, taken: Set<Text>) -> Text {
  claim not taken.has(result)

  var id = Text(stem), number = 1
  while taken.has(id) {
    number += 1
    id = "{stem}.{number}"
  }

  id
}

// What the ids of a department's definitions of one term have in common.
pub fn without_number(id: Str) -> Str { id.trim_end_chars(ascii_set(".0123456789")) }

internal fn stem_of(entry: Entry) -> Text { "{slug(entry.department.label())}.{slug(entry.term)}" }

// It has no comma, since commas separate the ids in an address.
internal fn slug(name: Str) -> Text { words.name_key(name).replace(" ", "-").replace(",", "") }

// Forgets each term that has none of these ids.
pub fn Ledger.keep_only(edit self, ids: Set<Text>) {
  @records.retain((_, records) => records.any(it => ids.has(it.id)))
}
