import ./pasting

// The ids in the last of these versions of a glossary.
fn ids_after(versions: [Str]) -> List<Text> {
  var ledger = Ledger(), ids = List<Text>()
  for source in versions { ids = ledger.enter(pasting.read(source).entries) }
  ids.map(id => Text(id.trim_prefix("general.")))
}

test "a rewording keeps an id only where the term is defined once, before it and after" {
  expect ids_after(["PM: a", "PM: b", "PM: c\nPM: b"]) == ["pm.2", "pm"]
  expect ids_after(["PM: a\nPM: b", "PM: c\nPM: b"]) == ["pm.3", "pm.2"]
  expect ids_after(["PM: a\nPM: b", "PM: c"]) == ["pm.3"]
  expect ids_after(["PM: a", "PM: b\nPM: c"]) == ["pm.2", "pm.3"]
  expect ids_after(["PM: a\nPM: b", "PM: b", "PM: c"]) == ["pm.2"]
}

test "a twin that comes back isn't a rewording of the other" {
  expect ids_after(["PM: a\nPM: b", "PM: b", "PM: a"]) == ["pm"]
}

test "other names only count where the definitions are the same" {
  expect ids_after(["PM: a\nPM: b", "PM (y): b\nPM (x): a"]) == ["pm.2", "pm"]
  expect ids_after(["PM (x): a\nPM (y): a", "PM (y): a\nPM (x): a"]) == ["pm.2", "pm"]
}

// The second "v1" would have the same id as "v1.2".
data Drawn { is_dotted: Bool, has_alias: Bool, definition: Bool? }
type Version = List<Drawn> where it.size <= 5

test "entries share an id only if they're the same, and entering them again changes nothing" (
  versions: [Version; 4],
) {
  var ledger = Ledger()
  for version in versions {
    entries = version.map(it => Entry {
      term: if it.is_dotted { "v1.2" } else { "v1" },
      aliases: if it.has_alias { ["x"] } else { [] },
      definition: json.encode(it.definition),
    })

    ids = ledger.enter(entries)
    for i, id in ids {
      for j, other in ids { expect (id == other) == (entries[i] == entries[j]) }
    }

    entered = copy ledger
    expect ledger.enter(entries) == ids and ledger == entered
  }
}
