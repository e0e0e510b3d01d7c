type Home = general | sales | legal

// An entry's term, its department as an earlier edition read it, if it did, and its department now.
data Refiled { is_lead: Bool, was_in: Home?, is_in: Home }

fn Refiled.entry(self, home: Home, definition: Text) -> Entry {
  Entry { term: if @is_lead { "Lead" } else { "Quota" }, department: :named(home.name), definition }
}

test "an entry keeps its id, and no other gets it, wherever a new edition finds it" (
  drawn: [Refiled; 5],
) {
  places = [0, 1, 2, 3, 4]
  before = places.filter_map(at => drawn[at].entry(try drawn[at].was_in, "{at}"))
  now = places.map(at => drawn[at].entry(drawn[at].is_in, "{at}"))
  var saved = Ledger { edition: 0 }
  were = saved.enter(before)

  are = keep_ledger(saved, now).after_edit(now).ids
  for i, earlier in before {
    for j, entry in now {
      expect (were[i] == are[j]) == (earlier.definition == entry.definition)
    }
  }
}
