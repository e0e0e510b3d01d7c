const sales = Meaning { id: "sales", department: :named("Sales") }
const legal = Meaning { id: "legal", department: :named("Legal") }
const everyone = Meaning { id: "everyone", department: :general }

test "a term takes its own department's meaning first, whatever was chosen" {
  settled = settle([everyone, legal, sales], :named("Sales"), "legal")
  expect settled == Settled { id: "sales", reason: :own_department }
}

test "the general meaning comes next, whatever was chosen" {
  settled = settle([legal, everyone, sales], :named("People"), "legal")
  expect settled == Settled { id: "everyone", reason: :general }
}

test "otherwise the reader chooses, even if just one other department has a meaning" {
  expect settle([legal, sales], :general, none) is none
  expect settle([legal], :named("Sales"), none) is none
  expect settle([legal, sales], :general, "sales") == Settled { id: "sales", reason: :chosen }
}

test "a choice of a meaning that has gone is ignored" {
  expect settle([legal, sales], :general, "finance") is none
  expect settle([], :general, "finance") is none
}

test "where a department defines a word twice, the reader chooses between those two" {
  second = Meaning { id: "sales 2", department: :named("Sales") }
  meanings = [everyone, sales, second]
  expect shortlist(meanings, :named("Sales")) == [sales, second]
  expect settle(meanings, :named("Sales"), none) is none
  expect settle(meanings, :named("Sales"), "everyone") is none
  expect settle(meanings, :named("Sales"), "sales 2")?.id == "sales 2"
}

test "where two meanings are general, the reader chooses between those two" {
  second = Meaning { id: "everyone 2", department: :general }
  meanings = [legal, everyone, second]
  home = each(Department.named("Sales"), Department.general)
  expect shortlist(meanings, home) == [everyone, second]
  expect settle(meanings, home, none) is none
  expect settle(meanings, home, "legal") is none
  expect settle(meanings, home, "everyone 2") == Settled { id: "everyone 2", reason: :chosen }
}
