test "a singular and its plural lead to each other" {
  (singular, plural) = each(
    ("sprint", "sprints"),
    ("bonus", "bonuses"),
    ("hotfix", "hotfixes"),
    ("patch", "patches"),
    ("sales blitz", "sales blitzes"),
    ("buzz", "buzzes"),
    ("quiz", "quizzes"),
    ("vertex", "vertices"),
    ("curriculum", "curricula"),
    ("alumnus", "alumni"),
    ("leave policy", "leave policies"),
    ("analysis", "analyses"),
    ("index", "indices"),
    ("exit criterion", "exit criteria"),
    ("salesperson", "salespeople"),
    ("1:1", "1:1s"),
    ("statement of work", "statements of work"),
    ("add on", "add ons"),
  )
  expect inflections(singular).has(plural)
  expect inflections(plural).has(singular)
}

test "a word that only looks like a plural has no singular" {
  (name, other) = each(("news", "new"), ("net sales", "net sale"), ("loss", "los"), ("gas", "ga"))
  expect not inflections(name).has(other)
}

test "initials are taken with and without the small words, if there are three" {
  expect likely_abbreviations("cost of goods sold") == ["cogs", "cgs"]
  expect likely_abbreviations("statement of work") == ["sow"]
  expect likely_abbreviations("user story").is_empty()
}
