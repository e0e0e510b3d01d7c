test "a singular and its plural lead to each other" {
  (singular, plural) = each(
    ("sprint", "sprints"),
    ("bonus", "bonuses"),
    ("hotfix", "hotfixes"),
    ("patch", "patches"),
    ("sales blitz", "sales blitzes"),
    ("buzz", "buzzes"),
    ("quiz", "quizzes"),
    ("vertex", "vertices"),
    ("curriculum", "curricula"),
    ("alumnus", "alumni"),
    ("leave policy", "leave policies"),
    ("analysis", "analyses"),
    ("index", "indices"),
    ("exit criterion", "exit criteria"),
    ("salesperson", "salespeople"),
    ("1:1", "1:1s"),
    ("statement of work", "statements of work"),
    ("add on", "add ons"),
  )
  expect inflections(singular).has(plural)
  expect inflections(plural).has(singular)
}

test "a word that only looks like a plural has no singular" {
  (name, other) = each(("news", "new"), ("net sales", "net sale"), ("loss", "los"), ("gas", "ga"))
  expect not inflections(name).has(other)
}

test "initials are taken with and without the small words, if there are three" {
  expect likely_abbreviations("cost of goods sold") == ["cogs", "cgs"]
  expect likely_abbreviations("statement of work") == ["sow"]
  expect likely_abbreviations("user story").is_empty()
}

test "a verb form drops a final e, turns a y after a consonant, and may double a consonant" {
  expect verb_forms("close") == ["closed", "closing"]
  expect verb_forms("verify") == ["verified", "verifying"]
  expect verb_forms("deploy") == ["deployed", "deploying"]
  expect verb_forms("demo") == ["demoed", "demoing"]
  expect verb_forms("sauté") == ["sautéed", "sautéing"]
  expect verb_forms("ship") == ["shiped", "shiping", "shipped", "shipping"]
}

test "either the first word or the last takes the ending, unless it's just an e" {
  expect verb_forms("move the needle")
    == ["move the needled", "move the needling", "moved the needle", "moving the needle"]
  expect verb_forms("e file") == ["e filed", "e filing"]
  expect verb_forms("phase e") == ["phased e", "phasing e"]
}

test "a name needs four letters in all to have verb forms" {
  expect verb_forms(each("", "fee", "été", "web3", "2024", "a b c", "r&d")).is_empty()
  expect verb_forms("go up").has("going up")
}
