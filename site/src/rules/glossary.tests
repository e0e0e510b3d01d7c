import ./helpers { glossary_of }

test "ids name the department and the term, and only an exact repeat is dropped" {
  glossary = glossary_of("[Finance]\nBurn rate: a\nBurn rate: a\nBurn-rate: b\n[HR]\nPay, net: c")
  expect glossary.articles.keys() == ["finance.burn-rate", "finance.burn-rate.2", "hr.pay-net"]
  expect glossary.departments() == [:general, :named("Finance"), :named("HR")]
}

test "a definition links to an entry that comes after it" {
  parts = glossary_of("Epic: Many stories.\nStory: A job.").article("general.epic").definition.parts
  expect parts.map(part => (part.text, part.meanings.size))
    == [("Many ", 0), ("stories", 1), (".", 0)]
}
