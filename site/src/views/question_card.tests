import test_tabs { css, open_tab }
import ./helpers { answer, ask_about_gap, decode, go_to, type_in, unfolded }

with test_tabs

test "a note on an entry takes its definition's place, and can break a circle or make one" {
  tab = open_tab("/?screen=circles")
  tab.click("Ask about this: Alignment")
  tab.click("See your question: Alignment")
  answer(tab, "Alignment", "Everyone agrees on the plan.")
  expect tab.texts(css(".count-circles")) == ["3"] and tab.is_disabled("Copy questions")

  tab.visit("/?trail=general.sync")
  expect unfolded(tab) == "A short meeting to reach alignment (Everyone agrees on the plan)."
  expect tab.texts(css(".outlook")) == ["Only familiar words remain."]
  expect tab.count(css(".passage .note-label")) == 1 and tab.count(css(".byline")) == 0
  expect tab.count(css(".terms-used .note-label")) == 1
  tab.click("Fold back")
  expect tab.texts(css(".passage")) == ["A short meeting to reach alignment."]

  tab.click("Follow Alignment")
  expect tab.texts(css(".byline, .passage, .company-words")) == [
    "Your note",
    "Everyone agrees on the plan.",
    "The glossary says: Having buy-in from everyone.",
  ]
  tab.type("Find a term", "agrees")
  expect tab.texts(css(".index a:has(.note-label) .index-term")) == ["Alignment"]

  tab.click("Change your note: Alignment")
  expect tab.texts(css(".context")) == ["The glossary says: “Having buy-in from everyone.”"]
  tab.click("Reword note on Alignment")
  expect tab.value("Your note on Alignment") == "Everyone agrees on the plan."
  answer(tab, "Alignment", "Being in sync.")
  go_to(tab, "circles")
  expect tab.texts(css(".count-circles")) == ["4"]
  expect tab.texts(css(".closed article:first-child .member a")) == ["Sync", "Alignment"]
  expect tab.texts(css(".member:has(.note-label) a")) == ["Alignment"]
}

test "a note is read in its entry's department, and a blank one is refused" {
  tab = open_tab("/?trail=engineering.deploy")
  tab.click("Ask about this: Deploy")
  go_to(tab, "questions")
  answer(tab, "Deploy", " \n\u{a0}")
  expect tab.texts(css(".refusal")) == ["Write an answer first. A note can't be blank."]
  expect tab.texts(css(".count-questions")) == ["1"]

  answer(tab, "Deploy", " Ask a lead for an LGTM. ")
  tab.click("Deploy")
  expect unfolded(tab) == "Ask a lead (The engineer who guides a team) for an LGTM."
  ask_about_gap(tab, "LGTM")
  go_to(tab, "questions")
  expect tab.count(css(".context .note-label")) == 1

  tab.click("Drop Deploy")
  tab.click("Cancel")
  expect tab.texts(css(".note span:last-child")) == ["Ask a lead for an LGTM."]
  tab.click("Drop Deploy")
  tab.click(css("dialog button", text: "Drop"))
  tab.click("Read")
  expect tab.texts(css(".byline, .passage")) == ["Put new code into production."]
}

test "a note on a gap is an entry, until she deletes it" {
  tab = open_tab("/")
  decode(tab, "Sales", "Our NRR fell.")
  ask_about_gap(tab, "NRR")
  go_to(tab, "questions")
  answer(tab, "NRR", "The ARR that we keep after churn.")
  expect tab.is_disabled("Copy questions")
    and tab.texts(css(".question-card .badge")) == ["General"]
  tab.click("NRR")
  expect tab.texts(css(".tally")) == ["You know 0 of 56 terms"]
  expect tab.texts(css(".byline, .company-words")) == ["Your note"]
  tab.type("Find a term", "NRRs")
  expect tab.texts(css(".index a:has(.note-label) .index-term")) == ["NRR"]

  tab.click("Decode")
  expect unfolded(tab)
    == "Our NRR (The ARR (What our subscribers pay in a year) "
      + "that we keep after churn (Stop being a customer)) fell."
  expect tab.texts(css(".outlook")) == ["Only familiar words remain."]
  expect tab.count(css(".passage .note-label")) == 1
  tab.click("Fold back")
  tab.click("Copy")
  expect tab.copied() == "Our NRR fell."
  tab.click("I know this: NRR")

  go_to(tab, "questions")
  tab.click("Delete note on NRR")
  tab.click("Delete")
  tab.click("Copy questions")
  expect tab.copied() == `What does "NRR" mean? Seen in Sales: "Our NRR fell."`
  tab.click("Read")
  expect tab.texts(css(".tally")) == ["You know 0 of 55 terms"]
  tab.click("Decode")
  expect tab.texts(css(".passage .gap")) == ["NRR"]

  // She doesn't know a new answer because she knew the last.
  go_to(tab, "questions")
  answer(tab, "NRR", "Something else.")
  tab.click("Decode")
  expect tab.texts(css(".outlook")) == ["1 term to unfold."]
}

test "a note follows the order of departments, and is refused where its name is taken" {
  tab = open_tab("/?screen=questions")
  type_in(tab, "QBR")
  tab.type("Department for QBR", "Sales")
  answer(tab, "QBR", "A talk with a lead.")
  expected = "Book two QBRs (A talk with a lead (Someone who might buy from us))."
  decode(tab, "Sales", "Book two QBRs.")
  expect unfolded(tab) == expected
  tab.type("Sent from", "Engineering")
  expect tab.texts(css(".outlook")) == ["1 word needs your choice."]
  tab.click("Choose a meaning for QBRs")
  tab.click(css(".option:has(.note-label) strong"))
  expect unfolded(tab) == expected

  go_to(tab, "questions")
  type_in(tab, "lead")
  for (department, text, refusal) in [
    ("Sales", "A metal.", "Sales already has this name, in the entry “Lead”."),
    ("Finance", " ", "Write an answer first. A note can't be blank."),
  ] {
    tab.type("Department for lead", department)
    answer(tab, "lead", text)
    expect tab.texts(css(".refusal")) == [Text(refusal)] and tab.count(css(".note")) == 1
  }

  answer(tab, "lead", "A metal.")
  tab.click("Reword note on lead")
  expect tab.value("Department for lead") == "Finance"
  answer(tab, "lead", "A soft metal.")
  decode(tab, "Finance", "Buy lead.")
  expect unfolded(tab) == "Buy lead (A soft metal)."
}

test "long questions and notes fit a phone" {
  set_time_limit(120s)
  long = "w".repeat(90)
  tab = open_tab("/?screen=questions")
  tab.resize(360, 740)
  type_in(tab, long)
  expect not tab.overflows_horizontally(css("html"))
  answer(tab, long, "A {long}, and an NRR.")
  expect not tab.overflows_horizontally(css("html"))
  decode(tab, "Sales", "The {long}.")
  tab.click("Unfold all")
  expect not tab.overflows_horizontally(css("html"))
}
