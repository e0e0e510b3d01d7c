import test_tabs { css, open_tab }
import ./helpers { ask_about_gap, decode, go_to, type_in, use_glossary }

with test_tabs

test "questions from two tabs are listed in the order asked, until she drops them" {
  (tab, other) = (open_tab("/"), open_tab("/?screen=circles"))
  decode(tab, "Finance", "Our NRR fell. Bring both QBRs.")
  ask_about_gap(tab, "QBRs")
  other.click("Ask about this: Alignment")
  ask_about_gap(tab, "NRR")
  other.click("See your question: Alignment")
  expect other.texts(css(".questions h2")) == ["QBR", "Alignment", "NRR"]
  expect other.texts(css(".context"))[0] == "Seen in Finance: “Bring both QBRs.”"
  expect tab.texts(css(".count-questions")) == ["3"]

  decode(tab, "Sales", "A QBR.")
  tab.click("QBR: not in the glossary")
  tab.click("See your question")
  tab.click("Drop QBR")
  expect other.texts(css(".questions h2")) == ["Alignment", "NRR"]
  for term in ["NRR", "Alignment"] { other.click("Drop {term}") }
  expect tab.is_disabled("Copy questions") and tab.has_text(css(".empty"), "No questions yet.")
}

test "a gap's question has the sentence and the department of the text that it's in" {
  tab = open_tab("/")
  use_glossary(tab, "Memo [Legal]: Hi. A margin on NRR.\nMargin: Sums. EBITDA over sales.")
  tab.click("Unfold all")
  for word in ["NRR", "EBITDA"] { ask_about_gap(tab, word) }
  tab.visit("/?screen=questions")
  tab.click("Copy questions")
  expect tab.copied() == """
    What does "NRR" mean? Seen in Legal: "A margin on NRR."
    What does "EBITDA" mean? Seen in General: "EBITDA over sales."
    """

  // The sample has its own.
  use_glossary(tab, "")
  expect tab.count(css(".question-card")) == 0
}

test "what she types in is a gap too, and each question is copied once, as she first asked it" {
  tab = open_tab("/")
  decode(tab, "Finance", "Our NRR fell. Bring EBITDA to both QBRs at 3 PM, OK? The QBR is short.")
  for word in ["NRR", "QBRs"] { ask_about_gap(tab, word) }
  tab.visit("/?trail=general.alignment")
  tab.click("Ask about this: Alignment")
  go_to(tab, "questions")
  for word in ["boil the ocean", "QBR"] { type_in(tab, word) }
  decode(tab, "Finance", "Let's not Boil the Ocean.")
  expect tab.texts(css(".outlook")) == ["1 word isn't in the glossary."]
  expect tab.texts(css(".passage .gap")) == ["Boil the Ocean"]
  tab.type("Message", "A qbr, two QBRs, an nrr.")
  expect tab.texts(css(".passage .gap")) == ["qbr", "QBRs"]
  expect tab.texts(css(".outlook")) == ["1 word isn't in the glossary."]

  tab.reload()
  go_to(tab, "questions")
  tab.click("Copy questions")
  expect tab.copied() == """
    What does "NRR" mean? Seen in Finance: "Our NRR fell."
    What does "QBR" mean? Seen in Finance: "Bring EBITDA to both QBRs at 3 PM, OK?"
    What does "Alignment" mean? The glossary says: "Having buy-in from everyone."
    What does "boil the ocean" mean?
    """
}

test "a typed phrase is a gap in definitions too, until she knows it or drops it" {
  (tab, other) = (open_tab("/"), open_tab("/?screen=questions"))
  use_glossary(tab, "Memo: A NRR dip, and a talk.\nTalk: Plain.")
  tab.click("Unfold all")
  other.type("A word or phrase", " \u{200b}")
  expect other.is_disabled("Add question")
  type_in(other, " nrr  dip ")
  expect tab.texts(css(".passage .gap")) == ["NRR dip"]

  tab.click("NRR dip: not in the glossary")
  tab.click("I know this word")
  expect tab.texts(css(".passage .gap")) == ["NRR"]
  expect tab.texts(css(".passage .unfolded")) == ["talk"]

  type_in(other, "NRR Dip")
  expect tab.texts(css(".passage .gap")) == ["NRR dip"] and other.count(css(".known-words")) == 0
  other.click("Drop nrr dip")
  expect tab.texts(css(".passage .gap")) == ["NRR"]
}
