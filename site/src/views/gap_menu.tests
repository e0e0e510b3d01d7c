import test_tabs { css, open_tab }
import ./helpers { decode, use_glossary }

with test_tabs

const message = "Our NRR fell. Bring EBITDA to both QBRs at 3 PM, OK? The QBR is short."

test "a word that she knows is a gap nowhere, in any tab, until she takes that back" {
  (tab, other) = (open_tab("/?screen=decode"), open_tab("/?screen=questions"))
  decode(tab, "Finance", message)
  tab.click("OK: not in the glossary")
  tab.click("I know this word")
  expect tab.texts(css(".outlook")) == ["3 words aren't in the glossary."]
  expect tab.texts(css(".passage")) == [Text(message)] and tab.is_focused(css(".passage"))
  tab.reload()
  expect tab.texts(css(".outlook")) == ["3 words aren't in the glossary."]
  tab.type("Message", "OK then.")
  expect tab.texts(css(".outlook")) == ["Only familiar words remain."]

  other.click("Take back OK")
  expect tab.texts(css(".outlook")) == ["1 word isn't in the glossary."]
}

test "to know a plural is to know its word, which folds nothing and makes an entry easy" {
  tab = open_tab("/")
  use_glossary(tab, "Memo: Two QBRs, a talk.\nTalk: A QBR.")
  tab.click("Easy next")
  tab.click("Unfold all")
  tab.click("QBRs: not in the glossary")
  tab.click("I know this word")
  expect tab.texts(css(".outlook")) == ["Only familiar words remain."]
  expect tab.texts(css(".passage .unfolded")) == ["talk"]
  expect tab.texts(css(".index-term")) == ["Talk"]

  // The sample has its own.
  use_glossary(tab, "")
  tab.click("Decode")
  tab.type("Message", "A QBR.")
  expect tab.texts(css(".passage .gap")) == ["QBR"]
}
