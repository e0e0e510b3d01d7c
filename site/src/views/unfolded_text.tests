import test_tabs { css, open_tab, wait }
import ./helpers { decode, use_glossary }

with test_tabs

test "on a phone, a full stop stays on the line of the word before it" {
  set_time_limit(120s)
  tab = open_tab("/?screen=decode")
  use_glossary(tab, "Chat: With the PM.\nPM [Sales]: A boss.")
  tab.type("Message", "Please go and ask {each("the other PM", "for a chat")}. Then go.")
  if tab.is_enabled("Unfold all") { tab.click("Unfold all") }
  wait(1s)

  tab.resize(440, 740)
  (word, rest) = (css(".passage .choosable"), css(".passage > :last-child"))
  (wide, margin) = (tab.bounding_box(word), tab.bounding_box(css(".passage > :first-child")).x)
  snug = (wide.x + wide.width + margin).to_int_clamped(0, 440)

  // At some of these widths the word just fits, and its stop doesn't.
  for width in snug - 2..snug + 12 by 2 {
    tab.resize(width, 740)
    expect tab.bounding_box(rest).y < tab.bounding_box(word).y + 15.0
    expect not tab.overflows_horizontally(css(".passage"))
  }
}

test "gaps are marked wherever they stand, and the different ones are counted" {
  message = "Our NRR fell. Bring EBITDA to both QBRs at 3 PM, OK? The QBR is short."
  tab = open_tab("/?screen=decode")
  decode(tab, "Finance", message)
  expect tab.texts(css(".outlook")) == ["4 words aren't in the glossary."]
  expect tab.texts(css(".passage .gap")) == ["NRR", "EBITDA", "QBRs", "OK", "QBR"]
  tab.click("Copy")
  expect tab.copied() == message

  tab.type("Message", "Sync with the PM on NRR.")
  tab.click("One layer")
  expect tab.texts(css(".outlook"))
    == ["1 term to unfold. 1 word needs your choice. 1 word isn't in the glossary."]
}

test "a gap in a definition counts once it shows, and keeps its entry from being easy" {
  tab = open_tab("/")
  use_glossary(tab, "Memo: Check the margin.\nMargin: EBITDA over sales.")
  tab.click("Easy next")
  expect tab.texts(css(".outlook")) == ["1 term to unfold."] and tab.count(css(".index-term")) == 0
  tab.click("Unfold all")
  expect tab.texts(css(".outlook")) == ["1 word isn't in the glossary."]
  expect tab.texts(css(".passage .inner .gap")) == ["EBITDA"]
  tab.click("I know this: Margin")
  expect tab.texts(css(".outlook")) == ["Only familiar words remain."]
  expect tab.texts(css(".index-term")) == ["Memo"]
}
