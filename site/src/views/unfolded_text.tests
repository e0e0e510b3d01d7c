import test_tabs { css, open_tab, wait }

with test_tabs

test "on a phone, a full stop stays on the line of the word before it" {
  set_time_limit(120s)
  tab = open_tab("/?screen=decode")
  tab.store(:local, "glossary.source", `"Chat: With the PM.\nPM [Sales]: A boss."`)
  tab.type("Message", "Please go and ask {each("the other PM", "for a chat")}. Then go.")
  if tab.is_enabled("Unfold all") { tab.click("Unfold all") }
  wait(1s)

  tab.resize(440, 740)
  (word, rest) = (css(".passage .question"), css(".passage > :last-child"))
  (wide, margin) = (tab.bounding_box(word), tab.bounding_box(css(".passage > :first-child")).x)
  snug = (wide.x + wide.width + margin).to_int_clamped(0, 440)

  // At some of these widths the word just fits, and its stop doesn't.
  for width in snug - 2..snug + 12 by 2 {
    tab.resize(width, 740)
    expect tab.bounding_box(rest).y < tab.bounding_box(word).y + 15.0
    expect not tab.overflows_horizontally(css(".passage"))
  }
}
