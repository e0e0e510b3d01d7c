import test_tabs { css, open_tab }

with test_tabs

test "the map shows every layer, and ends at known terms, circles and words that await her choice" {
  tab = open_tab("/")
  expect tab.texts(css(".map .layer-1")) == ["sync", "AEs", "pipeline", "quota", "blockers", "PM"]
  expect tab.texts(css(".map .layer-3")) == ["buy-in", "lead"]
  expect tab.texts(css(".map .circle")) == ["alignment"]
  expect tab.texts(css(".map .undecided")) == ["PM"]

  tab.click("I know this: Pipeline")
  expect tab.texts(css(".map .known")) == ["pipeline"]
  expect tab.texts(css(".map .layer-2")) == ["alignment", "leads", "ARR"]
}

test "a term on the map unfolds the text down to it, and folds it again" {
  tab = open_tab("/")
  tab.click("buy-in on the map")
  tab.click("quota")
  expect tab.texts(css(".passage .unfolded")) == ["sync", "alignment", "buy-in", "quota"]
  expect tab.texts(css(".map [aria-pressed=true]")) == ["sync", "alignment", "buy-in", "quota"]
  tab.click("alignment on the map")
  expect tab.texts(css(".passage .unfolded")) == ["sync", "quota"]
}

test "a term is drawn in its layer's column, on a branch from its parent's row" {
  set_time_limit(120s)
  tab = open_tab("/")
  quarter = `li:has([aria-label="quarter on the map"])`
  position = tab.attribute(css(quarter), "style") else ""
  expect position == "grid-area: 5 / 2;"
  expect (tab.attribute(css("{quarter} .branch"), "style") else "").contains("height: 76px")
}
