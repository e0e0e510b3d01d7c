import test_tabs { css, open_tab }
import ./helpers { use_glossary }

with test_tabs

test "the sample's circles are counted, sorted into closed and not, and drawn" {
  tab = open_tab("/?screen=circles")
  expect tab.texts(css("nav .badge")) == ["4"]
  expect tab.texts(css(".closed .member a"))
    == ["Alignment", "Buy-in", "Synergy", "Win-win", "Value-add"]
  expect tab.texts(css(".closed .ring text")) == tab.texts(css(".closed .member a"))
  expect tab.texts(css(".leaky .ways-out a"))
    == ["Annual recurring revenue", "Ladder up", "Quarter"]

  expect tab.count(css(".closed .arrow")) == 6
  expect tab.count(css(`.arrow[aria-label="Synergy uses Win-win"]`)) == 1
  expect tab.count(css(`.arrow[aria-label="Win-win uses Synergy"]`)) == 0
}

test "an entry on a circle shows the way round, and one that only leads into it doesn't" {
  tab = open_tab("/?trail=general.win-win")
  expect tab.texts(css(".circle-notice strong")) == ["Win-win → Value-add → Synergy → Win-win"]
  expect tab.has_text(css(".circle-notice"), "only lead to each other")
  tab.visit("/?trail=general.north-star")
  expect tab.has_text(css(".circle-notice"), "leads back to itself")
  tab.visit("/?trail=general.sync")
  expect tab.count(css(".circle-notice")) == 0
}

test "knowing one term of a circle lets the other unfold to familiar words" {
  tab = open_tab("/?trail=general.alignment")
  tab.click("I know this: Alignment")
  tab.click("Unfold all")
  expect tab.texts(css(".outlook")) == ["Only familiar words remain."]
}

test "a circle is still listed and noticed once she knows one of its terms" {
  tab = open_tab("/?trail=general.alignment")
  tab.click("I know this: Alignment")
  tab.click("Unfold all")
  expect tab.texts(css(".outlook")) == ["Only familiar words remain."]
  expect tab.texts(css(".circle-notice strong")) == ["Alignment → Buy-in → Alignment"]
  expect tab.texts(css(".count-circles")) == ["4"]
}

test "a definition that just names its own term isn't a circle" {
  tab = open_tab("/?screen=circles")
  use_glossary(tab, "Sprint: A sprint is two weeks.")
  expect tab.is_visible("No circles were found in this glossary.")
  expect tab.count(css("nav .badge")) == 0
  tab.click("Read")
  expect tab.texts(css(".passage")) == ["A sprint is two weeks."]
  expect tab.texts(css(".outlook")) == ["Only familiar words remain."]
  expect tab.count(css(".terms-used")) == 0
}

test "an arrow's head is at the term that's used, on the rim or across it" {
  tab = open_tab("/?screen=circles")
  arrow = each("Win-win uses Value-add", "Synergy uses Value-add")
  placing = tab.attribute(css("[aria-label=\"{arrow}\"] .head"), "transform") else ""
  numbers = placing.split_in(ascii_set("( )")).filter_map(word => word.to_float())

  // Value-add is two thirds of the way round, which is at (161, 139).
  expect (numbers[0] - 161.0).abs() < 20.0 and (numbers[1] - 139.0).abs() < 20.0
}

test "her choice can make a circle, and the list and the entry then show it" {
  tab = open_tab("/")
  use_glossary(tab, "Al: A bo.\nBo [Legal]: Plain.\nBo [Sales]: An al.")
  expect tab.count(css("nav .badge")) == 0
  tab.click("bo: choose its meaning")
  tab.click(css(".option small", text: "An al."))
  expect tab.texts(css("nav .badge")) == ["1"]
  expect tab.texts(css(".circle-notice strong")) == ["Al → Bo → Al"]
}

test "verb forms can make a circle" {
  tab = open_tab("/?screen=circles")
  use_glossary(tab, "Align: Get synced.\nSync: Finish aligning.")
  expect tab.texts(css(".count-circles")) == ["1"]
  expect tab.texts(css(".closed .member a")) == ["Align", "Sync"]
}
