import test_tabs { css, open_tab }
import ./views/helpers { use_glossary }

with test_tabs

test "following terms leaves a trail, which Back, a reload and its own links all respect" {
  tab = open_tab("/")
  expect tab.texts(css("h1")) == ["Pipeline review"]
  tab.click("Follow Pipeline")
  tab.click("Follow Opportunity")
  tab.reload()
  expect tab.texts(css(".trail a")) == ["Pipeline review", "Pipeline"]
  expect tab.texts(css("h1")) == ["Opportunity"]
  tab.back()
  expect tab.texts(css("h1")) == ["Pipeline"]
  tab.click(css(".trail a"))
  expect tab.texts(css("h1")) == ["Pipeline review"] and tab.count(css(".trail")) == 0
}

test "going round a circle doesn't make the trail grow" {
  tab = open_tab("/?trail=general.sync")
  for term in ["Alignment", "Buy-in", "Alignment"] { tab.click("Follow {term}") }
  expect tab.texts(css(".trail a")) == ["Sync"]
}

test "an address for an entry that isn't there opens the first one" {
  expect open_tab("/?trail=gone,,").texts(css("h1")) == ["Pipeline review"]
}

test "another tab may change the glossary under an unfolded text and an open menu" {
  tab = open_tab("/")
  tab.click("Unfold all")
  tab.click("PM: choose its meaning")
  use_glossary(tab, "Pipeline review [Sales]: A sync.\nSync: A chat.")
  expect tab.texts(css(".passage .inner")) == ["sync", "A chat"]
  expect tab.texts(css(".terms-used a")) == ["Sync"]
}

test "no run of presses, typing and reloads breaks the page" {
  set_time_limit(240s)
  open_tab(each("/", "/?screen=decode", "/?screen=questions")).run_random_steps(60)
}
