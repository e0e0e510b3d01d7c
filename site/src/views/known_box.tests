import test_tabs { css, open_tab }
import ../state/library
import ./helpers { use_glossary }

with test_tabs

test "marking an unfolded term as known folds it, and it then leads to its entry" {
  tab = open_tab("/?trail=sales.pipeline")
  tab.click("Unfold all")
  tab.click("I know this: Opportunity")
  expect tab.texts(css(".passage [aria-expanded=true]")) == ["close", "quarter"]
  expect tab.texts(css(".outlook")) == ["Only familiar words remain."]

  tab.click("opportunities")
  expect tab.texts(css("h1")) == ["Opportunity"] and tab.is_checked("I know this: Opportunity")
}

test "a term that unfolding reveals gets one card, and can be marked there" {
  tab = open_tab("/?trail=sales.pipeline")
  expect tab.texts(css(".terms-used a")) == ["Opportunity", "Close", "Quarter"]
  tab.click("Unfold all")
  expect tab.texts(css(".terms-used a")) == ["Opportunity", "Close", "Quarter", "Lead"]

  tab.visit("/")
  tab.click("Unfold all")
  expect tab.texts(css(".passage .repeat")) == ["lead"]
  tab.click("I know this: Lead")
  expect tab.texts(css(".passage .known")) == ["leads", "lead"]
}

test "to know one department's meaning isn't to know another's" {
  tab = open_tab("/?trail=engineering.lead")
  tab.click("I know this: Lead")
  tab.visit("/?trail=sales.opportunity")
  expect tab.texts(css(".outlook")) == ["1 term to unfold."]
  tab.visit("/?trail=engineering.pull-request")
  expect tab.texts(css(".passage .known")) == ["lead"] and tab.is_disabled("Unfold all")
}

test "marks made in two tabs are all counted, outlast a reload, and can be taken back" {
  (first, second) = (open_tab("/"), open_tab("/"))
  first.click("I know this: Blocker")
  second.click("I know this: Account executive")
  first.reload()
  expect first.texts(css(".tally")) == ["You know 2 of 55 terms"]
  expect first.texts(css(".index-term:has(.tick)")) == ["Account executive", "Blocker"]
  first.click("I know this: Account executive")
  expect second.texts(css(".tally")) == ["You know 1 of 55 terms"]
}

test "to know the sample's meaning isn't to know her company's" {
  tab = open_tab("/")
  tab.click("I know this: Sync")
  use_glossary(tab, "Outage: A failed sync.\nSync: Copying data.")
  expect tab.texts(css(".outlook")) == ["1 term to unfold."]
}

test "whatever she marks in the sample or in her glossary stays there" {
  sources: [Str] = ["", library.sample]
  marked = each(0, 1)
  tab = open_tab("/?trail=marketing.campaign")
  use_glossary(tab, sources[marked])
  untouched = tab.texts(css(".outlook"))
  presses: List<Text> = each(
    ["I know this: Funnel"],
    ["launch: choose its meaning", "It's an ordinary word here"],
    ["launch: choose its meaning", "Always take a word's only meaning"],
  )
  for label in presses { tab.click(label) }
  changed = tab.texts(css(".outlook"))

  use_glossary(tab, sources[1 - marked])
  expect tab.texts(css(".outlook")) == untouched
  use_glossary(tab, sources[marked])
  expect tab.texts(css(".outlook")) == changed and changed != untouched
}
