import test_tabs { css, open_tab }

with test_tabs

test "a search puts names before definitions, and understands abbreviations and plurals" {
  tab = open_tab("/")
  tab.type("Find a term", "roadmap ")
  expect tab.texts(css(".index-term")) == ["Roadmap", "Product manager"]
  tab.type("Find a term", "SOWs")
  expect tab.texts(css(".index-term")) == ["Statement of work"]
  tab.type("Find a term", "churned")
  expect tab.texts(css(".index-term")) == ["Churn"]
  tab.type("Find a term", "marketing")
  expect tab.texts(css(".index-term")) == ["Campaign", "Funnel", "Lead", "Public relations"]
  tab.type("Find a term", "zebra")
  expect tab.is_visible("No term matches.")
}

test "a term becomes easy once she knows all that it uses" {
  tab = open_tab("/?trail=sales.lead")
  tab.type("Find a term", "sales")
  tab.click("Easy next")
  expect tab.texts(css(".index-term")) == ["Close", "Lead"]
  tab.click("I know this: Lead")
  expect tab.texts(css(".index-term")) == ["Account executive", "Close", "Opportunity"]
  tab.click("Known")
  expect tab.texts(css(".index-term")) == ["Lead"]
}

test "an entry links to the others that share its name or its abbreviation" {
  tab = open_tab("/?trail=sales.lead")
  expect tab.texts(css(".namesakes a")) == ["Lead (Engineering)", "Lead (Marketing)"]
  tab.visit("/?trail=engineering.pull-request")
  tab.click("Public relations (Marketing)")
  expect tab.texts(css("h1")) == ["Public relations"]
}

test "on a phone the index is in a drawer, and every screen fits" {
  set_time_limit(120s)
  tab = open_tab("/")
  tab.resize(360, 740)
  tab.click("Unfold all")
  expect not tab.overflows_horizontally(css("html"))

  tab.click("Follow Quota")
  expect tab.bounding_box(css("h1")).y > 0.0

  tab.click("Browse all terms")
  tab.click(css("dialog .index-term", text: "Accrual"))
  expect tab.texts(css("h1")) == ["Accrual"] and tab.count(css("dialog")) == 0

  for screen in ["decode", "circles", "questions", "paste"] {
    tab.visit("/?screen={screen}")
    expect not tab.overflows_horizontally(css("html"))
  }
}

test "after she picks a term with Enter, the next Tab lands in its entry" {
  set_time_limit(120s)
  tab = open_tab("/")
  tab.focus(css(".index a[href$=backlog]"))
  tab.press("enter")
  tab.press("tab")
  expect tab.is_focused("I know this: Backlog")
}

test "so it does for any term, open already or not, beside the entry or in the drawer" {
  set_time_limit(180s)
  is_phone = each(false, true)
  tab = open_tab("/")
  tab.resize(if is_phone { 360 } else { 1280 }, 740)

  // A measurement takes the test to Chromium, for a real dialog's handling of the focus.
  expect tab.bounding_box(css("h1")).y > 0.0
  for (id, term) in [
    ("general.win-win", "Win-win"), ("general.win-win", "Win-win"), ("sales.lead", "Lead"),
  ] {
    if is_phone { tab.press_in("Browse all terms", "enter") }
    tab.press_in(css("{if is_phone { "dialog" } else { "aside" }} a[href$='{id}']"), "enter")
    tab.press("tab")
    expect tab.texts(css("h1")) == [Text(term)] and tab.is_focused("I know this: {term}")
  }
}
