import test_tabs { css, open_tab }
import ./helpers { unfolded, use_glossary }

with test_tabs

test "a term unfolds where it stands, and folds away with all that's inside it" {
  tab = open_tab("/?trail=sales.pipeline")
  original = "All the opportunities that might close this quarter."
  expect tab.texts(css(".passage")) == [original] and tab.is_disabled("Fold back")

  tab.click("opportunities")
  expect tab.is_focused("opportunities")
  tab.click("lead")
  expect tab.texts(css(".passage .layer-1")) == ["opportunities", "A", "who has asked for a price"]
  expect tab.texts(css(".passage .layer-2")) == ["lead", "Someone who might buy from us"]

  tab.click("opportunities")
  expect tab.texts(css(".passage")) == [original]
  tab.click("opportunities")
  expect tab.count(css(".passage .layer-2")) == 0
}

test "layers unfold until only familiar words remain, and what's copied is what shows" {
  tab = open_tab("/?trail=sales.pipeline")
  expect tab.texts(css(".outlook")) == ["3 terms to unfold."]
  tab.click("One layer")
  expect tab.texts(css(".outlook")) == ["1 term to unfold."]
  tab.click("One layer")
  expect tab.texts(css(".outlook")) == ["Only familiar words remain."]
  expect tab.is_disabled("One layer") and tab.is_disabled("Unfold all")

  tab.click("Copy")
  expect tab.copied()
    == "All the opportunities (A lead (Someone who might buy from us) who has asked for a price) "
      + "that might close (Get a signature) this quarter (Three months of the company's year)."

  tab.click("Fold back")
  tab.click("Copy")
  expect tab.copied() == "All the opportunities that might close this quarter."
}

test "unfolding all stops at a circle, and says so" {
  tab = open_tab("/?trail=general.sync")
  tab.click("Unfold all")
  expect tab.texts(css(".passage [aria-expanded=true]")) == ["alignment", "buy-in"]
  expect tab.texts(css(".passage .circle")) == ["alignment"]
  expect tab.texts(css(".outlook")) == ["1 term leads back in a circle."]

  tab.click("Follow Alignment")
  expect tab.texts(css(".passage")) == ["Having buy-in from everyone."]
}

test "another entry opens folded, even if it has the same term in the same place" {
  tab = open_tab("/")
  use_glossary(tab, "Al: A cy.\nBo: One cy.\nCy: Plain.")
  tab.click("Unfold all")
  tab.click(css(".index-term", text: "Bo"))
  expect tab.texts(css(".passage")) == ["One cy."]
}

test "a definition's verb forms unfold, whatever the ending does to the name" {
  tab = open_tab("/")
  use_glossary(tab, """
    Memo: We shipped, verified and load-tested it, and are verifying more.
    Ship: Send to customers.
    Verify: Check twice.
    Load test: Try with many users.
    """)
  expect unfolded(tab)
    == "We shipped (Send to customers), verified (Check twice) "
      + "and load-tested (Try with many users) it, and are verifying more."
}

test "an entry for the word itself beats a verb form, with no choice to make" {
  tab = open_tab("/")
  use_glossary(tab, "Memo: She booked a booking.\nBook: Write down.\nBooking: A signed order.")
  expect tab.texts(css(".outlook")) == ["2 terms to unfold."]
  expect unfolded(tab) == "She booked (Write down) a booking (A signed order)."
}

test "no verb form comes of a short name or an abbreviation, or is irregular or part of a word" {
  tab = open_tab("/")
  use_glossary(tab, """
    Memo: The feed smarted, and was led away unshipped.
    Fee: A charge.
    SMART: A kind of goal.
    Lead: A buyer.
    Ship: Send to customers.
    """)
  expect tab.texts(css("h1")) == ["Memo"] and tab.count(css(".passage .term")) == 0
  expect tab.texts(css(".outlook")) == ["Only familiar words remain."]
}
