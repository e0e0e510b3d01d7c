import test_tabs { css, open_tab }
import ./helpers { decode, unfolded, use_glossary }

with test_tabs

test "the same word takes each department's meaning, and the page says why" {
  tab = open_tab("/?trail=engineering.hotfix")
  expect tab.texts(css(".terms-used a")) == ["Pull request", "Backlog", "Pipeline", "Incident"]
  expect tab.texts(css(".terms-used .badge"))
    == ["Engineering", "General", "Engineering", "Engineering"]
  expect tab.texts(css(".terms-used small"))[..2]
    == ["Its own department's meaning", "The general meaning"]
  expect tab.count(css(".choosable")) == 0

  tab.visit("/")
  tab.click("pipeline")
  expect tab.has_text(css(".passage"), "All the opportunities")
}

test "the reader chooses where the departments don't, and can change her mind" {
  tab = open_tab("/")
  expect tab.texts(css(".outlook")) == ["5 terms to unfold. 1 word needs your choice."]
  tab.click("PM: choose its meaning")
  tab.press("escape")
  expect tab.texts(css(".undecided p"))
    == ["It has 2 meanings (Product, Operations), and it's for you to say what fits here."]

  tab.click("Choose a meaning for PM")
  tab.click(css(".option strong", text: "Product manager"))
  tab.reload()
  tab.click("PM")
  expect tab.has_text(css(".passage"), "who decides what goes on")

  tab.click("Change PM")
  tab.click(css(".option strong", text: "Project manager"))
  expect tab.texts(css(".outlook")) == ["6 terms to unfold."]
  tab.click("PM")
  expect tab.has_text(css(".passage"), "who keeps a statement of work")
}

test "a choice that's made inside an unfolded definition belongs to that definition" {
  tab = open_tab("/?trail=marketing.campaign")
  tab.click("launch: choose its meaning")
  tab.click(css(".option strong"))
  tab.click("launch")
  button: Str = each("PR: choose its meaning", "Choose a meaning for PR")
  tab.click(button)
  tab.click(css(".option strong", text: "Public relations"))
  tab.click("Follow Launch")
  expect tab.texts(css(".terms-used a")) == ["Epic", "Public relations"]
}

test "she can take every only meaning at once, or call a word ordinary" {
  tab = open_tab("/?trail=marketing.campaign")
  expect tab.texts(css(".outlook")) == ["1 term to unfold. 1 word needs your choice."]
  tab.click("launch: choose its meaning")
  tab.click("Always take a word's only meaning")
  expect tab.texts(css(".outlook")) == ["2 terms to unfold."]
  tab.click("It's an ordinary word here")
  expect tab.texts(css(".outlook")) == ["1 term to unfold."]
  expect tab.texts(css(".passage")) == ["A run of adverts that fills the funnel before a launch."]
}

// Only Sales gives the name "SOW". Legal's are initials that the page works out.
const two_sows = """
  [Legal]
  Deal: Needs a signed SOW.
  Statement of work: A contract.
  [Finance]
  Audit: Checks each SOW.
  [Sales]
  Share of wallet (SOW): Our part of their spend.
  Plan: Grow our SOW.
  """

test "initials take their own department's meaning first, and then the general one" {
  (heading, id, expected) = each(
    ("[Sales]", "legal.deal", "Needs a signed SOW (A contract)."),
    ("[Sales]", "sales.plan", "Grow our SOW (Our part of their spend)."),
    ("[General]", "legal.deal", "Needs a signed SOW (A contract)."),
    ("[General]", "finance.audit", "Checks each SOW (Our part of their spend)."),
    ("[Legal]", "legal.deal", "Needs a signed SOW (Our part of their spend)."),
  )
  tab = open_tab("/?trail={id}")
  use_glossary(tab, two_sows.replace("[Sales]", heading))
  expect unfolded(tab) == expected
}

test "otherwise she chooses among the initials and the given names" {
  tab = open_tab("/?trail=finance.audit")
  use_glossary(tab, two_sows)
  tab.click("SOW: choose its meaning")
  expect tab.texts(css(".option strong")) == ["Statement of work", "Share of wallet"]
}

test "a word is asked about once in each definition that has it" {
  tab = open_tab("/")
  use_glossary(tab, "Al: cy, cy, bo\nBo: cy\nCy [Sales]: Plain.")
  expect tab.count(css(".terms-used .undecided")) == 1
  tab.click("Unfold all")
  expect tab.count(css(".terms-used .undecided")) == 2
}

test "to call one name ordinary says nothing of the entry's other names" {
  tab = open_tab("/?screen=decode")
  tab.type("Message", "Give him a prod about production.")
  tab.click("prod: choose its meaning")
  tab.click("It's an ordinary word here")
  tab.reload()
  expect tab.texts(css(".outlook")) == ["1 word needs your choice."]

  tab.click("Choose a meaning for production")
  tab.click(css(".option strong"))
  tab.click("Unfold all")
  expect tab.texts(css(".passage .unfolded")) == ["production"]
}

test "names inside names open one at a time, even in an unfolded definition, and fold nothing" {
  tab = open_tab("/")
  source = "Al: A memo.\nMemo: The net burn rate of a cy.\nCy: Plain.\nRate: An al.\n"
    + "[Finance]\nNet burn rate: Loss.\nBurn rate: Spend."
  use_glossary(tab, source)
  tab.click("Unfold all")
  for name in ["net burn rate", "burn rate"] {
    tab.click("{name}: choose its meaning")
    tab.click("It's an ordinary word here")
    expect tab.is_focused("{name}: choose its meaning")
    expect tab.texts(css(".passage .unfolded")) == ["memo", "cy"]
  }

  tab.reload()
  expect unfolded(tab) == "A memo (The net burn rate (An al) of a cy (Plain))."
  expect tab.texts(css(".circle-notice strong")) == ["Al → Memo → Rate → Al"]

  tab.click("net burn rate: choose its meaning")
  tab.click(css(".option strong"))
  expect unfolded(tab) == "A memo (The net burn rate (Loss) of a cy (Plain))."
}

test "one choice covers a word in any capitals, even where those make it an abbreviation" {
  tab = open_tab("/")
  use_glossary(tab, "[Legal]\nSAFE: A promise of future shares.")
  decode(tab, "I don't know", "It is safe to sign the SAFE.")
  expect tab.texts(css(".outlook")) == ["2 words need your choice."]
  tab.click("safe: choose its meaning")
  tab.click("It's an ordinary word here")
  expect tab.texts(css(".outlook")) == ["Only familiar words remain."]
}
