// What becomes of her marks, choices, questions and notes when the glossary is edited.
import test_tabs { css, open_tab }
import ./helpers {
  answer, ask_about_gap, decode, go_to, memo_with, product, project, unfolded, use_glossary,
}

with test_tabs

test "a mark and a choice stay with their definition when its twin moves, or it goes" {
  tab = open_tab("/")
  use_glossary(tab, memo_with([product, project]))
  tab.click("Choose a meaning for PM")
  tab.click(css(".option small", text: "Product manager."))
  tab.click("I know this: PM")

  if each(true, false) {
    use_glossary(tab, memo_with([project, product]))
    tab.reload()
    expect tab.texts(css(".terms-used .known p")) == ["Product manager."]
    expect tab.texts(css(".tally")) == ["You know 1 of 3 terms"]
  }

  use_glossary(tab, memo_with([project]))
  expect tab.texts(css(".tally")) == ["You know 0 of 2 terms"]
  expect unfolded(tab) == "Ask the PM (Project manager)."
}

type Job = one | two | three | four
type Jobs = List<Job> where it.size <= 3

// Sales defines PM as each of these jobs. `hers` is the one that she has marked and chosen.
test "through any edits, she knows and has chosen just the meaning that she marked" (
  marked: Job,
  others: Jobs,
  edits: [Jobs; 3],
) {
  set_time_limit(120s)
  tab = open_tab("/")
  var before = Set.of(others + [marked]).keys(), hers = marked
  var seen = Set.of(before)
  use_glossary(tab, defining(before))
  tab.click("Choose a meaning for PM")
  tab.click(css(".option small", text: marked.name))
  tab.click("I know this: PM")

  for drawn in edits {
    after = Set.of(drawn).keys()
    if before is [only] and after is [reworded] and not seen.has(reworded) {
      if hers == only { hers = reworded }
      _ = seen.swap_remove(only)
    }

    use_glossary(tab, defining(after))
    expected = after.filter(job => job == hers).map(job => Text(job.name))
    expect tab.count(css(".index-term .tick")) == expected.size
    expect tab.texts(css(".terms-used .known p")) == expected
    expect tab.texts(css(".terms-used li:not(.undecided) p")) == expected

    for job in after { _ = seen.add(job) }
    if not after.is_empty() { before = after }
  }
}

fn defining(jobs: [Job]) -> Text {
  "Memo: Ask the PM.{jobs.map(job => "\nPM [Sales]: {job.name}").join("")}"
}

test "a mark follows its definition while two tabs take turns to edit" {
  set_time_limit(180s)
  tabs = [open_tab("/"), open_tab("/")]
  for i, source in ["PM: a", "PM: b", "PM: c\nPM: b", "PM: c", "PM: b\nPM: d"] {
    (tab, other) = (tabs[i % 2], tabs[1 - i % 2])
    tab.click("Your glossary")
    tab.type("Glossary text", source)
    tab.click("Use this glossary")
    if i == 0 { other.click("I know this: PM") }
    expect other.is_checked("I know this: PM") == not source.starts_with("PM: c")
    expect tab.count(css(".tick")) == if source == "PM: c" { 0 } else { 1 }
  }
}

test "a choice that's made inside one of two definitions stays in that one" {
  (first, second) = ("Memo: Ask the PM.", "Memo: Tell the PM.")
  tab = open_tab("/")
  use_glossary(tab, "{first}\n{second}\n{product}\n{project}")
  tab.click("Choose a meaning for PM")
  tab.click(css(".option small", text: "Project manager."))

  use_glossary(tab, "{second}\n{first}\n{product}\n{project}")
  expect tab.texts(css(".outlook")) == ["1 word needs your choice."]
  tab.click("Memo (General)")
  expect tab.texts(css(".terms-used p")) == ["Project manager."]
}

test "a choice outlasts the sorting of the glossary" {
  tab = open_tab("/")
  use_glossary(tab, "Al: A PM.\nPM [Sales]: A seller.\nPM [Legal]: A lawyer.")
  tab.click("Choose a meaning for PM")
  tab.click(css(".option small", text: "A seller."))
  use_glossary(tab, "Al: A PM.\nPM [Legal]: A lawyer.\nPM [Sales]: A seller.")
  expect tab.texts(css(".terms-used p")) == ["A seller."]
}

test "a question follows its entry through edits, and outlasts it" {
  tab = open_tab("/")
  use_glossary(tab, "Cover: A meal.")
  tab.click("Ask about this: Cover")
  tab.click("See your question: Cover")
  for (source, words) in [
    ("Cover: A guest.", `says: "A guest."`),
    ("Pass: A shelf.", `said: "A meal."`),
    ("Cover: A lid.\nCover: A guest.", `says: "A guest."`),
  ] {
    use_glossary(tab, source)
    tab.reload()
    tab.click("Copy questions")
    expect tab.copied() == `What does "Cover" mean? The glossary ` + words
  }
}

test "a note stays with its definition when that moves, and is set aside while it's gone" {
  (tab, other) = (open_tab("/"), open_tab("/?screen=questions"))
  use_glossary(tab, "{product}\n{project}")
  tab.click("Ask about this: PM")
  answer(other, "PM", "Plans the product.")

  use_glossary(tab, "{project}\n{product}")
  expect tab.texts(css(".passage, .company-words")) == ["Project manager."]
  tab.click("PM (General, your note)")
  noted: List<Text> = ["Plans the product.", "The glossary says: Product manager."]
  expect tab.texts(css(".passage, .company-words")) == noted

  use_glossary(tab, project)
  expect tab.texts(css(".passage")) == ["Project manager."] and tab.count(css(".note-label")) == 0
  expect other.texts(css(".set-aside, .note span:last-child"))
    == ["Your note is set aside. Its entry is no longer in the glossary.", "Plans the product."]

  use_glossary(tab, "")
  use_glossary(tab, "{project}\n{product}")
  expect tab.texts(css(".passage, .company-words")) == noted and other.count(css(".set-aside")) == 0
}

test "a mark and a note don't follow a department that's renamed, but return with its name" {
  source = "[Sales]\nMemo: Call the lead.\nLead: A buyer."
  (tab, other) = (open_tab("/?trail=sales.lead"), open_tab("/?screen=questions"))
  use_glossary(tab, source)
  tab.click("I know this: Lead")
  tab.click("Ask about this: Lead")
  answer(other, "Lead", "Might sign.")

  use_glossary(tab, source.replace("[Sales]", "[Sales team]"))
  expect tab.texts(css(".tally")) == ["You know 0 of 2 terms"]
  expect other.texts(css(".set-aside"))
    == ["Your note is set aside. Its entry is no longer in the glossary."]

  use_glossary(tab, source)
  expect tab.texts(css(".tally")) == ["You know 1 of 2 terms"]
  expect other.count(css(".set-aside")) == 0 and other.count(css(".note")) == 1
}

test "a note is set aside while the company has its name, and her mark stays with it" {
  memo = "Memo: Ask about NRR."
  (tab, other) = (open_tab("/"), open_tab("/?screen=questions"))
  use_glossary(tab, memo)
  ask_about_gap(tab, "NRR")
  answer(other, "NRR", "What we keep.")
  tab.click("I know this: NRR")
  expect tab.stored(:local, "glossary.source") == "\"{memo}\""

  use_glossary(tab, "{memo}\nNRR: Net revenue retention.")
  expect unfolded(tab) == "Ask about NRR (Net revenue retention)."
  expect tab.count(css(".choosable, .note-label, .tick")) == 0
  expect other.texts(css(".set-aside"))
    == ["Your note is set aside. General now has this name, in the entry “NRR”."]

  use_glossary(tab, memo)
  tab.reload()
  expect tab.texts(css(".terms-used .known p")) == ["Your noteWhat we keep."]
  expect other.count(css(".set-aside")) == 0
}

test "a note that's set aside is used again once she moves it to another department" {
  source = "Memo: Ask about NRR.\nLead [Sales]: A buyer."
  tab = open_tab("/")
  use_glossary(tab, source)
  ask_about_gap(tab, "NRR")
  go_to(tab, "questions")
  answer(tab, "NRR", "What we keep.")
  use_glossary(tab, "{source}\nNRR: Net revenue retention.")
  expect tab.count(css(".set-aside")) == 1

  tab.click("Reword note on NRR")
  tab.type("Department for NRR", "Sales")
  tab.click("Save note on NRR")
  expect tab.count(css(".set-aside")) == 0

  decode(tab, "Sales", "NRR fell.")
  expect unfolded(tab) == "NRR (What we keep) fell."
  tab.visit("/?trail=general.memo")
  expect unfolded(tab) == "Ask about NRR (Net revenue retention)."
}

test "a glossary that's removed leaves only the terms that she marked" {
  tab = open_tab("/")
  use_glossary(tab, "Cover: A meal.\nPass: A shelf.")
  tab.click("I know this: Cover")
  use_glossary(tab, "")
  left = tab.stored(:local, "glossary.ledger") else ""
  expect left.contains("cover") and not left.contains("pass") and not left.contains("meal")
}

test "a question outlasts the removal of her glossary, and returns with the next" {
  set_time_limit(120s)
  tab = open_tab("/")
  use_glossary(tab, "Lead: A buyer.")
  tab.click("Ask about this: Lead")
  go_to(tab, "paste")
  tab.click("Remove my glossary")
  tab.click("Remove")
  go_to(tab, "questions")
  expect tab.count(css(".question-card")) == 0

  use_glossary(tab, "Quota: A target.")
  tab.click("Copy questions")
  expect tab.copied() == `What does "Lead" mean? The glossary said: "A buyer."`
}
