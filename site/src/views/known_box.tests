import test_tabs { css, open_tab }
import ../state/library
import ./helpers { answer, unfolded, use_glossary }

with test_tabs

test "marking an unfolded term as known folds it, and it then leads to its entry" {
  tab = open_tab("/?trail=sales.pipeline")
  tab.click("Unfold all")
  tab.click("I know this: Opportunity")
  expect tab.texts(css(".passage [aria-expanded=true]")) == ["close", "quarter"]
  expect tab.texts(css(".outlook")) == ["Only familiar words remain."]

  tab.click("opportunities")
  expect tab.texts(css("h1")) == ["Opportunity"] and tab.is_checked("I know this: Opportunity")
}

test "a term that unfolding reveals gets one card, and can be marked there" {
  tab = open_tab("/?trail=sales.pipeline")
  expect tab.texts(css(".terms-used a")) == ["Opportunity", "Close", "Quarter"]
  tab.click("Unfold all")
  expect tab.texts(css(".terms-used a")) == ["Opportunity", "Close", "Quarter", "Lead"]

  tab.visit("/")
  tab.click("Unfold all")
  expect tab.texts(css(".passage .repeat")) == ["lead"]
  tab.click("I know this: Lead")
  expect tab.texts(css(".passage .known")) == ["leads", "lead"]
}

test "to know one department's meaning isn't to know another's" {
  tab = open_tab("/?trail=engineering.lead")
  tab.click("I know this: Lead")
  tab.visit("/?trail=sales.opportunity")
  expect tab.texts(css(".outlook")) == ["1 term to unfold."]
  tab.visit("/?trail=engineering.pull-request")
  expect tab.texts(css(".passage .known")) == ["lead"] and tab.is_disabled("Unfold all")
}

test "marks made in two tabs are all counted, outlast a reload, and can be taken back" {
  (first, second) = (open_tab("/"), open_tab("/"))
  first.click("I know this: Blocker")
  second.click("I know this: Account executive")
  first.reload()
  expect first.texts(css(".tally")) == ["You know 2 of 55 terms"]
  expect first.texts(css(".index-term:has(.tick)")) == ["Account executive", "Blocker"]
  first.click("I know this: Account executive")
  expect second.texts(css(".tally")) == ["You know 1 of 55 terms"]
}

test "to know the sample's meaning isn't to know her company's" {
  tab = open_tab("/")
  tab.click("I know this: Sync")
  use_glossary(tab, "Outage: A failed sync.\nSync: Copying data.")
  expect tab.texts(css(".outlook")) == ["1 term to unfold."]
}

test "whatever she marks in the sample or in her glossary stays there" {
  sources: [Str] = ["", library.sample]
  marked = each(0, 1)
  tab = open_tab("/?trail=marketing.campaign")
  use_glossary(tab, sources[marked])
  untouched = tab.texts(css(".outlook"))
  presses: List<Text> = each(
    ["I know this: Funnel"],
    ["launch: choose its meaning", "It's an ordinary word here"],
    ["launch: choose its meaning", "Always take a word's only meaning"],
  )
  for label in presses { tab.click(label) }
  changed = tab.texts(css(".outlook"))

  use_glossary(tab, sources[1 - marked])
  expect tab.texts(css(".outlook")) == untouched
  use_glossary(tab, sources[marked])
  expect tab.texts(css(".outlook")) == changed and changed != untouched
}

const product = "PM: Product manager."
const project = "PM: Project manager."

fn memo_with(lines: [Str]) -> Text { "Memo: Ask the PM.\n{lines.join("\n")}" }

test "a mark and a choice stay with their definition when its twin moves, or it goes" {
  tab = open_tab("/")
  use_glossary(tab, memo_with([product, project]))
  tab.click("Choose a meaning for PM")
  tab.click(css(".option small", text: "Product manager."))
  tab.click("I know this: PM")

  if each(true, false) {
    use_glossary(tab, memo_with([project, product]))
    tab.reload()
    expect tab.texts(css(".terms-used .known p")) == ["Product manager."]
    expect tab.texts(css(".tally")) == ["You know 1 of 3 terms"]
  }

  use_glossary(tab, memo_with([project]))
  expect tab.texts(css(".tally")) == ["You know 0 of 2 terms"]
  expect unfolded(tab) == "Ask the PM (Project manager)."
}

type Job = one | two | three | four
type Jobs = List<Job> where it.size <= 3

// Sales defines PM as each of these jobs. `hers` is the one that she has marked and chosen.
test "through any edits, she knows and has chosen just the meaning that she marked" (
  marked: Job,
  others: Jobs,
  edits: [Jobs; 3],
) {
  set_time_limit(120s)
  tab = open_tab("/")
  var before = Set.of(others + [marked]).keys(), hers = marked
  var seen = Set.of(before)
  use_glossary(tab, defining(before))
  tab.click("Choose a meaning for PM")
  tab.click(css(".option small", text: marked.name))
  tab.click("I know this: PM")

  for drawn in edits {
    after = Set.of(drawn).keys()
    if before is [only] and after is [reworded] and not seen.has(reworded) {
      if hers == only { hers = reworded }
      _ = seen.swap_remove(only)
    }

    use_glossary(tab, defining(after))
    expected = after.filter(job => job == hers).map(job => Text(job.name))
    expect tab.count(css(".index-term .tick")) == expected.size
    expect tab.texts(css(".terms-used .known p")) == expected
    expect tab.texts(css(".terms-used li:not(.undecided) p")) == expected

    for job in after { _ = seen.add(job) }
    if not after.is_empty() { before = after }
  }
}

fn defining(jobs: [Job]) -> Text {
  "Memo: Ask the PM.{jobs.map(job => "\nPM [Sales]: {job.name}").join("")}"
}

test "a choice that's made inside one of two definitions stays in that one" {
  (first, second) = ("Memo: Ask the PM.", "Memo: Tell the PM.")
  tab = open_tab("/")
  use_glossary(tab, "{first}\n{second}\n{product}\n{project}")
  tab.click("Choose a meaning for PM")
  tab.click(css(".option small", text: "Project manager."))

  use_glossary(tab, "{second}\n{first}\n{product}\n{project}")
  expect tab.texts(css(".outlook")) == ["1 word needs your choice."]
  tab.click("Memo (General)")
  expect tab.texts(css(".terms-used p")) == ["Project manager."]
}

test "a glossary that's removed leaves only the terms that she marked" {
  tab = open_tab("/")
  use_glossary(tab, "Cover: A meal.\nPass: A shelf.")
  tab.click("I know this: Cover")
  use_glossary(tab, "")
  left = tab.stored(:local, "glossary.ledger") else ""
  expect left.contains("cover") and not left.contains("pass") and not left.contains("meal")
}

test "a mark and a choice that an earlier version saved stay with their definition" {
  tab = open_tab("/")
  question = `{"passage":"general.memo","word":"pm","options":["general.pm","general.pm.2"]}`
  answer = `[[` + question + `,{"meaning":"general.pm.2"}]]`
  field = each(`"answers"`, `"choices"`)
  tab.store(:local, "glossary.reader", `{"known":["general.pm.2"],` + "{field}:{answer}}")
  for lines in ["{product}\n{project}", "{project}\n{product}", "{project}\nPM: Premier."] {
    use_glossary(tab, memo_with([lines]))
    expect tab.texts(css(".terms-used .known p")) == ["Project manager."]
  }
}

test "so does a mark in a glossary that's now read differently" {
  notes = "Al: a\nNote: Roughly.\n\nNote: A loan."
  leads = "## Sales\n### Roles\nLead: A boss.\nNote: Rare.\n## Sales\nLead: A buyer."
  (source, id, known) = each(
    (notes, "general.note", ""),
    (notes, "general.note.2", "A loan."),
    (leads, "sales.lead", "A buyer."),
    ("Sales\nOur words.\nLead: A buyer.\n[General]\nLead: A boss.", "general.lead.2", "A boss."),
    ("SG&A (Sales, General and Administrative): Overhead.", "sales.sg&a", "Overhead."),
    (leads, "roles.lead", "A boss. Note: Rare."),
    ("ID,Acronym,Definition\n1,AE,A seller.\n2,PR,A change.", "general.2", "A change."),
    (
      "Term,Meaning\nLead,A boss.\nSales\nTerm,Meaning\nLead,A buyer.",
      "general.lead.2",
      "A buyer.",
    ),
  )
  tab = open_tab("/")
  tab.store(:local, "glossary.reader", `{"known":["` + id + `"]}`)
  use_glossary(tab, source)
  tab.reload()
  tab.click("Known")
  expect tab.count(css(".index-term")) == if known.is_empty() { 0 } else { 1 }
  if known.is_empty() { return }

  tab.click(css(".index-term"))
  expect tab.texts(css(".passage")) == [Text(known)]
}

test "an earlier version's mark on an entry that has gone comes back only to a lone definition" {
  (id, lines, count) = each(
    ("general.pm", Text(product), 1),
    ("general.pm", "{product}\n{project}", 0),
    ("general.pm.2", "{product}\n{project}", 0),
  )
  tab = open_tab("/")
  tab.store(:local, "glossary.reader", `{"known":["` + id + `"]}`)
  use_glossary(tab, memo_with([]))
  use_glossary(tab, memo_with([lines]))
  expect tab.count(css(".tick")) == count
}

test "a mark and a note follow an entry that's now read in another department, but not an edit" {
  (tab, notes) = (open_tab("/"), open_tab("/?screen=questions"))
  use_glossary(tab, "[Legal]\nLead: A buyer.\nLead: A lawyer.")
  tab.click("I know this: Lead")
  tab.click("Ask about this: Lead")
  answer(notes, "Lead", "Might sign.")

  is_edit = each(true, false)
  ledger = tab.stored(:local, "glossary.ledger") else panic("it has been saved")
  if not is_edit {
    tab.store(:local, "glossary.ledger", "{ledger.cut_text(`,"edition"`).0}}")
  }

  use_glossary(tab, "[Sales]\nLead: A buyer.\n[Legal]\nLead: A lawyer.")
  tab.reload()
  expect tab.texts(css(".company-words")).is_empty() == is_edit
  expect tab.is_checked("I know this: Lead") == not is_edit
  expect tab.count(css(".tick")) + notes.count(css(".set-aside")) == 1
}
