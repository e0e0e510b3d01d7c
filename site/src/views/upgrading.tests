// What an earlier version of the page saved still opens, and keeps its meanings.
import test_tabs { css, open_tab }
import ../state/library
import ./helpers { answer, memo_with, product, project, unfolded, use_glossary }

with test_tabs

test "a choice that was saved without its word holds until she changes it" {
  tab = open_tab("/")
  options = `["product.product-manager","operations.project-manager"]`
  ambiguity = `{"passage":"sales.pipeline-review","options":` + options + "}"
  choice = `{"meaning":"operations.project-manager"}`
  use_glossary(tab, library.sample)
  tab.store(:local, "glossary.reader", `{"choices":[[` + "{ambiguity},{choice}]]}")
  expect tab.is_visible("Follow Project manager")

  tab.click("Change PM")
  tab.click(css(".option strong", text: "Product manager"))
  tab.reload()
  expect tab.is_visible("Follow Product manager")
}

test "a mark and a choice that an earlier version saved stay with their definition" {
  tab = open_tab("/")
  ambiguity = `{"passage":"general.memo","word":"pm","options":["general.pm","general.pm.2"]}`
  choices = `[[` + ambiguity + `,{"meaning":"general.pm.2"}]]`
  field = each(`"answers"`, `"choices"`)
  tab.store(:local, "glossary.reader", `{"known":["general.pm.2"],` + "{field}:{choices}}")
  for lines in ["{product}\n{project}", "{project}\n{product}", "{project}\nPM: Premier."] {
    use_glossary(tab, memo_with([lines]))
    expect tab.texts(css(".terms-used .known p")) == ["Project manager."]
  }
}

test "so does a mark in a glossary that's now read differently" {
  notes = "Al: a\nNote: Roughly.\n\nNote: A loan."
  leads = "## Sales\n### Roles\nLead: A boss.\nNote: Rare.\n## Sales\nLead: A buyer."
  (source, id, known) = each(
    (notes, "general.note", ""),
    (notes, "general.note.2", "A loan."),
    (leads, "sales.lead", "A buyer."),
    ("Sales\nOur words.\nLead: A buyer.\n[General]\nLead: A boss.", "general.lead.2", "A boss."),
    ("SG&A (Sales, General and Administrative): Overhead.", "sales.sg&a", "Overhead."),
    (leads, "roles.lead", "A boss. Note: Rare."),
    ("ID,Acronym,Definition\n1,AE,A seller.\n2,PR,A change.", "general.2", "A change."),
    (
      "Term,Meaning\nLead,A boss.\nSales\nTerm,Meaning\nLead,A buyer.",
      "general.lead.2",
      "A buyer.",
    ),
  )
  tab = open_tab("/")
  tab.store(:local, "glossary.reader", `{"known":["` + id + `"]}`)
  use_glossary(tab, source)
  tab.reload()
  tab.click("Known")
  expect tab.count(css(".index-term")) == if known.is_empty() { 0 } else { 1 }
  if known.is_empty() { return }

  tab.click(css(".index-term"))
  expect tab.texts(css(".passage")) == [Text(known)]
}

test "an earlier version's mark on an entry that has gone comes back only to a lone definition" {
  (id, lines, count) = each(
    ("general.pm", Text(product), 1),
    ("general.pm", "{product}\n{project}", 0),
    ("general.pm.2", "{product}\n{project}", 0),
  )
  tab = open_tab("/")
  tab.store(:local, "glossary.reader", `{"known":["` + id + `"]}`)
  use_glossary(tab, memo_with([]))
  use_glossary(tab, memo_with([lines]))
  expect tab.count(css(".tick")) == count
}

test "a mark and a note follow an entry that's now read in another department, but not an edit" {
  (tab, other) = (open_tab("/"), open_tab("/?screen=questions"))
  use_glossary(tab, "[Legal]\nLead: A buyer.\nLead: A lawyer.")
  tab.click("I know this: Lead")
  tab.click("Ask about this: Lead")
  answer(other, "Lead", "Might sign.")

  is_edit = each(true, false)
  ledger = tab.stored(:local, "glossary.ledger") else panic("it has been saved")
  if not is_edit {
    tab.store(:local, "glossary.ledger", "{ledger.cut_text(`,"edition"`).0}}")
  }

  use_glossary(tab, "[Sales]\nLead: A buyer.\n[Legal]\nLead: A lawyer.")
  tab.reload()
  expect tab.texts(css(".company-words")).is_empty() == is_edit
  expect tab.is_checked("I know this: Lead") == not is_edit
  expect tab.count(css(".tick")) + other.count(css(".set-aside")) == 1
}

// An earlier version didn't offer Sales' Close or Close out for these words.
const closings = """
  Memo: Closing, or closing out?
  Close [Sales]: A signature.
  Close out [Sales]: To sell off.
  Closing [Finance]: The books.
  Closing out [Finance]: The last step.
  Out [Legal]: A way to leave.
  """

fn saved_choice(word: Str, id: Str, choice: Str) -> Text {
  `[{"passage":"general.memo","word":"` + word + `","options":["` + id + `"]},` + choice + "]"
}

test "an earlier version's choices outlast the meanings that this one adds, but not an edit's" {
  choices = [
    saved_choice("closing", "finance.closing", `{"meaning":"finance.closing"}`),
    saved_choice("closing out", "finance.closing-out", `"ordinary_word"`),
    saved_choice("out", "legal.out", `"ordinary_word"`),
  ]
  tab = open_tab("/")
  field = each(`"answers"`, `"choices"`)
  tab.store(:local, "glossary.reader", "\{{field}:[{choices.join(",")}]}")
  use_glossary(tab, closings)
  tab.reload()
  expect tab.texts(css(".outlook")) == ["1 term to unfold."]
  expect unfolded(tab) == "Closing (The books), or closing out?"

  // The second "closing" is the one within the name that she has called ordinary.
  use_glossary(tab, "{closings}\nClosing [Legal]: A last speech.")
  tab.reload()
  expect tab.texts(css(".outlook")) == ["2 words need your choice."]
}

test "an earlier version's choice covers no other word, and yields to her department's meaning" {
  choice = saved_choice("closing", "finance.closing", `{"meaning":"finance.closing"}`)
  tab = open_tab("/")
  tab.store(:local, "glossary.reader", `{"answers":[` + choice + "]}")
  use_glossary(tab, "Memo: Closing closings.\nClose: A signature.\nClosing [Finance]: The books.")
  expect tab.texts(css(".outlook")) == ["1 term to unfold. 1 word needs your choice."]
  expect unfolded(tab) == "Closing (A signature) closings."
}

test "her choices and questions are read and saved under the names that they've always had" {
  about_pm = `{"passage":"general.memo","word":"pm","options":["general.pm","general.pm.2"]}`
  choices = `"answers":[[` + about_pm + `,{"meaning":"general.pm.2"}]]`
  questions = `"inquiries":[[{"word":"nrr"},{"term":"NRR","is_typed":true}]]`
  tab = open_tab("/")
  tab.store(:local, "glossary.reader", `{"edition":1,` + choices + "}")
  tab.store(:local, "glossary.notebook", "\{{questions}}")
  use_glossary(tab, memo_with([product, project]))
  expect unfolded(tab) == "Ask the PM (Project manager)."
  tab.click("I know this: Memo")
  tab.click("Ask about this: Memo")
  tab.click("See your question: Memo")
  expect tab.texts(css(".questions h2")) == ["NRR", "Memo"]

  expect (tab.stored(:local, "glossary.reader") else "").contains(choices + `,"choices":[]`)
  expect (tab.stored(:local, "glossary.notebook") else "").contains(questions.trim_suffix("]"))
}
