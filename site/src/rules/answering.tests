import ./helpers { glossary_of }
import ./notebook { Notebook, topic_of }

fn noted(word: Str, department: Str) -> Notebook {
  var notebook = Notebook()
  notebook.type_in(word)
  notebook.answer(topic_of(word), "Hers.", Text(department))
  notebook
}

test "the same names refuse a note and set one aside, and only in its own department" {
  (word, name, is_taken) = each(
    ("NRR", "NRR", true),
    ("NRR", "Nrr", true),
    ("NRR", "NRRs", true),
    ("NRR", "Retention (NRR)", true),
    ("NRR", "Net revenue retention", true),
    ("leads", "Lead", true),
    ("opex", "OpEx", true),
    ("burn-rate", "Burn rate", true),
    ("NRR", "NRR review", false),
    ("POS", "POs", false),
    ("cap", "Customer action plan", false),
    ("churned", "Churn", false),
    ("onboard", "Onboarding", false),
  )
  owner: Str = each("Sales", "Legal", "General")
  (source, clashes) = ("[{owner}]\n{name}: x", is_taken and owner == "Sales")
  before = glossary_of(source)
  expect (refusal(Question { term: word }, "Hers.", :named("Sales"), before) is not none) == clashes

  notebook = noted(word, "Sales")
  (after, question) = (glossary_of(source, notebook: notebook), notebook.questions[topic_of(word)])
  expect after.articles.size == if clashes { 1 } else { 2 }
  expect (why_set_aside(topic_of(word), question, after) is not none) == clashes
  expect refusal(question, "Reworded.", :named("Sales"), after) is none
}

test "a note keeps its department, even if that goes or is spelled anew" {
  notebook = noted("NRR", "Sales")
  expect glossary_of("Al: a", notebook: notebook).departments() == [:general, :named("Sales")]
  expect glossary_of("[SALES]\nAl: a", notebook: notebook).departments()
    == [:general, :named("SALES")]
  expect glossary_of("[SALES]\nNRR: a", notebook: notebook).articles.size == 1
}

test "her own note takes a name too" {
  glossary = glossary_of("Al: a", notebook: noted("policy", "General"))
  expect refusal(Question { term: "policies" }, "Rules.", :general, glossary)
    == "General already has this name, in your note “policy”."
}
