import ./helpers { glossary_of }

fn sentence_with_gap(text: Str) -> Text {
  glossary = glossary_of("Café: x")
  passage = glossary.link("message", :general, text)
  position = passage.parts.find_where(part => part.gap is not none) else panic("it has a gap")
  context_of(passage, position, glossary).text
}

test "a sentence ends at a line break, or at a stop before a space" {
  before: Str = each("", "Café. ", "Oh?  ", "No!\u{a0}", "Hi,\n", "Hi\r\n\r\n  ")
  (sentence, after) = each(
    ("NRR", ""),
    ("Is NRR up?!", " Yes. NRR is."),
    ("The café's NRR is 1.5 (see a.b).", "\tMore."),
    ("Our NRR", " \r\nfell."),
    ("He said \"NRR.\" and left.", " Then"),
  )
  expect sentence_with_gap("{before}{sentence}{after}") == sentence
}

test "a question takes one line, even if its definition has more" {
  question = Question { term: "Al", context: Context { department: "General", text: "a\nb" } }
  expect line_for(:entry("gone"), question, glossary_of("Bo: x"))
    == `What does "Al" mean? The glossary said: "a b"`
}
