import ../helpers { summary }

test "the vote decides whether a line is an entry, and so whether the lines under it continue it" {
  page = "Quota\nA target: ten deals.\nDemo\nA showing."
  expect summary(page) == ["Quota|A target||ten deals. Demo A showing."]
  expect summary("{page}\nLead\nA buyer.")
    == ["General|Quota||A target: ten deals.", "General|Demo||A showing.", "General|Lead||A buyer."]
}
