import json
import test_tabs { BrowserTab, css }

pub fn use_glossary(tab: BrowserTab, source: Str) {
  tab.store(:local, "glossary.source", json.encode(Text(source)))
}

pub fn decode(tab: BrowserTab, sender: Str, message: Str) {
  tab.click("Decode")
  tab.type("Sent from", sender)
  tab.type("Message", message)
}

pub fn ask_about_gap(tab: BrowserTab, written: Str) {
  tab.click("{written}: not in the glossary")
  tab.click("Ask about it")
}

pub fn type_in(tab: BrowserTab, word: Str) {
  tab.type("A word or phrase", word)
  tab.click("Add question")
}

// The link's name has the count of her open questions.
pub fn go_to(tab: BrowserTab, screen: Str) { tab.click(css("nav a[href*='screen={screen}']")) }

pub fn answer(tab: BrowserTab, term: Str, text: Str) {
  tab.type("Your note on {term}", text)
  tab.click("Save note on {term}")
}

// What she copies after "Unfold all".
pub fn unfolded(tab: BrowserTab) -> Text? {
  tab.click("Unfold all")
  tab.click("Copy")
  tab.copied()
}

// Two definitions of one term, and a glossary whose first entry uses it.
pub const product = "PM: Product manager."
pub const project = "PM: Project manager."

pub fn memo_with(lines: [Str]) -> Text { "Memo: Ask the PM.\n{lines.join("\n")}" }
