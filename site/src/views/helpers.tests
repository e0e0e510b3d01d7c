import json
import test_tabs { BrowserTab }

pub fn use_glossary(tab: BrowserTab, source: Str) {
  tab.store(:local, "glossary.source", json.encode(Text(source)))
}

pub fn decode(tab: BrowserTab, sender: Str, message: Str) {
  tab.click("Decode")
  tab.type("Sent from", sender)
  tab.type("Message", message)
}

pub fn ask_about_gap(tab: BrowserTab, written: Str) {
  tab.click("{written}: not in the glossary")
  tab.click("Ask about it")
}
