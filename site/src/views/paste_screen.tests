// The code field needs a layout, so these tests run in Chromium, which is slow to start.
import test_tabs { css, open_tab }
import ./helpers { unfolded }

with test_tabs

const kitchen = "[Kitchen]\nPass: Where the HC checks <b>covers</b>.\nHead chef (HC): The boss.\n\nAsk if unsure.\n\n[General]\nCover: One meal."

test "a pasted glossary is previewed, linked and kept" {
  set_time_limit(120s)
  tab = open_tab("/")
  tab.click("Paste your own")
  tab.type("Glossary text", kitchen)
  expect tab.is_visible("3 entries found")
  expect tab.texts(css("tbody tr:nth-child(2) td")) == ["Head chef", "HC", "Kitchen", "The boss."]
  expect tab.texts(css(".skipped li")) == ["Line 5: Ask if unsure."]

  tab.click("Use this glossary")
  tab.reload()
  expect not tab.is_visible("Paste your own")
  expect tab.texts(css(".index-term")) == ["Cover", "Head chef", "Pass"]
  expect unfolded(tab) == "Where the HC (The boss) checks <b>covers (One meal)</b>."

  tab.click("Your glossary")
  expect tab.value("Glossary text") == kitchen
}

test "the example in README.md runs as shown" {
  set_time_limit(120s)
  tab = open_tab("/")
  tab.click("Your glossary")
  tab.type(
    "Glossary text",
    """
      [Sales]
      Pipeline: All the leads that might sign this quarter.
      Lead: Someone who might buy.

      [Engineering]
      Lead: The engineer who guides a team.

      [General]
      Quarter: Three months.
      """,
  )
  tab.click("Use this glossary")
  expect tab.texts(css("h1")) == ["Pipeline"]
  expect unfolded(tab)
    == "All the leads (Someone who might buy) that might sign this quarter (Three months)."
  expect tab.texts(css(".outlook")) == ["Only familiar words remain."]
  tab.click("Fold back")
  expect tab.texts(css(".passage")) == ["All the leads that might sign this quarter."]
}

test "a table of acronyms is previewed and linked" {
  set_time_limit(120s)
  tab = open_tab("/?screen=paste")
  rows = "MRR,A twelfth of ARR.,Finance\nARR,What subscribers pay in a year.,Finance"
  tab.type("Glossary text", "Acronym,Definition,Department\n{rows}")
  expect tab.is_visible("2 entries found")
  tab.click("Use this glossary")
  expect unfolded(tab) == "A twelfth of ARR (What subscribers pay in a year)."
}

test "a text without entries can't be used" {
  set_time_limit(120s)
  tab = open_tab("/?screen=paste")
  expect tab.is_disabled("Use this glossary")
  tab.type("Glossary text", "Dear all, welcome.")
  expect tab.is_disabled("Use this glossary")
}

test "every line of the sample is understood" {
  set_time_limit(120s)
  tab = open_tab("/?screen=paste")
  tab.click("Fill in the sample")
  expect tab.is_visible("55 entries found") and tab.count(css(".skipped")) == 0
}

test "a half-written draft outlasts another screen and a reload, until it's discarded" {
  set_time_limit(120s)
  tab = open_tab("/?screen=paste&trail=sales.quota")
  tab.type("Glossary text", "Cover: One")
  tab.click("Read")
  expect tab.texts(css("h1")) == ["Quota"]
  tab.reload()
  tab.click("Your glossary")
  expect tab.value("Glossary text") == "Cover: One"
  tab.click("Discard changes")
  tab.reload()
  expect tab.value("Glossary text") == ""
}

test "a mark stays with its term when the glossary is edited" {
  set_time_limit(120s)
  tab = open_tab("/")
  tab.click("I know this: Sync")
  tab.click("Your glossary")
  tab.type("Glossary text", kitchen)
  tab.click("Use this glossary")
  tab.click("I know this: Cover")
  tab.click("Your glossary")
  tab.type("Glossary text", "Apron: Cloth.\n{kitchen.replace("One meal", "A guest")}")
  tab.click("Use this glossary")
  expect tab.texts(css(".index-term:has(.tick)")) == ["Cover"]
  expect tab.texts(css(".tally")) == ["You know 1 of 4 terms"]
}

test "a file can be dropped, and one that isn't text changes nothing" {
  set_time_limit(120s)
  tab = open_tab("/?screen=paste")
  tab.add_file("terms.csv", "text/csv", "Term,Definition\nCover,One meal".bytes)
  tab.add_file("terms.xlsx", "application/zip", [0x50, 0xff, 0xfe])
  tab.drop_files(css(".source"), ["terms.csv"])
  tab.drop_files(css(".source"), ["terms.xlsx"])
  expect tab.has_text(css(".toasts"), "isn't a UTF-8 text file")
  expect tab.is_visible("1 entry found")
}

test "removing her glossary asks first, and brings the sample back in every tab" {
  set_time_limit(120s)
  (tab, other) = (open_tab("/?screen=paste"), open_tab("/"))
  tab.type("Glossary text", kitchen)
  tab.click("Use this glossary")
  other.click("Unfold all")
  tab.click("Your glossary")
  tab.click("Remove my glossary")
  tab.click("Cancel")
  expect other.texts(css("h1")) == ["Pass"]
  tab.click("Remove my glossary")
  tab.click("Remove")
  expect other.texts(css("h1")) == ["Pipeline review"]
}

test "a glossary that can't be saved can still be read, and she's told" {
  set_time_limit(120s)
  tab = open_tab("/?screen=paste")
  tab.type("Glossary text", kitchen)
  tab.set_storage_full(true)
  tab.click("Use this glossary")
  expect tab.texts(css("h1")) == ["Pass"]
  expect tab.is_visible("Your changes couldn't be saved on this device.")
}

test "a draft outlasts its tab" {
  set_time_limit(120s)
  tab = open_tab("/?screen=paste")
  tab.type("Glossary text", kitchen)
  tab.close()
  expect open_tab("/?screen=paste").value("Glossary text") == kitchen
}

test "a tab that was left open doesn't undo what she saved in another" {
  set_time_limit(120s)
  (idle, tab) = (open_tab("/?screen=paste"), open_tab("/?screen=paste"))
  tab.type("Glossary text", kitchen)
  tab.click("Use this glossary")
  expect idle.value("Glossary text") == kitchen
}

test "a file doesn't replace a draft until she agrees" {
  set_time_limit(120s)
  tab = open_tab("/?screen=paste")
  tab.type("Glossary text", kitchen)
  tab.add_file("terms.txt", "text/plain", "Al: a".bytes)
  tab.drop_files(css(".source"), ["terms.txt"])
  expect tab.value("Glossary text") == kitchen
  tab.click("Replace")
  expect tab.value("Glossary text") == "Al: a"
}

type Interruption = nothing | use | reload | reopen | read | decline_file

test "whatever comes between her lines, in either of two tabs, none is lost" {
  set_time_limit(300s)
  var tabs = [open_tab("/?screen=paste"), open_tab("/?screen=paste")], written = ""
  for i, interruption in Interruption.all + Interruption.all.reversed() {
    edit tab = tabs[i % 2]
    line = "Term {i}: A word.\n"
    tab.type("Glossary text", tab.value("Glossary text") + line)
    written.add(line)
    match interruption {
      :nothing => {}
      :use | :read => {
        tab.click(if interruption == :use { "Use this glossary" } else { "Read" })
        tab.click("Your glossary")
      }
      :reload => tab.reload()
      :reopen => {
        tab.close()
        tab = open_tab("/?screen=paste")
      }
      :decline_file => {
        tab.add_file("terms.txt", "text/plain", "Al: a".bytes)
        tab.drop_files(css(".source"), ["terms.txt"])
        tab.click("Cancel")
      }
    }

    expect tabs.map(it => it.value("Glossary text")) == [written, written]
  }
}

test "the preview wraps a long definition, and cuts none of it off" {
  set_time_limit(120s)
  tab = open_tab("/?screen=paste")
  tab.resize(each(1280, 360), 740)
  tab.type("Glossary text", "Al: Short.\nBo: {"Long words. ".repeat(30)}{"x".repeat(200)}")
  (short, long) = (css("tbody tr:first-child td:last-child"), css("tr:nth-child(2) td:last-child"))
  expect not tab.overflows_horizontally(long) and not tab.overflows_horizontally(css("html"))
  expect tab.bounding_box(long).height > 2.0 * tab.bounding_box(short).height
}
