import test_tabs { css, open_tab }
import ./helpers { answer, decode, go_to, type_in, unfolded, use_glossary }

with test_tabs

test "the sender's department decides what a message means" {
  tab = open_tab("/?screen=decode")
  tab.type("Message", "Ask the lead.")
  tab.click("Unfold all")
  expect tab.has_text(css(".passage"), "Someone who might buy")
  tab.type("Sent from", "Engineering")
  tab.click("Unfold all")
  expect tab.has_text(css(".passage"), "The engineer who guides")
  tab.type("Sent from", "I don't know")
  expect tab.texts(css(".outlook")) == ["1 word needs your choice."]
}

test "a choice isn't carried over to the next message" {
  tab = open_tab("/?screen=decode")
  tab.type("Message", "Ask the PM.")
  tab.click("Choose a meaning for PM")
  tab.click(css(".option strong", text: "Product manager"))
  expect tab.texts(css(".outlook")) == ["1 term to unfold."]
  tab.type("Message", "The PM is away.")
  expect tab.texts(css(".outlook")) == ["1 word needs your choice."]
}

test "an untidy message folds back to exactly what was pasted" {
  untidy = "  Hi 👋,\n\n\ttwo  SOWs, a BURN-rate & the Quota’s <b>.  "
  tab = open_tab("/?screen=decode")
  tab.type("Message", untidy)
  tab.click("Unfold all")
  expect tab.texts(css(".passage .unfolded")) == ["SOWs", "Quota", "ARR"]
  tab.click("Fold back")
  tab.click("Copy")
  expect tab.copied() == untidy
}

test "following a term starts a new trail, and the message is there on her return" {
  tab = open_tab("/?screen=decode")
  tab.type("Message", "")
  expect tab.is_visible("Once there's a message, you can unfold it here.")
  tab.type("Message", "Quota!")
  tab.click("Follow Quota")
  expect tab.texts(css("h1")) == ["Quota"] and tab.count(css(".trail")) == 0
  tab.back()
  expect tab.value("Message") == "Quota!"
}

test "with her own glossary, no sender is taken for granted" {
  tab = open_tab("/?screen=decode")
  use_glossary(tab, "Lead [Sales]: A buyer.")
  tab.type("Message", "Ask the lead.")
  expect tab.texts(css(".outlook")) == ["1 word needs your choice."]
}

test "a circle is reported when its terms are unfolded side by side, until she knows one" {
  tab = open_tab("/?screen=decode")
  tab.type("Message", "We need alignment and buy-in.")
  tab.click("Unfold all")
  expect tab.texts(css(".outlook")) == ["1 term leads back in a circle."]
  expect tab.texts(css(".passage .circle")) == ["alignment"]
  expect tab.texts(css(".map .circle")) == ["alignment"]
  tab.click("Copy")
  expect tab.copied()
    == "We need alignment (Having buy-in from everyone) "
      + "and buy-in (What people give once there is alignment)."

  tab.click("I know this: Buy-in")
  expect tab.texts(css(".outlook")) == ["Only familiar words remain."]
  expect tab.count(css(".circle")) == 0
}

test "a circle of three is reported, but a mere repeat isn't" {
  tab = open_tab("/?screen=decode")
  decode(tab, "Sales", "Our OKRs move the needle toward the north star.")
  tab.click("Unfold all")
  expect tab.texts(css(".outlook")) == ["1 term leads back in a circle."]
  expect tab.texts(css(".passage .circle")) == ["OKRs"]

  tab.type("Message", "The lead is an opportunity.")
  tab.click("Unfold all")
  expect tab.texts(css(".outlook")) == ["Only familiar words remain."]
  expect tab.texts(css(".passage .repeat")) == ["lead"] and tab.count(css(".circle")) == 0
}

test "a repeat that closes a circle can still be unfolded by hand, and folded back" {
  tab = open_tab("/?screen=decode")
  tab.type("Message", "We need alignment and buy-in.")
  tab.click("Unfold all")
  tab.click(css(each(".passage .circle", ".map .circle")))
  expect tab.texts(css(".passage .unfolded")) == ["alignment", "buy-in", "alignment"]
  expect tab.texts(css(".passage .circle")) == ["buy-in"]
  tab.click("Fold back")
  expect tab.texts(css(".passage")) == ["We need alignment and buy-in."]
}

test "the copy is also the original once she has folded each term, or come to know it" {
  tab = open_tab("/?screen=decode")
  tab.type("Message", " Quotas (all of them).")
  tab.click("Unfold all")
  way: Str = each("Quotas", "Quotas on the map", "I know this: Quota")
  tab.click(way)
  tab.click("Copy")
  expect tab.copied() == " Quotas (all of them)." and tab.is_disabled("Fold back")
}

test "each term at which a circle closes is counted" {
  tab = open_tab("/?screen=decode")
  use_glossary(tab, "Al: bo\nBo: al\nCy: di\nDi: cy")
  tab.type("Message", "Al, Cy and Di")
  tab.click("Unfold all")
  expect tab.texts(css(".outlook")) == ["2 terms lead back in a circle."]
  expect tab.texts(css(".passage .circle")) == ["al", "cy"]
}

test "a new message starts folded, and leaves her choices in the entries alone" {
  tab = open_tab("/")
  tab.click("Choose a meaning for PM")
  tab.click(css(".option strong", text: "Project manager"))
  tab.click("Decode")
  tab.type("Message", "Ask the PM to sync.")
  tab.click("Choose a meaning for PM")
  tab.click(css(".option strong", text: "Product manager"))
  tab.click("Unfold all")

  tab.type("Message", "Ask the PM to sync now.")
  expect tab.texts(css(".passage")) == ["Ask the PM to sync now."]
  tab.click("Read")
  expect tab.is_visible("Follow Project manager")
}

test "the folded text is drawn whole, whatever each word is to her" {
  tab = open_tab("/?screen=decode")
  tab.type("Message", "SYNCS quotas PMs launches.")
  tab.click("I know this: Quota")
  tab.click("Choose a meaning for launches")
  tab.click("It's an ordinary word here")
  expect tab.texts(css(".passage")) == ["SYNCS quotas PMs launches."]
}

test "a term that closes two circles is counted once" {
  tab = open_tab("/?screen=decode")
  use_glossary(tab, "Al: bo, cy\nBo: al\nCy: al")
  tab.type("Message", "Al")
  tab.click("Unfold all")
  expect tab.texts(css(".passage .circle")) == ["al", "al"]
  expect tab.texts(css(".outlook")) == ["1 term leads back in a circle."]
}

test "a new message also forgets what she chose in it under the other glossary" {
  tab = open_tab("/?screen=decode")
  tab.type("Message", "Ask the PM.")
  tab.click("Choose a meaning for PM")
  tab.click(css(".option strong", text: "Product manager"))
  use_glossary(tab, "Al: a")
  tab.type("Message", "The PM is away.")
  use_glossary(tab, "")
  expect tab.texts(css(".outlook")) == ["1 word needs your choice."]
}

test "an abbreviation in small letters waits for her choice, unless it's short or a guess" {
  tab = open_tab("/?screen=decode")
  decode(tab, "Finance", "cut opex and check the sla")
  expect tab.texts(css(".outlook")) == ["2 words need your choice."]
  for word in ["opex", "sla"] {
    tab.click("Choose a meaning for {word}")
    tab.click(css(".option strong"))
  }

  expect unfolded(tab)
    == "cut opex (What it costs to keep the company running) "
      + "and check the sla (Our promise of how seldom things will break)"

  tab.type("Message", "we sow what the ae says")
  expect tab.count(css(".passage .term")) == 0
}

test "a name that she calls ordinary shows the terms inside it, until she changes her mind" {
  tab = open_tab("/?screen=decode")
  decode(tab, "Engineering", "Does the pipeline review each change?")
  tab.click("pipeline review: choose its meaning")
  tab.click("It's an ordinary word here")
  expect tab.texts(css(".outlook")) == ["1 term to unfold."]
  tab.click("One layer")
  tab.click("Copy")
  expect tab.copied()
    == "Does the pipeline (The automatic steps that test each PR and then deploy it) "
      + "review each change?"

  tab.click("Fold back")
  tab.click("Copy")
  expect tab.copied() == "Does the pipeline review each change?"

  tab.click("pipeline review: choose its meaning")
  tab.click(css(".option strong", text: "Pipeline review"))
  expect tab.texts(css(".terms-used a")) == ["Pipeline review"]
}

test "a time of day isn't a manager" {
  tab = open_tab("/?screen=decode")
  decode(tab, "Product", "At 3 PM or 4:30 PM, ask the PM.")
  tab.click("One layer")
  tab.click("Copy")
  expect tab.copied()
    == "At 3 PM or 4:30 PM, ask the PM (The person who decides what goes on the roadmap)."
}

test "verb forms are counted, unfolded and copied as they were written" {
  message = "Three accounts churned, so we synced and closed the rest."
  tab = open_tab("/")
  decode(tab, "Sales", message)
  expect tab.texts(css(".outlook")) == ["3 terms to unfold."]

  tab.visit("/?trail=general.alignment")
  tab.click("I know this: Alignment")
  decode(tab, "Sales", message)
  expect unfolded(tab)
    == "Three accounts churned (Stop being a customer), "
      + "so we synced (A short meeting to reach alignment) and closed (Get a signature) the rest."
  expect tab.texts(css(".outlook")) == ["Only familiar words remain."]
  tab.click("Fold back")
  tab.click("Copy")
  expect tab.copied() == message
}

test "two verb forms are one term, to unfold and to know" {
  tab = open_tab("/")
  decode(tab, "Engineering", "Deployed it, and deploying more.")
  expect tab.texts(css(".outlook")) == ["1 term to unfold."]
  tab.click("One layer")
  tab.click("Copy")
  expect tab.copied() == "Deployed (Put new code into production) it, and deploying more."
  tab.click("I know this: Deploy")
  expect tab.texts(css(".outlook")) == ["Only familiar words remain."]
}

test "another department's verb waits for her choice, which holds for that form alone" {
  tab = open_tab("/")
  decode(tab, "Sales", "We deployed it.")
  expect tab.texts(css(".outlook")) == ["1 word needs your choice."]
  tab.type("Message", "It laddered up.")
  expect unfolded(tab) == "It laddered up (Help with a larger goal)."

  tab.type("Message", "We deployed it, and are deploying more.")
  tab.click("Choose a meaning for deployed")
  tab.click(css(".option strong", text: "Deploy"))
  expect tab.texts(css(".outlook")) == ["1 term to unfold. 1 word needs your choice."]
}

test "a typed word is no gap where it's a verb form, and her note on it wins" {
  tab = open_tab("/?screen=questions")
  type_in(tab, "churned")
  decode(tab, "Sales", "CHURNED, and churning.")
  expect tab.texts(css(".outlook")) == ["1 term to unfold."]

  go_to(tab, "questions")
  answer(tab, "churned", "Left after we SYNCED.")
  tab.click("Decode")
  tab.click("One layer")
  tab.click("Copy")
  expect tab.copied() == "CHURNED (Left after we SYNCED), and churning (Stop being a customer)."
  expect tab.texts(css(".terms-used a")) == ["churned", "Churn", "Sync"]
}

const closing = """
  [Sales]
  Memo: We are closing the deal, and closed one.
  Close: Get a signature.
  [Finance]
  Closing: Finishing the month's books.
  """

test "a department keeps its verb form, though another defines the word itself" {
  tab = open_tab("/")
  use_glossary(tab, closing.replace("Finance", each("Finance", "General")))
  expect tab.texts(css(".outlook")) == ["1 term to unfold."]
  expect unfolded(tab) == "We are closing (Get a signature) the deal, and closed one."
}

test "the sender decides between a verb form and the word itself, or else she does" {
  tab = open_tab("/")
  use_glossary(tab, closing)
  decode(tab, "Finance", "We are closing it.")
  expect unfolded(tab) == "We are closing (Finishing the month's books) it."

  tab.type("Sent from", "I don't know")
  expect tab.texts(css(".outlook")) == ["1 word needs your choice."]
  tab.click("closing: choose its meaning")
  expect tab.texts(css(".option strong")) == ["Close", "Closing"]
}

test "the word itself, or her note on it, only beats a verb form in its own department" {
  tab = open_tab("/")
  sales = "[Sales]\nMemo: She booked a booking.\nBook: Write down.\nBooking: A signed order."
  use_glossary(tab, "{sales}\n[Marketing]\nAdvert: A paid notice.")
  memo = "She booked (Write down) a booking (A signed order)."
  expect tab.texts(css(".outlook")) == ["2 terms to unfold."] and unfolded(tab) == memo

  go_to(tab, "questions")
  type_in(tab, "booked")
  tab.type("Department for booked", "Marketing")
  answer(tab, "booked", "Fully reserved.")
  tab.click("Read")
  expect tab.texts(css(".outlook")) == ["2 terms to unfold."] and unfolded(tab) == memo
  decode(tab, "Marketing", "We're booked.")
  expect unfolded(tab) == "We're booked (Fully reserved)."
}

test "a longer name's verb form hides the sender's own word" {
  tab = open_tab("/")
  use_glossary(tab, """
    Account manager: Looks after a customer.
    Accounting [Finance]: Keeping the books.
    """)
  decode(tab, "Finance", "Ask the accounting manager.")
  expect unfolded(tab) == "Ask the accounting manager (Looks after a customer)."
  tab.type("Message", "Ask accounting.")
  expect unfolded(tab) == "Ask accounting (Keeping the books)."
}

test "a code that ends in a digit has a plural, in her notes too" {
  tab = open_tab("/")
  codes = "P0: A fault that stops everything.\nW2: A tax form."
  use_glossary(tab, "Memo: Fix both P0s, and send the W2s.\n{codes}")
  expect tab.texts(css(".outlook")) == ["2 terms to unfold."]
  expect unfolded(tab)
    == "Fix both P0s (A fault that stops everything), and send the W2s (A tax form)."

  go_to(tab, "questions")
  type_in(tab, "P1")
  answer(tab, "P1", "A lesser fault.")
  decode(tab, "I don't know", "Two P1s.")
  expect unfolded(tab) == "Two P1s (A lesser fault)."
}
