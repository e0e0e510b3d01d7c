// A welcome is left out, and doesn't turn its department into a term.
import ../entry { Skipped }
import ../helpers { skipped, summary }
import ../pasting { read }

test "a welcome under a plain department is reported, and its entries are its own" {
  source = """
    Engineering
    Lead: The engineer who guides a team.

    Sales
    These are the words that our sellers use.
    Lead: Someone who might buy.
    Quota: A target.
    """
  expect summary(source) == [
    "Engineering|Lead||The engineer who guides a team.",
    "Sales|Lead||Someone who might buy.",
    "Sales|Quota||A target.",
  ]
  expect read(source).skipped
    == [Skipped { line: 5, text: "These are the words that our sellers use." }]
}

test "a title or a welcome doesn't come between a table and its department" {
  top = each(
    "Acme glossary\nSales",
    "Acme handbook\nSales",
    "Acme glossary,\n,\nSales,",
    "Sales\nOur words.",
    "Sales\n=====",
    "## Sales\n\nHere are the words we use:\n",
    "Term,Meaning\nSales,",
  )
  expect summary("{top}\nTerm,Meaning\nAl,a") == ["Sales|Al||a"]
}

test "a sentence of welcome doesn't turn a department into a term" {
  source = "## Sales\nWords that sellers use.\n### Lead\nA buyer."
  expect summary(source) == ["Sales|Lead||A buyer."]
  expect skipped(source) == [2]
}

test "any of the departments may have a welcome above its terms" (has_welcome: [Bool; 3]) {
  var source = "", expected = List<Text>()
  for i, name in ["Sales", "Kitchen", "Legal"] {
    welcome = if has_welcome[i] { "Our words.\nAsk us.\n" } else { "" }
    source.add("## {name}\n{welcome}### Product\nA thing.\n")
    expected.push("{name}|Product||A thing.")
  }

  expect summary(source) == expected
  expect skipped(source).size == 2 * has_welcome.count(it => it)
}
