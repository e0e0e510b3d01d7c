import ../helpers { skipped, summary }

test "a title or a welcome doesn't come between a table and its department" {
  top = each(
    "Acme glossary\nSales",
    "Acme handbook\nSales",
    "Acme glossary,\n,\nSales,",
    "Sales\nOur words.",
    "Sales\n=====",
    "## Sales\n\nHere are the words we use:\n",
    "Term,Meaning\nSales,",
  )
  expect summary("{top}\nTerm,Meaning\nAl,a") == ["Sales|Al||a"]
}

test "a header holds across blank lines and headings, and may be repeated" {
  source = "Jargon,Meaning\nAl,a\n\nBo,b\nJargon,Meaning\n## Sales, EMEA\nCy,c\nLegal\nDi,d"
  expect summary(source) == ["General|Al||a", "General|Bo||b", "Sales, EMEA|Cy||c", "Legal|Di||d"]
  expect skipped(source).is_empty()
}

test "tables with nothing between them each go by their own header" {
  expect summary("Term,Meaning\nAl,a\nDefinition,Acronym\nb,BO\n|Word|Meaning|\n|Cy|c|")
    == ["General|Al||a", "General|BO||b", "General|Cy||c"]
}

test "a row may look like a heading, an entry or a header" {
  term = each("#help", "# of seats", "Stage 1: Discovery", "Desc")
  expect summary("# Glossary\nTerm,Meaning\nAl,a\n{term},Description\nBo,b")
    == ["General|Al||a", "General|{term}||Description", "General|Bo||b"]
}

test "a cell keeps its line breaks, whatever they begin" {
  cell = "One.\n\n## Legal\nTerm,Meaning"
  source = "## Sales\nTerm,Meaning\nAl,\"{cell}\"\nBo\nCy\nDi,A 5\" pipe"
  expect summary(source) == ["Sales|Al||{cell}", "Sales|Di||A 5\" pipe"]
  expect skipped(source) == [7, 8]
}

expect summary("Term,Meaning\rAl,a\rBo,b") == ["General|Al||a", "General|Bo||b"]
expect summary("| Term | Meaning |\n| Al | \"Big\" one |") == ["General|Al||\"Big\" one"]

test "the text after a table isn't more rows, though it has commas" {
  source = "Term,Meaning\nAl,a\nBo: b, c\n\nQuota: 1,000 calls\n\nIf in doubt, ask."
  expect summary(source) == ["General|Al||a", "General|Bo||b, c", "General|Quota||1,000 calls"]
  expect skipped(source) == [7]
}

test "a line in the midst of a document isn't a header because it has a title's word" {
  expect summary("Al: a\nSpec: Has a\nname, description, and owner.\nBo: An ID, Name, Meaning") == [
    "General|Al||a",
    "General|Spec||Has a name, description, and owner.",
    "General|Bo||An ID, Name, Meaning",
  ]
  expect summary("[Sales]\nMeaning\tA sense\nDesc\tDescription\nAl\tA likely buyer")
    == ["Sales|Meaning||A sense", "Sales|Desc||Description", "Sales|Al||A likely buyer"]
}

test "a Markdown table of something else is reported, unless it's in a term's text" {
  plans = "| Plan | Price |\n|-|-|\n| Pro | 5 |"
  source = "|Term|Meaning|\n|Al|a|\n\n{plans}"
  expect summary(source) == ["General|Al||a"] and skipped(source) == [4, 6]
  expect summary("### Tier\nA plan.\n{plans}")
    == ["General|Tier||A plan. | Plan | Price | | Pro | 5 |"]
}

test "a table is read among headings that are terms" {
  expect summary("## Al\nOne.\n## Bo\nTwo.\n## Sales\n|Term|Meaning|\n|Cy|c|")
    == ["General|Al||One.", "General|Bo||Two.", "Sales|Cy||c"]
}

test "a row without its definition is reported, and doesn't become a department" {
  source = each(
    "Term\tMeaning\nAl\ta\n\nBo\t\nCy\tc",
    "|Term|Meaning|\n|-|-|\n|Al|a|\n|Bo||\n\n|Term|Meaning|\n|Cy|c|",
  )
  expect summary(source) == ["General|Al||a", "General|Cy||c"] and skipped(source) == [4]
}

test "an empty department cell is general, and a slash lists departments but an ampersand doesn't" {
  source = """
    Term,Department,Definition
    Lead,Sales,A buyer.
    Pipeline,,Open deals.
    Demo,Sales/Marketing,A showing.
    Funnel,Sales & Marketing,The steps to a sale.
    """
  expect summary(source) == [
    "Sales|Lead||A buyer.",
    "General|Pipeline||Open deals.",
    "Sales|Demo||A showing.",
    "Marketing|Demo||A showing.",
    "Sales & Marketing|Funnel||The steps to a sale.",
  ]
  expect skipped(source).is_empty()
}
