import ./helpers { summary_of }

fn summary(source: Str) -> List<Text> { read(source).entries.map(summary_of) }

test "a header names the columns, in any order" {
  source = "\u{feff}Team,Owner,Definition,Term,Acronym\r\nSales,Jo,\"Sells, a lot\",Account executive,AE; rep\r\n,Jo,A chat,Sync,"
  expect summary(source) == ["Sales|Account executive|AE,rep|Sells, a lot", "General|Sync||A chat"]
}

const acronyms = "ARR,What subscribers pay in a year.,Finance\nMRR,A twelfth of ARR.,Finance"

test "a header needn't have a column that's titled as the term" {
  expect summary("Acronym,Definition,Department\n{acronyms}")
    == ["Finance|ARR||What subscribers pay in a year.", "Finance|MRR||A twelfth of ARR."]
  expect summary("Business Term,Definition,Owner\n{acronyms}")
    == ["General|ARR||What subscribers pay in a year.", "General|MRR||A twelfth of ARR."]
}

test "what an acronym stands for is another name for it" {
  source =
    "Acronym\tStands for\tDefinition\nAE\tAccount executive\tThe seller who signs new customers."
  expect summary(source) == ["General|AE|Account executive|The seller who signs new customers."]
}

test "a Markdown table is a table too" {
  expect summary("| Term | Meaning |\n|:--|---|\n| **Sync** | A chat |") == ["General|Sync||A chat"]
}

test "cells that were copied without a header are told apart by their length" {
  expect summary(each("Lead\tSales\tA likely buyer", "Lead\tA likely buyer\tSales"))
    == ["Sales|Lead||A likely buyer"]
  expect summary("Lead\tA likely buyer") == ["General|Lead||A likely buyer"]
}

test "quotation marks in a cell are kept, and don't swallow the next row" {
  expect summary("Term\tMeaning\nAl\tA \"big\" one\nBo\t\"Done\" means done\nCy\tc")
    == ["General|Al||A \"big\" one", "General|Bo||\"Done\" means done", "General|Cy||c"]
}

test "a row with too little or too much is reported" {
  pasted = read("term,definition\nAl,\n\nBo,one, two\nCy,c")
  expect pasted.skipped.map(it => it.line) == [2, 4] and pasted.entries.size == 1
}

test "a document isn't taken for a table because it has commas or tabs" {
  expect summary("Al: a, b, c\nBo: d, e, f") == ["General|Al||a, b, c", "General|Bo||d, e, f"]
  expect summary("[Sales]\n\t\tAl: a\n\t\tBo: b") == ["Sales|Al||a", "Sales|Bo||b"]
  expect summary("[Sales]\nAl\t\ta\nBo\t\tb") == ["Sales|Al||a", "Sales|Bo||b"]
}

test "any text can be pasted" (source: Text) { _ = read(source) }
