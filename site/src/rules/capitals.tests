table Example | text: Str | is_short: Bool | casing: Casing        | is_one_word: Bool | gap: Str {
  word        | "It"      | false          | :ordinary             | false             | ""
  two         | "IT"      | true           | :capitals             | true              | "IT"
  plural      | "OKRs"    | true           | :capitals_and_small_s | true              | "OKR"
  mixed       | "SaaS"    | true           | :capitals             | true              | ""
  signed      | "P&L"     | true           | :capitals             | true              | ""
  spaced      | "HR BP"   | true           | :capitals             | false             | ""
  code        | "P0"      | true           | :capitals             | false             | ""
  codes       | "P0s"     | false          | :capitals_and_small_s | false             | ""
  six         | "EBITDA"  | false          | :capitals             | true              | "EBITDA"
  seven       | "EBITDAR" | false          | :capitals             | true              | ""
}

test "each rule judges capitals in its own way" {
  it = each(Example.all)
  expect is_short_abbreviation(it.text) == it.is_short
  expect casing_of(it.text) == it.casing
  expect is_one_word_abbreviation(it.text) == it.is_one_word
  expect (as_gap(it.text) else "") == it.gap
}

expect is_short_abbreviation(each("IT", "SaaS", "P&L", "Q1", "OKRs", "SMART"))
expect not is_short_abbreviation(each("It", "Churn", "1:1", "RUNWAY"))
