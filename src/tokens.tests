test "case, spaces and light punctuation make no difference" {
  text = each("Q3FY24", " q3, fy 24 ", "Q3_FY24", "Q. 3\u{a0}FY\u{202f}24")
  expect tokenize(text) == [:word("q"), :number(3, 1, false), :word("fy"), :number(24, 2, false)]
}

test "a number remembers how many digits it had" {
  expect tokenize("0024/07") == [:number(24, 4, false), :slash, :number(7, 2, false)]
}

test "a number remembers a point or a comma directly before it" {
  expect tokenize(each("Q.3", "Q,3", "Q ,3")) == [:word("q"), :number(3, 1, true)]
}

test "typed and typeset marks are the same" {
  expect tokenize(each("-", "\u{2011}")) == [:hyphen]
  expect tokenize(each("--", "–", "—")) == [:dash]
  expect tokenize(each("'", "’")) == [:apostrophe]
  expect tokenize(each("..", "TO")) == [:word("to")]
}

expect tokenize(each("<Q3", "FY24+1", "23//24", "März")) fails :unrecognized
expect tokenize("99999999999999999999") fails :out_of_range
