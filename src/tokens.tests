fn number(value: Int, digits: Int) -> Token { :number(Number { value }, digits) }

test "case, spaces and light punctuation make no difference" {
  text = each("Q3FY24", " q3, fy 24 ", "Q3_FY24", "Q. 3\u{a0}FY\u{202f}24")
  expect tokenize(text) == [:word("q"), number(3, 1), :word("fy"), number(24, 2)]
}

test "a number remembers how many digits it had" {
  expect tokenize("0024/07") == [number(24, 4), :slash, number(7, 2)]
}

test "a number remembers a point or a comma directly before it" {
  expect tokenize(each("Q.3", "Q,3", "Q ,3"))
    == [:word("q"), :number(Number { value: 3, may_be_decimals: true }, 1)]
}

test "typed and typeset marks are the same" {
  expect tokenize(each("-", "\u{2011}")) == [:hyphen]
  expect tokenize(each("--", "–", "—")) == [:dash]
  expect tokenize(each("'", "’")) == [:apostrophe]
  expect tokenize(each("..", "TO")) == [:word("to")]
}

test "a mark that isn't understood is refused" {
  expect tokenize(each("<Q3", "FY24+1", "23//24", "März")) fails :unrecognized
}

test "a point after a space is refused before any number" {
  expect tokenize(each("Q .3", "Q,.3", "Q .99999999999999999999")) fails :unrecognized
}

test "too many digits are out of range, unless they may be a fraction of a unit" {
  digits = "99999999999999999999"
  expect tokenize(each("{digits}", ".{digits}", "{digits} days")) fails :out_of_range
  expect tokenize(each(".{digits} days", ",{digits} days")) fails :unrecognized
}
