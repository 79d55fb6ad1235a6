// Checks that a search for a joint, an end or "last year" doesn't take long in a long name.

import periods
import ./helpers { usual_day }
import ./model { gregorian }

type Kind = span | total | last_years | trailing_count

test "a very long name of any kind is refused without delay" {
  text = match each(Kind.all) {
    :span => "Q1-".repeat(100_000)
    :total =>
      each("YTD ", "same ", "Q3 last year ").repeat(50_000) + each("last year", "last year YTD")
    :last_years => "last Q3 " + "of prior year ".repeat(50_000)
    :trailing_count =>
      "LTM " + each("LTM ", "to ", "Dec ").repeat(50_000) + each("Dec", "Dec last year")
  }

  expect periods.parse(text, gregorian, usual_day) fails :unrecognized
}
