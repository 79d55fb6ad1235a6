// What a name's meaning depends on, and how a year of two digits gets its century from that.
//
// A short year is from 50 years before a known year to 49 years after it. The known year is
// today's, unless the name is an end of a span that writes a better one. `for_first_end` and
// `for_last_end` are the only two places that pick another.

import time
import ./fiscal { Calendar }
import ./tokens { Token }

pub data Context { calendar: Calendar, today: time.Date, known_year: KnownYear }

// A span's first year can be this far outside 0000 to 9999, if it's a short one.
pub type KnownYear = Int where -50 <= it <= 10_050

pub type TwoDigits = Int where 0 <= it <= 99

pub fn Context.new(calendar: Calendar, today: time.Date) -> Context {
  Context { calendar, today, known_year: today.year }
}

pub fn Context.year_ending_in(self, short: TwoDigits) -> Int {
  earliest = @known_year - 50
  earliest + (short - earliest).floor_mod(100)
}

// If both ends have years, and the first writes one in full, the span is the same on any day. So
// the 69 of "FY69/1970–FY75" is near 1970. In "Q1 69/1970–Q3" it's near today, as it is by itself.
pub fn Context.for_first_end(self, first: [Token], last_has_year: Bool) -> Context {
  in_full = if last_has_year { year_in_full(first) } else { none }
  Context { ..self, known_year: in_full else @today.year }
}

// The last end is near the first end's year, as in "FY1965–FY70". If the first isn't a block with a
// year, the last is near whatever the first was. `self` is the first end's context.
pub fn Context.for_last_end(self, first_year: KnownYear?) -> Context {
  Context { ..self, known_year: first_year else @known_year }
}

// "Third quarter of fiscal year '23/'24" has this many tokens.
const longest_name = 10

// Returns the first year that a name writes with four digits.
pub fn year_in_full(tokens: [Token]) -> time.Year? {
  for token in tokens.first_items(longest_name) {
    if token is :number(year, 4) { return time.Year.of(year.value) }
  }

  none
}
