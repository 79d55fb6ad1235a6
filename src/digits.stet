// Reads the digits of a year, and says which digits are refused because they have two meanings.
// context.stet says which century a short year is in.

import time
import ./context { Context, TwoDigits }
import ./fiscal { Calendar }
import ./span { Basis }
import ./tokens { Token }
import ./vocabulary { Noun, joins_a_span, skip_word }

// Reads 2024, 24 or '24.
pub fn year_number(tokens: [Token], context: Context) -> Int? {
  match tokens {
    [:number(year, 4)] => try time.Year.of(year.value)
    [:number(short, 2)] | [:apostrophe, :number(short, 2)] =>
      context.year_ending_in(try TwoDigits.of(short.value))
    else => none
  }
}

// Reads a pair such as 2023/24, and returns the year that it starts in. Where fiscal years start on
// January 1, there are no pairs.
pub fn read_pair(tokens: [Token], context: Context) -> Int? {
  mark = if tokens is [:apostrophe, ..] { 2 } else { 1 }
  if tokens.get(mark) is not some(:slash | :hyphen | :dash) { return none }
  first = try year_number(tokens[..mark], context)
  is_next = match tokens[mark + 1..] {
    [:number(second, 4)] => second.value == first + 1
    [:number(second, 2)] | [:apostrophe, :number(second, 2)] => second.value == (first + 1) % 100
    else => false
  }

  if is_next and context.calendar.straddles_new_year() { first } else { none }
}

// Whether this is a pair that could be something else. It's refused wherever a name can stand.
pub fn is_ambiguous_name(tokens: [Token], context: Context) -> Bool {
  if read_pair(tokens, context) is none { return false }

  // In many countries, 2011-12 and 2023–24 are how one fiscal year is written. They could also be
  // December 2011 and a span of two years. And 11/12 could be a day or a month.
  not tokens.has(:slash) or tokens is [:number(_, 2), :slash, :number(_, 2)]
}

// Whether this is digits that look like a span of years. They're only refused as a whole phrase.
pub fn is_ambiguous_span(tokens: [Token], context: Context) -> Bool {
  // "2024-45" may be a week. After "from" it's read, since "from 2021-24" is how people write a
  // span.
  if tokens is [:number(_, 4), :hyphen, :number(_, 2)] { return true }

  // "03/04–05" is refused as its pair is. With no year before it, the 05 isn't a name.
  ends = skip_word(tokens, ["from"])
  ends is [_, :slash, _, joint, :number(_, 2)]
    and joins_a_span(joint)
    and is_ambiguous_name(ends[..3], context)
}

// Whether a part that follows a year with this mark has the form of 2024-W07. A calendar of months
// refuses every week, for a reason of its own.
pub fn could_be_iso_week(part: Noun, year_mark: Basis?, calendar: Calendar) -> Bool {
  part == :week and year_mark is none and calendar.layout is :weeks(_)
}

// Two digits could be a day, a month, a week or a period, even in a pair, as in "March 14–15",
// "11/2012" and "P07, 08-09".
pub fn needs_a_year_mark(noun: Noun, digits: [Token]) -> Bool {
  match digits {
    [:number(_, 2), :slash, :number(_, 2)] => noun == :month
    [:number(_, 2), _, ..] => noun is not (:half | :quarter)
    else => digits is [:number(_, 2)]
  }
}
