// Reads a whole request: one name, a span from one name to another, or a phrase relative to today.

import ./names { Block, Context, Name, Part, Year, read_name }
import ./relative { Relative, read_relative, strip_to_date }
import ./tokens { Token }
import ./wording { asks_for_full_periods }

// A single name is both ends of its span.
pub type Phrase = named(first: Name, last: Name) | relative(Relative)

pub fn read_phrase(tokens: [Token], context: Context) -> Phrase? {
  // No wording loses a word such as "last" or "full".
  claim if result is some(:relative(found)) { found.heeds(tokens) }
  claim if result is some(:named(_, _)) { not asks_for_full_periods(tokens) }

  if read_relative(tokens) is some(found) { return :relative(found) }
  if read_name(tokens, context) is some(name) { return :named(name, name) }

  ends = if tokens is [:word("from"), ..] { tokens[1..] } else { tokens }
  if strip_to_date(ends) is some(first) {
    return :named(try read_name(first, context), :date(context.today))
  }

  read_span(ends, context)
}

// A hyphen may join a span's ends or be inside one, as in "2024-Q1-2024-Q3", so each is tried.
fn read_span(tokens: [Token], context: Context) -> Phrase? {
  claim if result is some(phrase) { phrase is :named(_, _) and not asks_for_full_periods(tokens) }

  var found: Phrase? = none
  for at, token in tokens {
    invariant if found is some(phrase) {
      phrase is :named(_, _) and not asks_for_full_periods(tokens)
    }

    if token is not (:hyphen | :dash | :word("to" | "through" | "thru")) { continue }
    first = read_name(tokens[..at], context) else continue
    last = read_last(first, tokens[at + 1..], context) else continue

    // "Nov-2024-Feb" has two readings, a year apart.
    if found is not none { return none }
    found = :named(first, last)
  }

  found
}

fn read_last(first: Name, tokens: [Token], context: Context) -> Name? {
  proved require first.is_near_a_date()

  // A span of years may shorten its last, as in "FY2021–24".
  if first is :block(Block { part: Part { noun: :year, .. }, year: some(year) })
      and tokens is [:number(short, 2)] {
    return :block(Block {
      part: names.whole_year,
      year: Year { ..year, name: names.year_near(year.name, try names.TwoDigits.of(short)) },
    })
  }

  read_name(tokens, context)
}
