// Reads a phrase: one name, a span from one name to another, or words relative to today.

part proofs/phrase

import ./context { Context, TwoDigits }
import ./digits { is_ambiguous_span }
import ./names { Block, Name, Part, Year, is_bare_part, read_name }
import ./problem { Problem }
import ./relative { Relative, read_relative }
import ./tokens { Token }
import ./vocabulary { joins_a_span, strip_to_date }
import ./wording { asks_for_full_periods, is_finished }

// A single name is both ends of its span. `since` is "FY24 to today" or "from FY24 to date".
pub type Phrase = named(first: Name, last: Name) | since(Name) | to_date(Name) | relative(Relative)

pub fn Phrase.has_written_year(self) -> Bool {
  match self {
    :named(first, last) => first.has_written_year() or last.has_written_year()
    :since(name) | :to_date(name) => name.has_written_year()
    :relative(_) => false
  }
}

pub spec fn Phrase.is_past(self) -> Bool {
  self is :relative(Relative { reach: :last(_) | :ago(_), .. })
}

pub spec fn Phrase.is_future(self) -> Bool { self is :relative(Relative { reach: :next(_), .. }) }

pub fn read_phrase(tokens: [Token], context: Context) -> Phrase? fails Problem {
  // No wording loses a word such as "last" or "full".
  claim if succeeds and result is some(:relative(found)) { found.heeds(tokens) }
  claim if succeeds and result is some(:named(_, _) | :since(_) | :to_date(_)) {
    not asks_for_full_periods(tokens)
  }

  claim if succeeds and result is not none { is_finished(tokens) }

  if read_relative(tokens) is some(found) { return :relative(found) }

  has_from = tokens is [:word("from"), ..]
  ends = if has_from { tokens[1..] } else { tokens }
  if read_name(ends, context) is some(name) {
    // "From 2005-11" doesn't say where it ends.
    if has_from and name is not :refused(_) { return none }
    return :named(name, name)
  }

  if is_ambiguous_span(tokens, context) {
    return :named(:refused(:ambiguous_years), :refused(:ambiguous_years))
  }

  if strip_to_date(ends) is some(first) {
    name = try read_name(first, context)
    if has_from or ends is [.., :word("today")] { return :since(name) }
    return :to_date(name)
  }

  read_span(ends, context)
}

// A hyphen may join a span's ends or be inside one, as in "2024-Q1-2024-Q3", so each is tried.
fn read_span(tokens: [Token], context: Context) -> Phrase? {
  claim if result is some(phrase) { phrase is :named(_, _) and not asks_for_full_periods(tokens) }
  claim result is none or is_finished(tokens)

  // If only one joint gives a reading, that's the answer.
  claim every joint in 0..tokens.size {
    if is_only_joint(tokens, joint, context) { result == read_ends(tokens, joint, context) }
  }

  var found: Phrase? = none
  for at in 0..tokens.size {
    invariant every joint in 0..tokens.size {
      if is_only_joint(tokens, joint, context) {
        found == if joint < at { read_ends(tokens, joint, context) } else { none }
      }
    }

    reading = read_ends(tokens, at, context) else continue

    // "Nov-2024-Feb" has two readings, a year apart.
    if found is not none { return none }
    found = reading
  }

  found
}

// Reads the names on either side of the token at `joint`.
fn read_ends(tokens: [Token], joint: Size, context: Context) -> Phrase? {
  require joint < tokens.size

  if not joins_a_span(tokens[joint]) { return none }
  (before, after) = (tokens[..joint], tokens[joint + 1..])
  first_context = context.for_first_end(before, last_has_year: not is_bare_part(after))
  first = try read_name(before, first_context)
  :named(first, try read_last(first, after, first_context))
}

spec fn is_only_joint(tokens: [Token], joint: Int, context: Context) -> Bool {
  every other in 0..tokens.size { other == joint or read_ends(tokens, other, context) is none }
}

fn read_last(first: Name, tokens: [Token], first_context: Context) -> Name? {
  proved require first.is_near_a_date()

  context = first_context.for_last_end(first.block_year()?.name)

  // A span of years may shorten its last to bare digits, as in "FY2021–24".
  if first is :block(Block { part: Part { noun: :year, .. }, year: some(year) })
      and tokens is [:number(short, 2)] {
    name = context.year_ending_in(try TwoDigits.of(short.value))
    return :block(Block { part: names.whole_year, year: Year { ..year, name } })
  }

  read_name(tokens, context)
}
