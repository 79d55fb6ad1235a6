// Reads a total through an end, such as "YTD Jan" or "last month QTD".

import ./context { Context }
import ./last_year { same_as_this, strip_last_year }
import ./names { Name, read_name }
import ./phrase { Phrase }
import ./relative { Relative, one_word, read_noun, read_relative }
import ./span { Basis }
import ./tokens { Token }
import ./vocabulary { Noun, full_words, skip_word, strip_to_date, total_joints }
import ./wording { asks_for_full_periods, is_finished, says_last }

// The noun and basis are the total's own, as in "YTD". `is_full` is for an end such as "next full
// month", and `is_end_last_year` for "Jan last year YTD".
pub data Total {
  noun: Noun,
  basis: Basis?,
  end: End,
  is_full: Bool,
  is_end_last_year: Bool = false,
} where noun != :day, may_end(noun, end)

// A total runs through a name such as "Jan", or a phrase such as "last month".
pub type End = name(Name) | relative(Relative)

// What the end's words mean with no total beside them.
pub fn End.by_itself(self) -> Phrase {
  match self {
    :name(name) => :named(name, name)
    :relative(relative) => :relative(relative)
  }
}

pub fn End.has_written_year(self) -> Bool { self is :name(name) and name.has_written_year() }

pub spec fn Total.is_past(self) -> Bool { @is_end_last_year or @end.by_itself().is_past() }

// Whether a word such as "last" or "full" has had its effect.
pub spec fn Total.heeds(self, tokens: [Token]) -> Bool {
  @is_past() or (not says_last(tokens) and (@is_full or not asks_for_full_periods(tokens)))
}

// "The fiscal half-year-to-date" has this many tokens.
const longest_total = 9

pub fn read_total(tokens: [Token], context: Context) -> Total? {
  claim if result is some(total) { total.heeds(tokens) and is_finished(tokens) }

  // The longest total is taken, so that "last half year to date" isn't "last half YTD".
  for size in reverse 1..=min(longest_total, tokens.size) {
    if read_so_far(tokens[..size]) is some(so_far) {
      return with_end(so_far, skip_word(tokens[size..], total_joints), context)
    }

    rest = tokens.size - size
    if read_so_far(tokens[rest..]) is some(so_far) {
      end = strip_last_year(tokens[..rest]) else return with_end(so_far, tokens[..rest], context)
      return with_end_last_year(so_far, end, context)
    }
  }

  none
}

// Reads the "YTD" or "quarter to date" of a total through an end. That total needn't hold today, so
// it can't say "this" or "to today".
fn read_so_far(tokens: [Token]) -> Relative? {
  claim if result is some(found) { found.noun != :day and not asks_for_full_periods(tokens) }
  claim result is none or is_finished(tokens)

  words = skip_word(tokens, ["the"])
  found = match words {
    [:word(word)] => try one_word(word)
    [.., :word("date")] => (try read_noun(try strip_to_date(words))).reaching(:to_date)
    else => return none
  }

  if found.reach == :to_date and found.noun != :day { found } else { none }
}

fn with_end(so_far: Relative, tokens: [Token], context: Context) -> Total? {
  proved require so_far.noun != :day
  claim if result is some(total) { total.heeds(tokens) and is_finished(tokens) }

  end = try read_end(tokens, context)
  if not may_end(so_far.noun, end) { return none }
  Total { noun: so_far.noun, basis: so_far.basis, end, is_full: says_full(tokens) }
}

// `tokens` is what comes before "last year". Together they're a phrase, so the unit must be
// smaller.
fn with_end_last_year(so_far: Relative, tokens: [Token], context: Context) -> Total? {
  proved require so_far.noun != :day
  claim if result is some(total) { total.is_end_last_year }

  total = try with_end(so_far, same_as_this(tokens), context)
  is_own_unit = total.end is :name(:block(block)) and block.part.noun.unit == total.noun.unit
  if is_own_unit or total.end.has_written_year() { return none }
  Total { ..total, is_end_last_year: true }
}

fn read_end(tokens: [Token], context: Context) -> End? {
  if read_name(tokens, context) is some(name) { return :name(name) }

  // This only fails for a great many trailing years, which couldn't be an end anyway.
  :relative(try (read_relative(tokens) catch _ { return none }))
}

// An end is one block of a smaller unit, or a name of the total's own. A refused name keeps its
// reason.
fn may_end(total: Noun, end: End) -> Bool {
  match end {
    :relative(found) => found.reach is :current | :last(1) | :ago(_) | :next(1)
      and found.noun.unit.is_smaller_than(total.unit)
    :name(:block(block)) => not total.unit.is_smaller_than(block.part.noun.unit)
    :name(:date(_) | :refused(_)) => true
  }
}

fn says_full(tokens: [Token]) -> Bool {
  claim if asks_for_full_periods(tokens) { result or says_last(tokens) }

  tokens.any(token => token is :word(word) and full_words.has(word))
}
