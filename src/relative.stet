// Reads a phrase that's relative to today, such as "last full quarter" or "year to date".

part proofs/relative

import ./problem { Problem }
import ./span { Basis }
import ./tokens { Number, Token }
import ./vocabulary {
  Noun, basis_named, full_words, means_last, skip_word, strip_to_date, this_words,
}
import ./wording { asks_for_full_periods, is_finished, says_last }

// The basis is none unless the phrase says "fiscal" or "calendar".
pub data Relative { reach: Reach, noun: Noun, basis: Basis? = none }

// Which blocks are meant, around the one that today is in. `last` and `next` leave that one out,
// and `ago` is only the first of the blocks that `last` gives.
pub type Reach = current | to_date | last(Count) | ago(Count) | next(Count)

pub type Count = Int where it >= 1

// Some blocks of one kind, as in "3 fiscal quarters". The count is none if the phrase leaves it
// out, as "last quarter" does.
pub data Blocks { count: Count? = none, noun: Noun, basis: Basis? = none }

pub fn Blocks.reaching(self, reach: Reach) -> Relative {
  Relative { reach, noun: @noun, basis: @basis }
}

// "The last full 2 full fiscal half-years" has this many tokens.
pub const longest_phrase = 9

// Whether a word such as "last" or "full" has had its effect.
pub spec fn Relative.heeds(self, tokens: [Token]) -> Bool {
  match @reach {
    :last(_) | :ago(_) => says_last(tokens)
    :next(_) => not says_last(tokens)
    :current | :to_date => not asks_for_full_periods(tokens)
  }
}

spec fn has_no_decimals(tokens: [Token]) -> Bool {
  every token in tokens {
    token is not :number(Number { may_be_decimals: true, .. }, _)
  }
}

pub fn read_relative(tokens: [Token]) -> Relative? fails Problem {
  claim if fails { says_last(tokens) and tokens is [.., :word(_)] }
  claim if succeeds and result is some(found) { found.heeds(tokens) and tokens is [.., :word(_)] }
  claim if succeeds and result is not none { is_finished(tokens) }

  // No wording takes the digits after a decimal mark for its count.
  claim if succeeds and result is not none { has_no_decimals(tokens) }

  words = skip_word(tokens, ["the"])
  if words is [:word(word)] and one_word(word) is some(found) { return found }
  if strip_to_date(words) is some(rest) {
    return read_noun(skip_word(rest, this_words))?.reaching(:to_date)
  }

  match words {
    [_, .., :word("ago")] => {
      count = try read_count(words)
      read_noun(words[1..words.size - 1])?.reaching(:ago(count))
    }
    [:word(lead), ..] if this_words.has(lead) => read_noun(words[1..])?.reaching(:current)
    [:word("next"), ..] => {
      blocks = try read_blocks(words[1..])
      blocks.reaching(:next(blocks.count else 1))
    }
    else => {
      blocks = try read_count_back(words)
      blocks.reaching(:last(blocks.count else 1))
    }
  }
}

// Reads a phrase that counts back from today, such as "last quarter", "prior 3 months" or "TTM".
pub fn read_count_back(words: [Token]) -> Blocks? fails Problem {
  // A trailing count with an end is read here too, and not by `read_relative`.
  claim if succeeds and result is not none { has_no_decimals(words) }

  match words {
    [:word("ttm" | "ltm")] => Blocks { count: 12, noun: :month }

    // A trailing year is the last twelve months, and not the last fiscal year.
    [:word("trailing"), ..] if read_plain_years(words[1..]) is some(years) => Blocks {
      count: years.checked_mul(12) else fail :out_of_range,
      noun: :month,
    }

    // A "trailing quarter" may not be the last fiscal one, so this needs a count.
    [:word("trailing"), ..] => {
      blocks = try read_blocks(words[1..])
      if blocks.count is none { none } else { blocks }
    }
    [:word(lead), ..] if means_last(lead) => read_blocks(words[1..])
    else => none
  }
}

// Whether these begin with a word that `read_count_back` knows.
pub fn may_count_back(words: [Token]) -> Bool {
  words is [:word(lead), ..] and (means_last(lead) or lead is "trailing" | "ttm" | "ltm")
}

// Reads what follows "last" or "next". Only full blocks are ever counted, so "full" is skipped,
// before or after the count.
fn read_blocks(tokens: [Token]) -> Blocks? {
  rest = skip_word(tokens, full_words)
  if read_count(rest) is some(count) {
    return Blocks { ..try read_noun(skip_word(rest[1..], full_words)), count }
  }

  // "Last months" doesn't say how many.
  if is_plural(rest) { none } else { read_noun(rest) }
}

// Reads a unit with no count, such as "quarter" or "fiscal half year".
pub fn read_noun(tokens: [Token]) -> Blocks? {
  claim if result is some(found) { found.count is none and not asks_for_full_periods(tokens) }

  if tokens is [:word(word)] and word is "fy" | "cy" {
    return Blocks { noun: :year, basis: basis_named(word) }
  }

  basis = if tokens is [:word(word), ..] { basis_named(word) } else { none }
  noun: Noun = match if basis is none { tokens } else { tokens[1..] } {
    [:word(word)] => try noun_named(word)
    [:word("half"), :word("year" | "years")] | [:word("half"), :hyphen, :word("year" | "years")] =>
      :half
    else => return none
  }

  Blocks { noun, basis }
}

// Counts the years in "year" or "2 years", with no other word, such as "fiscal" or "full".
fn read_plain_years(tokens: [Token]) -> Count? {
  match tokens {
    [:word("year")] => 1
    [_, :word("year" | "years")] => read_count(tokens)
    else => none
  }
}

fn read_count(tokens: [Token]) -> Count? {
  match tokens {
    [:number(count, _), ..] if not count.may_be_decimals => Count.of(count.value)
    [:word(word), ..] => Count.of((try count_words.find(word)) + 1)
    else => none
  }
}

fn is_plural(tokens: [Token]) -> Bool { tokens is [.., :word(word)] and word.ends_with("s") }

const count_words: [Str; 13] = [
  "one", "two", "three", "four", "five", "six", "seven", "eight", "nine", "ten", "eleven", "twelve",
  "thirteen",
]

table noun_named(word: Str) -> Noun? {
  "year" or "years"                => :year
  "half" or "halves"               => :half
  "quarter" or "quarters" or "qtr" => :quarter
  "month" or "months"              => :month
  "period" or "periods"            => :period
  "week" or "weeks"                => :week
  "day" or "days"                  => :day
  else                             => none
}

pub table one_word(word: Str) -> Relative? {
  "today"         => Relative { reach: :current, noun: :day }
  "yesterday"     => Relative { reach: :last(1), noun: :day }
  "tomorrow"      => Relative { reach: :next(1), noun: :day }
  "ytd" or "fytd" => Relative { reach: :to_date, noun: :year }
  "cytd"          => Relative { reach: :to_date, noun: :year, basis: :calendar }
  "htd"           => Relative { reach: :to_date, noun: :half }
  "qtd"           => Relative { reach: :to_date, noun: :quarter }
  "mtd"           => Relative { reach: :to_date, noun: :month }
  "ptd"           => Relative { reach: :to_date, noun: :period }
  "wtd"           => Relative { reach: :to_date, noun: :week }
  else            => none
}
