// Reads the name of one block, such as "Q3 FY24", "P07", "Nov 2024" or "2024-03-15".

import time
import ./context { Context, TwoDigits }
import ./digits { could_be_iso_week, is_ambiguous_name, needs_a_year_mark, read_pair, year_number }
import ./problem { Problem }
import ./span { Basis }
import ./tokens { Token }
import ./vocabulary { Noun, basis_named }
import ./wording { asks_for_full_periods, is_finished }

// `refused` is for tokens that have the form of a name, but no single meaning. It isn't a failure
// yet, since the tokens may turn out to be part of a longer name.
pub type Name = block(Block) | date(time.Date) | refused(Problem)

pub data Block { part: Part, year: Year? }

// The number counts from 1, and a month's counts from January.
pub data Part { noun: Noun, number: TwoDigits } where noun != :day

// The basis is none if the year has no mark such as FY or CY. A pair, such as 2023/24, is fiscal.
pub data Year { name: YearName, basis: Basis?, is_pair: Bool = false }

// A year of two digits can fall outside 0000 to 9999, and is refused once it has dates.
pub type YearName = Int where -100 <= it <= 10_100

// A date has a year, and so does each form that's refused.
pub fn Name.has_written_year(self) -> Bool { self is not :block(Block { year: none, .. }) }

pub fn Name.block_year(self) -> Year? {
  if self is :block(block) { block.year } else { none }
}

// This leaves room for a span's last year to be written near it.
pub spec fn Name.is_near_a_date(self) -> Bool {
  if self is :block(Block { year: some(year), .. }) { -50 <= year.name <= 10_050 } else { true }
}

// A name has no word such as "last", "full" or "to", and has a dash only in a year such as 2023–24.
pub spec fn could_be_one_name(tokens: [Token]) -> Bool {
  not asks_for_full_periods(tokens) and every at, token in tokens {
    token != :word("to")
      and (token != :dash or tokens.get(at + 1) is some(:number(_, _) | :apostrophe))
  }
}

pub const whole_year = Part { noun: :year, number: 1 }

// "Q3" and "third quarter" have this many tokens.
const longest_part = 2

pub fn read_name(tokens: [Token], context: Context) -> Name? {
  claim if result is some(name) and 0 <= context.known_year <= 9999 { name.is_near_a_date() }
  claim result is none or could_be_one_name(tokens)
  claim result is none or tokens is not [.., :word("year" | "years")]
  claim result is none or is_finished(tokens)

  if is_ambiguous_name(tokens, context) { return :refused(:ambiguous_years) }
  read_date_or_month(tokens) else read_block(tokens, context)
}

// Reads 2024-03-15 and 2024-03.
fn read_date_or_month(tokens: [Token]) -> Name? {
  match tokens {
    [:number(year, 4), :hyphen, :number(month, 2), :hyphen, :number(day, 2)] => {
      date = time.Date.of(year.value, month.value, day.value) else return :refused(:no_such_period)
      :date(date)
    }

    [:number(year, 4), :hyphen, :number(month, 2)] if 1 <= month.value <= 12 => :block(Block {
      part: Part { noun: :month, number: month.value },
      year: Year { name: try time.Year.of(year.value), basis: none },
    })

    else => none
  }
}

fn read_block(tokens: [Token], context: Context) -> Name? {
  if read_year(:year, tokens, context) is some(year) {
    return :block(Block { part: whole_year, year })
  }

  if read_part(tokens) is some(part) { return :block(Block { part, year: none }) }

  // A part comes before or after its year.
  for size in 1..=min(longest_part, tokens.size) {
    if read_part(tokens[..size]) is some(part)
        and read_year_after(part, tokens[size..], context) is some(year) {
      return :block(Block { part, year })
    }

    rest = tokens.size - size
    if read_part(tokens[rest..]) is some(part)
        and read_year_before(part, tokens[..rest], context) is some(year) {
      if could_be_iso_week(part.noun, year.basis, context.calendar) { return :refused(:iso_week) }
      return :block(Block { part, year })
    }
  }

  none
}

// Whether this is a name with no year, such as "Q3" or "Nov".
pub fn is_bare_part(tokens: [Token]) -> Bool {
  tokens.size <= longest_part and read_part(tokens) is not none
}

fn read_part(tokens: [Token]) -> Part? {
  claim result is none or could_be_one_name(tokens)

  match tokens {
    [:word(word)] => Part { noun: :month, number: try month_named(word) }
    [:word(word), :number(number, 1 | 2)] => numbered_part(word, number.value)
    [:number(number, 1), :word(word)] if word is "q" | "h" => numbered_part(word, number.value)
    [:word(ordinal), :word(word)] => numbered_part(word, try ordinal_named(ordinal))
    else => none
  }
}

fn numbered_part(word: Str, number: Int) -> Part? {
  Part { noun: try part_noun(word), number: try TwoDigits.of(number) }
}

fn read_year_after(part: Part, tokens: [Token], context: Context) -> Year? {
  match tokens {
    // This reads "Q3 24". In "Nov 24" the number could be a day, and in "P07, 08" a period.
    [:number(_, 2)] if part.noun is :half | :quarter => Year {
      name: try year_number(tokens, context),
      basis: none,
    }
    [:hyphen | :word("of"), ..] => read_year(part.noun, tokens[1..], context)
    else => read_year(part.noun, tokens, context)
  }
}

fn read_year_before(part: Part, tokens: [Token], context: Context) -> Year? {
  year = if tokens is [.., :hyphen] { tokens[..tokens.size - 1] } else { tokens }
  read_year(part.noun, year, context)
}

// `noun` is for the part that the year is written beside.
fn read_year(noun: Noun, tokens: [Token], context: Context) -> Year? {
  claim result is none or could_be_one_name(tokens)
  claim result is none or tokens is [.., :number(_, _)]

  (basis, digits) = strip_year_mark(tokens)
  if basis is none and needs_a_year_mark(noun, digits) { return none }
  if basis != :calendar and read_pair(digits, context) is some(first) {
    return Year { name: context.calendar.name_of(first), basis: :fiscal, is_pair: true }
  }

  Year { name: try year_number(digits, context), basis }
}

fn strip_year_mark(tokens: [Token]) -> (Basis?, [Token]) {
  [:word(word), ..] = tokens else return (none, tokens)
  basis = basis_named(word) else return (none, tokens)
  (basis, if tokens is [_, :word("year"), ..] { tokens[2..] } else { tokens[1..] })
}

// Three letters or more are enough, as in Sep and Sept.
fn month_named(word: Str) -> Int? {
  if word.size < 3 { return none }
  (try time.month_names.find_where(name => name.lower_ascii().starts_with(word))) + 1
}

table part_noun(word: Str) -> Noun? {
  "h" or "half"             => :half
  "q" or "qtr" or "quarter" => :quarter
  "p" or "period"           => :period
  "w" or "wk" or "week"     => :week
  else                      => none
}

table ordinal_named(word: Str) -> Int? {
  "first"  => 1
  "second" => 2
  "third"  => 3
  "fourth" => 4
  else     => none
}

// A name doesn't begin as a span or a relative phrase may.
pub proof fn a_name_has_no_lead(tokens: [Token], context: Context) {
  require read_name(tokens, context) is not none

  claim tokens is not [:word("from" | "the" | "this" | "current" | "next"), ..]
}

pub proof fn a_bare_part_has_no_year(tokens: [Token], context: Context) {
  claim if is_bare_part(tokens) and read_name(tokens, context) is some(name) {
    not name.has_written_year()
  }
}
