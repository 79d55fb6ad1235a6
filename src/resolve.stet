// Works out which blocks a phrase or a name means, from the calendar and today's date. Totals,
// trailing counts and "last year" build on this, each in a resolve_ file of its own.

part proofs/resolve

import time
import ./context { Context, TwoDigits }
import ./fiscal
import ./names { Block, Name, Part, Year }
import ./phrase { Phrase }
import ./problem { Problem }
import ./relative { Relative }
import ./scale { Index, Scale }
import ./span { Basis, Span }
import ./vocabulary { Noun }

// No more blocks than this fit in the years 0 to 9999.
pub const days_in_all_years = 3_652_425

// Any seven years in a row have a 53rd week. Six may not, if a century leaves out its leap day.
const most_years_back = 7

pub fn resolve(phrase: Phrase, context: Context) -> Span fails Problem {
  claim if succeeds { result.is_under(context.calendar) }

  // Full periods are over before today, or else begin after it.
  claim if succeeds and phrase.is_past() { result.last_day() < context.today.day_number() }
  claim if succeeds and phrase.is_future() { context.today.day_number() < result.first_day() }

  match phrase {
    :named(first, last) => between_names(first, last, context)
    :since(name) => between_names(name, :date(context.today), context)
    :to_date(name) => name_to_date(name, context)
    :relative(relative) => around_today(relative, context)
  }
}

fn around_today(relative: Relative, context: Context) -> Span fails Problem {
  basis = counted_basis(relative.noun, relative.basis)
  scale = scale_for(relative.noun, basis, context)
  now = scale.index_at(context.today)
  if relative.reach is :last(count) | :ago(count) | :next(count) and count > days_in_all_years {
    fail :out_of_range
  }

  proof if relative.reach is :ago(count) { a_date_has_one_block(scale, context.today, now - count) }
  match relative.reach {
    :current => Span { scale, basis, first: now, end: :block(now) }
    :to_date if relative.noun == :day => Span { scale, basis, first: now, end: :block(now) }
    :to_date => Span { scale, basis, first: now, end: :day(context.today.day_number()) }
    :last(count) => Span { scale, basis, first: now - count, end: :block(now - 1) }
    :ago(count) => Span { scale, basis, first: now - count, end: :block(now - count) }
    :next(count) => Span { scale, basis, first: now + 1, end: :block(now + count) }
  }
}

// A day is the same on either basis, and its label can't say which it had.
pub fn counted_basis(noun: Noun, written: Basis?) -> Basis {
  if noun == :day { :fiscal } else { written else usual_basis(noun) }
}

// Returns the block or the day that a name means as the end of a total or a trailing count. With no
// year, that's the latest one begun.
pub fn latest_block(name: Name, context: Context) -> Span fails Problem {
  :block(block) = name else return between_names(name, name, context)
  since = from_block_to_date(block, context.today, context)
  Span { ..since, end: :block(since.first) }
}

// Once FY24 is over, "FY24 to date" could mean that year alone or everything since. A calendar
// month or a date always means since.
fn name_to_date(name: Name, context: Context) -> Span fails Problem {
  span = between_names(name, :date(context.today), context)
  :block(block) = name else return span
  if block.part.noun == :month and span.basis == :calendar { return span }
  if span.scale.end(span.first) < context.today.day_number() { fail :not_in_progress }
  span
}

fn between_names(first: Name, last: Name, context: Context) -> Span fails Problem {
  match (first, last) {
    (:refused(problem), _) | (_, :refused(problem)) => fail problem
    (:block(from), :block(to)) => between_blocks(from, to, context)
    (:block(from), :date(to)) => from_block_to_date(from, to, context)
    (:date(from), :date(to)) => Span {
      scale: Scale { calendar: context.calendar, unit: :day },
      basis: :fiscal,
      first: from.day_number(),
      end: :block(to.day_number()),
    }
    (:date(_), :block(_)) => fail :mixed_span
  }
}

// An end without a year gets the one that makes the span shortest, so "Nov–Feb 2024" begins in
// 2023.
fn between_blocks(from: Block, to: Block, context: Context) -> Span fails Problem {
  noun = from.part.noun
  basis = written_basis(from) else written_basis(to) else usual_basis(noun)
  if to.part.noun != noun or (written_basis(to) else basis) != basis { fail :mixed_span }

  scale = scale_for(noun, basis, context)
  (first, last) = (number_of(from.part, scale), number_of(to.part, scale))
  years_apart = Int(last < first)
  years_later = if begins_in_pair(from, to, scale) { years_apart } else { 0 }
  last_year = written_year(to, scale).map(year => year + years_later)
    else written_year(from, scale).map(year => year + years_apart)
    else current_year(to.part, context)

  first_year = written_year(from, scale) else (last_year - years_apart)
  Span {
    scale,
    basis,
    first: index_of(scale, first_year, first),
    end: :block(index_of(scale, last_year, last)),
  }
}

// "Nov–Feb 2023/24" begins in November 2023. So if the fiscal year 2023/24 has that month, it's the
// first end's year, and February may be in the next.
fn begins_in_pair(from: Block, to: Block, scale: Scale) -> Bool {
  from is Block { part: Part { noun: :month, number }, year: none }
    and to.year is some(year)
    and year.is_pair
    and number >= scale.calendar.first_month()
}

// A block without a year is the latest one that has begun by the date.
fn from_block_to_date(from: Block, to: time.Date, context: Context) -> Span fails Problem {
  basis = written_basis(from) else usual_basis(from.part.noun)
  scale = scale_for(from.part.noun, basis, context)
  number = number_of(from.part, scale)
  year = written_year(from, scale) else latest_year_with(scale, number, to)
  Span { scale, basis, first: index_of(scale, year, number), end: :day(to.day_number()) }
}

// Returns the latest year whose block with this number has begun by the date.
fn latest_year_with(scale: Scale, number: TwoDigits, date: time.Date) -> Int fails Problem {
  spec last = scale.calendar.year_at(date)

  claim if succeeds {
    last - most_years_back <= result <= last
      and has_begun(scale, result, number, scale.index_at(date))
  }

  claim every year in last - most_years_back..=last {
    if has_begun(scale, year, number, scale.index_at(date)) { succeeds and year <= result }
  }

  (last_year, now) = (scale.calendar.year_at(date), scale.index_at(date))
  for year in reverse last_year - most_years_back..=last_year {
    if has_begun(scale, year, number, now) { return year }
  }

  fail :no_such_period
}

// Whether the year has a block with this number, and it's no later than `now`.
fn has_begun(scale: Scale, year: Int, number: TwoDigits, now: Index) -> Bool {
  require -500 <= year <= 10_500

  index = scale.first_index(year) + number - 1
  index <= now and index < scale.first_index(year + 1)
}

fn written_year(block: Block, scale: Scale) -> Int? {
  scale.calendar.year_named((try block.year).name)
}

// Returns none if the block leaves its basis to the other end of its span, as in "Q1–Q3 CY24".
fn written_basis(block: Block) -> Basis? {
  year = try block.year
  if block.part.noun == :month { year.basis else :calendar } else { year.basis }
}

pub fn usual_basis(noun: Noun) -> Basis {
  if noun == :month { :calendar } else { :fiscal }
}

pub fn scale_for(noun: Noun, basis: Basis, context: Context) -> Scale fails Problem {
  calendar = if basis == :fiscal { context.calendar } else { fiscal.gregorian }
  if noun == :month and calendar.periods_per_year() != 12 { fail :no_fiscal_months }
  Scale.of(calendar, noun.unit)
}

// The year of a part that's written without one. For a month, it's the calendar year in which the
// current fiscal year has that month.
fn current_year(part: Part, context: Context) -> Int {
  year = context.calendar.year_at(context.today)
  if part.noun != :month { return year }
  if part.number < context.calendar.first_month() { year + 1 } else { year }
}

// The part's place in the scale's year, counting from 1.
fn number_of(part: Part, scale: Scale) -> Int {
  if part.noun != :month { return part.number }
  (part.number - scale.calendar.first_month()).floor_mod(12) + 1
}

fn index_of(scale: Scale, year: Int, number: TwoDigits) -> Index fails Problem {
  require -500 <= year <= 10_500

  index = scale.first_index(year) + number - 1
  if number < 1 or index >= scale.first_index(year + 1) { fail :no_such_period }
  index
}
