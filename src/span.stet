// What a name means, once its year is known.

part proofs/span

import time
import ./days { is_date }
import ./problem { Problem }
import ./fiscal { Calendar, gregorian }
import ./scale as scales { Index, Scale }

// Whether a name counts in the caller's fiscal years, or in years from January to December.
pub type Basis = fiscal | calendar

// Consecutive blocks of a scale, given by their indexes. A span of days has just one form, since a
// label of dates couldn't say which it had.
pub data Span { scale: Scale, basis: Basis, first: Index, end: End }
  where basis == :fiscal or scale.calendar == gregorian,
    scale.unit != :day or (basis == :fiscal and end is :block(_))

// A span ends with a whole block, or else on a day, as a year to date does.
pub type End = block(Index) | day(Index)

// Returns a span for each block of the fiscal year with this name.
pub fn blocks_of_year(scale: Scale, name: time.Year) -> List<Span> {
  claim result.size > 0
  claim (result[0].first_day(), result[result.size - 1].last_day() + 1)
    == year_bounds(scale.calendar, name)
  claim every at in 1..result.size { result[at].first_day() == result[at - 1].last_day() + 1 }
  claim scale.blocks_per_year() is none or scale.blocks_per_year() == result.size
  claim every at, block in result { block.is_part(scale, name, at) }

  year = scale.calendar.year_named(name)
  proof scales.years_start_with_a_block(scale, year)
  proof scales.years_start_with_a_block(scale, year + 1)
  first = scale.first_index(year)
  List.filled_by(scale.first_index(year + 1) - first, at => Span {
    scale,
    basis: :fiscal,
    first: first + at,
    end: :block(first + at),
  })
}

// Whether this is the part that has `before` others before it in the fiscal year with this name.
pub spec fn Span.is_part(self, scale: Scale, name: time.Year, before: Int) -> Bool {
  @scale == scale
    and @basis == :fiscal
    and @first == scale.first_index(scale.calendar.year_named(name)) + before
    and @first < scale.first_index(scale.calendar.year_named(name) + 1)
    and @end == :block(@first)
}

// The first days of the fiscal year with this name, and of the next.
pub spec fn year_bounds(calendar: Calendar, name: time.Year) -> (Int, Int) {
  year = calendar.year_named(name)
  (calendar.year_start(year), calendar.year_start(year + 1))
}

pub fn Span.first_day(self) -> Int { @scale.start(@first) }

pub fn Span.last_day(self) -> Int {
  match @end {
    :block(last) => @scale.end(last)
    :day(day) => day
  }
}

pub fn Span.contains(self, date: time.Date) -> Bool {
  @first_day() <= date.day_number() <= @last_day()
}

// Fails if the span couldn't be a Period, and for the same reason.
pub fn Span.check(self) fails Problem {
  claim succeeds == (@has_dates() and @has_names())

  if @last_day() < @first_day() { fail :backwards }
  _ = (date_of(@first_day()), date_of(@last_day()))
  if @scale.unit == :day { return }
  start = @scale.first_index(@scale.calendar.year_named(0))
  end = @scale.first_index(@scale.calendar.year_named(10_000))
  last = if @end is :block(index) { index } else { @first }
  if min(@first, last) < start or max(@first, last) >= end { fail :out_of_range }
}

pub spec fn Span.has(self, day: Int) -> Bool { @first_day() <= day <= @last_day() }

// Whether a name could mean this span to an organization with this calendar.
pub spec fn Span.is_under(self, calendar: Calendar) -> Bool {
  @basis == :calendar or @scale.calendar == calendar
}

// Whether the span has any days, and they're all in the years 0 to 9999.
pub spec fn Span.has_dates(self) -> Bool {
  is_date(@first_day()) and is_date(@last_day()) and @first_day() <= @last_day()
}

// Whether the blocks that its label mentions have names.
pub spec fn Span.has_names(self) -> Bool {
  last = if @end is :block(index) { index } else { @first }
  @scale.unit == :day or (@scale.has_name(@first) and @scale.has_name(last))
}

pub fn date_of(day: Int) -> time.Date fails Problem {
  claim if is_date(day) { succeeds and result.day_number() == day } else { fails :out_of_range }

  time.Date.from_day_number(time.DayNumber.of(day) else fail :out_of_range)
}
