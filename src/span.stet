// What a name means, once its year is known.

import time
import ./problem { Problem }
import ./scale { Scale }

// Whether a name counts in the caller's fiscal years, or in years from January to December.
pub type Basis = fiscal | calendar

// Consecutive blocks of a scale, given by their indexes.
pub data Span { scale: Scale, basis: Basis, first: Int, end: End }

// A span ends with a whole block, or else on a day, as a year to date does.
pub type End = block(Int) | day(Int)

// Returns a span for each block of the fiscal year with this name.
pub fn blocks_of_year(scale: Scale, name: time.Year) -> List<Span> {
  year = scale.calendar.year_named(name)
  first = scale.first_index(year)
  List.filled_by(scale.first_index(year + 1) - first, at => Span {
    scale,
    basis: :fiscal,
    first: first + at,
    end: :block(first + at),
  })
}

pub fn Span.first_day(self) -> Int { @scale.start(@first) }

pub fn Span.last_day(self) -> Int {
  match @end {
    :block(last) => @scale.end(last)
    :day(day) => day
  }
}

pub fn date_of(day: Int) -> time.Date fails Problem {
  time.Date.from_day_number(time.DayNumber.of(day) else fail :out_of_range)
}
