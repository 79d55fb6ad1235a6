// What a name means, once its year is known.

import time
import ./problem { Problem }
import ./scale { Scale }

// Whether a name counts in the caller's fiscal years, or in years from January to December.
pub type Basis = fiscal | calendar

// Consecutive blocks of a scale, given by their indexes.
pub data Span { scale: Scale, basis: Basis, first: Int, last: Int }

// Returns all the blocks of the fiscal year with this name.
pub fn Span.whole_year(scale: Scale, name: time.Year) -> Span {
  year = scale.calendar.year_named(name)
  (first, next) = (scale.first_index(year), scale.first_index(year + 1))
  Span { scale, basis: :fiscal, first, last: next - 1 }
}

pub fn Span.first_day(self) -> Int { @scale.start(@first) }

pub fn Span.last_day(self) -> Int { @scale.end(@last) }

pub fn date_of(day: Int) -> time.Date fails Problem {
  time.Date.from_day_number(time.DayNumber.of(day) else fail :out_of_range)
}
