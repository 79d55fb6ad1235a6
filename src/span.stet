// What a name means, once its year is known.

import time
import ./problem { Problem }
import ./fiscal { Calendar }
import ./scale as scales { Index, Scale }

// Whether a name counts in the caller's fiscal years, or in years from January to December.
pub type Basis = fiscal | calendar

// Consecutive blocks of a scale, given by their indexes.
pub data Span { scale: Scale, basis: Basis, first: Index, end: End }

// A span ends with a whole block, or else on a day, as a year to date does.
pub type End = block(Index) | day(Index)

// Returns a span for each block of the fiscal year with this name.
pub fn blocks_of_year(scale: Scale, name: time.Year) -> List<Span> {
  claim result.size > 0
  claim (result[0].first_day(), result[result.size - 1].last_day() + 1)
    == year_bounds(scale.calendar, name)
  claim every at in 1..result.size { result[at].first_day() == result[at - 1].last_day() + 1 }

  year = scale.calendar.year_named(name)
  proof scales.years_start_with_a_block(scale, year)
  proof scales.years_start_with_a_block(scale, year + 1)
  first = scale.first_index(year)
  List.filled_by(scale.first_index(year + 1) - first, at => Span {
    scale,
    basis: :fiscal,
    first: first + at,
    end: :block(first + at),
  })
}

// The first days of the fiscal year with this name, and of the next.
pub spec fn year_bounds(calendar: Calendar, name: time.Year) -> (Int, Int) {
  year = calendar.year_named(name)
  (calendar.year_start(year), calendar.year_start(year + 1))
}

pub fn Span.first_day(self) -> Int { @scale.start(@first) }

pub fn Span.last_day(self) -> Int {
  match @end {
    :block(last) => @scale.end(last)
    :day(day) => day
  }
}

pub fn date_of(day: Int) -> time.Date fails Problem {
  time.Date.from_day_number(time.DayNumber.of(day) else fail :out_of_range)
}
