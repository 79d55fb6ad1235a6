// Cuts time into blocks of one unit, such as a calendar's quarters, and gives them consecutive
// indexes that run on from year to year. Only a block's start is worked out. It ends where the next
// one starts, so blocks can't leave a gap.

part proofs/scale

import time
import ./days
import ./fiscal { Calendar }
import ./problem { Problem }

// These go from the largest to the smallest.
pub type Unit = year | half | quarter | period | week | day

internal fn Unit.is_smaller_than(self, other: Unit) -> Bool { Int(self) > Int(other) }

// This is well past the years 0 to 9999 in any unit, and keeps the arithmetic from overflowing.
pub type Index = Int where -10_000_000 <= it <= 10_000_000

// A year that a name or a date can give, whether or not its days fit in a Date.
pub type NearYear = Int where -1000 <= it <= 11_000

// A calendar of months has no weeks, since nothing says which weekday they would start on.
pub data Scale { calendar: Calendar, unit: Unit }
  where unit != :week or calendar.layout is :weeks(_)

pub fn Scale.of(calendar: Calendar, unit: Unit) -> Scale fails Problem {
  if unit == :week and calendar.layout is :months { fail :no_weeks }
  Scale { calendar, unit }
}

// Returns none for weeks and days, whose number depends on the year.
pub fn Scale.blocks_per_year(self) -> Int? {
  match @unit {
    :year => 1
    :half => 2
    :quarter => 4
    :period => @calendar.periods_per_year()
    :week | :day => none
  }
}

// Returns the index of the year's first block.
pub fn Scale.first_index(self, year: NearYear) -> Index {
  if @blocks_per_year() is some(count) { return year * count }
  start = @calendar.year_start(year)
  if @unit == :week { fiscal.week_at(@weekday(), start) } else { start }
}

// Whether the block's year is named with four digits.
pub spec fn Scale.has_name(self, index: Int) -> Bool {
  @first_index(@calendar.year_named(0)) <= index < @first_index(@calendar.year_named(10_000))
}

// Returns the block's first day.
pub fn Scale.start(self, index: Int) -> Int {
  // The last Index ends where the block after it starts.
  require -10_000_000 <= index <= 10_000_001

  match @unit {
    :year => @calendar.year_start(index)
    :half => @quarter_start(index * 2)
    :quarter => @quarter_start(index)
    :period => {
      count = @calendar.periods_per_year()
      @calendar.period_start(index.floor_div(count), index.floor_mod(count))
    }
    :week => fiscal.week_start(@weekday(), index)
    :day => index
  }
}

// Returns the block's last day.
pub fn Scale.end(self, index: Index) -> Int { @start(index + 1) - 1 }

// Returns the index of the block that the date is in.
pub fn Scale.index_at(self, date: time.Date) -> Index {
  claim @start(result) <= date.day_number() <= @end(result)
  claim if @blocks_per_year() is none { days.is_date(result) } else { -100 <= result <= 140_000 }

  day = date.day_number()
  match @unit {
    :day => day
    :week => fiscal.week_at(@weekday(), day)
    :year | :half | :quarter | :period => {
      year = @calendar.year_at(date)
      proof years_start_with_a_block(self, year)
      last = @first_index(year + 1) - 1
      for index in @first_index(year)..last {
        // The blocks that were passed over ended before the day.
        invariant @start(index) <= day

        if day <= @end(index) { return index }
      }

      last
    }
  }
}

fn Scale.quarter_start(self, quarter: Int) -> Int {
  require -40_000_000 <= quarter <= 40_000_000

  @calendar.period_start(quarter.floor_div(4), @calendar.periods_in_quarters(quarter.floor_mod(4)))
}

fn Scale.weekday(self) -> fiscal.Weekday {
  require @unit == :week

  :weeks(weeks) = @calendar.layout else panic("only a calendar of weeks is cut into weeks")
  weeks.starts_on
}
