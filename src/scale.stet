// Cuts time into blocks of one unit, such as a calendar's quarters, and gives them consecutive
// indexes that run on from year to year. Only a block's start is worked out. It ends where the next
// one starts, so blocks can't leave a gap.

import time
import ./fiscal { Calendar }
import ./problem { Problem }

pub type Unit = year | half | quarter | period | week | day

// A calendar of months has no weeks, since nothing says which weekday they would start on.
pub data Scale { calendar: Calendar, unit: Unit }
  where unit != :week or calendar.layout is :weeks(_)

pub fn Scale.of(calendar: Calendar, unit: Unit) -> Scale fails Problem {
  if unit == :week and calendar.layout is :months { fail :no_weeks }
  Scale { calendar, unit }
}

// Returns none for weeks and days, whose number depends on the year.
pub fn Scale.blocks_per_year(self) -> Int? {
  match @unit {
    :year => 1
    :half => 2
    :quarter => 4
    :period => @calendar.periods_per_year()
    :week | :day => none
  }
}

// Returns the index of the year's first block.
pub fn Scale.first_index(self, year: Int) -> Int {
  if @blocks_per_year() is some(count) { return year * count }
  start = @calendar.year_start(year)
  if @unit == :week { fiscal.week_at(@weekday(), start) } else { start }
}

// Returns the block's first day.
pub fn Scale.start(self, index: Int) -> Int {
  match @unit {
    :year => @calendar.year_start(index)
    :half => @quarter_start(index * 2)
    :quarter => @quarter_start(index)
    :period => {
      count = @calendar.periods_per_year()
      @calendar.period_start(index.floor_div(count), index.floor_mod(count))
    }
    :week => fiscal.week_start(@weekday(), index)
    :day => index
  }
}

// Returns the block's last day.
pub fn Scale.end(self, index: Int) -> Int { @start(index + 1) - 1 }

// Returns the index of the block that the date is in.
pub fn Scale.index_at(self, date: time.Date) -> Int {
  day = date.day_number()
  match @unit {
    :day => day
    :week => fiscal.week_at(@weekday(), day)
    :year | :half | :quarter | :period => {
      var index = @first_index(@calendar.year_at(date))
      while @end(index) < day { index += 1 }
      index
    }
  }
}

fn Scale.quarter_start(self, quarter: Int) -> Int {
  @calendar.period_start(quarter.floor_div(4), @calendar.periods_in_quarters(quarter.floor_mod(4)))
}

fn Scale.weekday(self) -> fiscal.Weekday {
  :weeks(weeks) = @calendar.layout else panic("only a calendar of weeks is cut into weeks")
  weeks.starts_on
}
