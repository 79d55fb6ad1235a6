// Days and months as plain counts. A fiscal year can reach past either end of what a time.Date
// holds, so the arithmetic is done on these, and only an answer has to fit in a Date.

import time

const days_in_400_years = 146_097

// Returns the date's month, counted from January of the year 0.
pub fn month_of(date: time.Date) -> Int { date.year * 12 + date.month - 1 }

// Returns the number of a day in a month that's counted as by `month_of`. If the month is too short
// to have that day, it's the month's last.
pub fn day_in_month(month: Int, day: time.Day) -> Int {
  // The calendar repeats every 400 years, so a Date in the first 400 can stand for any other.
  year = month.floor_div(12)
  (year_in_cycle, month_in_year) = (year.floor_mod(400), month.floor_mod(12) + 1)
  first = time.Date { year: year_in_cycle, month: month_in_year, day: 1 }
  days_before = min(day, time.days_in_month(year_in_cycle, month_in_year)) - 1
  year.floor_div(400) * days_in_400_years + first.day_number() + days_before
}

pub proof fn months_are_in_order(earlier: Int, later: Int, day: time.Day) {
  require -1_000_000_000 <= earlier < later <= 1_000_000_000

  decreases later - earlier
  claim day_in_month(earlier, day) < day_in_month(later, day)

  prove day_in_month(later - 1, day) < day_in_month(later, day)

  if earlier < later - 1 { months_are_in_order(earlier, later - 1, day) }
}
