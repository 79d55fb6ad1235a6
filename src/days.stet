// Days and months as plain counts. A fiscal year can reach past either end of what a time.Date
// holds, so the arithmetic is done on these, and only an answer has to fit in a Date.

import time

const days_in_400_years = 146_097

// A month, counted from January of the year 0.
pub type Month = Int where -1_000_000_000 <= it <= 1_000_000_000

// A day of such a month, counted as by time.Date.day_number.
pub type Day = Int where -40_000_000_000 <= it <= 40_000_000_000

// Whether a time.Date can hold this day.
pub spec fn is_date(day: Int) -> Bool { -719_528 <= day <= 2_932_896 }

pub fn month_of(date: time.Date) -> Month { date.year * 12 + date.month - 1 }

// If the month is too short to have this day, it's the month's last.
pub fn day_in_month(month: Month, day: time.Day) -> Day {
  // The calendar repeats every 400 years, so a Date in the first 400 can stand for any other.
  year = month.floor_div(12)
  (year_in_cycle, month_in_year) = (year.floor_mod(400), month.floor_mod(12) + 1)
  first = time.Date { year: year_in_cycle, month: month_in_year, day: 1 }
  days_before = min(day, time.days_in_month(year_in_cycle, month_in_year)) - 1
  year.floor_div(400) * days_in_400_years + first.day_number() + days_before
}

pub proof fn months_are_in_order(earlier: Month, later: Month, day: time.Day) {
  require earlier < later

  decreases later - earlier
  claim day_in_month(earlier, day) < day_in_month(later, day)

  if earlier < later - 1 { months_are_in_order(earlier, later - 1, day) }
}

pub proof fn days_are_in_order(earlier: Month, day: time.Day, later: Month, later_day: time.Day) {
  claim if earlier < later { day_in_month(earlier, day) < day_in_month(later, later_day) }

  if earlier < later {
    prove day_in_month(later - 1, day) < day_in_month(later, later_day)
  }

  if earlier < later - 1 { months_are_in_order(earlier, later - 1, day) }
}

pub proof fn twelve_months_are_a_year(month: Month, day: time.Day) {
  require month >= -999_999_988

  claim 365 <= day_in_month(month, day) - day_in_month(month - 12, day) <= 366
}

pub proof fn years_have_their_days(month: Month, day: time.Day, years: Size) {
  require month - 12 * years >= -1_000_000_000

  decreases years
  claim day_in_month(month, day) - day_in_month(month - 12 * years, day) >= 365 * years

  if years > 0 {
    twelve_months_are_a_year(month, day)
    years_have_their_days(month - 12, day, years - 1)
  }
}

// This module's arithmetic agrees with the time module's on every date.
pub proof fn a_date_is_in_its_month(date: time.Date) {
  claim day_in_month(month_of(date), date.day) == date.day_number()
}
