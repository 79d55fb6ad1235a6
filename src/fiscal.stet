// The caller's fiscal calendar, and where its years and periods begin.
//
// A `year` here is the calendar year of a fiscal year's start date, whatever the fiscal year is
// named. A `day` is a day number, as in time.Date.day_number.

import time
import ./days

// Describes an organization's fiscal year.
pub data Calendar {
  start_month: time.Month,
  // A month that's too short for this day uses its last day.
  start_day: time.Day = 1,
  named_for: NamedFor,
  layout: Layout = :months,
}

// A year that runs from July 2023 to June 2024 is FY2023 by `first_year`, and FY2024 by
// `last_year`. If the start date is January 1, the two are the same.
pub type NamedFor = first_year | last_year

// A year is twelve months that each begin on the start day, or else 52 or 53 whole weeks.
pub type Layout = months | weeks(Weeks)

// The year begins on the `starts_on` day that `rule` picks, around the calendar's start date.
pub data Weeks {
  starts_on: Weekday,
  rule: StartRule,
  pattern: Pattern,
  extra_week_in: ExtraWeek = :last_period,
}

// The weeks in each of a quarter's three periods, or else thirteen periods of four weeks, where one
// quarter has four periods.
pub type Pattern =
  | four_four_five
  | four_five_four
  | five_four_four
  | thirteen_periods(long_quarter: Quarter)

pub type Quarter = Int where 1 <= it <= 4

// The period that's a week longer in a year of 53 weeks.
pub type ExtraWeek = last_period | period(PeriodNumber)

// Every calendar has these periods. A thirteenth is `last_period`.
pub type PeriodNumber = Int where 1 <= it <= 12

pub type Weekday = monday | tuesday | wednesday | thursday | friday | saturday | sunday

pub table StartRule | most_days_early: Int {
  on_or_after       | 0
  nearest           | 3
  on_or_before      | 6
}

pub const gregorian = Calendar { start_month: 1, named_for: :first_year }

// A count such as "last 3000000 years" reaches far past the years that a Date holds before it's
// refused. This has room for that, and keeps the arithmetic from overflowing.
pub type Year = Int where -50_000_000 <= it <= 50_000_000

// A day or a week of such a year, with room to spare.
type DayOrWeek = Int where -50_000_000_000 <= it <= 50_000_000_000

// Counts weeks that begin on this weekday. Day 4, January 5, 1970, was a Monday.
pub fn week_at(starts_on: Weekday, day: DayOrWeek) -> Int {
  (day - 4 - Int(starts_on)).floor_div(7)
}

pub fn week_start(starts_on: Weekday, week: DayOrWeek) -> Int { week * 7 + 4 + Int(starts_on) }

// Whether the twelve months from the start date reach into a second calendar year.
internal fn Calendar.straddles_new_year(self) -> Bool { @start_month != 1 or @start_day != 1 }

// Whether the periods are exactly the calendar's months.
internal fn Calendar.has_calendar_months(self) -> Bool { @layout is :months and @start_day == 1 }

internal fn Calendar.name_of(self, year: Year) -> Int { year + @name_offset() }

internal fn Calendar.year_named(self, name: Year) -> Int { name - @name_offset() }

fn Calendar.name_offset(self) -> Int {
  if @named_for == :last_year and @straddles_new_year() { 1 } else { 0 }
}

// The month that the first period stands for. If a year starts on January 26, that's February, and
// if it starts on December 26, it's 13, for January of the next calendar year.
internal fn Calendar.first_month(self) -> Int { @start_month + Int(@start_day > 15) }

// The month of the year's start date.
fn Calendar.start_month_of(self, year: Year) -> days.Month { year * 12 + @start_month - 1 }

internal fn Calendar.year_start(self, year: Year) -> Int {
  start_date = days.day_in_month(@start_month_of(year), @start_day)
  match @layout {
    :months => start_date
    :weeks(weeks) => {
      latest = start_date - weeks.rule.most_days_early + 6
      week_start(weeks.starts_on, week_at(weeks.starts_on, latest))
    }
  }
}

internal fn Calendar.has_extra_week(self, year: Year) -> Bool {
  require year < 50_000_000

  @year_start(year + 1) - @year_start(year) == 53 * 7
}

// Returns the fiscal year that the date is in.
internal fn Calendar.year_at(self, date: time.Date) -> Int {
  claim date.year - 2 <= result <= date.year + 1
  claim @year_start(result) <= date.day_number() < @year_start(result + 1)

  // A year of weeks can begin up to six days from its start date, and so across a New Year.
  for year in reverse date.year - 1..=date.year + 1 {
    if @year_start(year) <= date.day_number() { return year }
  }

  date.year - 2
}

internal fn Calendar.periods_per_year(self) -> Int {
  if @layout is :weeks(Weeks { pattern: :thirteen_periods(_), .. }) { 13 } else { 12 }
}

// Returns how many periods the first few quarters of a year have.
internal fn Calendar.periods_in_quarters(self, quarters: Int) -> Int {
  require 0 <= quarters <= 4

  match @layout {
    :weeks(Weeks { pattern: :thirteen_periods(long), .. }) if long <= quarters => quarters * 3 + 1
    else => quarters * 3
  }
}

// Returns the first day of the period that has `before` others before it in its year.
internal fn Calendar.period_start(self, year: Year, before: Int) -> Int {
  require year < 50_000_000
  require 0 <= before < @periods_per_year()

  :weeks(weeks) = @layout else return days.day_in_month(@start_month_of(year) + before, @start_day)
  start = @year_start(year)
  is_long_year = @year_start(year + 1) - start == 53 * 7
  follows_extra_week = is_long_year and weeks.extra_week_in is :period(number) and number <= before
  start + 7 * (weeks.pattern.weeks_in_first(before) + Int(follows_extra_week))
}

// Returns how many weeks the first few periods of a 52-week year have.
fn Pattern.weeks_in_first(self, periods: Int) -> Int {
  require 0 <= periods <= 13

  long_periods = match self {
    :four_four_five => periods / 3
    :four_five_four => (periods + 1) / 3
    :five_four_four => (periods + 2) / 3
    :thirteen_periods(_) => 0
  }

  periods * 4 + long_periods
}

// A year of weeks has 52 or 53 of them, and a year of months has 365 days or 366.
internal proof fn year_lengths(calendar: Calendar, year: Int) {
  require -10_000_000 <= year <= 10_000_000

  spec length = calendar.year_start(year + 1) - calendar.year_start(year)

  claim if calendar.layout is :months {
    365 <= length <= 366
  } else {
    length == 52 * 7 or length == 53 * 7
  }
}

// Each year of 52 weeks begins the next at least a day earlier, and a year can only move by six.
internal proof fn seven_years_have_an_extra_week(calendar: Calendar, year: Int) {
  require -10_000_000 <= year <= 10_000_000

  claim calendar.year_start(year) - calendar.year_start(year - 7) > 7 * 52 * 7

  days.years_have_their_days(calendar.start_month_of(year), calendar.start_day, 7)
}

// Two years in a row never both have 53 weeks.
internal proof fn extra_weeks_are_apart(calendar: Calendar, year: Int) {
  require -1_000_000 <= year <= 1_000_000

  claim calendar.year_start(year + 1) - calendar.year_start(year - 1) < 2 * 53 * 7

  days.twelve_months_are_a_year(calendar.start_month_of(year), calendar.start_day)

  // With the next year's, that's at most 732 days, and a start only moves by six.
  days.twelve_months_are_a_year(calendar.start_month_of(year + 1), calendar.start_day)
}

// `later` may be one past the year's last period, which stands for the next year's first.
internal proof fn periods_are_in_order(calendar: Calendar, year: Int, earlier: Int, later: Int) {
  require -10_000_000 <= year <= 10_000_000
  require 0 <= earlier < later <= calendar.periods_per_year()

  claim calendar.period_start(year, earlier)
    < if later < calendar.periods_per_year() {
      calendar.period_start(year, later)
    } else {
      calendar.period_start(year + 1, 0)
    }

  year_lengths(calendar, year)
}
