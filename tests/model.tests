// A slow model of a fiscal calendar, which walks through dates. The other tests compare the package
// with it, so it calls nothing of the package's.

import periods { Calendar, Unit, Weeks }
import time { Date }

pub fn plus(date: Date, days: Int) -> Date {
  date.plus_days(days) else panic("the year is an inner one")
}

pub fn start_date(calendar: Calendar, year: Int, months_later: Int = 0) -> Date {
  first = Date { year, month: calendar.start_month, day: 1 }
  month = first.plus_months(months_later) else panic("the year is an inner one")
  month.with_day(calendar.start_day)
}

fn first_day(calendar: Calendar, year: Int) -> Date {
  date = start_date(calendar, year)
  :weeks(weeks) = calendar.layout else return date
  candidates = match weeks.rule {
    :nearest => plus(date, -3).through(plus(date, 3))
    :on_or_after => date.through(plus(date, 6))
    :on_or_before => plus(date, -6).through(date)
  }

  candidates.first_where(day => day.weekday() == Int(weeks.starts_on) + 1)
    else panic("seven days have every weekday")
}

pub fn starts_on_january_1(calendar: Calendar) -> Bool {
  calendar.start_month == 1 and calendar.start_day == 1
}

pub fn name_of(calendar: Calendar, year: Int) -> Int {
  if calendar.named_for == :first_year {
    year
  } else {
    plus(start_date(calendar, year + 1), -1).year
  }
}

// The weeks in each period of a 52-week year, grouped by quarter.
fn usual_weeks(weeks: Weeks) -> List<List<Int>> {
  match weeks.pattern {
    :four_four_five => List.filled(4, [4, 4, 5])
    :four_five_four => List.filled(4, [4, 5, 4])
    :five_four_four => List.filled(4, [5, 4, 4])
    :thirteen_periods(long) =>
      List.filled_by(4, at => List.filled(if at + 1 == long { 4 } else { 3 }, 4))
  }
}

// A day of a year, and where it falls.
pub data Day { date: Date, quarter: Int, period: Int, day_of_period: Int }

pub fn days_of(calendar: Calendar, year: Int) -> List<Day> {
  (start, next) = (first_day(calendar, year), first_day(calendar, year + 1))
  var days = List<Day>(), period = 0
  for quarter in 1..=4 {
    for length in period_lengths(calendar, year, quarter) {
      period += 1
      for day_of_period in 1..=length {
        days.push(Day { date: plus(start, days.size), quarter, period, day_of_period })
      }
    }
  }

  expect days.size == time.days_between(start, next)
  days
}

fn period_lengths(calendar: Calendar, year: Int, quarter: Int) -> List<Int> {
  :weeks(weeks) = calendar.layout else {
    starts = List.filled_by(4, at => start_date(calendar, year, (quarter - 1) * 3 + at))
    return List.filled_by(3, at => time.days_between(starts[at], starts[at + 1]))
  }

  usual = usual_weeks(weeks)
  extra = time.days_between(first_day(calendar, year), first_day(calendar, year + 1)) - 364
  longer = match weeks.extra_week_in {
    :period(number) => Int(number)
    :last_period => usual.sum(lengths => lengths.size)
  }

  before = usual[..quarter - 1].sum(lengths => lengths.size)
  lengths = usual[quarter - 1]
  List.filled_by(
    lengths.size,
    at => lengths[at] * 7 + if before + at + 1 == longer { extra } else { 0 },
  )
}

// These leave room for several years on each side.
pub type MiddleYear = Int where 20 <= it <= 9980

pub const gregorian = Calendar { start_month: 1, named_for: :first_year }

// A whole quarter, week or the like. `year` is the calendar year of its fiscal year's start date.
pub data Block { year: Int, number: Int, first: Date, last: Date }

// Cuts some years into blocks of one unit, in order.
pub fn blocks_of(calendar: Calendar, unit: Unit, first_year: Int, last_year: Int) -> List<Block> {
  var blocks = List<Block>()
  for year in first_year..=last_year {
    for at, day in days_of(calendar, year) {
      number = match unit {
        :year => 1
        :half => (day.quarter + 1) / 2
        :quarter => day.quarter
        :period => day.period
        :week => at / 7 + 1
        :day => at + 1
      }

      if blocks.last() is some(block) and block.year == year and block.number == number {
        blocks[blocks.size - 1].last = day.date
      } else {
        blocks.push(Block { year, number, first: day.date, last: day.date })
      }
    }
  }

  blocks
}

pub fn ends_of(period: periods.Period) -> (Date, Date) { (period.first, period.last) }

// Searches the previous year's days for this day's match.
pub fn match_in(last_year: [Day], day: Day, calendar: Calendar) -> Date? {
  last_year.first_where(
    other => other.period == day.period
      and if calendar.layout is :weeks(_) or day.day_of_period == 1 {
        other.day_of_period == day.day_of_period
      } else {
        other.date.month == day.date.month and other.date.day == day.date.day
      }
  )?.date
}
