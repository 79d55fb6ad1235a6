// Follows README.md's advice for a year that's known by its end, and checks where the years end.

import periods { Calendar, StartRule, Weekday, Weeks }
import time { Date }
import ../src/samples { date }
import ./model { ends_of, plus }

// A year ends on the weekday that `rule` picks around this date. February 29 is February's last
// day.
data YearEnd { month: time.Month, day: time.Day, weekday: Weekday, rule: StartRule }

fn YearEnd.date_in(self, year: Int) -> Date { Date { year, month: @month, day: 1 }.with_day(@day) }

// The calendar that README.md leads to, or none if it says that there isn't one.
fn YearEnd.advised(self) -> Calendar? {
  starts_on = Weekday.all[(Int(@weekday) + 1) % 7]
  if (@month, @day) != (2, 28) { return starting(plus(@date_in(2024), 1), starts_on, @rule) }
  match @rule {
    :nearest => starting(date("2024-02-26"), starts_on, :on_or_after)
    :on_or_before => starting(date("2024-02-23"), starts_on, :on_or_after)
    :on_or_after => none
  }
}

fn starting(start: Date, starts_on: Weekday, rule: StartRule) -> Calendar {
  Calendar {
    ..in_months(start),
    layout: :weeks(Weeks { starts_on, rule, pattern: :four_four_five }),
  }
}

fn in_months(start: Date) -> Calendar {
  Calendar { start_month: start.month, start_day: start.day, named_for: :last_year }
}

fn days_of_year(calendar: Calendar, name: time.Year) -> (Date, Date) {
  ends_of(periods.in_year(calendar, name, :year)[0])
}

test "a year can end on the Saturday nearest February 28" {
  end = YearEnd { month: 2, day: 28, weekday: :saturday, rule: :nearest }
  calendar = end.advised() else panic("README.md gives one")
  expect days_of_year(calendar, 2029) == (date("2028-02-27"), date("2029-03-03"))
  expect days_of_year(calendar, 2012) == (date("2011-02-27"), date("2012-02-25"))
  for year in 2000..=2050 {
    (_, last) = days_of_year(calendar, year)
    expect last.weekday() == 6 and time.days_between(end.date_in(year), last).abs() <= 3
  }
}

fn YearEnd.is_kept_by(self, calendar: Calendar) -> Bool {
  // Leap years and common ones begin on every weekday here, and 2100 has no leap day.
  for year in 2072..=2104 {
    (_, last) = days_of_year(calendar, year)
    days_late = time.days_between(@date_in(year), last)
    is_in_reach = match @rule {
      :nearest => -3 <= days_late <= 3
      :on_or_after => 0 <= days_late <= 6
      :on_or_before => -6 <= days_late <= 0
    }

    if not is_in_reach or last.weekday() != Int(@weekday) + 1 { return false }
  }

  true
}

fn every_date() -> List<Date> { date("2024-01-01").through(date("2024-12-31")) }

test "the advice gives every year's end, unless no calendar can" {
  (weekday, rule) = (each(Weekday.all), each(StartRule.all))
  for day in every_date() {
    end = YearEnd { month: day.month, day: day.day, weekday, rule }
    if end.advised() is some(calendar) {
      expect end.is_kept_by(calendar)
    } else {
      for start in every_date() {
        for starts_on in Weekday.all {
          expect not StartRule.all.any(other => end.is_kept_by(starting(start, starts_on, other)))
        }
      }
    }
  }
}

fn always_ends_on(calendar: Calendar, end: Date) -> Bool {
  [2023, 2024, 2100].all(
    year => days_of_year(calendar, year).1
      == Date { year, month: end.month, day: 1 }.with_day(end.day)
  )
}

test "a year of months can end on any date but February 28" {
  for end in every_date() {
    if (end.month, end.day) == (2, 28) {
      expect not every_date().any(start => always_ends_on(in_months(start), end))
    } else {
      expect always_ends_on(in_months(plus(end, 1)), end)
    }
  }
}
