// Compares names that are followed by "last year" with their own matches, and with the model.

import periods { Calendar }
import time { Date }
import ./helpers { expect_reads_back }
import ./model { MiddleYear, blocks_of, days_of, ends_of }

// One of each kind of name that has no written year, apart from a bare W53.
const names: List<Text> = [
  "H2",
  "Q3",
  "P13",
  "W01",
  "W52",
  "Feb",
  "Nov–Feb",
  "Q4–Q1",
  "W52–W53",
  "Q2 to date",
  "Nov to date",
  "W53 to today",
  "from P07 to date",
  "today",
  "tomorrow",
  "this week",
  "this calendar quarter",
  "last year",
  "last 3 months",
  "TTM",
  "LTM Dec",
  "last 4 quarters to Q2",
  "last 4 weeks to W02",
  "last 2 weeks to W53",
  "next year",
  "next 2 years",
  "next 52 weeks",
  "next 365 days",
  "2 periods ago",
  "YTD",
  "WTD",
  "CYTD",
  "YTD Jan",
  "QTD W53",
  "YTD last week",
  "Q2 QTD",
  "MTD yesterday",
  "YTD next period",
  "YTD next full period",
]

fn expect_match(name: Str, text: Str, calendar: Calendar, today: Date, other_day: Date) {
  period = periods.parse(name, calendar, today) catch problem {
    expect periods.parse(text, calendar, today) fails problem
    return
  }

  if period.year_earlier() is some(earlier) and earlier.last < today {
    expect periods.parse(text, calendar, today) == earlier
    expect_reads_back(earlier, calendar, other_day)
  } else {
    expect periods.parse(text, calendar, today) fails :no_such_period
  }
}

test "last year gives a name's match if that's over, and otherwise a reason" (
  calendar: Calendar,
  year: MiddleYear,
  pick: u16,
  other_day: Date,
) {
  days = days_of(calendar, year)
  for today in [days[0].date, days[Int(pick) % days.size].date, days[days.size - 1].date] {
    for name in names {
      for ending in ["last year", "of prior year", "previous year"] {
        if ending.starts_with("of") and name is "last year" | "last 3 months" | "YTD last week" {
          expect periods.parse("{name} {ending}", calendar, today) fails :ambiguous_last
        } else {
          expect_match(name, "{name} {ending}", calendar, today, other_day)
        }
      }
    }

    for noun in ["year", "half", "quarter", "month", "fiscal month", "period", "week", "day"] {
      expect_match("this {noun}", "same {noun} last year", calendar, today, other_day)
    }

    expect_match("YTD", "PYTD", calendar, today, other_day)
  }
}

test "W53 last year is this year's match, or else last year's own" (
  start: Calendar,
  weeks: periods.Weeks,
  first_year: MiddleYear,
) {
  calendar = Calendar { ..start, layout: :weeks(weeks) }
  extra_weeks =
    blocks_of(calendar, :week, first_year - 1, first_year + 7).filter(week => week.number == 53)
  for year in blocks_of(calendar, :year, first_year, first_year + 7) {
    for today in [year.first, year.last] {
      has_one = extra_weeks.any(week => week.year == year.year)
      if not has_one and extra_weeks.first_where(week => week.year == year.year - 1) is some(week) {
        expect ends_of(periods.parse("W53 last year", calendar, today)) == (week.first, week.last)
      } else {
        expect_match("W53", "W53 last year", calendar, today, today)
      }
    }
  }
}
