// Checks the first and last years that a Date holds. Dates and weekdays repeat every 400 years, so
// an answer there is the one from 400 years further in, or is refused because that doesn't fit.

import periods { Calendar, Period }
import time { Date }
import ./helpers { expect_reads_back }
import ./model { ends_of, plus }

const days_in_400_years = 146_097

// Moves a period outward, and returns none if its dates or its years' names no longer fit.
fn ends_moved(inner: Period, cycles: Int) -> (Date, Date)? {
  for digits in inner.label.bytes.split_where(byte => not byte.is_digit()) {
    if digits.size == 4
        and digits.to_int() is some(year)
        and not (0 <= year + cycles * 400 <= 9999) {
      return none
    }
  }

  days = cycles * days_in_400_years
  (try inner.first.plus_days(days), try inner.last.plus_days(days))
}

fn expect_same_as_inner(text: Str, calendar: Calendar, today: Date) {
  cycles = if today.year < 5000 { -1 } else { 1 }
  inner = periods.parse(text, calendar, plus(today, -cycles * days_in_400_years))
  ends = ends_moved(inner, cycles) else {
    expect periods.parse(text, calendar, today) fails :out_of_range
    return
  }

  period = periods.parse(text, calendar, today)
  expect ends_of(period) == ends
  expect_reads_back(period, calendar, today)

  inner_match = inner.year_earlier() else {
    expect period.year_earlier() is none
    return
  }

  match ends_moved(inner_match, cycles) {
    some(expected) => expect period.year_earlier().map(ends_of) == expected
    none => expect period.year_earlier() fails :out_of_range
  }
}

fn expect_every_phrase(calendar: Calendar, today: Date) {
  for noun in ["year", "half", "quarter", "month", "period", "week", "day", "calendar year"] {
    if noun == "week" and calendar.layout is :months { continue }
    for text in [
      "this {noun}",
      "{noun} to date",
      "last 2 {noun}",
      "next 2 {noun}",
      "2 {noun} ago",
    ] {
      expect_same_as_inner(text, calendar, today)
    }
  }

  for text in ["YTD last period", "QTD tomorrow", "CYTD Jan"] {
    expect_same_as_inner(text, calendar, today)
  }
}

type Offset = Int where 0 <= it < 20

test "the first and last years are like any others, as far as they go" (
  calendar: Calendar,
  offset: Offset,
) {
  for days_in in offset..1200 by 20 {
    expect_every_phrase(calendar, plus(Date { year: 0, month: 1, day: 1 }, days_in))
    expect_every_phrase(calendar, plus(Date { year: 9999, month: 12, day: 31 }, -days_in))
  }
}
