// Compares each day of a year's parts, and of their matches, with the model.

import periods { Calendar }
import time { Date }
import ./model { days_of, match_in, name_of }

type InnerYear = Int where 5 <= it <= 9995

fn dates_of(period: periods.Period) -> List<Date> { period.first.through(period.last) }

// The days of each part of a year, by names such as "Q3". The whole year's name is empty.
fn parts_of(calendar: Calendar, year: Int) -> Map<Text, List<Date>> {
  var dates = Map<Text, List<Date>>()
  for at, day in days_of(calendar, year) {
    var parts: List<Text> = ["", "H{(day.quarter + 1) / 2}", "Q{day.quarter}", "P{day.period}"]
    if calendar.layout is :weeks(_) { parts.push("W{at / 7 + 1}") }
    for part in parts { dates.get_or_insert(part, []).push(day.date) }
  }

  dates
}

test "each name has the model's days" (calendar: Calendar, year: InnerYear, today: Date) {
  name = name_of(calendar, year).zero_pad(4)
  for part, dates in parts_of(calendar, year) {
    expect dates_of(periods.parse("{part} FY{name}", calendar, today)) == dates
  }
}

test "each part matches the model's a year earlier" (
  calendar: Calendar,
  year: InnerYear,
  today: Date,
) {
  name = name_of(calendar, year + 1).zero_pad(4)
  for part, dates in parts_of(calendar, year) {
    // A week goes by its days, which have their own test.
    if part.starts_with("W") { continue }
    expect periods.parse("{part} FY{name}", calendar, today).year_earlier().map(dates_of) == dates
  }
}

test "relative quarters have the model's days" (calendar: Calendar, year: InnerYear, pick: u16) {
  (last_year, days) = (days_of(calendar, year - 1), days_of(calendar, year))
  today = days[Int(pick) % days.size]
  previous_year = if today.quarter == 1 { last_year } else { days }
  previous = previous_year.filter(day => day.quarter % 4 + 1 == today.quarter)
  so_far = days.filter(day => day.date <= today.date)
  for (text, expected) in [
    ("last full quarter", previous),
    ("last full year", last_year),
    ("this quarter", days.filter(day => day.quarter == today.quarter)),
    ("year to date", so_far),
    ("period to date", so_far.filter(day => day.period == today.period)),
  ] {
    expect dates_of(periods.parse(text, calendar, today.date)) == expected.map(day => day.date)
  }
}

test "each day matches the model's day a year earlier" (calendar: Calendar, year: InnerYear) {
  last_year = days_of(calendar, year - 1)
  for day in days_of(calendar, year) {
    expected = match_in(last_year, day, calendar)
    found = periods.parse("today", calendar, day.date).year_earlier()
    expect found.map(dates_of) == expected.map(date => List.filled(1, date))
  }
}
