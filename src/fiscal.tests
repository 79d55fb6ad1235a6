import ./samples { apple, australia, date, january, retail, uk_tax }

fn start_of(calendar: Calendar, name: Int) -> Text {
  "{time.Date.from_day_number(calendar.year_start(calendar.year_named(name)))}"
}

test "a year is named for its first or its last calendar year" {
  expect start_of(australia, 2024) == "2023-07-01"
  expect start_of(uk_tax, 2024) == "2024-04-06"
  expect start_of(january, 2024) == "2024-01-01"
}

test "years of weeks begin on their published dates" {
  expect [2017, 2018, 2023, 2024].map(name => start_of(retail, name))
    == ["2017-01-29", "2018-02-04", "2023-01-29", "2024-02-04"]

  expect [2017, 2018, 2023, 2024].map(name => start_of(apple, name))
    == ["2016-09-25", "2017-10-01", "2022-09-25", "2023-10-01"]
}

test "a year that begins late can hold days of three calendar years" {
  late = Calendar {
    start_month: 12,
    start_day: 31,
    named_for: :first_year,
    layout: :weeks(Weeks { starts_on: :monday, rule: :on_or_after, pattern: :four_four_five }),
  }

  expect late.year_at(date("2025-01-05")) == 2023
  expect late.year_at(date("2025-01-06")) == 2024
}

test "a date is in the year that's found for it" (calendar: Calendar, day: time.Date) {
  year = calendar.year_at(day)
  expect calendar.year_start(year) <= day.day_number() < calendar.year_start(year + 1)
}
