// Checks `in_year`, and what the package tells its users. The examples of `parse` are in
// tests/examples/, with a file for each kind of name. The other tests in tests/ generate cases.

import ./src/samples { australia, costco, date, january, retail }
import ./tests/examples/reading { read, shown }

// Listing a year

test "a year lists its parts, with their labels" {
  expect in_year(australia, 2024, :quarter).map(shown) == [
    "Q1 FY2024: 2023-07-01..2023-09-30",
    "Q2 FY2024: 2023-10-01..2023-12-31",
    "Q3 FY2024: 2024-01-01..2024-03-31",
    "Q4 FY2024: 2024-04-01..2024-06-30",
  ]

  expect in_year(retail, 2023, :year).map(shown) == ["FY2023: 2023-01-29..2024-02-03"]
  expect shown(in_year(retail, 2023, :week)[52]) == "W53 FY2023: 2024-01-28..2024-02-03"
  expect shown(in_year(costco, 2023)[12]) == "P13 FY2023: 2023-07-31..2023-09-03"
}

test "a period includes both of its ends" {
  february = in_year(january, 2024)[1]
  expect february.day_count() == 29
  expect february.contains(date("2024-02-01")) and february.contains(date("2024-02-29"))
  expect not february.contains(date("2024-01-31")) and not february.contains(date("2024-03-01"))
}

test "a year that can't be listed is refused" {
  expect in_year(australia, 2024, :week) fails :no_weeks
  expect in_year(australia, 0) fails :out_of_range
  expect in_year(retail, 9999) fails :out_of_range
  expect in_year(january, 0).size == 12 and in_year(january, 9999).size == 12
}

type InnerYear = Int where 2 <= it <= 9997

test "a year's parts hold each of its days once" (scale: Scale, name: InnerYear) {
  whole = in_year(scale.calendar, name, :year)[0]
  parts = in_year(scale.calendar, name, scale.unit)
  expect parts.flat_map(part => part.first.through(part.last)) == whole.first.through(whole.last)

  years = Scale { ..scale, unit: :year }
  if years.end(years.index_at(whole.first) + 1) > date("9999-12-31").day_number() {
    expect name == 9997
    expect in_year(scale.calendar, name + 1, :year) fails :out_of_range
  } else {
    expect whole.last.plus_days(1) == in_year(scale.calendar, name + 1, :year)[0].first
  }
}

test "FY9998 is refused if its extra week ends in the year 10000" {
  late = Calendar { ..retail, start_month: 12, start_day: 30 }
  expect read("W52 FY9998", late) == "W52 FY9998: 9999-12-19..9999-12-25"
  expect in_year(late, 9998, :year) fails :out_of_range
}

// Warnings and messages

test "the names that README.md warns of mean what it says" {
  expect read("same period last year") == "P08 FY2024: 2024-02-01..2024-02-29"
  expect read("Dec to Dec 2024") == "Dec 2024: 2024-12-01..2024-12-31"
  expect read("LTM Dec last year", january) == "Jan–Dec 2023: 2023-01-01..2023-12-31"
  expect read("Dec last year", january) == "Dec 2024: 2024-12-01..2024-12-31"
}

fn message(text: Str) -> Text {
  read(text) catch problem { "{problem}" }
}

test "a refusal says what's wrong" {
  expect message("soon") == "that isn't a period name such as Q3 FY24, Nov 2024 or last quarter"
  expect message("Q5") == "that year has no such period or date"
  expect message("Q1–P07")
    == "a span's ends must be the same kind of period, unless it ends on a date"
  expect message("FY25–FY24") == "the span ends before it begins"
  expect message("FY0000") == "the period is outside the years 0000 to 9999"
}

test "a refusal says what to write instead" {
  expect "{Problem.not_in_progress}"
    == `the period isn't in progress: write its name alone or followed by "to today"`
  expect "{Problem.ambiguous_years}"
    == "write one fiscal year as FY2023/24, two as FY23 to FY24, a month by name, "
      + "a week as W07 FY2024, or a date as 2024-11-12"
  expect "{Problem.iso_week}" == "ISO weeks aren't read: write a fiscal week as W07 FY2024"
  expect "{Problem.mixed_total}"
    == "the total mixes fiscal and calendar: try YTD P07, YTD last period or CYTD Jan"
  expect "{Problem.ambiguous_last}"
    == "write Q4 last year for the final one, or last quarter last year for the match"
  expect "{Problem.end_not_over}"
    == "the end isn't over yet: write an earlier one, or a span such as Mar to Feb"
}
