// Examples of a name with "last year", such as "Q3 last year" or "PYTD".

import /src/samples { apple, australia, january, retail }
import ./reading { before, read }

test "last year gives the match of all that comes before it" {
  expect read(each("Q3 last year", "Q3 of prior year", "this quarter previous year"))
    == "Q3 FY2024: 2024-01-01..2024-03-31"
  expect read("Nov last year") == "Nov 2023: 2023-11-01..2023-11-30"
  expect read("last month last year") == "Jan 2024: 2024-01-01..2024-01-31"
  expect read("YTD Jan last year") == "P01–P07 FY2024: 2023-07-01..2024-01-31"
  expect read("YTD Jun last year", today: "2025-07-01") == "P01–P12 FY2024: 2023-07-01..2024-06-30"
  expect read("YTD last year") == "FY2024 to 2024-02-14: 2023-07-01..2024-02-14"
  expect read("Nov to today last year") == "Nov 2023 to 2024-02-14: 2023-11-01..2024-02-14"
  expect read("last year last year") == "FY2023: 2022-07-01..2023-06-30"
  expect read("the last year") == "FY2024: 2023-07-01..2024-06-30"
}

test "the same period last year is this one's match" {
  expect read(each("same quarter last year", "the same fiscal quarter of prior year"))
    == "Q3 FY2024: 2024-01-01..2024-03-31"
  expect read("YTD same month last year") == "P01–P08 FY2024: 2023-07-01..2024-02-29"
  expect read("same day last year", retail) == "2024-02-16: 2024-02-16..2024-02-16"
  expect read("same day last year", today: "2024-02-29") fails :no_such_period
  expect read("same week last year", retail, "2024-01-30") fails :no_such_period
  expect read("same week last year") fails :no_weeks
  expect read(each("same quarter", "same last year", "same Q3 last year")) fails :unrecognized
}

test "YTD last year has other names" {
  text = each(
    "prior YTD",
    "PYTD",
    "last year YTD",
    "last year to date",
    "the prior year-to-date",
    "prior year YTD",
    "previous year YTD",
    "previous year to date",
  )
  expect read(text) == "FY2024 to 2024-02-14: 2023-07-01..2024-02-14"
  expect read(text, retail) == "FY2024 to 2024-02-16: 2024-02-04..2024-02-16"
  expect read("{text} {each("last year", "Jan")}") fails :unrecognized
}

test "a total may end with a block of last year" {
  expect read("Mar last year YTD") == "P01–P09 FY2024: 2023-07-01..2024-03-31"
  expect read("YTD Mar last year") == "P01–P09 FY2023: 2022-07-01..2023-03-31"
  expect read("same month last year QTD") == "P07–P08 FY2024: 2024-01-01..2024-02-29"
  expect read("W53 last year QTD", retail, "2024-06-01") == "W40–W53 FY2023: 2023-10-29..2024-02-03"
  expect read(
    each("Jan FY25 last year YTD", "Feb last year MTD", "last year QTD", "prior year QTD")
  ) fails :unrecognized
}

test "a total's end may be any name or phrase, a year earlier" {
  expect read("Q2 of prior year YTD").starts_with("Q1–Q2 FY2024:")
  expect read("2 months ago last year QTD").starts_with("P04–P06 FY2024:")
  expect read("yesterday previous year MTD").starts_with("Feb 2024 to 2024-02-13:")
  expect read("same week last year YTD", retail) == "W01–W02 FY2024: 2024-02-04..2024-02-17"
}

test "the last quarter of last year isn't taken for last quarter a year earlier" {
  text = each(
    "last quarter of last year",
    "last 3 months of last year",
    "last day of last year",
    "the last full month of prior year",
    "last month of last year YTD",
    "YTD last month of last year",
  )
  expect read(text, each(australia, january)) fails :ambiguous_last
  expect read("last week of last year", retail) fails :ambiguous_last
}

test "the last of last year has its own reason, whatever else is in the name" {
  text = each(
    "last week of last year",
    "last full 2 full fiscal half-years of previous year",
    "last month of last year YTD last year",
    "last quarter of last year to date",
    "Q1 to last quarter of last year",
  )
  expect read(text) fails :ambiguous_last
  expect read("{each("last", "last months", "last 0 days")} of last year") fails :unrecognized
}

test "last year is still read without of, or after anything but last and a unit" {
  expect read("last quarter last year").starts_with("Q2 FY2024:")
  expect read("first quarter of last year").starts_with("Q1 FY2024:")
  expect read("same quarter of last year").starts_with("Q3 FY2024:")
  expect read("last 3 months to Dec of last year").starts_with("Oct–Dec 2023:")
  expect read("{each("previous", "prior")} quarter of last year").starts_with("Q2 FY2024:")
  expect read("{each("TTM", "trailing 12 months")} of last year").starts_with("Feb 2023–Jan 2024:")
}

test "last year comes once, and never after a written year" {
  name = each("Q3 FY25", "Q5 FY25", "Q1 FY25–Q3", "Nov to 2025-02-14", "YTD Jan 2025", "11/12")
  expect read("{name} last year") fails :unrecognized
  expect read("{each("Q3", "YTD", "YTD Jan", "last year")} last year last year") fails :unrecognized
  expect read(each("of last year", "Q3 of of last year", "Q1 to last year")) fails :unrecognized
}

test "last year is refused if there's no match that's over" {
  expect read("next 2 years last year") fails :no_such_period
  expect read("next year last year", today: "2025-06-30") fails :no_such_period
  expect read("today last year", today: "2024-02-29") fails :no_such_period
}

test "last year keeps the reason for what comes before it" {
  expect read("Q2 to date last year") fails :not_in_progress
  expect read("W53 last year") fails :no_weeks
  expect read("YTD Jan last year", retail) fails :mixed_total
  expect read("next month last year", today: "9999-12-31") fails :out_of_range
}

test "W53 last year is last year's 53rd week, unless this year's has a match" {
  expect read("W53 last year", retail, "2024-06-01") == "W53 FY2023: 2024-01-28..2024-02-03"
  expect read("W53 last year", retail, each("2024-01-30", "2025-02-14")) fails :no_such_period
  expect read("W52–W53 last year", retail, "2024-06-01") fails :no_such_period
  expect read("W53 last year", apple, "2023-06-01") == before("W53 FY23", apple)
}
