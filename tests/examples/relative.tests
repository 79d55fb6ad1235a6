// Examples of phrases that are relative to today, such as "last quarter" or "FY25 to date".

import /src/samples { retail }
import ./reading { read }

test "last means the last full period" {
  text = each("last full quarter", "Last Quarter", "the previous complete fiscal quarter")
  expect read(text) == "Q2 FY2025: 2024-10-01..2024-12-31"
  expect read(each("last year", "prior FY")) == "FY2024: 2023-07-01..2024-06-30"
  expect read("last half-year") == "H1 FY2025: 2024-07-01..2024-12-31"
  expect read("last calendar year") == "CY2024: 2024-01-01..2024-12-31"
  expect read("yesterday") == "2025-02-13: 2025-02-13..2025-02-13"
}

test "a period is still in progress on its last day" {
  expect read("last full quarter", today: "2025-03-31").starts_with("Q2 FY2025")
  expect read("last full quarter", today: "2025-04-01").starts_with("Q3 FY2025")
  expect read("last full year", retail, "2024-02-03").starts_with("FY2022")
}

test "several periods can be counted back or forward" {
  text = each("last 12 full months", "last full 12 months", "trailing twelve months", "TTM")
  expect read(text) == "Feb 2024–Jan 2025: 2024-02-01..2025-01-31"
  expect read("last 2 weeks", retail, "2024-02-11")
    == "W53 FY2023–W01 FY2024: 2024-01-28..2024-02-10"
  expect read("last 7 days") == "2025-02-07 to 2025-02-13: 2025-02-07..2025-02-13"
  expect read("next two quarters") == "Q4 FY2025–Q1 FY2026: 2025-04-01..2025-09-30"
}

test "ago counts back to one whole period" {
  expect read("2 quarters ago") == "Q1 FY2025: 2024-07-01..2024-09-30"
  expect read("two months ago") == "Dec 2024: 2024-12-01..2024-12-31"
  expect read("2 fiscal months ago") == "P06 FY2025: 2024-12-01..2024-12-31"
  expect read("7 days ago") == "2025-02-07: 2025-02-07..2025-02-07"
  expect read("2 calendar years ago") == "CY2023: 2023-01-01..2023-12-31"
}

test "ago needs a count and a unit" {
  text = each("0 months ago", "months ago", "month ago", "2 ago", "last 2 months ago", "ago")
  expect read(text) fails :unrecognized
  expect read("{each(3_652_425, Int.max_value())} {each("days", "years")} ago") fails :out_of_range
}

test "trailing years are counted in months, unless they're said to be whole years" {
  expect read(each("trailing year", "trailing 1 year"))
    == "Feb 2024–Jan 2025: 2024-02-01..2025-01-31"
  expect read("trailing three years") == "Feb 2022–Jan 2025: 2022-02-01..2025-01-31"
  expect read(each("trailing 2 fiscal years", "trailing 2 full years", "last 2 years"))
    == "FY2023–FY2024: 2022-07-01..2024-06-30"
}

test "this means the whole of the period in progress" {
  expect read("this quarter") == "Q3 FY2025: 2025-01-01..2025-03-31"
  expect read("this month", retail) == "Feb 2025: 2025-02-01..2025-02-28"
  expect read(each("current period", "this fiscal month"), retail)
    == "P01 FY2025: 2025-02-02..2025-03-01"
}

test "to date includes today" {
  text = each("year to date", "Year-to-Date", "YTD", "this fiscal year to date", "FY25 to date")
  expect read(text) == "FY2025 to 2025-02-14: 2024-07-01..2025-02-14"
  expect read("YTD", today: "2024-07-01") == "FY2025 to 2024-07-01: 2024-07-01..2024-07-01"
  expect read("MTD") == "Feb 2025 to 2025-02-14: 2025-02-01..2025-02-14"
  expect read("from Nov to today") == "Nov 2024 to 2025-02-14: 2024-11-01..2025-02-14"
}

test "a period that's over can't be asked for to date" {
  expect read("FY25 to date", today: "2025-06-30") == "FY2025 to 2025-06-30: 2024-07-01..2025-06-30"
  expect read("FY25 to date", today: "2025-07-01") fails :not_in_progress
  name = each("FY24", "2024", "CY24", "Q2", "Q4", "Nov FY24", "Nov 2023/24", "P11 CY24")
  expect read(name + each(" to date", "-to-date")) fails :not_in_progress
  expect read("Q3 to date") == "Q3 FY2025 to 2025-02-14: 2025-01-01..2025-02-14"
  expect read("Q4 FY25 to date") fails :backwards
}

test "everything since a period can still be asked for" {
  expect read(each("FY24 to today", "from FY24 to date", "FY2024 to 2025-02-14"))
    == "FY2024 to 2025-02-14: 2023-07-01..2025-02-14"
  expect read(each("Nov 2024 to date", "Nov CY24 to date", "Nov-to-date"))
    == "Nov 2024 to 2025-02-14: 2024-11-01..2025-02-14"
  expect read("2024-11-05 to date") == "2024-11-05 to 2025-02-14: 2024-11-05..2025-02-14"
}

test "a relative phrase without one clear meaning is refused" {
  expect read(
    each("this full quarter", "full year to date", "last quarter to date")
  ) fails :unrecognized
  expect read(
    each("last months", "last 0 days", "last -3 days", "trailing years", "last")
  ) fails :unrecognized
  expect read("last week") fails :no_weeks
  expect read("FY26 to date") fails :backwards
}

test "a count may reach the ends of the calendar, and no further" {
  expect read("last 3652424 days", today: "9999-12-31").starts_with("0000-01-01 to 9999-12-30")
  expect read(
    "{each("last", "next")} {each(3_652_425, Int.max_value())} {each("days", "years")}"
  ) fails :out_of_range
  expect read("trailing {Int.max_value() / 12 + each(0, 1)} years") fails :out_of_range
}
