// Examples of a period's match a year earlier.

import periods { Calendar, Weeks }
import /src/samples { apple, costco, january, retail, uk_tax }
import ./reading { before, read }

test "whole periods match whole periods, however long they were" {
  expect before("Feb 2025") == "Feb 2024: 2024-02-01..2024-02-29"
  expect before("Nov–Feb 2024") == "Nov 2022–Feb 2023: 2022-11-01..2023-02-28"
  expect before("Q4 FY24", retail) == "Q4 FY2023: 2023-10-29..2024-02-03"
  expect before("P13 FY23", costco) == "P13 FY2022: 2022-08-01..2022-08-28"
}

test "a year to date matches up to the same date, or the same day of the same week" {
  expect before("YTD") == "FY2024 to 2024-02-14: 2023-07-01..2024-02-14"
  expect before("YTD", retail) == "FY2024 to 2024-02-16: 2024-02-04..2024-02-16"
  expect before("CYTD", retail) == "CY2024 to 2024-02-14: 2024-01-01..2024-02-14"
  expect before("YTD", retail, "2025-02-01") == "FY2023 to 2024-01-27: 2023-01-29..2024-01-27"
}

test "February 29 has no match" {
  expect before("2024-02-29") == "no match"
  expect before("MTD", today: "2024-02-29") == "Feb 2023 to 2023-02-28: 2023-02-01..2023-02-28"
  expect before("2024-02-29 to 2024-03-01") == "2023-03-01: 2023-03-01..2023-03-01"
}

test "the extra week has no match" {
  expect before(each("W53 FY23", "week to date", "today"), retail, "2024-01-30") == "no match"
  expect before("W52–W53 FY23", retail) == "W52 FY2022: 2023-01-22..2023-01-28"
  expect before("W53–W01 FY24", retail) == "W01 FY2023: 2023-01-29..2023-02-04"
  expect before("YTD", retail, "2024-01-30") == "FY2022 to 2023-01-28: 2022-01-30..2023-01-28"
}

test "after an early extra week, a week still matches within its quarter" {
  expect before("W14 FY23", apple) == "no match"
  expect before("W15 FY23", apple) == "W14 FY2022: 2021-12-26..2022-01-01"
  expect before("QTD", apple, "2023-01-01") == "Q2 FY2022 to 2021-12-26: 2021-12-26..2021-12-26"
}

test "a period that starts at the end of February matches from its first day" {
  month_end = Calendar { start_month: 1, start_day: 31, named_for: :first_year }
  expect before("PTD", month_end, "2025-02-28")
    == "P02 FY2024 to 2024-02-29: 2024-02-29..2024-02-29"
  expect before("2024-02-28", month_end) == "no match"
}

test "a match fails if it would begin before the year 0" {
  expect before(each("Q4 FY0000", "0000-12-31"), january) fails :out_of_range
}

test "a match fails if its fiscal year would be named for the year -1" {
  expect read("Q4 FY0000", uk_tax) == "Q4 FY0000: 0001-01-06..0001-04-05"
  expect before("Q4 FY0000", uk_tax) fails :out_of_range
}

test "what has no match has none in the year 0 too" {
  late_march = Calendar {
    start_month: 3,
    start_day: 30,
    named_for: :first_year,
    layout: :weeks(Weeks { starts_on: :sunday, rule: :nearest, pattern: :five_four_four }),
  }

  expect before("0000-03-31", late_march) == "no match"
  expect before("0000-02-29", january) == "no match"
}
