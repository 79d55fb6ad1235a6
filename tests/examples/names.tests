// Examples of the name of one block, such as "Q3 FY24" or "Nov 2024".

import periods { Calendar }
import /src/samples { costco, january, retail, uk_tax }
import ./reading { read }

test "a single period is read under the caller's calendar" {
  expect read("Q3 FY24") == "Q3 FY2024: 2024-01-01..2024-03-31"
  expect read("Q3 FY24", uk_tax) == "Q3 FY2024: 2024-10-06..2025-01-05"
  expect read("Q3 FY24", retail) == "Q3 FY2024: 2024-08-04..2024-11-02"
  expect read("H1 2025") == "H1 FY2025: 2024-07-01..2024-12-31"
  expect read("FY2024-W07", retail) == "W07 FY2024: 2024-03-17..2024-03-23"
  expect read("2024-02-29") == "2024-02-29: 2024-02-29..2024-02-29"
}

test "a quarter has many spellings and one label" {
  text = each(
    "q3fy24",
    "FY2024 Q3",
    "FY24-Q3",
    "3Q24",
    "3Q FY24",
    "Q3 24",
    "Q3'24",
    "Q3-2024",
    "2024Q3",
    "Q3 2023/24",
    "Q3 2023-24",
    "Q3 FY23/24",
    "Qtr. 3, 2024",
    "third quarter of fiscal year 2024",
  )

  expect read(text) == "Q3 FY2024: 2024-01-01..2024-03-31"
}

test "FY and CY need no space before them" {
  expect read("3QFY24") == read("Q3 FY24")
  expect read("1HCY25") == read("H1 CY25")
  expect read("NovFY24") == read("Nov FY24")
}

test "a part without a year is in today's fiscal year" {
  expect read("P07") == "P07 FY2025: 2025-01-01..2025-01-31"
  expect read("P07", today: "2025-07-01") == "P07 FY2026: 2026-01-01..2026-01-31"
  expect read("Nov") == "Nov 2024: 2024-11-01..2024-11-30"
  expect read("June") == "Jun 2025: 2025-06-01..2025-06-30"
}

test "a month is the calendar's, unless its year is fiscal" {
  expect read(each("Sept. 2024", "2024-09", "sep '24"), retail)
    == "Sep 2024: 2024-09-01..2024-09-30"
  expect read("Jan FY24", retail) == "P12 FY2024: 2025-01-05..2025-02-01"
  expect read("Nov FY24") == "P05 FY2024: 2023-11-01..2023-11-30"
  expect read("Nov FY24", costco) fails :no_fiscal_months
}

test "a period that starts late in a month stands for the next month" {
  payroll = Calendar { start_month: 12, start_day: 26, named_for: :last_year }
  expect read("Jan FY25", payroll) == "P01 FY2025: 2024-12-26..2025-01-25"
  expect read("Dec", payroll) == "Dec 2025: 2025-12-01..2025-12-31"
}

test "CY asks for the calendar year" {
  expect read("Q3 CY24") == "Q3 CY2024: 2024-07-01..2024-09-30"
  expect read("calendar year 2024", retail) == "CY2024: 2024-01-01..2024-12-31"
}

test "a year may be written with both of its calendar years" {
  text = each("2023/24", "2023/2024", "FY2023-24", "FY23–24")
  expect read(text) == "FY2024: 2023-07-01..2024-06-30"
  expect read(text, uk_tax) == "FY2023: 2023-04-06..2024-04-05"
  expect read("1999/00") == "FY2000: 1999-07-01..2000-06-30"
  expect read("2023/24", january) fails :unrecognized
  expect read(each("2023-24", "2023–2024", "2011-12")) fails :ambiguous_years
  expect read("2011-12", january) == "Dec 2011: 2011-12-01..2011-12-31"
}

test "an apostrophe doesn't turn one fiscal year into two" {
  expect read(each("FY'23-24", "FY2023-'24", "FY’23–’24", "FY'23/24")) == read("FY24")
  expect read(each("'23-'24", "2023-'24")) fails :ambiguous_years
}

test "a period that the calendar lacks is refused" {
  expect read(each("Q0", "Q5", "H3 FY24", "P13", "2023-02-29")) fails :no_such_period
  expect read("W53 FY24", retail) fails :no_such_period
  expect read("W07") fails :no_weeks
  expect read(each("FY0000", "9999/00")) fails :out_of_range
}

test "what isn't a name is refused" {
  text = each("", "Q", "FY", "24", "FY202", "Nov 24", "Ma 2024", "Q3 Q4", "Q3 FY24 x", "2023/25")
  expect read(text) fails :unrecognized
}
