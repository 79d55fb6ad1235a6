// Examples of a span from one name to another, such as "Nov–Feb 2024".

import /src/samples { australia, january, retail }
import ./reading { read }

test "a span's year belongs to the end that it's beside" {
  expect read("Nov–Feb 2024") == "Nov 2023–Feb 2024: 2023-11-01..2024-02-29"
  expect read("Nov 2024 to Feb") == "Nov 2024–Feb 2025: 2024-11-01..2025-02-28"
  expect read("Feb-Nov 2024") == "Feb–Nov 2024: 2024-02-01..2024-11-30"
  expect read("Q4–Q1 FY25") == "Q4 FY2024–Q1 FY2025: 2024-04-01..2024-09-30"
  expect read("W53–W02 FY24", retail) == "W53 FY2023–W02 FY2024: 2024-01-28..2024-02-17"
}

test "months across a New Year are in the two years that follow them" {
  expect read("Nov–Feb 2023/24") == "P05–P08 FY2024: 2023-11-01..2024-02-29"
  expect read("Nov–Feb 2023/24", retail) == "P10 FY2023–P01 FY2024: 2023-10-29..2024-03-02"
  expect read("Oct–Sep 2023-24") == "P04 FY2024–P03 FY2025: 2023-10-01..2024-09-30"
}

test "a span without a year ends in today's fiscal year" {
  expect read("Nov–Feb", each(australia, january)) == "Nov 2024–Feb 2025: 2024-11-01..2025-02-28"
  expect read("May–Aug") == "May–Aug 2024: 2024-05-01..2024-08-31"
}

test "before a date, a W53 without a year is the latest begun" {
  expect read("W53 to 2024-03-01", retail) == "W53 FY2023 to 2024-03-01: 2024-01-28..2024-03-01"
  expect read("W53 to today", retail) == "W53 FY2023 to 2025-02-14: 2024-01-28..2025-02-14"
  expect read("W53 to 2025-03-01", retail) == "W53 FY2023 to 2025-03-01: 2024-01-28..2025-03-01"
  expect read("W53 to 2023-06-01", retail) == "W53 FY2017 to 2023-06-01: 2018-01-28..2023-06-01"
  expect read("W53 to date", retail) fails :not_in_progress
  expect read("W53 to 0000-06-01", retail) fails :out_of_range
  expect read("{each("W00", "W54", "P13", "Q5")} to today", retail) fails :no_such_period
}

test "elsewhere, a W53 without a year isn't looked for more than a year away" {
  expect read("W52 FY23–W53", retail) == "W52–W53 FY2023: 2024-01-21..2024-02-03"
  text = each("W53", "W53–W02 FY25", "W52 FY22–W53")
  expect read(text, retail) fails :no_such_period
}

test "a span has many spellings and one label" {
  text = each("q1-q3 fy24", "FY24 Q1..Q3", "2024-Q1-2024-Q3", "from Q1 2023/24 through Q3 FY24")
  expect read(text) == "Q1–Q3 FY2024: 2023-07-01..2024-03-31"
  expect read("Q3–Q3 FY24") == read("Q3 FY24")
}

test "a span may say thru, but not ending or ended" {
  expect read("Q1 thru Q3") == "Q1–Q3 FY2025: 2024-07-01..2025-03-31"
  expect read(each("Q1 ending Q3", "Q1 ended Q3")) fails :unrecognized
}

test "from doesn't split one name into a span of years" {
  expect read(each("from 2005-11", "from FY2023-24")) fails :unrecognized
  expect read("from 2011-12") fails :ambiguous_years
  expect read("from 2020-2024").starts_with("FY2020–FY2024")
}

test "one end's FY or CY covers both" {
  expect read("Q1–Q3 CY24") == "Q1–Q3 CY2024: 2024-01-01..2024-09-30"
  expect read("Nov–Feb FY24") == "P05–P08 FY2024: 2023-11-01..2024-02-29"
  expect read("CY2022 to 2024") == "CY2022–CY2024: 2022-01-01..2024-12-31"
}

test "a span may end on a date" {
  expect read("2011-12-01-2012-01-05") == "2011-12-01 to 2012-01-05: 2011-12-01..2012-01-05"
  expect read("Q2 to 2024-10-01") == "Q2 FY2025 to 2024-10-01: 2024-10-01..2024-10-01"
  expect read("Q2 to 2024-09-30") == "Q2 FY2024 to 2024-09-30: 2023-10-01..2024-09-30"
}

test "a span without one clear meaning is refused" {
  expect read(each("Q3 FY24–Q2 FY24", "FY25 to 2024-06-30", "2024–13")) fails :backwards
  expect read(
    each("Q1–P07", "Q1 FY24–Q3 CY24", "Nov 2023–Feb FY24", "2024-01-05 to Q3")
  ) fails :mixed_span
  expect read(each("Nov-2024-Feb", "Q1–Q2–Q3", "Q1–", "P01-03")) fails :unrecognized
}
