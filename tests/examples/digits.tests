// Examples of digits that could be taken for something else, such as "11/12" or ".5".

import /src/samples { january, retail }
import ./reading { read }

test "a second period or week isn't taken for a year" {
  expect read(each("P07, 08", "W01 02"), retail) fails :unrecognized
}

test "an ISO week isn't taken for a fiscal one" {
  text = each("2024-W07", "2024W07", "2024 week 7", "2024-W07 to 2024-W10", "W01 FY24 to 2024-W10")
  expect read(text, retail) fails :iso_week
  expect read(text) fails :no_weeks
}

test "a week is fiscal if its year says so, or comes after it" {
  expect read(each("FY2024-W07", "W07 2024"), retail) == "W07 FY2024: 2024-03-17..2024-03-23"
  expect read("W50 2023-W02", retail) == "W50 FY2023–W02 FY2024: 2024-01-07..2024-02-17"
}

test "days and dates aren't taken for a pair of years" {
  expect read(each("March 14–15", "Dec 24/25", "11/2012", "P07, 08-09")) fails :unrecognized
  expect read(each("23-24", "02-03-2024")) fails :ambiguous_years
}

test "a date such as 11/12 isn't taken for a fiscal year" {
  expect read(each("11/12", "23/24", "03/04 to 04/05", "03/04 to today")) fails :ambiguous_years
  expect read(each("FY22/23 to 23/24", "03/04-05")) fails :ambiguous_years
}

test "a week in digits isn't taken for a span of years" {
  text = each("2024-45", "2024 - 45", "2024-24", "2024-13", "2024-00", "2021-24")
  expect read(text, retail) fails :ambiguous_years
  expect read("2012-13", january) fails :ambiguous_years
}

test "a month in digits, and years that are plainly a span, are still read" {
  expect read("2024-07", retail).starts_with("Jul 2024:")
  text = each("FY2021-24", "2021–24", "2021 to 24", "2021-2024", "2021-'24", "from 2021-24")
  expect read(text, retail).starts_with("FY2021–FY2024:")
  expect read("CY2021-24", retail).starts_with("CY2021–CY2024:")
  expect read(each("YTD 2024-45", "2024-45 to 2024-50"), retail) fails :unrecognized
}

test "after from or FY, a year, a hyphen and two digits are a span of years" {
  expect read(each("from 2024-45", "FY2024-45"), retail) == "FY2024–FY2045: 2024-02-04..2046-02-03"
  expect read("FY2024-03", retail) fails :backwards
}

test "a pair of short years is read where it can't be anything else" {
  expect read(each("FY23/24", "fiscal 23/24", "'23/24", "2023/24")) == read("FY24")
  expect read("H1 23/24") == read("H1 FY24")
  expect read(each("W07 23/24", "23/24-W07"), retail) == read("W07 FY23", retail)
  expect read(each("P07 23/24", "P07 FY23-24", "Jan FY23/24")) == read("P07 FY24")
  expect read(each("Q3 23/24", "Q3 23-24", "23-24 Q3")) == read("Q3 FY24")
}

test "half a year isn't read as five" {
  text = each(
    "last .5 years",
    ".5 years ago",
    ".25 years ago",
    ",5 years ago",
    "last.5 years",
    "next.5 years",
    "last ,5 years",
    ".5 months ago YTD",
    ".33333333333333333333 years ago",
  )
  expect read(text) fails :unrecognized
}

test "a point or a comma before any other number is only punctuation" {
  expect read("Nov.2024").starts_with("Nov 2024:")
  expect read("Q3,2024").starts_with("Q3 FY2024:")
  expect read("P.07").starts_with("P07 FY2025:")
  expect read(each("FY.25 year to date", ",2025 year to date")) == read("YTD")
  expect read(each("last, 3 months to Dec.2024", "last.three months,2024-12")) == read("Oct–Dec")
  expect read("Nov.99999999999999999999") fails :out_of_range
}

test "a space before a point makes it a decimal point, and two points join a span" {
  expect read("Sept ,2024").starts_with("Sep 2024:")
  expect read("Sept .2024") fails :unrecognized
  expect read("Sept..2024") fails :mixed_span
  expect read("Q1..3Q25").starts_with("Q1–Q3 FY2025:")
  expect read("YTD, 2 months ago").starts_with("P01–P06 FY2025:")
}
