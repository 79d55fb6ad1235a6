import ./src/samples { apple, australia, costco, date, january, retail, uk_tax }

fn shown(period: Period) -> Text { "{period.label}: {period.first}..{period.last}" }

// Unless a test says otherwise, today is in Q3 of Australia's FY2025.
fn read(text: Str, calendar: Calendar = australia, today: Str = "2025-02-14") -> Text {
  shown(parse(text, calendar, date(today)))
}

test "a year lists its parts, with their labels" {
  expect in_year(australia, 2024, :quarter).map(shown) == [
    "Q1 FY2024: 2023-07-01..2023-09-30",
    "Q2 FY2024: 2023-10-01..2023-12-31",
    "Q3 FY2024: 2024-01-01..2024-03-31",
    "Q4 FY2024: 2024-04-01..2024-06-30",
  ]

  expect in_year(retail, 2023, :year).map(shown) == ["FY2023: 2023-01-29..2024-02-03"]
  expect shown(in_year(retail, 2023, :week)[52]) == "W53 FY2023: 2024-01-28..2024-02-03"
  expect shown(in_year(costco, 2023)[12]) == "P13 FY2023: 2023-07-31..2023-09-03"
}

test "a period includes both of its ends" {
  february = in_year(january, 2024)[1]
  expect february.day_count() == 29
  expect february.contains(date("2024-02-01")) and february.contains(date("2024-02-29"))
  expect not february.contains(date("2024-01-31")) and not february.contains(date("2024-03-01"))
}

test "a year that can't be listed is refused" {
  expect in_year(australia, 2024, :week) fails :no_weeks
  expect in_year(australia, 0) fails :out_of_range
  expect in_year(retail, 9999) fails :out_of_range
  expect in_year(january, 0).size == 12 and in_year(january, 9999).size == 12
}

type InnerYear = Int where 2 <= it <= 9997

test "a year's parts hold each of its days once" (scale: Scale, name: InnerYear) {
  whole = in_year(scale.calendar, name, :year)[0]
  parts = in_year(scale.calendar, name, scale.unit)
  expect parts.flat_map(part => part.first.through(part.last)) == whole.first.through(whole.last)

  years = Scale { ..scale, unit: :year }
  if years.end(years.index_at(whole.first) + 1) > date("9999-12-31").day_number() {
    expect name == 9997
    expect in_year(scale.calendar, name + 1, :year) fails :out_of_range
  } else {
    expect whole.last.plus_days(1) == in_year(scale.calendar, name + 1, :year)[0].first
  }
}

test "FY9998 is refused if its extra week ends in the year 10000" {
  late = Calendar { ..retail, start_month: 12, start_day: 30 }
  expect read("W52 FY9998", late) == "W52 FY9998: 9999-12-19..9999-12-25"
  expect in_year(late, 9998, :year) fails :out_of_range
}

test "a single period is read under the caller's calendar" {
  expect read("Q3 FY24") == "Q3 FY2024: 2024-01-01..2024-03-31"
  expect read("Q3 FY24", uk_tax) == "Q3 FY2024: 2024-10-06..2025-01-05"
  expect read("Q3 FY24", retail) == "Q3 FY2024: 2024-08-04..2024-11-02"
  expect read("H1 2025") == "H1 FY2025: 2024-07-01..2024-12-31"
  expect read("FY2024-W07", retail) == "W07 FY2024: 2024-03-17..2024-03-23"
  expect read("2024-02-29") == "2024-02-29: 2024-02-29..2024-02-29"
}

test "a quarter has many spellings and one label" {
  text = each(
    "q3fy24",
    "FY2024 Q3",
    "FY24-Q3",
    "3Q24",
    "3Q FY24",
    "Q3 24",
    "Q3'24",
    "Q3-2024",
    "2024Q3",
    "Q3 2023/24",
    "Q3 2023-24",
    "Q3 FY23/24",
    "Qtr. 3, 2024",
    "third quarter of fiscal year 2024",
  )

  expect read(text) == "Q3 FY2024: 2024-01-01..2024-03-31"
}

test "FY and CY need no space before them" {
  expect read("3QFY24") == read("Q3 FY24")
  expect read("1HCY25") == read("H1 CY25")
  expect read("NovFY24") == read("Nov FY24")
}

test "a part without a year is in today's fiscal year" {
  expect read("P07") == "P07 FY2025: 2025-01-01..2025-01-31"
  expect read("P07", today: "2025-07-01") == "P07 FY2026: 2026-01-01..2026-01-31"
  expect read("Nov") == "Nov 2024: 2024-11-01..2024-11-30"
  expect read("June") == "Jun 2025: 2025-06-01..2025-06-30"
}

test "a month is the calendar's, unless its year is fiscal" {
  expect read(each("Sept. 2024", "2024-09", "sep '24"), retail)
    == "Sep 2024: 2024-09-01..2024-09-30"
  expect read("Jan FY24", retail) == "P12 FY2024: 2025-01-05..2025-02-01"
  expect read("Nov FY24") == "P05 FY2024: 2023-11-01..2023-11-30"
  expect read("Nov FY24", costco) fails :no_fiscal_months
}

test "a period that starts late in a month stands for the next month" {
  payroll = Calendar { start_month: 12, start_day: 26, named_for: :last_year }
  expect read("Jan FY25", payroll) == "P01 FY2025: 2024-12-26..2025-01-25"
  expect read("Dec", payroll) == "Dec 2025: 2025-12-01..2025-12-31"
}

test "CY asks for the calendar year" {
  expect read("Q3 CY24") == "Q3 CY2024: 2024-07-01..2024-09-30"
  expect read("calendar year 2024", retail) == "CY2024: 2024-01-01..2024-12-31"
}

test "a year may be written with both of its calendar years" {
  text = each("2023/24", "2023/2024", "FY2023-24", "FY23–24")
  expect read(text) == "FY2024: 2023-07-01..2024-06-30"
  expect read(text, uk_tax) == "FY2023: 2023-04-06..2024-04-05"
  expect read("1999/00") == "FY2000: 1999-07-01..2000-06-30"
  expect read("2023/24", january) fails :unrecognized
  expect read(each("2023-24", "2023–2024", "2011-12")) fails :ambiguous_years
  expect read("2011-12", january) == "Dec 2011: 2011-12-01..2011-12-31"
}

test "an apostrophe doesn't turn one fiscal year into two" {
  expect read(each("FY'23-24", "FY2023-'24", "FY’23–’24", "FY'23/24")) == read("FY24")
  expect read(each("'23-'24", "2023-'24")) fails :ambiguous_years
}

test "a year of two digits is near today" {
  expect read("FY74").starts_with("FY2074") and read("FY75").starts_with("FY1975")
}

test "a period that the calendar lacks is refused" {
  expect read(each("Q0", "Q5", "H3 FY24", "P13", "2023-02-29")) fails :no_such_period
  expect read("W53 FY24", retail) fails :no_such_period
  expect read("W07") fails :no_weeks
  expect read(each("FY0000", "9999/00")) fails :out_of_range
}

test "what isn't a name is refused" {
  text = each("", "Q", "FY", "24", "FY202", "Nov 24", "Ma 2024", "Q3 Q4", "Q3 FY24 x", "2023/25")
  expect read(text) fails :unrecognized
}

test "a second period or week isn't taken for a year" {
  expect read(each("P07, 08", "W01 02"), retail) fails :unrecognized
}

test "an ISO week isn't taken for a fiscal one" {
  text = each("2024-W07", "2024W07", "2024 week 7", "2024-W07 to 2024-W10", "W01 FY24 to 2024-W10")
  expect read(text, retail) fails :iso_week
  expect read(text) fails :no_weeks
}

test "a week is fiscal if its year says so, or comes after it" {
  expect read(each("FY2024-W07", "W07 2024"), retail) == "W07 FY2024: 2024-03-17..2024-03-23"
  expect read("W50 2023-W02", retail) == "W50 FY2023–W02 FY2024: 2024-01-07..2024-02-17"
}

test "days and dates aren't taken for a pair of years" {
  expect read(each("March 14–15", "Dec 24/25", "11/2012", "P07, 08-09")) fails :unrecognized
  expect read(each("23-24", "02-03-2024")) fails :ambiguous_years
}

test "a date such as 11/12 isn't taken for a fiscal year" {
  expect read(each("11/12", "23/24", "03/04 to 04/05", "03/04 to today")) fails :ambiguous_years
  expect read(each("FY22/23 to 23/24", "03/04-05")) fails :ambiguous_years
}

test "a week in digits isn't taken for a span of years" {
  text = each("2024-45", "2024 - 45", "2024-24", "2024-13", "2024-00", "2021-24")
  expect read(text, retail) fails :ambiguous_years
  expect read("2012-13", january) fails :ambiguous_years
}

test "a month in digits, and years that are plainly a span, are still read" {
  expect read("2024-07", retail).starts_with("Jul 2024:")
  text = each("FY2021-24", "2021–24", "2021 to 24", "2021-2024", "2021-'24", "from 2021-24")
  expect read(text, retail).starts_with("FY2021–FY2024:")
  expect read("CY2021-24", retail).starts_with("CY2021–CY2024:")
  expect read(each("YTD 2024-45", "2024-45 to 2024-50"), retail) fails :unrecognized
}

test "a pair of short years is read where it can't be anything else" {
  expect read(each("FY23/24", "fiscal 23/24", "'23/24", "2023/24")) == read("FY24")
  expect read("H1 23/24") == read("H1 FY24")
  expect read(each("W07 23/24", "23/24-W07"), retail) == read("W07 FY23", retail)
  expect read(each("P07 23/24", "P07 FY23-24", "Jan FY23/24")) == read("P07 FY24")
  expect read(each("Q3 23/24", "Q3 23-24", "23-24 Q3")) == read("Q3 FY24")
}

test "a span's year belongs to the end that it's beside" {
  expect read("Nov–Feb 2024") == "Nov 2023–Feb 2024: 2023-11-01..2024-02-29"
  expect read("Nov 2024 to Feb") == "Nov 2024–Feb 2025: 2024-11-01..2025-02-28"
  expect read("Feb-Nov 2024") == "Feb–Nov 2024: 2024-02-01..2024-11-30"
  expect read("Q4–Q1 FY25") == "Q4 FY2024–Q1 FY2025: 2024-04-01..2024-09-30"
  expect read("W53–W02 FY24", retail) == "W53 FY2023–W02 FY2024: 2024-01-28..2024-02-17"
}

test "months across a New Year are in the two years that follow them" {
  expect read("Nov–Feb 2023/24") == "P05–P08 FY2024: 2023-11-01..2024-02-29"
  expect read("Nov–Feb 2023/24", retail) == "P10 FY2023–P01 FY2024: 2023-10-29..2024-03-02"
  expect read("Oct–Sep 2023-24") == "P04 FY2024–P03 FY2025: 2023-10-01..2024-09-30"
}

test "a span without a year ends in today's fiscal year" {
  expect read("Nov–Feb", each(australia, january)) == "Nov 2024–Feb 2025: 2024-11-01..2025-02-28"
  expect read("May–Aug") == "May–Aug 2024: 2024-05-01..2024-08-31"
}

test "before a date, a W53 without a year is the latest begun" {
  expect read("W53 to 2024-03-01", retail) == "W53 FY2023 to 2024-03-01: 2024-01-28..2024-03-01"
  expect read("W53 to today", retail) == "W53 FY2023 to 2025-02-14: 2024-01-28..2025-02-14"
  expect read("W53 to 2025-03-01", retail) == "W53 FY2023 to 2025-03-01: 2024-01-28..2025-03-01"
  expect read("W53 to 2023-06-01", retail) == "W53 FY2017 to 2023-06-01: 2018-01-28..2023-06-01"
  expect read("W53 to date", retail) fails :not_in_progress
  expect read("W53 to 0000-06-01", retail) fails :out_of_range
  expect read("{each("W00", "W54", "P13", "Q5")} to today", retail) fails :no_such_period
}

test "elsewhere, a W53 without a year isn't looked for more than a year away" {
  expect read("W52 FY23–W53", retail) == "W52–W53 FY2023: 2024-01-21..2024-02-03"
  text = each("W53", "W53–W02 FY25", "W52 FY22–W53")
  expect read(text, retail) fails :no_such_period
}

test "a span has many spellings and one label" {
  text = each("q1-q3 fy24", "FY24 Q1..Q3", "2024-Q1-2024-Q3", "from Q1 2023/24 through Q3 FY24")
  expect read(text) == "Q1–Q3 FY2024: 2023-07-01..2024-03-31"
  expect read("Q3–Q3 FY24") == read("Q3 FY24")
}

test "from doesn't split one name into a span of years" {
  expect read(each("from 2005-11", "from FY2023-24")) fails :unrecognized
  expect read("from 2011-12") fails :ambiguous_years
  expect read("from 2020-2024").starts_with("FY2020–FY2024")
}

test "one end's FY or CY covers both" {
  expect read("Q1–Q3 CY24") == "Q1–Q3 CY2024: 2024-01-01..2024-09-30"
  expect read("Nov–Feb FY24") == "P05–P08 FY2024: 2023-11-01..2024-02-29"
  expect read("CY2022 to 2024") == "CY2022–CY2024: 2022-01-01..2024-12-31"
}

test "a span of years may shorten its last" {
  expect read("FY2021–24") == "FY2021–FY2024: 2020-07-01..2024-06-30"
  expect read("1950–55").starts_with("FY1950–FY1955")
  expect read("FY2023-24", january) == "FY2023–FY2024: 2023-01-01..2024-12-31"
}

test "a short year that ends a span is near the first end's" {
  expect read(each("FY1965–FY70", "1965–'70")) == "FY1965–FY1970: 1964-07-01..1970-06-30"
  expect read("CY1965–CY70").starts_with("CY1965–CY1970:")
  expect read("Jan 1970–Dec '74").starts_with("Jan 1970–Dec 1974:")
  expect read("Q1 1970–Q4 74").starts_with("Q1 FY1970–Q4 FY1974:")
  expect read("FY1965/66–FY69/70").starts_with("FY1966–FY1970:")
  expect read("FY2060–FY80").starts_with("FY2060–FY2080:")
  expect read("FY1970–FY76", today: each("2025-02-14", "2027-01-08")).starts_with("FY1970–FY1976:")
  expect read(each("FY1970–FY24", "FY1970–24", "FY2024–FY23")) fails :backwards
}

test "a span's first written year is near today" {
  expect read("FY99–FY01").starts_with("FY1999–FY2001:")
  expect read("Nov–Feb '24").starts_with("Nov 2023–Feb 2024:")
  expect read(each("FY69/1970", "Q1 69/1970–Q3")) fails :unrecognized
}

test "a span may end on a date" {
  expect read("2011-12-01-2012-01-05") == "2011-12-01 to 2012-01-05: 2011-12-01..2012-01-05"
  expect read("Q2 to 2024-10-01") == "Q2 FY2025 to 2024-10-01: 2024-10-01..2024-10-01"
  expect read("Q2 to 2024-09-30") == "Q2 FY2024 to 2024-09-30: 2023-10-01..2024-09-30"
}

test "a span without one clear meaning is refused" {
  expect read(each("Q3 FY24–Q2 FY24", "FY25 to 2024-06-30", "2024–13")) fails :backwards
  expect read(
    each("Q1–P07", "Q1 FY24–Q3 CY24", "Nov 2023–Feb FY24", "2024-01-05 to Q3")
  ) fails :mixed_span
  expect read(each("Nov-2024-Feb", "Q1–Q2–Q3", "Q1–", "P01-03")) fails :unrecognized
}

test "last means the last full period" {
  text = each("last full quarter", "Last Quarter", "the previous complete fiscal quarter")
  expect read(text) == "Q2 FY2025: 2024-10-01..2024-12-31"
  expect read(each("last year", "prior FY")) == "FY2024: 2023-07-01..2024-06-30"
  expect read("last half-year") == "H1 FY2025: 2024-07-01..2024-12-31"
  expect read("last calendar year") == "CY2024: 2024-01-01..2024-12-31"
  expect read("yesterday") == "2025-02-13: 2025-02-13..2025-02-13"
}

test "a period is still in progress on its last day" {
  expect read("last full quarter", today: "2025-03-31").starts_with("Q2 FY2025")
  expect read("last full quarter", today: "2025-04-01").starts_with("Q3 FY2025")
  expect read("last full year", retail, "2024-02-03").starts_with("FY2022")
}

test "several periods can be counted back or forward" {
  text = each("last 12 full months", "last full 12 months", "trailing twelve months", "TTM")
  expect read(text) == "Feb 2024–Jan 2025: 2024-02-01..2025-01-31"
  expect read("last 2 weeks", retail, "2024-02-11")
    == "W53 FY2023–W01 FY2024: 2024-01-28..2024-02-10"
  expect read("last 7 days") == "2025-02-07 to 2025-02-13: 2025-02-07..2025-02-13"
  expect read("next two quarters") == "Q4 FY2025–Q1 FY2026: 2025-04-01..2025-09-30"
}

test "ago counts back to one whole period" {
  expect read("2 quarters ago") == "Q1 FY2025: 2024-07-01..2024-09-30"
  expect read("two months ago") == "Dec 2024: 2024-12-01..2024-12-31"
  expect read("2 fiscal months ago") == "P06 FY2025: 2024-12-01..2024-12-31"
  expect read("7 days ago") == "2025-02-07: 2025-02-07..2025-02-07"
  expect read("2 calendar years ago") == "CY2023: 2023-01-01..2023-12-31"
}

test "ago needs a count and a unit" {
  text = each("0 months ago", "months ago", "month ago", "2 ago", "last 2 months ago", "ago")
  expect read(text) fails :unrecognized
  expect read("{each(3_652_425, Int.max_value())} {each("days", "years")} ago") fails :out_of_range
}

test "trailing years are counted in months, unless they're said to be whole years" {
  expect read(each("trailing year", "trailing 1 year"))
    == "Feb 2024–Jan 2025: 2024-02-01..2025-01-31"
  expect read("trailing three years") == "Feb 2022–Jan 2025: 2022-02-01..2025-01-31"
  expect read(each("trailing 2 fiscal years", "trailing 2 full years", "last 2 years"))
    == "FY2023–FY2024: 2022-07-01..2024-06-30"
}

test "this means the whole of the period in progress" {
  expect read("this quarter") == "Q3 FY2025: 2025-01-01..2025-03-31"
  expect read("this month", retail) == "Feb 2025: 2025-02-01..2025-02-28"
  expect read(each("current period", "this fiscal month"), retail)
    == "P01 FY2025: 2025-02-02..2025-03-01"
}

test "to date includes today" {
  text = each("year to date", "Year-to-Date", "YTD", "this fiscal year to date", "FY25 to date")
  expect read(text) == "FY2025 to 2025-02-14: 2024-07-01..2025-02-14"
  expect read("YTD", today: "2024-07-01") == "FY2025 to 2024-07-01: 2024-07-01..2024-07-01"
  expect read("MTD") == "Feb 2025 to 2025-02-14: 2025-02-01..2025-02-14"
  expect read("from Nov to today") == "Nov 2024 to 2025-02-14: 2024-11-01..2025-02-14"
}

test "a period that's over can't be asked for to date" {
  expect read("FY25 to date", today: "2025-06-30") == "FY2025 to 2025-06-30: 2024-07-01..2025-06-30"
  expect read("FY25 to date", today: "2025-07-01") fails :not_in_progress
  name = each("FY24", "2024", "CY24", "Q2", "Q4", "Nov FY24", "Nov 2023/24", "P11 CY24")
  expect read(name + each(" to date", "-to-date")) fails :not_in_progress
  expect read("Q3 to date") == "Q3 FY2025 to 2025-02-14: 2025-01-01..2025-02-14"
  expect read("Q4 FY25 to date") fails :backwards
}

test "everything since a period can still be asked for" {
  expect read(each("FY24 to today", "from FY24 to date", "FY2024 to 2025-02-14"))
    == "FY2024 to 2025-02-14: 2023-07-01..2025-02-14"
  expect read(each("Nov 2024 to date", "Nov CY24 to date", "Nov-to-date"))
    == "Nov 2024 to 2025-02-14: 2024-11-01..2025-02-14"
  expect read("2024-11-05 to date") == "2024-11-05 to 2025-02-14: 2024-11-05..2025-02-14"
}

test "a relative phrase without one clear meaning is refused" {
  expect read(
    each("this full quarter", "full year to date", "last quarter to date")
  ) fails :unrecognized
  expect read(
    each("last months", "last 0 days", "last -3 days", "trailing years", "last")
  ) fails :unrecognized
  expect read("last week") fails :no_weeks
  expect read("FY26 to date") fails :backwards
}

test "a total runs from the start of its unit through its end" {
  text =
    each("YTD Jan", "Jan YTD", "YTD through P07", "YTD last full month", "year to date Jan 2025")
  expect read(text) == "P01–P07 FY2025: 2024-07-01..2025-01-31"
  expect read("Q2 YTD") == "Q1–Q2 FY2025: 2024-07-01..2024-12-31"
  expect read("YTD 2 months ago") == "P01–P06 FY2025: 2024-07-01..2024-12-31"
  expect read("QTD Nov") == "P04–P05 FY2025: 2024-10-01..2024-11-30"
  expect read("CYTD Nov") == "Jan–Nov 2024: 2024-01-01..2024-11-30"
  expect read("YTD Feb") == "P01–P08 FY2025: 2024-07-01..2025-02-28"
  expect before("YTD Feb") == "P01–P08 FY2024: 2023-07-01..2024-02-29"
}

test "a total has many spellings" {
  total = each("FYTD", "year-to-date", "FY to date", "the fiscal year to date")
  text = each("{total} Jan", "{total} to Jan", "{total} thru 2025-01", "January '25 {total}")
  expect read(text) == read("YTD Jan")
  expect read("the fiscal half-year-to-date through the last month") == read("HTD Jan")
  expect read("Nov calendar year to date") == read("CYTD Nov")
  expect read("YTD to today") == read("YTD")
}

test "June can be closed in July" {
  today = "2025-07-01"
  expect read(each("YTD Jun", "YTD last month"), today: today)
    == "P01–P12 FY2025: 2024-07-01..2025-06-30"
  expect read("YTD Jul", today: today) == "P01 FY2026: 2025-07-01..2025-07-31"
  expect read("YTD yesterday", today: today) == "FY2025 to 2025-06-30: 2024-07-01..2025-06-30"
  expect read("MTD yesterday", today: today) == "Jun 2025 to 2025-06-30: 2025-06-01..2025-06-30"
}

test "a name of the total's own unit runs through today" {
  expect read("FY25 YTD") == "FY2025 to 2025-02-14: 2024-07-01..2025-02-14"
  expect read("Feb MTD") == "Feb 2025 to 2025-02-14: 2025-02-01..2025-02-14"
  expect read("Feb PTD") == "P08 FY2025 to 2025-02-14: 2025-02-01..2025-02-14"
  expect read(each("FY24 YTD", "FY26 YTD", "Q2 QTD", "Nov 2024 MTD")) fails :not_in_progress
}

test "no other end is read" {
  expect read(
    each("QTD H1", "QTD last quarter", "YTD last 3 months", "YTD Q1–Q2", "YTD MTD", "YTD this year")
  ) fails :unrecognized
  expect read(
    each("YTD Jan to date", "YTD to", "Jan to YTD", "YTD trailing {Int.max_value()} years")
  ) fails :unrecognized
}

test "a total isn't read from words that say something else" {
  text = each("Jun this year to date", "Jun year to today", "today day to date")
  expect read(text) fails :unrecognized
  expect read("{each("last", "second")} half year to date") fails :unrecognized
}

test "an end that's refused keeps its reason" {
  expect read(each("YTD Q5", "YTD P00", "YTD 2023-02-29")) fails :no_such_period
  expect read("YTD 11/12") fails :ambiguous_years
  expect read("YTD 2024-W07", retail) fails :iso_week
  expect read(each("YTD last week", "WTD yesterday")) fails :no_weeks
  expect read("YTD Jan FY24", costco) fails :no_fiscal_months
}

test "a total in a calendar of weeks ends with a fiscal period, a week or a day" {
  expect read(each("YTD last period", "YTD Jan FY24"), retail)
    == "P01–P12 FY2024: 2024-02-04..2025-02-01"
  expect read("YTD last week", retail) == "W01 FY2025: 2025-02-02..2025-02-08"
  expect read("QTD W53", retail) == "W40–W53 FY2023: 2023-10-29..2024-02-03"
  expect read("WTD yesterday", retail) == "W02 FY2025 to 2025-02-13: 2025-02-09..2025-02-13"
}

test "a total that mixes fiscal and calendar is refused" {
  text = each("YTD Jan", "YTD last month", "YTD Q2 CY24", "CYTD P03", "MTD last week")
  expect read(text, retail) fails :mixed_total
  expect read(each("YTD Jan", "Feb PTD"), uk_tax) fails :mixed_total
  expect read(each("CY25 YTD", "2025 CYTD", "CYTD Q1", "P02 MTD"), january) fails :mixed_total
}

test "a total through the next full period is refused if it would include today" {
  expect read("YTD next full month") fails :unrecognized
  expect read("YTD next month") == "P01–P09 FY2025: 2024-07-01..2025-03-31"
  expect read("YTD next full month", today: "2025-06-30") == "P01 FY2026: 2025-07-01..2025-07-31"
}

test "last year gives the match of all that comes before it" {
  expect read(each("Q3 last year", "Q3 of prior year", "this quarter previous year"))
    == "Q3 FY2024: 2024-01-01..2024-03-31"
  expect read("Nov last year") == "Nov 2023: 2023-11-01..2023-11-30"
  expect read("last month last year") == "Jan 2024: 2024-01-01..2024-01-31"
  expect read("YTD Jan last year") == "P01–P07 FY2024: 2023-07-01..2024-01-31"
  expect read("YTD Jun last year", today: "2025-07-01") == "P01–P12 FY2024: 2023-07-01..2024-06-30"
  expect read("YTD last year") == "FY2024 to 2024-02-14: 2023-07-01..2024-02-14"
  expect read("Nov to today last year") == "Nov 2023 to 2024-02-14: 2023-11-01..2024-02-14"
  expect read("last year last year") == "FY2023: 2022-07-01..2023-06-30"
  expect read("the last year") == "FY2024: 2023-07-01..2024-06-30"
}

test "the same period last year is this one's match" {
  expect read(each("same quarter last year", "the same fiscal quarter of prior year"))
    == "Q3 FY2024: 2024-01-01..2024-03-31"
  expect read("YTD same month last year") == "P01–P08 FY2024: 2023-07-01..2024-02-29"
  expect read("same day last year", retail) == "2024-02-16: 2024-02-16..2024-02-16"
  expect read("same day last year", today: "2024-02-29") fails :no_such_period
  expect read("same week last year", retail, "2024-01-30") fails :no_such_period
  expect read("same week last year") fails :no_weeks
  expect read(each("same quarter", "same last year", "same Q3 last year")) fails :unrecognized
}

test "YTD last year has other names" {
  text = each(
    "prior YTD",
    "PYTD",
    "last year YTD",
    "last year to date",
    "the prior year-to-date",
    "prior year YTD",
    "previous year YTD",
    "previous year to date",
  )
  expect read(text) == "FY2024 to 2024-02-14: 2023-07-01..2024-02-14"
  expect read(text, retail) == "FY2024 to 2024-02-16: 2024-02-04..2024-02-16"
  expect read("{text} {each("last year", "Jan")}") fails :unrecognized
}

test "a total may end with a block of last year" {
  expect read("Mar last year YTD") == "P01–P09 FY2024: 2023-07-01..2024-03-31"
  expect read("YTD Mar last year") == "P01–P09 FY2023: 2022-07-01..2023-03-31"
  expect read("same month last year QTD") == "P07–P08 FY2024: 2024-01-01..2024-02-29"
  expect read("W53 last year QTD", retail, "2024-06-01") == "W40–W53 FY2023: 2023-10-29..2024-02-03"
  expect read(
    each("Jan FY25 last year YTD", "Feb last year MTD", "last year QTD", "prior year QTD")
  ) fails :unrecognized
}

test "the last quarter of last year isn't taken for last quarter a year earlier" {
  text = each(
    "last quarter of last year",
    "last 3 months of last year",
    "last day of last year",
    "the last full month of prior year",
    "last month of last year YTD",
    "YTD last month of last year",
  )
  expect read(text, each(australia, january)) fails :ambiguous_last
  expect read("last week of last year", retail) fails :ambiguous_last
}

test "the last of last year has its own reason, whatever else is in the name" {
  text = each(
    "last week of last year",
    "last full 2 full fiscal half-years of previous year",
    "last month of last year YTD last year",
    "last quarter of last year to date",
    "Q1 to last quarter of last year",
  )
  expect read(text) fails :ambiguous_last
  expect read("{each("last", "last months", "last 0 days")} of last year") fails :unrecognized
}

test "last year is still read without of, or after anything but last and a unit" {
  expect read("last quarter last year").starts_with("Q2 FY2024:")
  expect read("first quarter of last year").starts_with("Q1 FY2024:")
  expect read("same quarter of last year").starts_with("Q3 FY2024:")
  expect read("last 3 months to Dec of last year").starts_with("Oct–Dec 2023:")
  expect read("{each("previous", "prior")} quarter of last year").starts_with("Q2 FY2024:")
  expect read("{each("TTM", "trailing 12 months")} of last year").starts_with("Feb 2023–Jan 2024:")
}

test "last year comes once, and never after a written year" {
  name = each("Q3 FY25", "Q5 FY25", "Q1 FY25–Q3", "Nov to 2025-02-14", "YTD Jan 2025", "11/12")
  expect read("{name} last year") fails :unrecognized
  expect read("{each("Q3", "YTD", "YTD Jan", "last year")} last year last year") fails :unrecognized
  expect read(each("of last year", "Q3 of of last year", "Q1 to last year")) fails :unrecognized
}

test "last year is refused if there's no match that's over" {
  expect read("next 2 years last year") fails :no_such_period
  expect read("next year last year", today: "2025-06-30") fails :no_such_period
  expect read("today last year", today: "2024-02-29") fails :no_such_period
}

test "last year keeps the reason for what comes before it" {
  expect read("Q2 to date last year") fails :not_in_progress
  expect read("W53 last year") fails :no_weeks
  expect read("YTD Jan last year", retail) fails :mixed_total
  expect read("next month last year", today: "9999-12-31") fails :out_of_range
}

test "W53 last year is last year's 53rd week, unless this year's has a match" {
  expect read("W53 last year", retail, "2024-06-01") == "W53 FY2023: 2024-01-28..2024-02-03"
  expect read("W53 last year", retail, each("2024-01-30", "2025-02-14")) fails :no_such_period
  expect read("W52–W53 last year", retail, "2024-06-01") fails :no_such_period
  expect read("W53 last year", apple, "2023-06-01") == before("W53 FY23", apple)
}

test "a trailing count may end with a named block" {
  text = each(
    "LTM Dec 2024",
    "TTM Dec",
    "last 12 months to December 2024",
    "trailing year ended 2024-12",
  )
  expect read(text) == "Jan–Dec 2024: 2024-01-01..2024-12-31"
  expect before(text) == "Jan–Dec 2023: 2023-01-01..2023-12-31"
  expect read("TTM Mar") == "Apr 2023–Mar 2024: 2023-04-01..2024-03-31"
  expect read("previous three months ending Jan") == "Nov 2024–Jan 2025: 2024-11-01..2025-01-31"
  expect read("trailing 2 years to Dec 2024") == "Jan 2023–Dec 2024: 2023-01-01..2024-12-31"
}

test "a trailing count may be of any unit" {
  expect read("last 4 quarters to Q2") == "Q3 FY2024–Q2 FY2025: 2024-01-01..2024-12-31"
  expect read("last 3 years to FY23") == "FY2021–FY2023: 2020-07-01..2023-06-30"
  expect read("last 2 calendar quarters to Q3 CY24") == "Q2–Q3 CY2024: 2024-04-01..2024-09-30"
  expect read("last 7 days to 2025-01-31") == "2025-01-25 to 2025-01-31: 2025-01-25..2025-01-31"
  expect read("last {each("1", "one")} quarter to Q1") == "Q1 FY2025: 2024-07-01..2024-09-30"
  expect read("the last full 2 full fiscal half-years H1") == read("H2 FY24–H1 FY25")
}

test "a trailing count in a calendar of weeks counts the extra week" {
  expect read("last 4 weeks to W02 FY24", retail) == "W52 FY2023–W02 FY2024: 2024-01-21..2024-02-17"
  expect read("last 2 weeks to W53", retail) == "W52–W53 FY2023: 2024-01-21..2024-02-03"
  expect read(each("last 3 periods through P12", "last 3 fiscal months to Jan FY24"), retail)
    == "P10–P12 FY2024: 2024-11-03..2025-02-01"
  expect read("LTM Dec 2024", retail) == "Jan–Dec 2024: 2024-01-01..2024-12-31"
}

test "a trailing count only ends with one block of its own kind" {
  expect read(
    each(
      "TTM Q2",
      "TTM P06",
      "last 4 quarters to Dec",
      "last 3 months to Oct–Dec",
      "LTM last month",
    )
  ) fails :unrecognized
  expect read(
    each("trailing 2 years to FY24", "last 3 fiscal months to Jan", "last 7 days to yesterday")
  ) fails :unrecognized
  expect read(
    each("last 2 calendar quarters to Q3", "last 2 years to CY24"),
    january,
  ) fails :unrecognized
}

test "only a count back takes an end" {
  expect read(
    each(
      "last quarter to Q1",
      "last quarter to Q5",
      "next 3 months to Jun",
      "2 months ago Nov",
      "yesterday 2025-01-31",
    )
  ) fails :unrecognized
  expect read(
    each("LTM to", "LTM to ending Dec", "LTM thru Dec", "Dec LTM", "LTM Dec YTD")
  ) fails :unrecognized
}

test "a trailing count's end keeps its reason" {
  expect read(
    each("last 4 quarters to Q5", "TTM Q5", "last 7 days to 2023-02-29")
  ) fails :no_such_period
  expect read("last 4 weeks to W53 FY24", retail) fails :no_such_period
  expect read("last 4 weeks to 2024-W07", retail) fails :iso_week
  expect read("last 4 weeks to W02") fails :no_weeks
  expect read("last 3 years to 11/12") fails :ambiguous_years
  expect read("last 3 years to FY9999", retail) fails :out_of_range
  expect read(
    each("last 3 periods to Jan FY24", "last 3 fiscal months to P12"),
    costco,
  ) fails :no_fiscal_months
}

test "a trailing count may reach the year 0, and no further" {
  expect read("LTM Dec 0000") == "Jan–Dec 0000: 0000-01-01..0000-12-31"
  expect read("LTM Jun 0000") fails :out_of_range
  expect read("last 3652424 days to 9999-12-30", today: "9999-12-31").starts_with("0000-01-01 to")
  count = each(3_652_425, Int.max_value())
  expect read(
    each(
      "last {count} days to 2025-01-31",
      "last {count} years to FY24",
      "trailing {count} years Dec",
    )
  ) fails :out_of_range
}

test "a trailing count is refused until its end is over" {
  text = each("LTM Feb", "TTM Feb 2025", "last 3 full months to Feb", "last 7 days to 2025-02-28")
  expect read(text, today: each("2025-02-14", "2025-02-28")) fails :end_not_over
  expect read(text, today: "2025-03-01").ends_with("..2025-02-28")
  expect read("LTM Feb", today: "2025-03-01").starts_with("Mar 2024–Feb 2025:")
  expect read(each("last 4 quarters to Q4 FY26", "TTM Dec 2030")) fails :end_not_over
  expect read(
    each("LTM Feb last year", "last 4 quarters to Q3", "last 7 days to 2025-02-14")
  ) fails :end_not_over
}

test "an end that isn't over is only the reason if nothing else is wrong" {
  text = each(
    "TTM Q3",
    "last quarter to Q3",
    "LTM Feb 2025 last year",
    "last 30000 months to Feb",
    "last {Int.max_value()} months to Feb",
  )
  expect read(text) fails :unrecognized
  expect read("last 3 fiscal months to P06", costco) fails :no_fiscal_months
}

test "last year may follow a trailing count whose end has no written year" {
  expect read(each("LTM Dec last year", "last 12 months ended Dec of prior year"))
    == "Jan–Dec 2023: 2023-01-01..2023-12-31"
  expect read("{each("LTM Dec 2024", "last 7 days to 2025-01-31")} last year") fails :unrecognized

  // FY2023's extra week has no match.
  expect read("last 4 weeks to W02 last year", retail, "2024-06-01")
    == "W52 FY2022–W02 FY2023: 2023-01-22..2023-02-11"

  // And it's inside this match, which has five weeks.
  expect read("last 4 weeks to W01 last year", retail)
    == "W50 FY2023–W01 FY2024: 2024-01-07..2024-02-10"
}

test "the names that README.md warns of mean what it says" {
  expect read("same period last year") == "P08 FY2024: 2024-02-01..2024-02-29"
  expect read("Dec to Dec 2024") == "Dec 2024: 2024-12-01..2024-12-31"
  expect read("LTM Dec last year", january) == "Jan–Dec 2023: 2023-01-01..2023-12-31"
  expect read("Dec last year", january) == "Dec 2024: 2024-12-01..2024-12-31"
}

test "a refusal says what to write instead" {
  expect "{Problem.not_in_progress}"
    == `the period isn't in progress: write its name alone or followed by "to today"`
  expect "{Problem.ambiguous_years}"
    == "write one fiscal year as FY2023/24, two as FY23 to FY24, a month by name, "
      + "a week as W07 FY2024, or a date as 2024-11-12"
  expect "{Problem.iso_week}" == "ISO weeks aren't read: write a fiscal week as W07 FY2024"
  expect "{Problem.mixed_total}"
    == "the total mixes fiscal and calendar: try YTD P07, YTD last period or CYTD Jan"
  expect "{Problem.ambiguous_last}"
    == "write Q4 last year for the final one, or last quarter last year for the match"
  expect "{Problem.end_not_over}"
    == "the end isn't over yet: write an earlier one, or a span such as Mar to Feb"
}

test "half a year isn't read as five" {
  text = each(
    "last .5 years",
    ".5 years ago",
    ".25 years ago",
    ",5 years ago",
    "last.5 years",
    "next.5 years",
    "last ,5 years",
    ".5 months ago YTD",
    ".33333333333333333333 years ago",
  )
  expect read(text) fails :unrecognized
}

test "a point or a comma before any other number is only punctuation" {
  expect read("Nov.2024").starts_with("Nov 2024:")
  expect read("Q3,2024").starts_with("Q3 FY2024:")
  expect read("P.07").starts_with("P07 FY2025:")
  expect read(each("FY.25 year to date", ",2025 year to date")) == read("YTD")
  expect read(each("last, 3 months to Dec.2024", "last.three months,2024-12")) == read("Oct–Dec")
  expect read("Nov.99999999999999999999") fails :out_of_range
}

test "a count may reach the ends of the calendar, and no further" {
  expect read("last 3652424 days", today: "9999-12-31").starts_with("0000-01-01 to 9999-12-30")
  expect read(
    "{each("last", "next")} {each(3_652_425, Int.max_value())} {each("days", "years")}"
  ) fails :out_of_range
  expect read("trailing {Int.max_value() / 12 + each(0, 1)} years") fails :out_of_range
}

fn before(text: Str, calendar: Calendar = australia, today: Str = "2025-02-14") -> Text {
  parse(text, calendar, date(today)).year_earlier().map(shown) else "no match"
}

test "whole periods match whole periods, however long they were" {
  expect before("Feb 2025") == "Feb 2024: 2024-02-01..2024-02-29"
  expect before("Nov–Feb 2024") == "Nov 2022–Feb 2023: 2022-11-01..2023-02-28"
  expect before("Q4 FY24", retail) == "Q4 FY2023: 2023-10-29..2024-02-03"
  expect before("P13 FY23", costco) == "P13 FY2022: 2022-08-01..2022-08-28"
}

test "a year to date matches up to the same date, or the same day of the same week" {
  expect before("YTD") == "FY2024 to 2024-02-14: 2023-07-01..2024-02-14"
  expect before("YTD", retail) == "FY2024 to 2024-02-16: 2024-02-04..2024-02-16"
  expect before("CYTD", retail) == "CY2024 to 2024-02-14: 2024-01-01..2024-02-14"
  expect before("YTD", retail, "2025-02-01") == "FY2023 to 2024-01-27: 2023-01-29..2024-01-27"
}

test "February 29 has no match" {
  expect before("2024-02-29") == "no match"
  expect before("MTD", today: "2024-02-29") == "Feb 2023 to 2023-02-28: 2023-02-01..2023-02-28"
  expect before("2024-02-29 to 2024-03-01") == "2023-03-01: 2023-03-01..2023-03-01"
}

test "the extra week has no match" {
  expect before(each("W53 FY23", "week to date", "today"), retail, "2024-01-30") == "no match"
  expect before("W52–W53 FY23", retail) == "W52 FY2022: 2023-01-22..2023-01-28"
  expect before("W53–W01 FY24", retail) == "W01 FY2023: 2023-01-29..2023-02-04"
  expect before("YTD", retail, "2024-01-30") == "FY2022 to 2023-01-28: 2022-01-30..2023-01-28"
}

test "after an early extra week, a week still matches within its quarter" {
  expect before("W14 FY23", apple) == "no match"
  expect before("W15 FY23", apple) == "W14 FY2022: 2021-12-26..2022-01-01"
  expect before("QTD", apple, "2023-01-01") == "Q2 FY2022 to 2021-12-26: 2021-12-26..2021-12-26"
}

test "a period that starts at the end of February matches from its first day" {
  month_end = Calendar { start_month: 1, start_day: 31, named_for: :first_year }
  expect before("PTD", month_end, "2025-02-28")
    == "P02 FY2024 to 2024-02-29: 2024-02-29..2024-02-29"
  expect before("2024-02-28", month_end) == "no match"
}

expect before(each("Q4 FY0000", "0000-12-31"), january) fails :out_of_range

test "a match fails if its fiscal year would be named for the year -1" {
  expect read("Q4 FY0000", uk_tax) == "Q4 FY0000: 0001-01-06..0001-04-05"
  expect before("Q4 FY0000", uk_tax) fails :out_of_range
}

test "what has no match has none in the year 0 too" {
  late_march = Calendar {
    start_month: 3,
    start_day: 30,
    named_for: :first_year,
    layout: :weeks(Weeks { starts_on: :sunday, rule: :nearest, pattern: :five_four_four }),
  }

  expect before("0000-03-31", late_march) == "no match"
  expect before("0000-02-29", january) == "no match"
}
