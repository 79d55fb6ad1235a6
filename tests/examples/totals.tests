// Examples of a total through an end, such as "YTD Jan".

import /src/samples { costco, january, retail, uk_tax }
import ./reading { before, read }

test "a total runs from the start of its unit through its end" {
  text =
    each("YTD Jan", "Jan YTD", "YTD through P07", "YTD last full month", "year to date Jan 2025")
  expect read(text) == "P01–P07 FY2025: 2024-07-01..2025-01-31"
  expect read("Q2 YTD") == "Q1–Q2 FY2025: 2024-07-01..2024-12-31"
  expect read("YTD 2 months ago") == "P01–P06 FY2025: 2024-07-01..2024-12-31"
  expect read("QTD Nov") == "P04–P05 FY2025: 2024-10-01..2024-11-30"
  expect read("CYTD Nov") == "Jan–Nov 2024: 2024-01-01..2024-11-30"
  expect read("YTD Feb") == "P01–P08 FY2025: 2024-07-01..2025-02-28"
  expect before("YTD Feb") == "P01–P08 FY2024: 2023-07-01..2024-02-29"
}

test "a total has many spellings" {
  total = each("FYTD", "year-to-date", "FY to date", "the fiscal year to date")
  text = each("{total} Jan", "{total} to Jan", "{total} thru 2025-01", "January '25 {total}")
  expect read(text) == read("YTD Jan")
  expect read("the fiscal half-year-to-date through the last month") == read("HTD Jan")
  expect read("Nov calendar year to date") == read("CYTD Nov")
  expect read("YTD to today") == read("YTD")
}

test "a total doesn't say ending or ended" {
  expect read(each("YTD ending Jan", "YTD ended Jan")) fails :unrecognized
}

test "June can be closed in July" {
  today = "2025-07-01"
  expect read(each("YTD Jun", "YTD last month"), today: today)
    == "P01–P12 FY2025: 2024-07-01..2025-06-30"
  expect read("YTD Jul", today: today) == "P01 FY2026: 2025-07-01..2025-07-31"
  expect read("YTD yesterday", today: today) == "FY2025 to 2025-06-30: 2024-07-01..2025-06-30"
  expect read("MTD yesterday", today: today) == "Jun 2025 to 2025-06-30: 2025-06-01..2025-06-30"
}

test "a name of the total's own unit runs through today" {
  expect read("FY25 YTD") == "FY2025 to 2025-02-14: 2024-07-01..2025-02-14"
  expect read("Feb MTD") == "Feb 2025 to 2025-02-14: 2025-02-01..2025-02-14"
  expect read("Feb PTD") == "P08 FY2025 to 2025-02-14: 2025-02-01..2025-02-14"
  expect read(each("FY24 YTD", "FY26 YTD", "Q2 QTD", "Nov 2024 MTD")) fails :not_in_progress
}

test "no other end is read" {
  expect read(
    each("QTD H1", "QTD last quarter", "YTD last 3 months", "YTD Q1–Q2", "YTD MTD", "YTD this year")
  ) fails :unrecognized
  expect read(
    each("YTD Jan to date", "YTD to", "Jan to YTD", "YTD trailing {Int.max_value()} years")
  ) fails :unrecognized
}

test "a total isn't read from words that say something else" {
  text = each("Jun this year to date", "Jun year to today", "today day to date")
  expect read(text) fails :unrecognized
  expect read("{each("last", "second")} half year to date") fails :unrecognized
}

test "an end that's refused keeps its reason" {
  expect read(each("YTD Q5", "YTD P00", "YTD 2023-02-29")) fails :no_such_period
  expect read("YTD 11/12") fails :ambiguous_years
  expect read("YTD 2024-W07", retail) fails :iso_week
  expect read(each("YTD last week", "WTD yesterday")) fails :no_weeks
  expect read("YTD Jan FY24", costco) fails :no_fiscal_months
}

test "a total in a calendar of weeks ends with a fiscal period, a week or a day" {
  expect read(each("YTD last period", "YTD Jan FY24"), retail)
    == "P01–P12 FY2024: 2024-02-04..2025-02-01"
  expect read("YTD last week", retail) == "W01 FY2025: 2025-02-02..2025-02-08"
  expect read("QTD W53", retail) == "W40–W53 FY2023: 2023-10-29..2024-02-03"
  expect read("WTD yesterday", retail) == "W02 FY2025 to 2025-02-13: 2025-02-09..2025-02-13"
}

test "a total that mixes fiscal and calendar is refused" {
  text = each("YTD Jan", "YTD last month", "YTD Q2 CY24", "CYTD P03", "MTD last week")
  expect read(text, retail) fails :mixed_total
  expect read(each("YTD Jan", "Feb PTD"), uk_tax) fails :mixed_total
  expect read(each("CY25 YTD", "2025 CYTD", "CYTD Q1", "P02 MTD"), january) fails :mixed_total
}

test "a total through the next full period is refused if it would include today" {
  expect read("YTD next full month") fails :unrecognized
  expect read("YTD next month") == "P01–P09 FY2025: 2024-07-01..2025-03-31"
  expect read("YTD next full month", today: "2025-06-30") == "P01 FY2026: 2025-07-01..2025-07-31"
}
