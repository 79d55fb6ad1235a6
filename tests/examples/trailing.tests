// Examples of a trailing count with an end, such as "LTM Dec 2024".

import /src/samples { costco, january, retail }
import ./reading { before, read }

test "a trailing count may end with a named block" {
  text = each(
    "LTM Dec 2024",
    "TTM Dec",
    "last 12 months to December 2024",
    "trailing year ended 2024-12",
  )
  expect read(text) == "Jan–Dec 2024: 2024-01-01..2024-12-31"
  expect before(text) == "Jan–Dec 2023: 2023-01-01..2023-12-31"
  expect read("TTM Mar") == "Apr 2023–Mar 2024: 2023-04-01..2024-03-31"
  expect read("previous three months ending Jan") == "Nov 2024–Jan 2025: 2024-11-01..2025-01-31"
  expect read("trailing 2 years to Dec 2024") == "Jan 2023–Dec 2024: 2023-01-01..2024-12-31"
}

test "a trailing count may be of any unit" {
  expect read("last 4 quarters to Q2") == "Q3 FY2024–Q2 FY2025: 2024-01-01..2024-12-31"
  expect read("last 3 years to FY23") == "FY2021–FY2023: 2020-07-01..2023-06-30"
  expect read("last 2 calendar quarters to Q3 CY24") == "Q2–Q3 CY2024: 2024-04-01..2024-09-30"
  expect read("last 7 days to 2025-01-31") == "2025-01-25 to 2025-01-31: 2025-01-25..2025-01-31"
  expect read("last {each("1", "one")} quarter to Q1") == "Q1 FY2025: 2024-07-01..2024-09-30"
  expect read("the last full 2 full fiscal half-years H1") == read("H2 FY24–H1 FY25")
}

test "a trailing count in a calendar of weeks counts the extra week" {
  expect read("last 4 weeks to W02 FY24", retail) == "W52 FY2023–W02 FY2024: 2024-01-21..2024-02-17"
  expect read("last 2 weeks to W53", retail) == "W52–W53 FY2023: 2024-01-21..2024-02-03"
  expect read(each("last 3 periods through P12", "last 3 fiscal months to Jan FY24"), retail)
    == "P10–P12 FY2024: 2024-11-03..2025-02-01"
  expect read("LTM Dec 2024", retail) == "Jan–Dec 2024: 2024-01-01..2024-12-31"
}

test "a trailing count only ends with one block of its own kind" {
  expect read(
    each(
      "TTM Q2",
      "TTM P06",
      "last 4 quarters to Dec",
      "last 3 months to Oct–Dec",
      "LTM last month",
    )
  ) fails :unrecognized
  expect read(
    each("trailing 2 years to FY24", "last 3 fiscal months to Jan", "last 7 days to yesterday")
  ) fails :unrecognized
  expect read(
    each("last 2 calendar quarters to Q3", "last 2 years to CY24"),
    january,
  ) fails :unrecognized
}

test "only a count back takes an end" {
  expect read(
    each(
      "last quarter to Q1",
      "last quarter to Q5",
      "next 3 months to Jun",
      "2 months ago Nov",
      "yesterday 2025-01-31",
    )
  ) fails :unrecognized
  expect read(
    each("LTM to", "LTM to ending Dec", "LTM thru Dec", "Dec LTM", "LTM Dec YTD")
  ) fails :unrecognized
}

test "a count of one has to be written" {
  expect read("last 01 month to Jan").starts_with("Jan 2025:")
  expect read("trailing 1 year to Jan").starts_with("Feb 2024–Jan 2025:")
  expect read(each("last full month to Jan", "last year to FY24")) fails :unrecognized
}

test "a trailing count's end keeps its reason" {
  expect read(
    each("last 4 quarters to Q5", "TTM Q5", "last 7 days to 2023-02-29")
  ) fails :no_such_period
  expect read("last 4 weeks to W53 FY24", retail) fails :no_such_period
  expect read("last 4 weeks to 2024-W07", retail) fails :iso_week
  expect read("last 4 weeks to W02") fails :no_weeks
  expect read("last 3 years to 11/12") fails :ambiguous_years
  expect read("last 3 years to FY9999", retail) fails :out_of_range
  expect read(
    each("last 3 periods to Jan FY24", "last 3 fiscal months to P12"),
    costco,
  ) fails :no_fiscal_months
}

test "a trailing count may reach the year 0, and no further" {
  expect read("LTM Dec 0000") == "Jan–Dec 0000: 0000-01-01..0000-12-31"
  expect read(each("LTM Jun 0000", "last 30000 months to Jan")) fails :out_of_range
  expect read("last 3652424 days to 9999-12-30", today: "9999-12-31").starts_with("0000-01-01 to")
  count = each(3_652_425, Int.max_value())
  expect read(
    each(
      "last {count} days to 2025-01-31",
      "last {count} years to FY24",
      "trailing {count} years Dec",
    )
  ) fails :out_of_range
}

test "a trailing count is refused until its end is over" {
  text = each("LTM Feb", "TTM Feb 2025", "last 3 full months to Feb", "last 7 days to 2025-02-28")
  expect read(text, today: each("2025-02-14", "2025-02-28")) fails :end_not_over
  expect read(text, today: "2025-03-01").ends_with("..2025-02-28")
  expect read("LTM Feb", today: "2025-03-01").starts_with("Mar 2024–Feb 2025:")
  expect read(each("last 4 quarters to Q4 FY26", "TTM Dec 2030")) fails :end_not_over
  expect read(
    each("LTM Feb last year", "last 4 quarters to Q3", "last 7 days to 2025-02-14")
  ) fails :end_not_over
}

test "an end that isn't over is only the reason if nothing else is wrong" {
  text = each(
    "TTM Q3",
    "last quarter to Q3",
    "LTM Feb 2025 last year",
    "last 30000 months to Feb",
    "last {Int.max_value()} months to Feb",
  )
  expect read(text) fails :unrecognized
  expect read("last 3 fiscal months to P06", costco) fails :no_fiscal_months
}

test "last year may follow a trailing count whose end has no written year" {
  expect read(each("LTM Dec last year", "last 12 months ended Dec of prior year"))
    == "Jan–Dec 2023: 2023-01-01..2023-12-31"
  expect read("{each("LTM Dec 2024", "last 7 days to 2025-01-31")} last year") fails :unrecognized

  // FY2023's extra week has no match.
  expect read("last 4 weeks to W02 last year", retail, "2024-06-01")
    == "W52 FY2022–W02 FY2023: 2023-01-22..2023-02-11"

  // And it's inside this match, which has five weeks.
  expect read("last 4 weeks to W01 last year", retail)
    == "W50 FY2023–W01 FY2024: 2024-01-07..2024-02-10"
}
