import ./src/samples { australia, costco, date, january, retail }

fn shown(period: Period) -> Text { "{period.label}: {period.first}..{period.last}" }

test "a year lists its parts, with their labels" {
  expect in_year(australia, 2024, :quarter).map(shown) == [
    "Q1 FY2024: 2023-07-01..2023-09-30",
    "Q2 FY2024: 2023-10-01..2023-12-31",
    "Q3 FY2024: 2024-01-01..2024-03-31",
    "Q4 FY2024: 2024-04-01..2024-06-30",
  ]

  expect in_year(retail, 2023, :year).map(shown) == ["FY2023: 2023-01-29..2024-02-03"]
  expect shown(in_year(retail, 2023, :week)[52]) == "W53 FY2023: 2024-01-28..2024-02-03"
  expect shown(in_year(costco, 2023)[12]) == "P13 FY2023: 2023-07-31..2023-09-03"
}

test "a period includes both of its ends" {
  february = in_year(january, 2024)[1]
  expect february.day_count() == 29
  expect february.contains(date("2024-02-01")) and february.contains(date("2024-02-29"))
  expect not february.contains(date("2024-01-31")) and not february.contains(date("2024-03-01"))
}

test "a year that can't be listed is refused" {
  expect in_year(australia, 2024, :week) fails :no_weeks
  expect in_year(australia, 0) fails :out_of_range
  expect in_year(retail, 9999) fails :out_of_range
  expect in_year(january, 0).size == 12 and in_year(january, 9999).size == 12
}

type InnerYear = Int where 2 <= it <= 9997

test "a year's parts hold each of its days once" (scale: Scale, name: InnerYear) {
  whole = in_year(scale.calendar, name, :year)[0]
  parts = in_year(scale.calendar, name, scale.unit)
  expect parts.flat_map(part => part.first.through(part.last)) == whole.first.through(whole.last)
  expect whole.last.plus_days(1) == in_year(scale.calendar, name + 1, :year)[0].first
}
