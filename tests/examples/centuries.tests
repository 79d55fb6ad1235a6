// Examples of the century that a year of two digits gets, alone and in a span.

import /src/samples { january }
import ./reading { read }

test "a year of two digits is near today" {
  expect read("FY74").starts_with("FY2074") and read("FY75").starts_with("FY1975")
}

test "a span of years may shorten its last" {
  expect read("FY2021–24") == "FY2021–FY2024: 2020-07-01..2024-06-30"
  expect read("1950–55").starts_with("FY1950–FY1955")
  expect read("FY2023-24", january) == "FY2023–FY2024: 2023-01-01..2024-12-31"
}

test "a short year that ends a span is near the first end's" {
  expect read(each("FY1965–FY70", "1965–'70")) == "FY1965–FY1970: 1964-07-01..1970-06-30"
  expect read("CY1965–CY70").starts_with("CY1965–CY1970:")
  expect read("Jan 1970–Dec '74").starts_with("Jan 1970–Dec 1974:")
  expect read("Q1 1970–Q4 74").starts_with("Q1 FY1970–Q4 FY1974:")
  expect read("FY1965/66–FY69/70").starts_with("FY1966–FY1970:")
  expect read("FY2060–FY80").starts_with("FY2060–FY2080:")
  expect read("FY1970–FY76", today: each("2025-02-14", "2027-01-08")).starts_with("FY1970–FY1976:")
  expect read(each("FY1970–FY24", "FY1970–24", "FY2024–FY23")) fails :backwards
}

test "a span's first written year is near today" {
  expect read("FY99–FY01").starts_with("FY1999–FY2001:")
  expect read("Nov–Feb '24").starts_with("Nov 2023–Feb 2024:")
  expect read(each("FY69/1970", "Q1 69/1970–Q3")) fails :unrecognized
}

test "with two short years, the first is near today and the last is near the first" {
  expect read("FY75–FY80").starts_with("FY1975–FY1980:")
  expect read("FY74–FY80").starts_with("FY2074–FY2080:")
  expect read("FY99–FY49") fails :backwards
}

test "a pair that ends in full settles the century of a span to another year" {
  expect read("FY69/1970–FY75").starts_with("FY1970–FY1975:")
  expect read("Q1 69/1970–Q3 75").starts_with("Q1 FY1970–Q3 FY1975:")
}
