// Checks that labels read back, for every kind of period that a phrase can give.

import periods { Calendar, Period }
import time { Date }
import ./helpers { expect_reads_back }

type Noun = year | half | quarter | month | period | week | day
type Basis = fiscal | calendar
type Count = Int where 1 <= it <= 60

// Calendars differ in what they have, and the calendar's ends cut some periods off.
fn parse_if_it_exists(text: Str, calendar: Calendar, today: Date) -> Period? {
  periods.parse(text, calendar, today) catch problem {
    expect match problem {
      :no_weeks =>
        text.contains("week") and (calendar.layout is :months or text.contains("calendar"))
      :no_fiscal_months => text.contains("fiscal month")
      :out_of_range => not (70 <= today.year <= 9930)
      else => false
    }

    return none
  }
}

test "every label reads back on any day" (
  calendar: Calendar,
  today: Date,
  other_day: Date,
  count: Count,
) {
  for basis in Basis.all {
    for noun in Noun.all {
      what = "{basis.name} {noun.name}"
      for text in ["this {what}", "{what} to date", "last {count} {what}", "next {count} {what}"] {
        period = parse_if_it_exists(text, calendar, today) else continue
        expect_reads_back(period, calendar, other_day)
      }
    }
  }
}

test "the label of every year reads back" {
  calendar = Calendar { start_month: each(1, 7), named_for: each(periods.NamedFor.all) }
  today = Date { year: 2025, month: 2, day: 14 }
  for year in 1..=9997 {
    (name, next) = (year.zero_pad(4), (year + 1).zero_pad(4))
    for label in ["FY{name}", "FY{name}–FY{next}", "Dec {name}–Jan {next}"] {
      expect periods.parse(label, calendar, today).label == label
    }
  }
}

const pieces: List<Text> = [
  "Q", "H", "P", "W", "FY", "CY", "Nov", "Feb", "1", "4", "12", "24", "53", "0000", "2023", "2024",
  "9999", "-", "–", "/", "'", "to", "date", "last", "next", "full", "year", "weeks", "2024-02-29",
  "Q4", "FY24",
]

test "any jumble is refused, or has a label that reads back" (
  calendar: Calendar,
  today: Date,
  picks: [u8; 6],
) {
  words = picks.map(pick => pieces[Int(pick) % pieces.size])
  for start in 0..words.size {
    for end in start..=words.size {
      period = periods.parse(words[start..end].join(" "), calendar, today) catch _ { continue }
      expect_reads_back(period, calendar, today)
    }
  }
}

const close_pieces: List<Text> = [
  "YTD", "QTD", "MTD", "PYTD", "year to date", "to", "of", "last year", "last", "prior", "next",
  "same", "next full month", "2 days ago", "month", "week", "ago", "Jan", "Q2", "W53", "FY24",
  "today",
]

test "any jumble of totals and last years keeps to its words" (
  calendar: Calendar,
  today: Date,
  picks: [u8; 24],
) {
  words = picks.map(pick => close_pieces[Int(pick) % close_pieces.size])
  for start in 0..words.size {
    for end in start..=min(start + 6, words.size) {
      text = words[start..end].join(" ")
      period = periods.parse(text, calendar, today) catch _ { continue }
      expect_reads_back(period, calendar, today)
      if text.contains("full") { expect not period.contains(today) }
      if ["ago", "last", "prior", "PYTD"].any(word => text.contains(word)) {
        expect period.last < today
      }
    }
  }
}

const trailing_pieces: List<Text> = [
  "LTM", "last 2 quarters", "prior 3 full weeks", "last 7 days", "trailing year", "to", "ended",
  "Dec", "Q2", "W53", "FY24", "0000", "2024-02-29", "last year",
]

test "any jumble of trailing counts and ends is over before today" (
  calendar: Calendar,
  today: Date,
  picks: [u8; 24],
) {
  words = picks.map(pick => trailing_pieces[Int(pick) % trailing_pieces.size])
  for lead in trailing_pieces[..5] {
    for start in 0..words.size {
      for end in start..=min(start + 3, words.size) {
        text = "{lead} {words[start..end].join(" ")}"
        period = periods.parse(text, calendar, today) catch _ { continue }
        expect_reads_back(period, calendar, today)
        expect period.last < today
      }
    }
  }
}

test "a very long name is refused without delay" {
  calendar = Calendar { start_month: 1, named_for: :first_year }
  expect periods.parse("Q1-".repeat(100_000), calendar, Date {
    year: 2025,
    month: 2,
    day: 14,
  }) fails :unrecognized
}

test "a very long total or name for last year is refused without delay" {
  calendar = Calendar { start_month: 1, named_for: :first_year }
  today = Date { year: 2025, month: 2, day: 14 }
  text = each("YTD ", "same ", "Q3 last year ").repeat(50_000) + each("last year", "last year YTD")
  expect periods.parse(text, calendar, today) fails :unrecognized
}

test "a very long name of last years is refused without delay" {
  calendar = Calendar { start_month: 1, named_for: :first_year }
  today = Date { year: 2025, month: 2, day: 14 }
  text = "last Q3 " + "of prior year ".repeat(50_000)
  expect periods.parse(text, calendar, today) fails :unrecognized
}

test "a very long trailing count is refused without delay" {
  calendar = Calendar { start_month: 1, named_for: :first_year }
  today = Date { year: 2025, month: 2, day: 14 }
  text = "LTM " + each("LTM ", "to ", "Dec ").repeat(50_000) + each("Dec", "Dec last year")
  expect periods.parse(text, calendar, today) fails :unrecognized
}
