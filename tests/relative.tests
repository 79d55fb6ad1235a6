// Compares phrases that are relative to today with the model, in every unit and wording.

import periods { Calendar, Problem, Unit }
import time { Date }
import ../src/samples
import ./helpers { noun_wordings }
import ./model { MiddleYear, blocks_of, days_of, ends_of, gregorian, plus }

// Checks the phrases for one noun. A count reaches up to about three years from today.
fn expect_counts(noun: Str, unit: Unit, counted_in: Calendar, calendar: Calendar, today: Date) {
  blocks = blocks_of(counted_in, unit, today.year - 4, today.year + 3)
  now = blocks.find_where(block => today <= block.last) else panic("today is in those years")
  (before, current, after) = (blocks[..now], blocks[now], blocks[now + 1..])
  expect ends_of(periods.parse("this {noun}", calendar, today)) == (current.first, current.last)
  expect ends_of(periods.parse("{noun} to date", calendar, today)) == (current.first, today)
  for count in [1, 2, 3, 4, 5, 12, 13, 14, 27, 52, 53, 54, 105, 365, 366, 800] {
    if count <= before.size {
      expect ends_of(periods.parse("last {count} {noun}", calendar, today))
        == (before[now - count].first, before[now - 1].last)
      expect ends_of(periods.parse("{count} {noun} ago", calendar, today))
        == (before[now - count].first, before[now - count].last)
    }

    if count <= after.size {
      expect ends_of(periods.parse("next {count} {noun}", calendar, today))
        == (after[0].first, after[count - 1].last)
    }
  }
}

fn expect_refused(noun: Str, expected: Problem, calendar: Calendar, today: Date) {
  for text in ["this {noun}", "{noun} to date", "last 2 {noun}", "next 2 {noun}", "2 {noun} ago"] {
    expect periods.parse(text, calendar, today) fails expected
  }
}

test "counts back and forward have the model's days" (
  calendar: Calendar,
  year: MiddleYear,
  pick: u16,
) {
  days = days_of(calendar, year)
  for today in [days[0].date, days[Int(pick) % days.size].date, days[days.size - 1].date] {
    for unit in Unit.all {
      for noun in ["{unit.name}", "fiscal {unit.name}"] {
        if unit == :week and calendar.layout is :months {
          expect_refused(noun, :no_weeks, calendar, today)
        } else {
          expect_counts(noun, unit, calendar, calendar, today)
        }
      }

      if unit != :week {
        expect_counts("calendar {unit.name}", unit, gregorian, calendar, today)
      }
    }

    expect_refused("calendar week", :no_weeks, calendar, today)
    expect_counts("month", :period, gregorian, calendar, today)
    expect_counts("calendar month", :period, gregorian, calendar, today)
    if days[days.size - 1].period == 13 {
      expect_refused("fiscal month", :no_fiscal_months, calendar, today)
    } else {
      expect_counts("fiscal month", :period, calendar, calendar, today)
    }
  }
}

fn is_in_months(lead: Str, full: Str, noun: Str) -> Bool {
  lead.ends_with("trailing") and full == "" and noun is "year" | "years"
}

test "every wording of last means the same full periods" {
  (calendar, today) = (samples.retail, samples.date("2024-02-03"))
  lead = each("", "the ") + each("last", "previous", "prior", "trailing")
  full = each("", "full", "whole", "complete", "completed")
  counts = "one two three four five six seven eight nine ten eleven twelve thirteen".words().list()
  for (plain_noun, nouns) in noun_wordings {
    for at, count_word in counts {
      plain = periods.parse("last {at + 1} {plain_noun}", calendar, today)
      months = periods.parse("last {12 * (at + 1)} months", calendar, today)
      expect plain.last < today
      for noun in nouns {
        expected = if is_in_months(lead, full, noun) { months } else { plain }
        for count in ["{at + 1}", "{count_word}"] {
          expect periods.parse("{lead} {full} {count} {noun}", calendar, today) == expected
          expect periods.parse("{lead} {count} {full} {noun}", calendar, today) == expected
        }
      }
    }

    for noun in nouns {
      text = "{lead} {full} {noun}"
      if is_in_months(lead, full, noun) and noun == "year" {
        expect periods.parse(text, calendar, today) == periods.parse("TTM", calendar, today)
      } else if lead.ends_with("trailing") or noun.ends_with("s") {
        expect periods.parse(text, calendar, today) fails :unrecognized
      } else {
        expect periods.parse(text, calendar, today)
          == periods.parse("last 1 {plain_noun}", calendar, today)
      }
    }
  }
}

// Checks that the phrase, with its own last block as an end, gives the same range years later.
fn expect_same_with_end(phrase: Str, last_block: Str) {
  (calendar, today) = (samples.retail, samples.date("2024-02-04"))
  end = periods.parse(last_block, calendar, today).label
  for joint in ["", "to", "through", "ending", "ended"] {
    expect periods.parse("{phrase} {joint} {end}", calendar, samples.date("2031-06-01"))
      == periods.parse(phrase, calendar, today)
  }
}

test "every wording of last N takes an end" {
  lead = each("", "the ") + each("last", "previous", "prior", "trailing")
  full = each("", "full", "whole", "complete", "completed")
  for (plain_noun, nouns) in noun_wordings {
    for noun in nouns {
      last_block = if is_in_months(lead, full, noun) { "last month" } else { "last {plain_noun}" }
      for count in ["1", "one", "2", "thirteen"] {
        expect_same_with_end("{lead} {full} {count} {noun}", last_block)
        expect_same_with_end("{lead} {count} {full} {noun}", last_block)
      }
    }
  }
}

test "every wording of twelve months takes an end" {
  expect_same_with_end(each("", "the ") + each("TTM", "LTM", "trailing year"), "last month")
}

test "ago takes the counts and units that last does" {
  (calendar, today) = (samples.retail, samples.date("2024-02-03"))
  count = each("1", "one", "2", "thirteen")
  for (plain_noun, nouns) in noun_wordings {
    first_day = periods.parse("last {count} {plain_noun}", calendar, today).first
    for noun in nouns {
      expect periods.parse("{count} {noun} ago", calendar, today)
        == periods.parse("this {plain_noun}", calendar, first_day)
    }
  }
}

type Years = Int where 1 <= it <= 10_000

test "trailing years run up to this month, under any calendar" (
  calendar: Calendar,
  today: Date,
  years: Years,
) {
  text = "trailing {years} years"
  if years > today.year {
    expect periods.parse(text, calendar, today) fails :out_of_range
    return
  }

  found = periods.parse(text, calendar, today)
  this_month = today.with_day(1)
  expect ends_of(found) == (Date { ..this_month, year: today.year - years }, plus(this_month, -1))
  expect found == periods.parse("trailing {12 * years} months", calendar, today)
}

test "a single word means the phrase that it's short for" {
  (word, phrase) = each(
    ("today", "this day"),
    ("yesterday", "last 1 day"),
    ("tomorrow", "next 1 day"),
    ("TTM", "last 12 months"),
    ("LTM", "last 12 months"),
    ("YTD", "year to date"),
    ("FYTD", "year to date"),
    ("CYTD", "calendar year to date"),
    ("HTD", "half to date"),
    ("QTD", "quarter to date"),
    ("MTD", "month to date"),
    ("PTD", "period to date"),
    ("WTD", "week to date"),
  )

  (calendar, today) = (samples.retail, samples.date("2024-02-03"))
  expect periods.parse(word, calendar, today) == periods.parse(phrase, calendar, today)
}
