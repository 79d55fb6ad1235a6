// Compares the year that a name gets with the model, which searches a list of blocks for it.

import periods { Calendar, Unit }
import time { Date }
import ../src/samples
import ./helpers { expect_reads_back }
import ./model { MiddleYear, blocks_of, days_of, ends_of, gregorian, starts_on_january_1 }
import ./namings { Named, by_month, latest_begun, month_for, month_names, numbered }

fn parts_in(calendar: Calendar) -> List<Unit> {
  var units: List<Unit> = [:half, :quarter, :period]
  if calendar.layout is :weeks(_) { units.push(:week) }
  units
}

// Has a list for each way to name a part of a year that the calendar allows.
fn namings(calendar: Calendar, year: Int) -> List<List<Named>> {
  var all: List<List<Named>> = [by_month(gregorian, "", year), by_month(gregorian, "CY", year)]
  if blocks_of(calendar, :period, year, year).size == 12 {
    all.push(by_month(calendar, "FY", year))
  }

  for unit in parts_in(calendar) {
    all.push(numbered(calendar, unit, "FY", year))
    all.push(numbered(calendar, unit, "", year))
  }

  all + parts_in(gregorian).map(unit => numbered(gregorian, unit, "CY", year))
}

fn namings_with_years(calendar: Calendar, year: Int) -> List<List<Named>> {
  namings(calendar, year) + [
    numbered(calendar, :year, "FY", year),
    numbered(calendar, :year, "", year),
    numbered(gregorian, :year, "CY", year),
  ]
}

// Who's asking, and when. They read each label back on `other_day`.
data Reader { calendar: Calendar, today: Date, other_day: Date }

fn Reader.expect_days(self, text: Str, first: Date, last: Date) {
  if last < first {
    expect periods.parse(text, @calendar, @today) fails :backwards
    return
  }

  period = periods.parse(text, @calendar, @today)
  expect ends_of(period) == (first, last)
  expect_reads_back(period, @calendar, @other_day)
}

test "a name with a year, and a span with two, have the model's days" (
  reader: Reader,
  year: MiddleYear,
  pick: u16,
) {
  for names in namings_with_years(reader.calendar, year) {
    to = names[Int(pick) % names.size]
    for from in names {
      reader.expect_days("{from.part} {from.year}", from.block.first, from.block.last)
      for (first, last) in [(from, to), (to, from)] {
        text = "{first.part} {first.year} to {last.part} {last.year}"
        reader.expect_days(text, first.block.first, last.block.last)
      }
    }
  }
}

test "a name only needs a space between two numbers" (reader: Reader, year: MiddleYear) {
  for names in namings(reader.calendar, year) {
    for name in names {
      text = "{name.part}{name.year}"
      if name.part[name.part.size - 1].is_digit() and name.year[0].is_digit() {
        expect periods.parse(text, reader.calendar, reader.today) fails :unrecognized
      } else {
        reader.expect_days(text, name.block.first, name.block.last)
      }

      for letter in ["q", "h"] {
        number = name.part.strip_prefix(letter) else continue
        reader.expect_days("{number}{letter}{name.year}", name.block.first, name.block.last)
      }
    }
  }
}

test "the end of a span that has no year is the nearest one with its name" (
  reader: Reader,
  year: MiddleYear,
  pick: u16,
) {
  for names in namings(reader.calendar, year) {
    in_year = names.filter(name => name.block.year == year)
    given = in_year[Int(pick) % in_year.size]

    // Only some years have a W53, so it has its own test.
    for other in in_year.first_items(52) {
      from = latest_begun(names, other.part, given.block.first)
      reader.expect_days("{other.part}–{given.part} {given.year}", from.first, given.block.last)

      to = names.first_where(
        name => name.part == other.part and name.block.last >= given.block.last
      ) else panic("the next year has this part")
      reader.expect_days("{given.part} {given.year}–{other.part}", given.block.first, to.block.last)
    }
  }
}

test "a span of months stays in the pair of years that follows it" (
  reader: Reader,
  year: MiddleYear,
) {
  calendar = reader.calendar
  if starts_on_january_1(calendar) { return }
  if blocks_of(calendar, :period, year, year).size != 12 { return }
  pair = "{year.zero_pad(4)}/{(year + 1).zero_pad(4)}"

  // These stand for the 24 months from January of the first year.
  names = by_month(calendar, "", year).filter(
    name => year <= month_for(calendar, name.block.year, name.block.number).year <= year + 1
  )

  for first, from in names {
    for last in first..min(first + 12, names.size) {
      // A span that doesn't cross the New Year fits twice, and ends in the pair's fiscal year.
      to = names[last]
      if first < 12 <= last or to.block.year == year {
        reader.expect_days("{from.part}–{to.part} {pair}", from.block.first, to.block.last)
      }
    }
  }
}

// Each naming that needs no mark, and the names in it that belong to the fiscal year.
fn bare_namings(calendar: Calendar, year: Int) -> List<(List<Named>, List<Named>)> {
  fiscal = parts_in(calendar).map(unit => {
    names = numbered(calendar, unit, "", year)
    (names, names.filter(name => name.block.year == year))
  })

  all_months = by_month(gregorian, "", year)
  (first, last) = (month_for(calendar, year, 1), month_for(calendar, year, 12))
  fiscal + [(all_months, all_months.filter(name => first <= name.block.first <= last))]
}

test "with no year, a name or the end of a span is in today's fiscal year" (
  calendar: Calendar,
  other_day: Date,
  year: MiddleYear,
  pick: u16,
) {
  days = days_of(calendar, year)
  for (names, in_year) in bare_namings(calendar, year) {
    other = in_year[Int(pick) % min(in_year.size, 52)].part
    for today in [days[0].date, days[Int(pick) % days.size].date, days[days.size - 1].date] {
      reader = Reader { calendar, today, other_day }
      for name in in_year {
        reader.expect_days(name.part, name.block.first, name.block.last)
        from = latest_begun(names, other, name.block.first)
        reader.expect_days("{other}–{name.part}", from.first, name.block.last)
      }
    }
  }
}

test "a name runs to a date in any later period" (reader: Reader, year: MiddleYear, pick: u16) {
  days = days_of(reader.calendar, year)
  dates = [days[0].date, days[Int(pick) % days.size].date, days[days.size - 1].date]
  for names in namings_with_years(reader.calendar, year) {
    for name in names {
      for date in dates {
        reader.expect_days("{name.part} {name.year} to {date}", name.block.first, date)
      }
    }
  }

  for (names, in_year) in bare_namings(reader.calendar, year) {
    for name in in_year.first_items(52) {
      for date in dates {
        reader.expect_days(
          "{name.part} to {date}",
          latest_begun(names, name.part, date).first,
          date,
        )
      }
    }
  }
}

fn Reader.expect_to_date(self, name: Named) {
  (text, block) = ("{name.part} {name.year}", name.block)
  is_calendar_month = month_names.has(name.part) and not name.year.starts_with("FY")
  @expect_days("{text} to today", block.first, @today)
  for to_date in ["{text} to date", "{text}-to-date"] {
    @expect_days("from {to_date}", block.first, @today)
    if block.last < @today and not is_calendar_month {
      expect periods.parse(to_date, @calendar, @today) fails :not_in_progress
    } else {
      @expect_days(to_date, block.first, @today)
    }
  }
}

test "only a calendar month to date has days outside it" (
  calendar: Calendar,
  other_day: Date,
  year: MiddleYear,
  pick: u16,
) {
  days = days_of(calendar, year)
  readers = [0, Int(pick) % days.size, days.size - 1].map(at => Reader {
    calendar,
    today: days[at].date,
    other_day,
  })

  for names in namings_with_years(calendar, year) {
    for name in names {
      for reader in readers { reader.expect_to_date(name) }
    }
  }

  for (names, in_year) in bare_namings(calendar, year) {
    for name in in_year.first_items(52) {
      for reader in readers {
        block = latest_begun(names, name.part, reader.today)
        reader.expect_to_date(Named { part: name.part, year: "", block })
      }
    }
  }
}

// Tries each day from the year's 52nd week on, and its first. Returns the most years that it had to
// look back.
fn expect_latest_extra_week(calendar: Calendar, year: Int, other_day: Date) -> Int {
  extra_weeks = blocks_of(calendar, :week, year - 12, year).filter(block => block.number == 53)
  days = days_of(calendar, year)
  var furthest = 0
  for day in days[..1] + days[51 * 7..] {
    block = extra_weeks.last_where(week => week.first <= day.date)
      else panic("twelve years have an extra week")
    Reader { calendar, today: other_day, other_day }.expect_days(
      "W53 to {day.date}",
      block.first,
      day.date,
    )
    Reader { calendar, today: day.date, other_day }.expect_to_date(Named {
      part: "W53",
      year: "",
      block,
    })

    furthest = max(furthest, year - block.year)
  }

  furthest
}

test "a W53 before a date is the latest begun, however long ago" (
  start: Calendar,
  weeks: periods.Weeks,
  year: MiddleYear,
  other_day: Date,
) {
  _ = expect_latest_extra_week(Calendar { ..start, layout: :weeks(weeks) }, year, other_day)
}

test "a W53 is found seven years back, where a century has no leap day" {
  var furthest = 0
  for century in [2100, 2200, 2300] {
    for year in century..century + 8 {
      furthest =
        max(furthest, expect_latest_extra_week(samples.retail, year, samples.date("2025-02-14")))
    }
  }

  expect furthest == 7
}
