// Compares the match a year earlier with the model, for weeks, spans and ranges to date. The tests
// pick years that have an extra week or a February 29, and the years that follow those.

import periods { Calendar, Unit }
import time { Date }
import ./model { MiddleYear, blocks_of, days_of, ends_of, gregorian, match_in, name_of, plus }

// Returns the first year from `from` on that's longer than usual, and the one after it.
fn awkward_years(calendar: Calendar, from: Int) -> [Int; 2] {
  var year = from
  while days_of(calendar, year).size <= 365 { year += 1 }
  [year, year + 1]
}

// The match of each day of some years.
data Matches { first: Date, dates: List<Date?> }

fn matches_around(calendar: Calendar, year: Int) -> Matches {
  var dates = List<Date?>()
  for near in year - 1..=year + 1 {
    last_year = days_of(calendar, near - 1)
    for day in days_of(calendar, near) { dates.push(match_in(last_year, day, calendar)) }
  }

  Matches { first: days_of(calendar, year - 1)[0].date, dates }
}

// Returns the earliest and the latest match of any of these days.
fn Matches.between(self, first: Date, last: Date) -> (Date, Date)? {
  (from, to) = (time.days_between(@first, first), time.days_between(@first, last))
  found = @dates[from..to + 1].filter_map(date => date)
  (try found.min(), try found.max())
}

fn earlier_ends(text: Str, calendar: Calendar, today: Date) -> (Date, Date)? {
  periods.parse(text, calendar, today).year_earlier().map(ends_of)
}

test "a span of days or weeks matches as its days do" (
  calendar: Calendar,
  from: MiddleYear,
  pick: u8,
) {
  for year in awkward_years(calendar, from) {
    matches = matches_around(calendar, year)
    for unit in [Unit.day, :week] {
      if unit == :week and calendar.layout is :months { continue }
      blocks = blocks_of(calendar, unit, year - 1, year + 1)
      names = blocks.map(block => if unit == :day {
        "{block.first}"
      } else {
        "W{block.number} FY{name_of(calendar, block.year).zero_pad(4)}"
      })

      // Each block of the year is the first of some spans, and the last of others.
      for at, block in blocks {
        if block.year != year { continue }
        for more in [0, 1, 6, 7, Int(pick) % 52] {
          for (first, last) in [(at, at + more), (at - more, at)] {
            expect earlier_ends("{names[first]} to {names[last]}", calendar, block.first)
              == matches.between(blocks[first].first, blocks[last].last)
          }
        }
      }
    }
  }
}

// Every unit but the day, with a word for it and the calendar that it's counted in.
fn nouns(calendar: Calendar) -> List<(Text, Unit, Calendar)> {
  units = Unit.all.filter(unit => unit != :day and (unit != :week or calendar.layout is :weeks(_)))
  units.map(unit => ("{unit.name}", unit, calendar))
    + [("month", :period, gregorian), ("calendar year", :year, gregorian)]
}

test "a range to date matches as its days do" (calendar: Calendar, from: MiddleYear) {
  for (noun, unit, counted_in) in nouns(calendar) {
    for year in awkward_years(counted_in, from) {
      matches = matches_around(counted_in, year)
      blocks = blocks_of(counted_in, unit, year - 1, year)
      for at, block in blocks {
        if block.year != year { continue }
        previous = periods.parse("last {noun}", calendar, block.first).label
        for today in block.first.through(block.last) {
          expect earlier_ends("{noun} to date", calendar, today)
            == matches.between(block.first, today)
          expect earlier_ends("{previous} to today", calendar, today)
            == matches.between(blocks[at - 1].first, today)
        }
      }
    }
  }
}

test "a span of whole parts matches the same parts" (calendar: Calendar, from: MiddleYear) {
  for (noun, unit, counted_in) in nouns(calendar) {
    if unit == :week { continue }
    year = awkward_years(counted_in, from)[0]
    all = blocks_of(counted_in, unit, year - 1, year + 1)
    blocks = all.filter(block => block.year >= year)
    matches = blocks.filter_map(
      block => all.first_where(
        other => other.year == block.year - 1 and other.number == block.number
      )
    )

    for last, block in blocks {
      for first in 0..=last {
        expect earlier_ends("last {last - first + 1} {noun}", calendar, plus(block.last, 1))
          == (matches[first].first, matches[last].last)
      }
    }
  }
}
