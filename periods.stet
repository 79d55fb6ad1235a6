// Turns the names of reporting periods into ranges of days, under the caller's fiscal calendar.

pub module

// Whatever is typed, the caller gets a range or a reason.
must not panic
must terminate

import time
import ./src/answer { span_for }
import ./src/context { Context }
import ./src/fiscal
import ./src/period { period_of }
import ./src/problem
import ./src/request { read_request }
import ./src/scale { Scale }
import ./src/span
import ./src/tokens { Token, tokenize }
import ./src/wording { asks_for_full_periods, says_last }

pub type Calendar = fiscal.Calendar
pub type NamedFor = fiscal.NamedFor
pub type Layout = fiscal.Layout
pub type Weeks = fiscal.Weeks
pub type Weekday = fiscal.Weekday
pub type StartRule = fiscal.StartRule
pub type Pattern = fiscal.Pattern
pub type Quarter = fiscal.Quarter
pub type ExtraWeek = fiscal.ExtraWeek
pub type PeriodNumber = fiscal.PeriodNumber
pub type Unit = scale.Unit
pub type Period = period.Period
pub type Problem = problem.Problem

// Reads a name such as "Q3 FY24" or "Nov–Feb 2024". `today` settles what the name leaves out.
pub fn parse(text: Str, calendar: Calendar, today: time.Date) -> Period fails Problem {
  // Text with a word such as "full" anywhere in it never includes today.
  claim if succeeds and asks_for_full_periods(tokenize(text)) { not result.contains(today) }

  // Text with a word such as "last" anywhere in it is over before today.
  claim if succeeds and says_last(tokenize(text)) { result.last.day_number() < today.day_number() }

  // proved.stet shows from this that the label reads back.
  claim if succeeds { period.span_of(result).is_under(calendar) }

  parse_tokens(tokenize(text), Context(calendar, today))
}

fn parse_tokens(tokens: [Token], context: Context) -> Period fails Problem {
  // This is too long for a proof to look inside, so every rule about `parse` starts from here.
  claim if read_request(tokens, context) returns some(request)
      and span_for(request, context) returns found
      and found.has_dates()
      and found.has_names() {
    succeeds and period.span_of(result) == found
  } else {
    fails
  }

  request = read_request(tokens, context) else fail :unrecognized
  period_of(span_for(request, context))
}

// Lists a fiscal year's periods in order, or its halves, quarters, weeks or days. `name` is the
// year as the calendar names it, so it's 2024 for FY2024.
pub fn in_year(calendar: Calendar, name: time.Year, unit: Unit = :period) -> List<Period>
    fails Problem {
  // Only the first and last years can be refused, and weeks in a calendar of months.
  spec exists = 2 <= name <= 9997 and (unit != :week or calendar.layout is :weeks(_))

  claim if exists { succeeds }

  // The parts begin on the year's first day, and end on the day before the next year's.
  claim if succeeds {
    result.size > 0
      and (result[0].first.day_number(), result[result.size - 1].last.day_number() + 1)
        == span.year_bounds(calendar, name)
  }

  // Each part has days, and begins on the day after the one before it ends.
  claim if succeeds {
    every part in result { part.first.day_number() <= part.last.day_number() }
  }

  claim if succeeds {
    every at in 1..result.size {
      result[at].first.day_number() == result[at - 1].last.day_number() + 1
    }
  }

  // The parts are the year's blocks, in order.
  claim if succeeds and Scale.of(calendar, unit).blocks_per_year() is some(count) {
    result.size == count
  }

  claim if succeeds {
    every at, part in result {
      period.span_of(part).is_part(Scale.of(calendar, unit), name, at)
    }
  }

  blocks = span.blocks_of_year(Scale.of(calendar, unit), name)
  var parts = List<Period>()
  for done, block in blocks {
    invariant parts.size == done
    invariant every at in 0..done { period.span_of(parts[at]) == blocks[at] }

    proof if exists { span.inner_parts_have_dates(block, name, done) }
    parts.push(period_of(block))
  }

  parts
}
