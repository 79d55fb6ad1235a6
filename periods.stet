// Turns the names of reporting periods into ranges of days, under the caller's fiscal calendar.

pub module

import time
import ./src/earlier
import ./src/fiscal
import ./src/label { label_of }
import ./src/names { Context }
import ./src/phrase { read_phrase }
import ./src/problem
import ./src/resolve { resolve }
import ./src/scale { Scale }
import ./src/span { Span, date_of }
import ./src/tokens { tokenize }

pub type PeriodNumber = fiscal.PeriodNumber

pub type Quarter = fiscal.Quarter

pub type Calendar = fiscal.Calendar
pub type NamedFor = fiscal.NamedFor
pub type Layout = fiscal.Layout
pub type Weeks = fiscal.Weeks
pub type Weekday = fiscal.Weekday
pub type StartRule = fiscal.StartRule
pub type Pattern = fiscal.Pattern
pub type ExtraWeek = fiscal.ExtraWeek
pub type Unit = scale.Unit
pub type Problem = problem.Problem

// The days from `first` to `last`, including both.
pub type Period {
  pub readonly first: time.Date,
  pub readonly last: time.Date,
  pub readonly label: Text,
  span: Span,
}

pub Period is Equal

// Reads a name such as "Q3 FY24" or "Nov–Feb 2024". `today` settles what the name leaves out.
pub fn parse(text: Str, calendar: Calendar, today: time.Date) -> Period fails Problem {
  context = Context { calendar, today }
  phrase = read_phrase(tokenize(text), context) else fail :unrecognized
  period_of(resolve(phrase, context))
}

// Lists a fiscal year's periods in order, or its halves, quarters, weeks or days. `name` is the
// year as the calendar names it, so it's 2024 for FY2024.
pub fn in_year(calendar: Calendar, name: time.Year, unit: Unit = :period) -> List<Period>
    fails Problem {
  span.blocks_of_year(Scale.of(calendar, unit), name).map(block => period_of(block))
}

// Returns the same part of the previous year. The extra week and February 29 have no match, so it's
// none for a period that has no other days. It fails only if it would begin before the year 0.
pub fn Period.year_earlier(self) -> Period? fails Problem {
  period_of(try earlier.year_earlier(@span))
}

pub fn Period.day_count(self) -> Int { time.days_between(@first, @last) + 1 }

pub fn Period.contains(self, date: time.Date) -> Bool { @first <= date <= @last }

fn period_of(span: Span) -> Period fails Problem {
  if span.last_day() < span.first_day() { fail :backwards }
  (first, last) = (date_of(span.first_day()), date_of(span.last_day()))
  Period { first, last, label: label_of(span), span }
}
