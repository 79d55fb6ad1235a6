// What several files of tests use to write names and to check answers. The slow model is in
// model.tests, and the names of its blocks are in namings.tests.

import periods { Calendar, Period, Problem }
import time { Date }
import ./model { ends_of }

// This is today for a test that doesn't generate one.
pub const usual_day = Date { year: 2025, month: 2, day: 14 }

// What `parse` gives, as a value that can be compared.
pub type Answer = accepted(Period) | refused(Problem)

pub fn answer(text: Str, calendar: Calendar, today: Date = usual_day) -> Answer {
  :accepted(periods.parse(text, calendar, today) catch problem { return :refused(problem) })
}

pub fn Answer.period(self) -> Period? {
  if self is :accepted(period) { period } else { none }
}

pub fn Answer.ends(self) -> (Date, Date)? { @period().map(ends_of) }

// The label has to give an equal Period, which then has the same label and year-earlier match too.
// That match's label has to read back as well.
pub fn expect_reads_back(period: Period, calendar: Calendar, other_day: Date) {
  expect period.first <= period.last
  expect periods.parse(period.label, calendar, other_day) == period

  // edges.tests says exactly which of the first years' periods fail here.
  found = period.year_earlier() catch problem {
    expect problem == :out_of_range and period.first.year < 3
    return
  }

  earlier = found else return
  expect earlier.first <= earlier.last
  expect periods.parse(earlier.label, calendar, other_day) == earlier
}

pub fn short(year: Int) -> Text { (year % 100).zero_pad(2) }

// Every way to write this year's digits.
pub fn spellings(year: Int) -> List<Text> {
  [year.zero_pad(4), short(year), "'{short(year)}", "’{short(year)}"]
}

// Every way to write this year and the next with a mark between them.
pub fn pairs(year: Int, mark: Str) -> List<Text> {
  spellings(year).flat_map(first => spellings(year + 1).map(second => "{first}{mark}{second}"))
}

// The ways to write each unit in a phrase, after its plainest one.
pub const noun_wordings: List<(Text, List<Text>)> = [
  ("year", ["year", "years", "FY", "fiscal years", "financial year"]),
  ("calendar year", ["CY", "calendar years"]),
  ("half", ["half", "halves", "half year", "half-years"]),
  ("quarter", ["quarter", "quarters", "qtr"]),
  ("month", ["month", "months"]),
  ("period", ["period", "periods"]),
  ("week", ["week", "weeks"]),
  ("day", ["day", "days"]),
]
