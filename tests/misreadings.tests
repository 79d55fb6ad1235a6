// Checks that text isn't given a meaning that its writer didn't intend. A wrong range looks like a
// good answer, so it's worse than a refusal.

import periods { Calendar }
import time { Date }
import ../src/samples
import ./helpers { answer, noun_wordings, pairs, short, spellings, usual_day }
import ./model { blocks_of, gregorian, name_of, starts_on_january_1 }

const marks: List<Text> = ["-", "–", "/", ".", " ", ", ", " to "]

// A form that the package doesn't know may be refused, but mustn't get other days than these.
fn expect_no_other_days(text: Str, calendar: Calendar, first: Date, last: Date) {
  found = answer(text, calendar).ends()
  expect found is none or found == (first, last)
}

test "a date in digits is never read as other days" (calendar: Calendar, year: time.Year) {
  for date in Date { year, month: 1, day: 1 }.through(Date { year, month: 12, day: 31 }) {
    (d, m) = (date.day.zero_pad(2), date.month.zero_pad(2))
    for y in [year.zero_pad(4), short(year)] {
      for mark in ["-", "–", "/", "."] {
        for order in [[d, m, y], [m, d, y], [y, m, d]] {
          expect_no_other_days(order.join(mark), calendar, date, date)
        }
      }
    }
  }
}

test "a month in digits before its year is never read as other days" (calendar: Calendar) {
  for year in 1995..=2030 {
    for month in 1..=12 {
      first = Date { year, month, day: 1 }
      for mark in ["-", "–", "/", "."] {
        expect_no_other_days("{month.zero_pad(2)}{mark}{year}", calendar, first, first.with_day(31))
      }
    }
  }
}

test "a year, a hyphen and two digits are a month, or else are ambiguous" (
  calendar: Calendar,
  year: time.Year,
) {
  has_pairs = not starts_on_january_1(calendar)
  for number in 0..=99 {
    is_month = 1 <= number <= 12 and not (has_pairs and number == (year + 1) % 100)
    for hyphen in ["-", " - ", " -", "- ", "\u{2010}", "\u{2011}"] {
      text = "{year.zero_pad(4)}{hyphen}{number.zero_pad(2)}"
      if is_month {
        first = Date { year, month: number, day: 1 }
        expect answer(text, calendar).ends() == (first, first.with_day(31))
      } else {
        expect periods.parse(text, calendar, usual_day) fails :ambiguous_years
      }
    }
  }
}

test "days beside a month's name are never read as a year" (calendar: Calendar, month: time.Month) {
  name = time.month_names[month - 1]
  for first in 1..=31 {
    for last in first..=31 {
      for mark in marks {
        days = "{first.zero_pad(2)}{mark}{last.zero_pad(2)}"
        for text in ["{name} {days}", "{days} {name}", "{name} {days}-2024", "{days}-{name}"] {
          expect answer(text, calendar) is :refused(_)
        }
      }
    }
  }
}

test "more periods or weeks are never read as a year" (calendar: Calendar) {
  for first in 2..=53 {
    for last in first..=53 {
      for lead in ["P01, ", "P01-", "W01, ", "W01-"] {
        expect answer("{lead}{first.zero_pad(2)}-{last.zero_pad(2)}", calendar) is :refused(_)
      }
    }
  }
}

// The years that two digits can stand for today, apart from the last.
type NearYear = Int where 1975 <= it < 2074

test "however a pair is spelled, it's one fiscal year" (calendar: Calendar, year: NearYear) {
  if starts_on_january_1(calendar) { return }
  whole = blocks_of(calendar, :year, year, year)[0]
  third = blocks_of(calendar, :quarter, year, year)[2]
  for mark in ["/", "-", "–"] {
    for pair in pairs(year, mark) {
      expect answer("FY{pair}", calendar).ends() == (whole.first, whole.last)
      expect answer("Q3 {pair}", calendar).ends() == (third.first, third.last)
      if mark != "/" {
        expect periods.parse(pair, calendar, usual_day) fails :ambiguous_years
      }
    }
  }
}

test "where years start on January 1, a hyphen always joins two" (year: NearYear) {
  for pair in pairs(year, "-") {
    expect answer("FY{pair}", gregorian).period()?.label == "FY{year}–FY{year + 1}"
  }
}

// The name alone, and as each end of a span whose other end is `other` or a day.
fn uses_of(name: Str, other: Str) -> List<Text> {
  var texts: List<Text> = [name, "{name} to date", "{name}-to-date", "{name} to today"]
  for joint in ["-", "–", "..", " to ", " through "] {
    for span in ["{name}{joint}{other}", "{other}{joint}{name}", "{name}{joint}{usual_day}"] {
      texts.push(span)
      texts.push("from {span}")
    }
  }

  texts
}

test "two short numbers around a slash are never a year by themselves" (
  calendar: Calendar,
  year: NearYear,
) {
  has_pairs = not starts_on_january_1(calendar)
  for second in 0..=99 {
    pair = "{short(year)}/{second.zero_pad(2)}"
    could_be_years = has_pairs and second == (year + 1) % 100
    expected: periods.Problem = if could_be_years { :ambiguous_years } else { :unrecognized }
    spans = spellings(year + 5).flat_map(last => ["-", " to "].map(joint => "{pair}{joint}{last}"))
    for text in uses_of(pair, "FY{year}") + spans {
      expect periods.parse(text, calendar, usual_day) fails expected
    }
  }
}

type WeekNumber = Int where 1 <= it <= 52

test "a week after its year is only read if that year is plainly fiscal" (
  start: Calendar,
  weeks: periods.Weeks,
  year: NearYear,
  number: WeekNumber,
) {
  calendar = Calendar { ..start, layout: :weeks(weeks) }
  (name, block) = (name_of(calendar, year), blocks_of(calendar, :week, year, year)[number - 1])
  var fiscal_years: List<Text> = [
    "FY{short(name)}",
    "FY'{short(name)}",
    "fiscal {name}",
    "financial year {name}",
  ]
  if not starts_on_january_1(calendar) { fiscal_years.push("{year}/{year + 1}") }
  for week in ["W{number.zero_pad(2)}", "w{number}", "Wk. {number}", "week {number}"] {
    for gap in ["", " ", "-", " - ", ", ", "_"] {
      for fiscal in fiscal_years {
        expect answer("{fiscal}{gap}{week}", calendar).ends() == (block.first, block.last)
      }

      for bare in ["{name}", "'{short(name)}"] {
        expect answer("{week} {gap}{bare}", calendar).ends() == (block.first, block.last)
        for text in uses_of("{bare}{gap}{week}", "W01 FY{name}") {
          expect periods.parse(text, calendar, usual_day) fails :iso_week
        }
      }
    }
  }
}

const pieces: List<Text> = ["", "FY", "Q3", "Nov", "2005", "2011", "2012", "11", "12", "-", "to"]

test "from never changes what the rest means" {
  calendar = each(gregorian, samples.australia)
  var texts: List<Text> = [""]
  for _ in 0..4 {
    texts = texts.flat_map(text => pieces.map(piece => "{text} {piece}"))
  }

  for text in texts {
    found = answer("from {text}", calendar).period()
    expect found is none or found == answer(text, calendar).period()
    if text.contains("to") { expect found == answer(text, calendar).period() }
  }
}

test "a count with a fraction or a sign is refused" (whole: u8, fraction: u8) {
  for lead in ["last", "next", "trailing", "last full"] {
    for count in [".", "{whole}.", "{whole},", "{whole}/", "-", "-.", "+", "−"] {
      expect periods.parse(
        "{lead} {count}{fraction} months",
        gregorian,
        usual_day,
      ) fails :unrecognized
    }
  }
}

// Each place that a count can stand, as the words before it and after it.
const around_counts: List<(Text, Text)> = [
  ("last", "months"),
  ("the previous full", "fiscal quarters"),
  ("prior", "complete days"),
  ("trailing", "years"),
  ("next", "periods"),
  ("last", "months to Dec.2024"),
  ("last", "months last year"),
  ("", "years ago"),
  ("the", "half-years ago"),
  ("", "days ago of prior year"),
  ("", "months ago YTD"),
  ("", "months ago last year YTD"),
  ("YTD", "months ago"),
  ("QTD through", "days ago"),
  ("YTD last", "month"),
]

type SmallCount = Int where 1 <= it <= 999

test "a count is never the digits after a decimal mark" (count: SmallCount, zeros: Bool) {
  for (before, after) in around_counts {
    digits = (if after == "month" { 1 } else { count }).zero_pad(if zeros { 4 } else { 1 })
    expect answer("{before} {digits} {after}", gregorian) is :accepted(_)
    for gap in ["", " ", "  ", "\u{a0}", "_", ",", ".", ", ", " 0"] {
      for mark in [".", ","] {
        text = "{before}{gap}{mark}{digits} {after}"
        expect periods.parse(text, gregorian, usual_day) fails :unrecognized
      }
    }
  }
}

test "the last of last year is never read, alone or in a total" (calendar: Calendar, pick: u8) {
  nouns = noun_wordings.flat_map(((_, wordings)) => wordings)
  noun = nouns[Int(pick) % nouns.size]
  for count in ["", "full", "1", "one", "3", "whole 12", "two completed", "full 2 full"] {
    // "Last months" isn't a phrase anywhere, since it doesn't say how many.
    lacks_a_count = noun.ends_with("s") and count is "" | "full"
    expected: periods.Problem = if lacks_a_count { :unrecognized } else { :ambiguous_last }
    for year in ["last year", "prior year", "previous year"] {
      for (before, after) in [("", ""), ("the", ""), ("YTD", ""), ("QTD to the", ""), ("", "YTD")] {
        text = "{before} last {count} {noun} of {year} {after}"
        expect periods.parse(text, calendar, usual_day) fails expected
      }
    }
  }
}
