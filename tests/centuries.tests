// Checks the century of a short year that ends a span, however the two ends are written.

import periods { Calendar }
import time { Date }
import ./helpers { answer, pairs, short }
import ./model { name_of, starts_on_january_1 }

// These leave room for fifty years on each side.
type FirstYear = Int where 60 <= it <= 9940
type YearsLater = Int where -50 <= it <= 49

// A first end, and a last one that's written with each kind of year. Each has # for its year.
const forms: List<(Text, Text)> = [
  ("FY#", "FY#"),
  ("#", "FY #"),
  ("#", "'#"),
  ("CY#", "calendar year #"),
  ("Jan #", "Dec ’#"),
  ("#-01", "'# Dec"),
  ("Nov FY#", "Feb of FY'#"),
  ("Q1 #", "Q4 #"),
  ("#-Q1", "4Q#"),
  ("H2 CY#", "1HCY#"),
  ("P07 FY#", "FY#-P02"),
  ("W07 #", "W50 '#"),
]

const joints: List<Text> = ["–", " to ", "..", " through ", " - "]

test "a span with a short last year is the span with that year in full, on any day" (
  calendar: Calendar,
  today: Date,
  other_day: Date,
  year: FirstYear,
  later: YearsLater,
) {
  for (first_form, last_form) in forms {
    first = first_form.replace("#", year.zero_pad(4))
    for last in [year + later, year - 50, year + 49] {
      in_full = last_form.replace("'", "").replace("’", "").replace("4Q", "4Q ")
      expected = answer("{first} to {in_full.replace("#", last.zero_pad(4))}", calendar, other_day)
      if first.ends_with("00-01") and not starts_on_january_1(calendar) {
        expect expected == :refused(:ambiguous_years)  // "2000-01" could be a pair.
      } else {
        expect expected is :accepted(_) | :refused(:backwards | :no_weeks | :no_fiscal_months)
      }

      for joint in joints {
        // "2023–'24" is a pair, and not a span.
        if last_form == "'#" and last == year + 1 and joint is "–" | " - " { continue }
        text = "{first}{joint}{last_form.replace("#", short(last))}"
        expect answer(text, calendar, today) == expected
      }
    }
  }
}

// The ways to write the fiscal year that starts in this year as a pair.
fn fiscal_pairs(year: Int) -> List<Text> {
  (pairs(year, "/") + pairs(year, "-")).map(pair => "FY{pair}")
}

test "a pair at either end of a span means its year in full, on any day" (
  calendar: Calendar,
  today: Date,
  year: FirstYear,
  later: YearsLater,
) {
  if starts_on_january_1(calendar) { return }
  (name, part) = (name_of(calendar, year), each("", "Q3 "))
  in_full = "{part}FY{name.zero_pad(4)} to {part}FY{name_of(calendar, name + later).zero_pad(4)}"
  for first in fiscal_pairs(year) {
    if not first.contains(year.zero_pad(4)) and not first.contains((year + 1).zero_pad(4)) {
      continue
    }

    for last in fiscal_pairs(name + later) {
      expect answer("{part}{first} to {part}{last}", calendar, today)
        == answer(in_full, calendar, today)
    }
  }
}

const pieces: List<Text> = [
  "FY", "Q3", "Nov", "69", "70", "'70", "1969", "1970", "69/70", "69/1970", "69-1970", "1969-70",
  "1970-02-28", "1970-02-30", "-",
]

test "any jumble from a year in full to another year has one answer on every day" (
  calendar: Calendar,
  today: Date,
  picks: [u8; 2],
) {
  ends = pieces.flat_map(first => pieces.map(second => "{first} {second}")) + pieces
  first = picks.map(pick => pieces[Int(pick) % pieces.size]).join(" ")
  if not first.contains("19") { return }
  for last in ends.filter(end => end.contains("69") or end.contains("70")) {
    text = "{first} to {last}"
    expect answer(text, calendar, today)
      == answer(text, calendar, Date { year: 1970, month: 1, day: 1 })
  }
}
