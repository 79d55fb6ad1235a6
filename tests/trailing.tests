// Compares trailing counts that have an end with the model, for every pair of kinds.

import periods { Calendar }
import time { Date }
import ./helpers { expect_reads_back }
import ./model { MiddleYear, ends_of, plus }
import ./namings { Cut, cuts_of, day_in, latest_begun, written }

// `last` is the place of the end in the cut, and `text` is a way to write it.
fn expect_counts(cut: Cut, last: Int, text: Str, calendar: Calendar, today: Date) {
  for count in [1, 2, 3, 4, 12, 13, 52, 53, 54, last + 1] {
    from = cut.names.get(last + 1 - count) else continue
    (to, request) = (cut.names[last], "last {count} {cut.noun} to {text}")
    if to.block.last >= today {
      expect periods.parse(request, calendar, today) fails :end_not_over
      continue
    }

    found = periods.parse(request, calendar, today)
    expect ends_of(found) == (from.block.first, to.block.last)
    expect found == periods.parse("{written(from)} to {written(to)}", calendar, today)
    expect_reads_back(found, calendar, today)
  }
}

test "a trailing count has the model's blocks, once its end is over" (
  calendar: Calendar,
  year: MiddleYear,
  pick: u16,
  other_pick: u16,
) {
  (cuts, day) = (cuts_of(calendar, year), day_in(calendar, year, pick))
  other_day = day_in(calendar, year, other_pick)
  for cut in cuts {
    end = cut.at(day)
    last = cut.names.find(end) else panic("it's one of them")
    for today in [other_day, end.block.last, plus(end.block.last, 1)] {
      expect_counts(cut, last, written(end), calendar, today)
    }

    // Without its year, a name is only the calendar's if it's a month's. W53 has an example.
    if end.part != "" and end.part != "w53" and (cut.is_fiscal or cut.noun == "month") {
      block = latest_begun(cut.names, end.part, other_day)
      latest = cut.names.find_where(name => name.block == block) else panic("it's one of them")
      expect_counts(cut, latest, end.part, calendar, other_day)
    }
  }
}

test "no other kind of block ends a trailing count" (
  calendar: Calendar,
  year: MiddleYear,
  pick: u16,
) {
  (cuts, day) = (cuts_of(calendar, year), day_in(calendar, year, pick))
  kinds = cuts.map(cut => (cut.noun, written(cut.at(day))))
  all: List<(Text, Text)> = kinds + [("day", "{day}")]
  for (noun, _) in all {
    for (other_noun, end) in all {
      if noun == other_noun { continue }
      expect periods.parse("last 2 {noun} to {end}", calendar, plus(day, 800)) fails :unrecognized
    }
  }
}

type Days = Int where 1 <= it <= 4_000_000

test "a count of days ends on its date" (calendar: Calendar, end: Date, today: Date, count: Days) {
  text = "last {count} {each("days", "calendar days")} to {end}"
  if end >= today {
    fits = end.plus_days(1 - count) is not none
    expected: periods.Problem = if fits { :end_not_over } else { :unrecognized }
    expect periods.parse(text, calendar, today) fails expected
  } else if end.plus_days(1 - count) is some(first) {
    expect periods.parse(text, calendar, today)
      == periods.parse("{first} to {end}", calendar, today)
  } else {
    expect periods.parse(text, calendar, today) fails :out_of_range
  }
}
