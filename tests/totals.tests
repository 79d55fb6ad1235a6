// Compares totals through an end with the model, for every pair of units.

import periods { Calendar }
import time { Date }
import ./helpers { expect_reads_back }
import ./model { Block, MiddleYear, ends_of }
import ./namings { Cut, cuts_of, day_in, holds, latest_begun, written }

// The cut that a total counts this end in, or none if they can't be mixed.
fn counted_in(cuts: [Cut], total: Cut, end: Cut) -> Cut? {
  if total.is_fiscal == end.is_fiscal { return end }
  if end.noun != "month" { return none }
  fiscal = try cuts.first_where(cut => cut.noun == "period")
  is_month = fiscal.names.all(
    name => name.block.first.day == 1 and name.block.last == name.block.first.with_day(31)
  )

  if is_month { fiscal } else { none }
}

// Checks one end, which is `text` and means `block`, with every total.
fn expect_totals(cuts: [Cut], end: Cut, text: Str, block: Block, calendar: Calendar, today: Date) {
  is_phrase = text.contains(end.noun)
  for total in cuts {
    for request in ["{total.noun} to date through {text}", "{text} the {total.noun} to date"] {
      if Int(end.unit) < Int(total.unit) or (end.unit == total.unit and is_phrase) {
        expect periods.parse(request, calendar, today) fails :unrecognized
        continue
      }

      counted = counted_in(cuts, total, end) else {
        expect periods.parse(request, calendar, today) fails :mixed_total
        continue
      }

      if end.unit == total.unit and not holds(block, today) {
        expect periods.parse(request, calendar, today) fails :not_in_progress
        continue
      }

      first = total.at(block.last).block.first
      (last, last_name) = if end.unit == total.unit {
        (today, "{today}")
      } else {
        (block.last, written(counted.at(block.last)))
      }

      found = periods.parse(request, calendar, today)
      expect ends_of(found) == (first, last)
      expect found == periods.parse("{written(counted.at(first))} to {last_name}", calendar, today)
    }
  }
}

test "a total through a name or a phrase has the model's days" (
  calendar: Calendar,
  year: MiddleYear,
  pick: u16,
  other_pick: u16,
) {
  (cuts, today) = (cuts_of(calendar, year), day_in(calendar, year, pick))
  for end in cuts {
    for name in [end.at(today), end.at(day_in(calendar, year, other_pick))] {
      expect_totals(cuts, end, written(name), name.block, calendar, today)

      // Without its year, a name is only the calendar's if it's a month's. W53 has an example.
      if name.part != "" and name.part != "w53" and (end.is_fiscal or end.noun == "month") {
        block = latest_begun(end.names, name.part, today)
        expect_totals(cuts, end, name.part, block, calendar, today)
      }
    }

    now = end.names.find(end.at(today)) else panic("it's one of them")
    for (text, step) in [("this _", 0), ("last _", -1), ("2 _ ago", -2), ("next _", 1)] {
      name = end.names.get(now + step) else continue
      if cuts.all(cut => cut.names.any(other => holds(other.block, name.block.last))) {
        expect_totals(cuts, end, text.replace("_", end.noun), name.block, calendar, today)
      }
    }
  }
}

test "a day ends any total" (calendar: Calendar, year: MiddleYear, pick: u16, today: Date) {
  date = day_in(calendar, year, pick)
  for total in cuts_of(calendar, year) {
    name = total.at(date)
    for day in [name.block.first, date, name.block.last] {
      found = periods.parse("{total.noun} to date {day}", calendar, today)
      expect ends_of(found) == (name.block.first, day)
      expect found == periods.parse("{written(name)} to {day}", calendar, today)
      expect found == periods.parse("{total.noun} to date today", calendar, day)
      expect_reads_back(found, calendar, today)
    }
  }
}
