// Checks that labels read back, for every kind of period that a phrase can give.

import periods { Calendar, Period }
import time { Date }
import ./helpers { expect_reads_back, usual_day }

type Noun = year | half | quarter | month | period | week | day
type Basis = fiscal | calendar
type Count = Int where 1 <= it <= 60

// Calendars differ in what they have, and the calendar's ends cut some periods off.
fn parse_if_it_exists(text: Str, calendar: Calendar, today: Date) -> Period? {
  periods.parse(text, calendar, today) catch problem {
    expect match problem {
      :no_weeks =>
        text.contains("week") and (calendar.layout is :months or text.contains("calendar"))
      :no_fiscal_months => text.contains("fiscal month")
      :out_of_range => not (70 <= today.year <= 9930)
      else => false
    }

    return none
  }
}

test "every label reads back on any day" (
  calendar: Calendar,
  today: Date,
  other_day: Date,
  count: Count,
) {
  for basis in Basis.all {
    for noun in Noun.all {
      what = "{basis.name} {noun.name}"
      for text in ["this {what}", "{what} to date", "last {count} {what}", "next {count} {what}"] {
        period = parse_if_it_exists(text, calendar, today) else continue
        expect_reads_back(period, calendar, other_day)
      }
    }
  }
}

test "the label of every year reads back" {
  calendar = Calendar { start_month: each(1, 7), named_for: each(periods.NamedFor.all) }
  for year in 1..=9997 {
    (name, next) = (year.zero_pad(4), (year + 1).zero_pad(4))
    for label in ["FY{name}", "FY{name}–FY{next}", "Dec {name}–Jan {next}"] {
      expect periods.parse(label, calendar, usual_day).label == label
    }
  }
}
