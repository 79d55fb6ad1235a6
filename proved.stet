// Rules that compare several calls. Nothing calls these, and they're proved for all arguments.

import time
import ./periods { Calendar, Unit, in_year }
import ./src/names { Context, Noun }
import ./src/period { period_for }
import ./src/relative { Count, Relative }
import ./src/span { Basis }

// Whatever two years in a row are cut into, the second begins on the day after the first ends.
pub proof fn years_leave_no_gap(calendar: Calendar, name: time.Year, unit: Unit, next_unit: Unit) {
  require name < 9999

  claim if in_year(calendar, name, unit) returns parts
      and in_year(calendar, name + 1, next_unit) returns next {
    next[0].first.day_number() == parts[parts.size - 1].last.day_number() + 1
  }
}

// "Last N quarters" ends on the day before "this quarter" begins, and today is in this quarter. The
// same goes for every other unit.
pub proof fn full_periods_are_over(noun: Noun, basis: Basis?, count: Count, context: Context) {
  claim if period_for(
    :relative(Relative { reach: :last(count), noun, basis }),
    context,
  ) returns full
      and period_for(
        :relative(Relative { reach: :current, noun, basis }),
        context,
      ) returns current {
    full.last.day_number() + 1 == current.first.day_number()
      and current.first.day_number() <= context.today.day_number() <= current.last.day_number()
  }
}
