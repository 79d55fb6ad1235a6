// Calendars and helpers that the tests share.

import time
import ./fiscal { Calendar, Weeks }

pub const january = Calendar { start_month: 1, named_for: :last_year }
pub const australia = Calendar { start_month: 7, named_for: :last_year }
pub const uk_tax = Calendar { start_month: 4, start_day: 6, named_for: :first_year }

// The National Retail Federation's year ends on the Saturday nearest January 31.
pub const retail = Calendar {
  start_month: 2,
  named_for: :first_year,
  layout: :weeks(Weeks { starts_on: :sunday, rule: :nearest, pattern: :four_five_four }),
}

// Apple's year ends on the last Saturday of September, and its extra week is in December.
pub const apple = Calendar {
  start_month: 10,
  named_for: :last_year,
  layout: :weeks(Weeks {
    starts_on: :sunday,
    rule: :on_or_before,
    pattern: :five_four_four,
    extra_week_in: :period(3),
  }),
}

// Costco's year ends on the Sunday nearest August 31, and has quarters of 12, 12, 12 and 16 weeks.
pub const costco = Calendar {
  start_month: 9,
  named_for: :last_year,
  layout: :weeks(Weeks { starts_on: :monday, rule: :nearest, pattern: :thirteen_periods(4) }),
}

pub fn date(text: Str) -> time.Date { time.Date.parse(text) else panic("a test's date is valid") }
