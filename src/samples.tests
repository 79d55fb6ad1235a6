// Calendars and helpers that the tests share.

import time
import ./fiscal { Calendar, Weeks }

pub const january = Calendar { start_month: 1, named_for: :last_year }
pub const australia = Calendar { start_month: 7, named_for: :last_year }
pub const uk_tax = Calendar { start_month: 4, start_day: 6, named_for: :first_year }

// The National Retail Federation's year ends on the Saturday nearest January 31.
pub const retail = Calendar {
  start_month: 2,
  named_for: :first_year,
  layout: :weeks(Weeks { starts_on: :sunday, rule: :nearest }),
}

// Apple's year ends on the last Saturday of September.
pub const apple = Calendar {
  start_month: 10,
  named_for: :last_year,
  layout: :weeks(Weeks { starts_on: :sunday, rule: :on_or_before }),
}

pub fn date(text: Str) -> time.Date { time.Date.parse(text) else panic("a test's date is valid") }
