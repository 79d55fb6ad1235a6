// Works out what "last year" makes of the name before it. That's the name's match a year earlier,
// apart from a W53 that this year lacks.

import time
import ./context { Context }
import ./earlier { year_earlier }
import ./fiscal
import ./names { Block, Name, Part, Year }
import ./phrase { Phrase }
import ./problem { Problem }
import ./resolve { resolve }
import ./span { Span }

pub fn phrase_last_year(phrase: Phrase, context: Context) -> Span fails Problem {
  claim if succeeds { result.is_under(context.calendar) }
  claim if succeeds { result.last_day() < context.today.day_number() }
  claim if succeeds and resolve(phrase, context) returns span { year_earlier(span) == result }

  // It has the unit of the name that it's worked out from.
  claim if succeeds {
    resolve(last_years_extra_week(phrase, context) else phrase, context) returns named
      and result.scale == named.scale
      and (named.end is :day(_) or result.end is :block(_))
  }

  proof extra_weeks_are_past_and_alone(phrase, context)
  if last_years_extra_week(phrase, context) is some(week) { return resolve(week, context) }
  past_match(resolve(phrase, context), context.today)
}

// Returns the span's match a year earlier, which has to be over.
pub fn past_match(span: Span, today: time.Date) -> Span fails Problem {
  claim if succeeds {
    year_earlier(span) == result and result.last_day() < today.day_number()
  }

  claim if succeeds { result.scale == span.scale and result.basis == span.basis }
  claim if succeeds and span.end is :block(_) { result.end is :block(_) }

  // "Next month" in December 9999 is refused, though its match would have dates.
  span.check()
  found = year_earlier(span) else fail :no_such_period
  if found.last_day() >= today.day_number() { fail :no_such_period }
  found
}

// "W53 last year" is last year's own 53rd week, when this year has none for it to match. Returns
// that week's name, or none for any other phrase or year.
pub fn last_years_extra_week(phrase: Phrase, context: Context) -> Phrase? {
  part = Part { noun: :week, number: 53 }
  bare: Name = :block(Block { part, year: none })
  (calendar, year) = (context.calendar, context.calendar.year_at(context.today))
  if phrase != :named(bare, bare) or not calendar.has_extra_week(year - 1) { return none }

  // Two years in a row never both have one.
  name: Name =
    :block(Block { part, year: Year { name: calendar.name_of(year - 1), basis: :fiscal } })
  :named(name, name)
}

// Last year's own W53 is over, and is only given when a bare W53 is refused.
proof fn extra_weeks_are_past_and_alone(phrase: Phrase, context: Context) {
  claim if last_years_extra_week(phrase, context) is some(week) {
    resolve(phrase, context) fails
      and if resolve(week, context) returns span { span.last_day() < context.today.day_number() }
  }

  fiscal.extra_weeks_are_apart(context.calendar, context.calendar.year_at(context.today))
}
