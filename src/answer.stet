// Works out the span that a whole request means, from those of its phrases.

import time
import ./context { Context }
import ./earlier { year_earlier }
import ./phrase { Phrase }
import ./problem { Problem }
import ./request { Request }
import ./resolve {
  a_total_is_in_its_block, an_end_is_whole_blocks, could_end, extra_weeks_are_past_and_alone,
  last_years_extra_week, latest_block, resolve, resolve_total, resolve_trailing,
}
import ./span { Span }
import ./total { Total }

pub fn span_for(request: Request, context: Context) -> Span fails Problem {
  spec today = context.today.day_number()

  claim if succeeds { result.is_under(context.calendar) }
  claim if succeeds and request.is_past() { result.last_day() < today }
  claim if succeeds and request.leaves_out_today() { not result.has(today) }

  // A subject by itself means just what `resolve`, `total_span` or `resolve_trailing` says.
  claim if request is Request { subject: :phrase(phrase), is_last_year: false } {
    if resolve(phrase, context) returns span { succeeds and result == span } else { fails }
  }

  claim if succeeds and request is Request { subject: :total(total), is_last_year: false } {
    total_span(total, context) == result
  }

  claim if succeeds and request is Request { subject: :trailing(trailing), is_last_year: false } {
    resolve_trailing(trailing, context) == result
  }

  // With "last year", it's the match of whatever that is.
  claim if succeeds and request.is_last_year {
    match request.subject {
      :phrase(phrase) => if resolve(phrase, context) returns span { year_earlier(span) == result }
      :total(total) => year_earlier(total_span(total, context)) == result
      :trailing(trailing) => year_earlier(resolve_trailing(trailing, context)) == result
    }
  }

  match request.subject {
    :phrase(phrase) if request.is_last_year => phrase_last_year(phrase, context)
    :phrase(phrase) => resolve(phrase, context)
    :total(total) if request.is_last_year => past_match(total_span(total, context), context.today)
    :total(total) => total_span(total, context)
    :trailing(trailing) if request.is_last_year =>
      past_match(resolve_trailing(trailing, context), context.today)
    :trailing(trailing) => resolve_trailing(trailing, context)
  }
}

fn phrase_last_year(phrase: Phrase, context: Context) -> Span fails Problem {
  claim if succeeds { result.is_under(context.calendar) }
  claim if succeeds { result.last_day() < context.today.day_number() }
  claim if succeeds and resolve(phrase, context) returns span { year_earlier(span) == result }

  // It has the unit of the name that it's worked out from.
  claim if succeeds {
    resolve(last_years_extra_week(phrase, context) else phrase, context) returns named
      and result.scale == named.scale
      and (named.end is :day(_) or result.end is :block(_))
  }

  proof extra_weeks_are_past_and_alone(phrase, context)
  if last_years_extra_week(phrase, context) is some(week) { return resolve(week, context) }
  past_match(resolve(phrase, context), context.today)
}

// Returns the span's match a year earlier, which has to be over.
fn past_match(span: Span, today: time.Date) -> Span fails Problem {
  claim if succeeds {
    year_earlier(span) == result and result.last_day() < today.day_number()
  }

  claim if succeeds { result.scale == span.scale and result.basis == span.basis }
  claim if succeeds and span.end is :block(_) { result.end is :block(_) }

  // "Next month" in December 9999 is refused, though its match would have dates.
  span.check()
  found = year_earlier(span) else fail :no_such_period
  if found.last_day() >= today.day_number() { fail :no_such_period }
  found
}

pub fn total_span(total: Total, context: Context) -> Span fails Problem {
  spec today = context.today.day_number()

  claim if succeeds { result.is_under(context.calendar) }
  claim if succeeds and total.is_past() { result.last_day() < today }
  claim if succeeds and total.is_full { not result.has(today) }
  claim if succeeds {
    resolve_total(total, end_of(total, context), context) == result
  }

  end = end_of(total, context)
  proof a_total_is_in_its_block(total, end, context)
  span = resolve_total(total, end, context)

  // Full periods never include today, as "YTD next full month" would.
  if total.is_full and span.contains(context.today) { fail :unrecognized }
  span
}

pub fn end_of(total: Total, context: Context) -> Span fails Problem {
  claim if succeeds { could_end(total, result, context) }
  claim if succeeds and total.is_past() { result.last_day() < context.today.day_number() }

  proof an_end_is_whole_blocks(total, context)
  if total.is_end_last_year { return phrase_last_year(total.end.by_itself(), context) }
  match total.end {
    :name(name) => latest_block(name, context)
    :relative(relative) => resolve(:relative(relative), context)
  }
}
