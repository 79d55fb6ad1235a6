// The answer that a caller gets: a span with its dates and its label.

import time
import ./earlier
import ./label { is_label_of, label_of }
import ./names { Context }
import ./phrase { Phrase }
import ./problem { Problem }
import ./relative { Relative }
import ./request { Request }
import ./resolve { last_years_extra_week, resolve, resolve_end, resolve_total }
import ./span { Span, date_of, ends_are_in_order }
import ./total { Total }

// The days from `first` to `last`, including both.
pub type Period {
  pub readonly first: time.Date,
  pub readonly last: time.Date,
  pub readonly label: Text,
  span: Span,
}
  claim has_days_of(self, @span)
  claim @span.has_names() and is_label_of(@label, @span)

pub Period is Equal

// Returns the same part of the previous year. The extra week and February 29 have no match, so it's
// none for a period that has no other days. It fails only if the match would begin before the year
// 0, or in a fiscal year that's named for one before it.
pub fn Period.year_earlier(self) -> Period? fails Problem {
  claim if @first.year >= 3 { succeeds }
  claim if succeeds and result is some(found) { earlier.has_matching_ends(@span, found.span) }
  claim if succeeds and result is none {
    earlier.matching_day(@span.scale.calendar, @first) is none
  }

  proof if @first.year >= 3 { earlier.later_years_have_matches(@span) }
  proof earlier.spans_match_as_their_days_do(@span, @first)
  period_of(try earlier.year_earlier(@span))
}

pub fn Period.day_count(self) -> Int { time.days_between(@first, @last) + 1 }

pub fn Period.contains(self, date: time.Date) -> Bool {
  claim result == (@first.day_number() <= date.day_number() <= @last.day_number())

  @first <= date <= @last
}

pub fn answer(request: Request, context: Context) -> Period fails Problem {
  match request.subject {
    :phrase(phrase) if request.is_last_year => phrase_last_year(phrase, context)
    :phrase(phrase) => period_for(phrase, context)
    :total(total) if request.is_last_year => past_match(total_for(total, context), context.today)
    :total(total) => total_for(total, context)
  }
}

fn phrase_last_year(phrase: Phrase, context: Context) -> Period fails Problem {
  if last_years_extra_week(phrase, context) is some(week) { return period_for(week, context) }
  past_match(period_for(phrase, context), context.today)
}

fn past_match(period: Period, today: time.Date) -> Period fails Problem {
  found = period.year_earlier() else fail :no_such_period
  if found.last >= today { fail :no_such_period }
  found
}

fn total_for(total: Total, context: Context) -> Period fails Problem {
  end = if total.is_end_last_year {
    phrase_last_year(total.end, context).span
  } else {
    resolve_end(total.end, context)
  }

  period = period_of(resolve_total(total, end, context))

  // Full periods never include today, as "YTD next full month" would.
  if total.is_full and period.contains(context.today) { fail :unrecognized }
  period
}

pub fn period_for(phrase: Phrase, context: Context) -> Period fails Problem {
  // Full periods are over before today, or else begin after it.
  claim if succeeds and phrase is :relative(Relative { reach: :last(_) | :ago(_), .. }) {
    result.last.day_number() < context.today.day_number()
  }

  claim if succeeds and phrase is :relative(Relative { reach: :next(_), .. }) {
    context.today.day_number() < result.first.day_number()
  }

  period_of(resolve(phrase, context))
}

pub fn period_of(span: Span) -> Period fails Problem {
  claim succeeds == (span.has_dates() and span.has_names())
  claim if succeeds { has_days_of(result, span) and result.span == span }

  if span.last_day() < span.first_day() { fail :backwards }
  (first, last) = (date_of(span.first_day()), date_of(span.last_day()))
  Period { first, last, label: label_of(span), span }
}

pub spec fn has_days_of(period: Period, span: Span) -> Bool {
  (first, last) = (period.first.day_number(), period.last.day_number())
  first == span.first_day() and last == span.last_day() and first <= last
}

pub spec fn span_of(period: Period) -> Span { period.span }

// A period's first and last blocks aren't refused by themselves.
pub proof fn its_ends_are_periods_too(period: Period) {
  spec span = period.span

  claim if span.end is :block(last) {
    period_of(Span { ..span, end: :block(span.first) }) succeeds
      and period_of(Span { ..span, first: last }) succeeds
  }

  ends_are_in_order(span)
}

pub proof fn a_period_is_made_from_its_span(period: Period) {
  claim period_of(period.span) == period
}
