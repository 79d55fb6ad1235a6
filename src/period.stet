// The answer that a caller gets: a span with its dates and its label.

import time
import ./earlier
import ./label { is_label_of, label_of }
import ./problem { Problem }
import ./span { Span, date_of, ends_are_in_order }

// The days from `first` to `last`, including both.
pub type Period {
  pub readonly first: time.Date,
  pub readonly last: time.Date,
  pub readonly label: Text,
  span: Span,
}
  claim has_days_of(self, @span)
  claim @span.has_names() and is_label_of(@label, @span)

pub Period is Equal

// Returns the same part of the previous year. The extra week and February 29 have no match, so it's
// none for a period that has no other days. It fails only if the match would begin before the year
// 0, or in a fiscal year that's named for one before it.
pub fn Period.year_earlier(self) -> Period? fails Problem {
  claim if @first.year >= 3 { succeeds }
  claim if succeeds and result is some(found) { earlier.has_matching_ends(@span, found.span) }
  claim if succeeds and result is none {
    earlier.matching_day(@span.scale.calendar, @first) is none
  }

  proof if @first.year >= 3 { earlier.later_years_have_matches(@span) }
  proof earlier.spans_match_as_their_days_do(@span, @first)
  period_of(try earlier.year_earlier(@span))
}

pub fn Period.day_count(self) -> Int { time.days_between(@first, @last) + 1 }

pub fn Period.contains(self, date: time.Date) -> Bool {
  claim result == (@first.day_number() <= date.day_number() <= @last.day_number())

  @first <= date <= @last
}

pub fn period_of(span: Span) -> Period fails Problem {
  claim succeeds == (span.has_dates() and span.has_names())
  claim if succeeds { has_days_of(result, span) and result.span == span }

  if span.last_day() < span.first_day() { fail :backwards }
  (first, last) = (date_of(span.first_day()), date_of(span.last_day()))
  Period { first, last, label: label_of(span), span }
}

pub spec fn has_days_of(period: Period, span: Span) -> Bool {
  (first, last) = (period.first.day_number(), period.last.day_number())
  first == span.first_day() and last == span.last_day() and first <= last
}

pub spec fn span_of(period: Period) -> Span { period.span }

// A period's first and last blocks aren't refused by themselves.
pub proof fn its_ends_are_periods_too(period: Period) {
  spec span = period.span

  claim if span.end is :block(last) {
    period_of(Span { ..span, end: :block(span.first) }) succeeds
      and period_of(Span { ..span, first: last }) succeeds
  }

  ends_are_in_order(span)
}

pub proof fn a_period_is_made_from_its_span(period: Period) {
  claim period_of(period.span) == period
}

pub proof fn one_span_has_one_period(period: Period, other: Period) {
  claim if period.span == other.span { period == other }
}
