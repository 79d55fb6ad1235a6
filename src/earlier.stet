// Finds the matching span a year earlier.

part proofs/earlier

import time
import ./days
import ./fiscal { Calendar }
import ./problem { Problem }
import ./scale as scales { Index, Scale }
import ./span as spans { End, Span, date_of }

// Returns none if none of the span's days has a match.
pub fn year_earlier(span: Span) -> Span? fails Problem {
  claim if span.has_dates() and succeeds and result is some(earlier) {
    has_matching_ends(span, earlier)
  }

  count = span.scale.blocks_per_year() else return matching_days(span)
  proof if span.has_dates() {
    spans.ends_are_found_by_date(span)
    first_days_match(span.scale, span.first, date_of(span.first_day()))
  }

  end: End = match span.end {
    :block(last) => :block(blocks_before(last, count))
    :day(_) => :day(last_matching_day(span))
  }

  Span { ..span, first: blocks_before(span.first, count), end }
}

fn blocks_before(index: Index, count: Size) -> Index fails Problem {
  Index.of(index - count) else fail :out_of_range
}

// A match begins at its first day's match. Whole quarters and the like end with the same one a year
// earlier, and any other span ends at its last day's match.
pub spec fn has_matching_ends(span: Span, earlier: Span) -> Bool fails Problem {
  first = match_of(span.scale.calendar, date_of(span.first_day())).on_or_after
  ends_rightly = match (span.end, span.scale.blocks_per_year()) {
    (:block(index), some(count)) => earlier.end is :block(found) and found == index - count
    else =>
      earlier.last_day() == match_of(span.scale.calendar, date_of(span.last_day())).on_or_before
  }

  earlier.scale == span.scale
    and earlier.basis == span.basis
    and earlier.first_day() == first
    and ends_rightly
}

// Years differ in their number of weeks and days, so those go by the matches of their days.
fn matching_days(span: Span) -> Span? fails Problem {
  require span.scale.blocks_per_year() is none

  spec from = match_of(span.scale.calendar, date_of(span.first_day())).on_or_after

  claim if span.has_dates() and days.is_date(from) { succeeds }
  claim if succeeds { (result is none) == (last_matching_day(span) < from) }
  claim if succeeds and result is some(earlier) {
    earlier.first_day() == from
      and earlier.last_day() == last_matching_day(span)
      and (earlier.end is :day(_)) == (span.end is :day(_))
  }

  scale = span.scale
  first = match_of(scale.calendar, date_of(span.first_day())).on_or_after
  last = last_matching_day(span)
  if last < first { return none }

  proof weeks_match_whole_weeks(scale.calendar, date_of(span.first_day()))
  proof weeks_match_whole_weeks(scale.calendar, date_of(span.last_day()))
  end: End = if span.end is :day(_) { :day(last) } else { :block(scale.index_at(date_of(last))) }
  Span { ..span, first: scale.index_at(date_of(first)), end }
}

fn last_matching_day(span: Span) -> Int fails Problem {
  match_of(span.scale.calendar, date_of(span.last_day())).on_or_before
}

// Both of these are the day's match, if it has one. If it doesn't, they're the days on either side
// of where its match would be, so that no day a year earlier is compared twice.
data Match { on_or_before: Int, on_or_after: Int }

spec fn Match.exists(self) -> Bool { @on_or_before == @on_or_after }

pub spec fn matching_day(calendar: Calendar, date: time.Date) -> Int? {
  found = match_of(calendar, date)
  if found.exists() { found.on_or_before } else { none }
}

// How far into its period a date is, and the first and last days of that period a year earlier.
spec data Place { days_in: Int, earlier_start: Int, earlier_end: Int }

spec fn place_of(calendar: Calendar, date: time.Date) -> Place {
  periods = Scale { calendar, unit: :period }
  period = periods.index_at(date)
  Place {
    days_in: date.day_number() - periods.start(period),
    earlier_start: periods.start(period - calendar.periods_per_year()),
    earlier_end: periods.end(period - calendar.periods_per_year()),
  }
}

spec fn is_leap_day(date: time.Date) -> Bool { date.month == 2 and date.day == 29 }

// Whether a period starts on this date in some years only.
spec fn moves_with_february(calendar: Calendar, date: time.Date) -> Bool {
  calendar.start_day >= 29 and date.month == 2 and date.day >= 28
}

// In a calendar of weeks, a day matches the same day of the same period, which is the same weekday.
// In a calendar of months, it matches the same date.
fn match_of(calendar: Calendar, date: time.Date) -> Match {
  claim 364 <= date.day_number() - result.on_or_before <= 371
  claim result.exists() or result.on_or_after == result.on_or_before + 1

  // It's in the same period of the previous year, and a period's first day matches its first day.
  spec place = place_of(calendar, date)
  claim place.earlier_start <= result.on_or_before <= place.earlier_end
  claim if place.days_in == 0 {
    result.exists() and result.on_or_before == place.earlier_start
  }

  // With weeks, it's on the same weekday, and only a day that last year's period lacked has none.
  claim if calendar.layout is :weeks(_) {
    result.exists() == (place.earlier_start + place.days_in <= place.earlier_end)
      and result.on_or_before == min(place.earlier_start + place.days_in, place.earlier_end)
      and (not result.exists() or (date.day_number() - result.on_or_before) % 7 == 0)
  }

  // With months, it's on the same date, and only February 29 has none.
  claim if calendar.layout is :months and not moves_with_february(calendar, date) {
    result.exists() == not is_leap_day(date)
      and result.on_or_before == days.day_in_month(days.month_of(date) - 12, date.day)
  }

  // If a period starts on February's last day, those days match, and a leap year's 28th has none.
  claim if calendar.layout is :months and moves_with_february(calendar, date) {
    result.exists() == (date.day == time.days_in_month(date.year, 2))
      and result.on_or_after == days.day_in_month(days.month_of(date) - 12, 29)
  }

  periods = Scale { calendar, unit: :period }
  period = periods.index_at(date)
  earlier = period - calendar.periods_per_year()
  days_in = date.day_number() - periods.start(period)

  // Periods that start on the 29th or later move with February's length, and their first days
  // match.
  is_by_date = calendar.layout is :months and days_in > 0
  day = if is_by_date {
    days.day_in_month(days.month_of(date) - 12, date.day)
  } else {
    periods.start(earlier) + days_in
  }

  proof scales.periods_recur_yearly(calendar, period)
  proof scales.periods_recur_yearly(calendar, period + 1)
  proof days.a_date_is_in_its_month(date)
  proof days.twelve_months_are_a_year(days.month_of(date), date.day)
  proof dates_keep_their_period(calendar, date)
  proof if calendar.layout is :months and moves_with_february(calendar, date) {
    february_ends_with_a_start(calendar, date)
  }

  proof scales.blocks_have_days(periods, earlier)
  if day > periods.end(earlier) { return none_after(periods.end(earlier)) }
  if is_by_date and date.month == 2 and date.day == 29 { return none_after(day) }
  Match { on_or_before: day, on_or_after: day }
}

fn none_after(day: days.Day) -> Match { Match { on_or_before: day, on_or_after: day + 1 } }
