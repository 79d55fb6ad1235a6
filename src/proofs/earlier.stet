// Shows that matches keep the order of their days, and so that a span matches as its days do.

part of earlier

import ../scale { blocks_start_with_a_period, first_period, periods_start_a_week, starts_a_week }

// Only February's length differs from year to year, so the other dates keep their order.
proof fn dates_keep_their_order(month: days.Month, day: time.Day, date: time.Date) {
  require -999_999_000 <= month
  require days.day_in_month(month, day) < date.day_number()

  claim days.day_in_month(month - 12, day)
    < days.day_in_month(days.month_of(date) - 12, date.day) + Int(is_leap_day(date))

  days.a_date_is_in_its_month(date)
  days.days_are_in_order(days.month_of(date), date.day, month, day)
  days.days_are_in_order(month - 12, day, days.month_of(date) - 12, date.day)
}

// A date is in the same period every year, unless periods start on a day that February can lack.
proof fn dates_keep_their_period(calendar: Calendar, date: time.Date) {
  spec periods = Scale { calendar, unit: :period }
  spec period = periods.index_at(date)
  spec same_date = days.day_in_month(days.month_of(date) - 12, date.day)

  claim if calendar.layout is :months and date.day_number() > periods.start(period) {
    periods.start(period - 12) < same_date + Int(is_leap_day(date))
  }

  claim if calendar.layout is :months and not moves_with_february(calendar, date) {
    same_date <= periods.end(period - 12)
      and (date.day_number() > periods.start(period) or same_date == periods.start(period - 12))
      and (date.day_number() > periods.start(period) or not is_leap_day(date))
  }

  if calendar.layout is :months {
    (month, day) = (period + calendar.start_month - 1, calendar.start_day)
    scales.periods_are_months(calendar, period)
    scales.periods_are_months(calendar, period + 1)
    scales.periods_are_months(calendar, period - 12)
    scales.periods_are_months(calendar, period - 11)
    if date.day_number() > periods.start(period) { dates_keep_their_order(month, day, date) }
    days.a_date_is_in_its_month(date)
    days.days_are_in_order(month + 1, day, days.month_of(date), date.day)
    days.days_are_in_order(month, day, days.month_of(date), date.day)
    days.days_are_in_order(days.month_of(date), date.day, month, day)
    days.days_are_in_order(days.month_of(date) - 12, date.day, month - 11, day)
  }
}

// Otherwise a period starts on February's last day, and a leap year's 28th ends the one before.
proof fn february_ends_with_a_start(calendar: Calendar, date: time.Date) {
  require calendar.layout is :months, moves_with_february(calendar, date)

  spec periods = Scale { calendar, unit: :period }
  spec february = days.month_of(date) - calendar.start_month + 1
  spec days_left = time.days_in_month(date.year, 2) - date.day

  claim periods.start(february) == date.day_number() + days_left
  claim periods.index_at(date) == february - days_left
  claim periods.start(february - 12) == days.day_in_month(days.month_of(date) - 12, 29)
  claim if days_left > 0 {
    periods.start(february - 12) == days.day_in_month(days.month_of(date) - 12, date.day)
      and periods.start(february - 1) < date.day_number()
  }

  days.a_date_is_in_its_month(date)
  days.days_are_in_order(days.month_of(date) - 1, calendar.start_day, days.month_of(date), date.day)
  scales.periods_are_months(calendar, february)
  scales.periods_are_months(calendar, february - 1)
  scales.periods_are_months(calendar, february - 12)
  scales.blocks_have_days(periods, february)
  scales.a_date_has_one_block(periods, date, february - days_left)
}

// Later days have later matches, so no day a year earlier is compared twice.
proof fn matches_are_in_order(calendar: Calendar, date: time.Date, later_date: time.Date) {
  spec one = match_of(calendar, date)
  spec later = match_of(calendar, later_date)

  claim if date.day_number() == later_date.day_number() { one == later }
  claim if date.day_number() < later_date.day_number() { one.on_or_before < later.on_or_after }

  if date.day_number() < later_date.day_number() {
    (periods, count) = (Scale { calendar, unit: :period }, calendar.periods_per_year())
    (period, later_period) = (periods.index_at(date), periods.index_at(later_date))
    scales.a_date_has_one_block(periods, later_date, period)
    if period < later_period {
      scales.blocks_are_in_order(periods, period - count, later_period - count)
    } else if calendar.layout is :months {
      days.a_date_is_in_its_month(date)
      dates_keep_their_order(days.month_of(date), date.day, later_date)
      dates_keep_their_period(calendar, later_date)
    }
  }
}

// A date is before a quarter just if its match is before that quarter a year earlier.
proof fn matches_keep_to_their_blocks(scale: Scale, index: Index, date: time.Date) {
  require -200_000 <= index <= 200_000

  claim if scale.blocks_per_year() is some(count) {
    (date.day_number() < scale.start(index))
      == (match_of(scale.calendar, date).on_or_before < scale.start(index - count))
  }

  if scale.blocks_per_year() is some(count) {
    (periods, per_year) = (Scale { ..scale, unit: :period }, scale.calendar.periods_per_year())
    (first, own) = (first_period(scale, index), periods.index_at(date))
    blocks_start_with_a_period(scale, index)
    blocks_start_with_a_period(scale, index - count)
    prove first_period(scale, index - count) == first - per_year
    scales.a_date_has_one_block(periods, date, first)
    scales.blocks_have_days(periods, first - per_year)
    scales.blocks_are_in_order(periods, first - per_year, own - per_year)
    scales.blocks_are_in_order(periods, own - per_year, first - per_year)
  }
}

proof fn first_days_match(scale: Scale, index: Index, start: time.Date) {
  require -200_000 <= index <= 200_000, start.day_number() == scale.start(index)

  claim if scale.blocks_per_year() is some(count) {
    matching_day(scale.calendar, start) == scale.start(index - count)
  }

  if scale.blocks_per_year() is some(count) {
    (periods, first) = (Scale { ..scale, unit: :period }, first_period(scale, index))
    blocks_start_with_a_period(scale, index)
    blocks_start_with_a_period(scale, index - count)
    scales.blocks_have_days(periods, first)
    scales.a_date_has_one_block(periods, start, first)
  }
}

// The match of a week's first or last day is at that end of a week too.
proof fn weeks_match_whole_weeks(calendar: Calendar, date: time.Date) {
  spec found = match_of(calendar, date)

  claim if starts_a_week(calendar, date.day_number()) { starts_a_week(calendar, found.on_or_after) }

  claim if starts_a_week(calendar, date.day_number() + 1) {
    starts_a_week(calendar, found.on_or_before + 1)
  }

  period = Scale { calendar, unit: :period }.index_at(date)
  periods_start_a_week(calendar, period + 1 - calendar.periods_per_year())
}

// The span's days have their matches in its match, and no other day does.
pub proof fn spans_match_as_their_days_do(span: Span, date: time.Date) {
  require span.has_dates()

  claim if year_earlier(span) returns found
      and matching_day(span.scale.calendar, date) is some(day) {
    span.has(date.day_number()) == (found is some(earlier) and earlier.has(day))
  }

  (scale, first, last) = (span.scale, date_of(span.first_day()), date_of(span.last_day()))
  spans.ends_are_found_by_date(span)
  if scale.blocks_per_year() is none {
    matches_are_in_order(scale.calendar, first, date)
    matches_are_in_order(scale.calendar, date, first)
  } else {
    matches_keep_to_their_blocks(scale, span.first, date)
  }

  if scale.blocks_per_year() is not none and span.end is :block(index) {
    matches_keep_to_their_blocks(scale, index + 1, date)
  } else {
    matches_are_in_order(scale.calendar, last, date)
    matches_are_in_order(scale.calendar, date, last)
  }
}

// This is January 1 of the year 3. A year before it, FY0000 has begun in every calendar.
const first_safe_day = -718_432

pub proof fn later_years_have_matches(span: Span) {
  require span.has_dates(), span.has_names(), span.first_day() >= first_safe_day

  claim year_earlier(span) succeeds
  claim if year_earlier(span) is some(earlier) { earlier.has_dates() and earlier.has_names() }

  (scale, first) = (span.scale, date_of(span.first_day()))
  spans.ends_are_found_by_date(span)
  if year_earlier(span) is some(earlier) {
    if scale.blocks_per_year() is not none { first_days_match(scale, span.first, first) }
    spans_match_as_their_days_do(span, first)
    if span.end is :block(last) and earlier.end is :block(earlier_last) {
      scales.blocks_are_in_order(scale, earlier_last, last)
    }

    spans.ends_are_in_order(earlier)
    if scale.unit != :day { earlier_blocks_have_names(scale, earlier.first, span.first) }
  }
}

proof fn earlier_blocks_have_names(scale: Scale, earlier: Index, named: Index) {
  require scale.has_name(named), first_safe_day - 371 <= scale.start(earlier) <= scale.start(named)

  claim scale.has_name(earlier)

  year = scale.calendar.year_named(0)
  scales.years_start_with_a_block(scale, year)
  scales.blocks_have_days(scale, earlier)
  scales.blocks_are_in_order(scale, earlier, scale.first_index(year))
  scales.blocks_have_days(scale, named)
  scales.blocks_are_in_order(scale, named, earlier)
}
