// Facts about the order of blocks, and about which year and which dates each one has.

part of scale

// A year's first block starts on the year's first day, so no block is in two years.
pub proof fn years_start_with_a_block(scale: Scale, year: NearYear) {
  claim scale.start(scale.first_index(year)) == scale.calendar.year_start(year)
}

// No block is empty or runs backward, so none overlaps another.
pub proof fn blocks_have_days(scale: Scale, index: Index) {
  claim scale.start(index) <= scale.end(index)

  calendar = scale.calendar
  match scale.unit {
    :year => fiscal.year_lengths(calendar, index)
    :half => {
      // A half is two quarters.
      quarters_have_days(scale, index * 2)
      quarters_have_days(scale, index * 2 + 1)
    }
    :quarter => quarters_have_days(scale, index)
    :period => {
      count = calendar.periods_per_year()
      fiscal.periods_are_in_order(
        calendar,
        index.floor_div(count),
        index.floor_mod(count),
        index.floor_mod(count) + 1,
      )
    }
    :week | :day => {}
  }
}

pub proof fn blocks_are_in_order(scale: Scale, earlier: Index, later: Index) {
  decreases max(later - earlier, 0)
  claim if earlier < later { scale.start(later) - scale.end(earlier) >= later - earlier }

  if earlier < later - 1 {
    blocks_are_in_order(scale, earlier, later - 1)
    blocks_have_days(scale, later - 1)
  }
}

// A date is in no block but the one that `index_at` finds.
pub proof fn a_date_has_one_block(scale: Scale, date: time.Date, index: Index) {
  claim (scale.start(index) <= date.day_number()) == (index <= scale.index_at(date))
  claim (date.day_number() <= scale.end(index)) == (scale.index_at(date) <= index)

  blocks_have_days(scale, index)
  blocks_are_in_order(scale, index, scale.index_at(date))
  blocks_are_in_order(scale, scale.index_at(date), index)
}

// A date's block is one of the blocks of its year, and of no other.
pub proof fn a_block_has_one_year(scale: Scale, date: time.Date, year: NearYear) {
  claim (scale.first_index(year) <= scale.index_at(date)) == (year <= scale.calendar.year_at(date))

  years = Scale { ..scale, unit: :year }
  years_start_with_a_block(scale, year)
  a_date_has_one_block(scale, date, scale.first_index(year))
  a_date_has_one_block(years, date, year)
  a_date_has_one_block(years, date, scale.calendar.year_at(date))
}

// The year of a block's first day is the one that it's numbered in and named for.
pub proof fn a_block_is_in_its_first_days_year(scale: Scale, index: Index, start: time.Date) {
  require start.day_number() == scale.start(index)

  spec year = scale.calendar.year_at(start)

  claim scale.first_index(year) <= index < scale.first_index(year + 1)
  claim scale.has_name(index) == (0 <= scale.calendar.name_of(year) <= 9999)

  blocks_have_days(scale, index)
  a_date_has_one_block(scale, start, index)
  a_block_has_one_year(scale, start, year)
  a_block_has_one_year(scale, start, year + 1)
  a_block_has_one_year(scale, start, scale.calendar.year_named(0))
  a_block_has_one_year(scale, start, scale.calendar.year_named(10_000))
}

// In every calendar, the fiscal years that start in 0001 to 9997 fit in Dates and have names.
pub proof fn inner_blocks_have_dates(scale: Scale, index: Index) {
  require scale.first_index(1) <= index < scale.first_index(9998)

  claim days.is_date(scale.start(index)) and days.is_date(scale.end(index))
  claim scale.start(index) <= scale.end(index) and scale.has_name(index)

  years_start_with_a_block(scale, 1)
  years_start_with_a_block(scale, 9998)
  blocks_have_days(scale, index)
  blocks_have_days(scale, scale.first_index(1))
  blocks_are_in_order(scale, scale.first_index(1), index)
  blocks_are_in_order(scale, index, scale.first_index(9998))
  years_are_in_order(scale, scale.calendar.year_named(0), 1)
  years_are_in_order(scale, 9998, scale.calendar.year_named(10_000))
}

pub proof fn years_are_in_order(scale: Scale, earlier: NearYear, later: NearYear) {
  require earlier <= later

  decreases later - earlier
  claim scale.first_index(later) - scale.first_index(earlier) >= later - earlier

  if earlier < later {
    years_are_in_order(scale, earlier, later - 1)
    fiscal.year_lengths(scale.calendar, later - 1)
  }
}

pub proof fn blocks_near_a_date_are_inner(scale: Scale, date: time.Date, count: Size) {
  require count + 3 <= date.year <= 9996 - count

  claim scale.first_index(1) + count <= scale.index_at(date) < scale.first_index(9998) - count

  year = scale.calendar.year_at(date)
  a_block_has_one_year(scale, date, year)
  a_block_has_one_year(scale, date, year + 1)
  years_are_in_order(scale, 1, year)
  years_are_in_order(scale, year + 1, 9998)
}

pub proof fn periods_are_months(calendar: Calendar, index: Index) {
  require calendar.layout is :months

  claim Scale { calendar, unit: :period }.start(index)
    == days.day_in_month(index + calendar.start_month - 1, calendar.start_day)
}

// A period has the weeks that its pattern gives it, and a 53rd week goes where the calendar says.
pub proof fn periods_have_their_weeks(calendar: Calendar, year: NearYear, before: Size) {
  require before < calendar.periods_per_year()

  spec periods = Scale { calendar, unit: :period }
  spec index = periods.first_index(year) + before
  spec extra_days = calendar.year_start(year + 1) - calendar.year_start(year) - 364

  claim if calendar.layout is :weeks(weeks) {
    usual_days = match (weeks.pattern, before % 3) {
      (:five_four_four, 0) | (:four_five_four, 1) | (:four_four_five, 2) => 35
      else => 28
    }

    longer = if weeks.extra_week_in is :period(number) {
      Int(number)
    } else {
      calendar.periods_per_year()
    }

    periods.start(index + 1) - periods.start(index)
      == usual_days + if before + 1 == longer { extra_days } else { 0 }
  }

  fiscal.year_lengths(calendar, year)
}

// In a calendar of weeks, a period starts 52 or 53 weeks after the same one did last year.
pub proof fn periods_recur_yearly(calendar: Calendar, index: Index) {
  require index >= -9_000_000

  spec periods = Scale { calendar, unit: :period }
  spec gap = periods.start(index) - periods.start(index - calendar.periods_per_year())

  claim if calendar.layout is :months { 365 <= gap <= 366 } else { gap == 364 or gap == 371 }

  if calendar.layout is :months {
    days.twelve_months_are_a_year(index + calendar.start_month - 1, calendar.start_day)
  } else {
    year = index.floor_div(calendar.periods_per_year())
    fiscal.year_lengths(calendar, year - 1)
  }
}

// The index of the first period of a year, a half, a quarter or a period.
pub spec fn first_period(scale: Scale, index: Int) -> Int {
  quarter = match scale.unit {
    :year => index * 4
    :half => index * 2
    :quarter => index
    :period | :week | :day => return index
  }

  quarter.floor_div(4) * scale.calendar.periods_per_year()
    + scale.calendar.periods_in_quarters(quarter.floor_mod(4))
}

pub proof fn blocks_start_with_a_period(scale: Scale, index: Index) {
  require -300_000 <= index <= 300_000, scale.blocks_per_year() is not none

  claim -4_000_000 <= first_period(scale, index) <= 4_000_000
  claim scale.start(index) == Scale { ..scale, unit: :period }.start(first_period(scale, index))
}

pub spec fn starts_a_week(calendar: Calendar, day: Int) -> Bool {
  calendar.layout is :weeks(weeks) and (day - 4 - Int(weeks.starts_on)).floor_mod(7) == 0
}

pub proof fn periods_start_a_week(calendar: Calendar, index: Index) {
  claim calendar.layout is :months
    or starts_a_week(calendar, Scale { calendar, unit: :period }.start(index))
}

// A block's first day is the first day of a block of each smaller unit too.
pub proof fn blocks_start_with_smaller_ones(
  scale: Scale,
  smaller: Scale,
  index: Index,
  start: time.Date,
) {
  require smaller.calendar == scale.calendar, smaller.unit.is_smaller_than(scale.unit)
  require smaller.unit != :day,
    -300_000 <= index <= 300_000,
    start.day_number() == scale.start(index)

  claim smaller.start(smaller.index_at(start)) == start.day_number()

  blocks_start_with_a_period(scale, index)
  period = first_period(scale, index)
  if smaller.unit == :week {
    periods_start_a_week(scale.calendar, period)
  } else {
    inner = match (scale.unit, smaller.unit) {
      (_, :period) => period
      (:year, :quarter) => index * 4
      else => index * 2
    }

    // That block starts on the same day.
    prove smaller.start(inner) == start.day_number()
    blocks_have_days(smaller, inner)
    a_date_has_one_block(smaller, start, inner)
  }
}

// Where periods are the calendar's months, a month's last day ends a period.
pub proof fn months_end_with_a_period(calendar: Calendar, month: Index, last: time.Date) {
  require calendar.has_calendar_months(), -9_000_000 <= month <= 9_000_000
  require last.day_number() == Scale { calendar: fiscal.gregorian, unit: :period }.end(month)

  spec periods = Scale { calendar, unit: :period }

  claim periods.end(periods.index_at(last)) == last.day_number()

  period = month - calendar.start_month + 1
  blocks_have_days(periods, period)
  a_date_has_one_block(periods, last, period)
}

proof fn quarters_have_days(scale: Scale, quarter: Int) {
  require -30_000_000 <= quarter <= 30_000_000

  claim scale.quarter_start(quarter) < scale.quarter_start(quarter + 1)

  (calendar, before) = (scale.calendar, quarter.floor_mod(4))
  fiscal.periods_are_in_order(
    calendar,
    quarter.floor_div(4),
    calendar.periods_in_quarters(before),
    calendar.periods_in_quarters(before + 1),
  )
}
