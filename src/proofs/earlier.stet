part of earlier

// Only February's length differs from year to year, so the other dates keep their order.
proof fn dates_keep_their_order(month: days.Month, day: time.Day, date: time.Date) {
  require -999_999_000 <= month
  require days.day_in_month(month, day) < date.day_number()

  claim days.day_in_month(month - 12, day)
    < days.day_in_month(days.month_of(date) - 12, date.day) + Int(is_leap_day(date))

  days.a_date_is_in_its_month(date)
  days.days_are_in_order(days.month_of(date), date.day, month, day)
  days.days_are_in_order(month - 12, day, days.month_of(date) - 12, date.day)
}

// A date is in the same period every year, unless periods start on a day that February can lack.
proof fn dates_keep_their_period(calendar: Calendar, date: time.Date) {
  spec periods = Scale { calendar, unit: :period }
  spec period = periods.index_at(date)
  spec same_date = days.day_in_month(days.month_of(date) - 12, date.day)

  claim if calendar.layout is :months and date.day_number() > periods.start(period) {
    periods.start(period - 12) < same_date + Int(is_leap_day(date))
  }

  claim if calendar.layout is :months and not moves_with_february(calendar, date) {
    same_date <= periods.end(period - 12)
      and (date.day_number() > periods.start(period) or same_date == periods.start(period - 12))
      and (date.day_number() > periods.start(period) or not is_leap_day(date))
  }

  if calendar.layout is :months {
    (month, day) = (period + calendar.start_month - 1, calendar.start_day)
    scales.periods_are_months(calendar, period)
    scales.periods_are_months(calendar, period + 1)
    scales.periods_are_months(calendar, period - 12)
    scales.periods_are_months(calendar, period - 11)
    if date.day_number() > periods.start(period) { dates_keep_their_order(month, day, date) }
    days.a_date_is_in_its_month(date)
    days.days_are_in_order(month + 1, day, days.month_of(date), date.day)
    days.days_are_in_order(month, day, days.month_of(date), date.day)
    days.days_are_in_order(days.month_of(date), date.day, month, day)
    days.days_are_in_order(days.month_of(date) - 12, date.day, month - 11, day)
  }
}
