import ./samples { apple, costco, retail, uk_tax }

fn lengths(calendar: Calendar, unit: Unit, name: Int) -> List<Int> {
  (scale, year) = (Scale { calendar, unit }, calendar.year_named(name))
  var days = List<Int>()
  for index in scale.first_index(year)..scale.first_index(year + 1) {
    days.push(scale.end(index) - scale.start(index) + 1)
  }

  days
}

fn weeks(calendar: Calendar, unit: Unit, name: Int) -> List<Int> {
  days = lengths(calendar, unit, name)
  expect days.all(count => count % 7 == 0)
  days.map(count => count / 7)
}

test "periods of months follow the months" {
  expect lengths(uk_tax, :period, 2023) == [30, 31, 30, 31, 31, 30, 31, 30, 31, 31, 29, 31]
  expect lengths(uk_tax, :half, 2023) == [183, 183]
}

test "the extra week goes in the last period" {
  expect weeks(retail, :period, 2022) == [4, 5, 4, 4, 5, 4, 4, 5, 4, 4, 5, 4]
  expect weeks(retail, :period, 2023) == [4, 5, 4, 4, 5, 4, 4, 5, 4, 4, 5, 5]
  expect weeks(retail, :week, 2023).size == 53
}

test "the extra week can go in an earlier period" {
  expect weeks(apple, :period, 2023) == [5, 4, 5, 5, 4, 4, 5, 4, 4, 5, 4, 4]
  expect weeks(apple, :quarter, 2023) == [14, 13, 13, 13]
}

test "with thirteen periods, one quarter has four" {
  expect weeks(costco, :quarter, 2023) == [12, 12, 12, 17]
  expect weeks(costco, :half, 2024) == [24, 28]
}

test "a date is in the block that's found for it" (scale: Scale, date: time.Date) {
  index = scale.index_at(date)
  expect scale.start(index) <= date.day_number() <= scale.end(index)
}
