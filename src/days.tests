test "every month of every Date begins where the time module says" {
  for year in 0..=9999 {
    for month in 1..=12 {
      first = time.Date { year, month, day: 1 }
      expect day_in_month(month_of(first), 1) == first.day_number()
    }
  }
}

test "a short month gives its last day" {
  february = time.Date { year: 2024, month: 2, day: 29 }
  expect day_in_month(month_of(february), 31) == february.day_number()
}

test "months go on past both ends of a Date's range" {
  expect day_in_month(0, 1) - day_in_month(-1, 1) == 31
  expect day_in_month(120_002, 1) - day_in_month(120_001, 1) == 29
}
