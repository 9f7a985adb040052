import time

test "a date is found by its month, week and weekday" {
  (year, month, week, weekday, expected): (Year, Month, Week, Weekday, Str) = each(
    (2027, 3, 5, :sunday, "2027-03-28"),  // The last is the fourth.
    (2027, 10, 4, :sunday, "2027-10-24"),
    (2027, 10, 5, :sunday, "2027-10-31"),
    (2028, 2, 5, :tuesday, "2028-02-29"),
    (2028, 3, 2, :sunday, "2028-03-12"),
    (2100, 2, 5, :monday, "2100-02-22"),  // That's no leap year.
    (2100, 3, 1, :monday, "2100-03-01"),
    (1969, 12, 5, :wednesday, "1969-12-31"),
  )
  expect time.Date.parse(expected)?.day_number() == find_date(year, month, week, weekday)
}

test "every month agrees with std's calendar" {
  for year in 0..=9999 {
    for month in 1..=12 {
      expect time.Date.of(year, month, 1)?.day_number() == first_of(year, month)
      expect time.days_in_month(year, month) == days_in(year, month)
    }
  }
}
