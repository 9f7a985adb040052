import ./fixtures { at, is_about, new_york, sydney }

test "a date and its weekday are those on the switch's clock" {
  now = at("2027-01-06T20:00Z")

  [west] = dates(new_york, -5 * hour, none, now, now) else panic("one date")
  expect west.weekday == :wednesday and west.midnight == at("2027-01-06T00:00-05:00")

  [east] = dates(sydney, 11 * hour, none, now, now) else panic("one date")
  expect east.weekday == :thursday and east.midnight == at("2027-01-07T00:00+11:00")
}

test "each date has its own sunset, and the sunrise of the next" {
  week =
    dates(new_york, -4 * hour, none, at("2027-06-20T23:59-04:00"), at("2027-06-27T00:00-04:00"))
  expect week.size == 8 and week[0].weekday == :sunday and week[1].weekday == :monday
  expect is_about(week[1].sunset, "2027-06-21T20:31-04:00")
  for i in 1..week.size { expect week[i - 1].next_sunrise == week[i].sunrise }
}
