import ./fixtures { at, sydney_saving, uk_saving }

test "a summer is the last to have begun, even once it has ended" {
  time = at(each("2027-03-28T01:00Z", "2027-12-31T23:59Z", "2028-03-26T00:59Z"))
  expect uk_saving.last_summer(0, time)
    == Summer { start: at("2027-03-28T01:00Z"), end: at("2027-10-31T01:00Z"), saving: hour }
}

test "a southern summer spans New Year" {
  summer = sydney_saving.last_summer(10 * hour, at(each("2027-12-25T00:00Z", "2028-01-06T00:00Z")))
  expect summer.start == at("2027-10-03T02:00+10:00") and summer.end == at("2028-04-02T03:00+11:00")
}

test "a change's time can carry it into another year" {
  july = ClockChange { month: 7, week: 1, weekday: :sunday, time: 0 }
  early = ClockChange { month: 1, week: 1, weekday: :saturday, time: -day }
  late = ClockChange { month: 12, week: 5, weekday: :friday, time: 3 * day }
  (forward, start) = each((early, at("2027-12-31T00:00Z")), (late, at("2028-01-03T00:00Z")))
  yearly = DaylightSaving { saving: hour, forward, back: july }
  expect yearly.last_summer(0, start)
    == Summer { start, end: at("2028-07-02T00:00+01:00"), saving: hour }
  expect yearly.last_summer(0, start - 1).end == at("2027-07-04T00:00+01:00")
}

test "a skipped time is the moment of the jump, and a repeated time is its first occurrence" {
  (reading, expected) = each(
    ("2027-03-28T00:59Z", "2027-03-28T00:59Z"),
    ("2027-03-28T01:00Z", "2027-03-28T01:00Z"),
    ("2027-03-28T01:59Z", "2027-03-28T01:00Z"),
    ("2027-03-28T02:01Z", "2027-03-28T01:01Z"),
    ("2027-10-31T01:00Z", "2027-10-31T00:00Z"),
    ("2027-10-31T01:59Z", "2027-10-31T00:59Z"),
    ("2027-10-31T02:00Z", "2027-10-31T02:00Z"),
  )
  expect uk_saving.last_summer(0, at("2027-07-01T00:00Z")).adjust(at(reading)) == at(expected)
}
