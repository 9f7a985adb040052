// What rules light. Marked rules are in marks.tests, and clock changes in clocks.tests.
import ./client { ask, hex, is_on_at, padded, read_reply, reply_to }
import ./fixtures {
  at, clock, daily, date_of, europe_saving, evening, extreme_times, in_london, is_about, london,
  new_york_saving, reykjavik, sydney, tromso,
}
import ./planner { Household }
import ./schedule { Change }
import ./sun { Location }

fn is_empty(period: Period) -> Bool { period.end <= period.start }

// ## Periods and their dates

test "on from half an hour before sunset until eleven" {
  period = evening.period(date_of(london, 0, "2027-12-21T12:00Z"))
  expect is_about(period.start, "2027-12-21T15:23Z") and period.end == at("2027-12-21T23:00Z")
}

test "a rule's weekdays are the days that it starts on" {
  week = calendar.dates(london, 0, none, at("2027-01-04T00:00Z"), at("2027-01-10T00:00Z"))
  monday_and_saturday = Rule { weekdays: 0b010_0001, start: clock(22), end: clock(2) }
  expect lighting_on([monday_and_saturday], week).lit == [
    Period { start: at("2027-01-04T22:00Z"), end: at("2027-01-05T02:00Z") },
    Period { start: at("2027-01-09T22:00Z"), end: at("2027-01-10T02:00Z") },
  ]
}

test "a start before midnight belongs to its sunrise's date, for its weekday and its end" {
  week = calendar.dates(tromso, 2 * hour, none, at("2027-06-17T12:00Z"), at("2027-06-23T12:00Z"))
  monday = Rule { weekdays: 0b000_0001, start: :sunrise(-hour), end: clock(8) }
  [period] = lighting_on([monday], week).lit else panic("one period")
  expect is_about(period.start, "2027-06-20T23:46+02:00")  // That's Sunday.
  expect period.end == at("2027-06-21T08:00+02:00")
}

test "overlapping rules give one evening period" {
  home = Household {
    location: london,
    offset: 0,
    rules: [daily(clock(20), clock(23, 30)), evening],
  }

  plan = home.plan(at("2027-12-21T12:00Z"), room: 100)
  expect not plan.is_on and plan.changes.size == 100
  expect is_about(plan.changes[0].time, "2027-12-21T15:23Z")
  expect plan.changes[1] == Change { time: at("2027-12-21T23:30Z"), is_on: false }
}

test "a period that began yesterday is the present state" {
  home = Household { location: london, offset: 0, rules: [daily(:sunset(0), :sunrise(0))] }
  plan = home.plan(at("2027-12-21T03:00Z"), room: 8)
  expect plan.is_on and is_about(plan.changes[0].time, "2027-12-21T08:04Z")
}

// ## Late sunsets and early sunrises

test "a sunset later than the ending time leaves the light off, even if it's after midnight" {
  expect is_empty(daily(:sunset(0), clock(21)).period(date_of(london, hour, "2027-06-21T12:00Z")))

  midsummer = date_of(reykjavik, 0, "2027-06-21T12:00Z")  // The sun sets at 00:04.
  expect is_empty(evening.period(midsummer))
  expect is_empty(daily(:sunset(0), clock(0)).period(midsummer))
  expect is_empty(daily(:sunset(0), clock(0, 2)).period(midsummer))

  late = daily(:sunset(0), clock(1)).period(midsummer)
  expect is_about(late.start, "2027-06-22T00:04Z") and late.end == at("2027-06-22T01:00Z")
}

test "a late sunset leaves the light off on a clock from a distant time zone too" {
  date = date_of(sydney, 0, "2027-12-22T12:00Z")  // The sun sets at 09:06 UTC.
  expect is_empty(daily(:sunset(0), clock(9)).period(date))
  expect daily(:sunset(0), clock(11)).period(date).end == at("2027-12-22T11:00Z")
}

test "an evening rule never lights the small hours, at any latitude in any week" {
  home = Household {
    location: Location {
      latitude: each(-90, -67, 0, 55, 64, 66, 70, 78, 90) * 1_000_000,
      longitude: 0,
    },
    offset: each(0, 2 * hour),
    rules: [evening],
  }

  for week in 0..53 {
    midnight = at("2027-01-01T00:00Z") - home.offset + week * 7 * day
    plan = home.plan(midnight, room: 100)
    for time in midnight..plan.until by day {
      expect not is_on_at(plan, time + 23 * hour) and not is_on_at(plan, time + 3 * hour)
    }
  }
}

test "a sunrise earlier than the starting time leaves the light off" {
  expect is_empty(daily(clock(6), :sunrise(0)).period(date_of(london, hour, "2027-06-21T12:00Z")))
}

// ## The day on which a rule ends

test "a rule's wording says which day it ends on" {
  (start, end, expected): (Boundary, Boundary, Str) = each(
    (clock(18), clock(18, 1), "2027-12-21T18:01Z"),
    (clock(18), clock(18), "2027-12-22T18:00Z"),
    (clock(22), clock(6), "2027-12-22T06:00Z"),
    (clock(11, 59), :sunrise(0), "2027-12-21T08:04Z"),
    (clock(12), :sunrise(0), "2027-12-22T08:04Z"),
    (clock(17), :sunset(0), "2027-12-21T15:53Z"),
    (:sunrise(0), clock(2, 59), "2027-12-22T02:59Z"),
    (:sunrise(0), clock(3), "2027-12-21T03:00Z"),
    (:sunrise(-hour), :sunrise(hour), "2027-12-21T09:04Z"),
    (:sunrise(0), :sunset(-hour), "2027-12-21T14:53Z"),
    (:sunset(0), clock(11, 59), "2027-12-22T11:59Z"),
    (:sunset(0), clock(12), "2027-12-21T12:00Z"),
    (:sunset(0), :sunrise(-hour), "2027-12-22T07:04Z"),
    (:sunset(hour), :sunset(0), "2027-12-21T15:53Z"),
  )
  expect is_about(daily(start, end).period(date_of(london, 0, "2027-12-21T12:00Z")).end, expected)
}

test "sunrise until 03:00 never lights in London" {
  now = at(each("2027-01-01T12:00Z", "2027-05-01T12:00Z", "2027-09-01T12:00Z"))
  expect ask(in_london([daily(:sunrise(0), clock(3))]), now).stays(:off)
}

test "from sunset in Tokyo, 11:41 is the next morning, but 11:42 is past mean noon" {
  tokyo = Household {
    location: Location { latitude: 35_676_200, longitude: 139_650_300 },
    offset: 9 * hour,
    rules: [daily(:sunset(0), clock(11, 41))],
  }

  expect ask(tokyo).times(from: :on)[..2] == [52_860, 70_999]
  expect ask(Household { ..tokyo, rules: [daily(:sunset(0), clock(11, each(42, 45)))] }).stays(:off)
}

test "12:00 until sunrise stays on for eleven days of Nome's midwinter" {
  home = Household {
    location: Location { latitude: 64_501_100, longitude: -165_406_400 },
    offset: -9 * hour,
    daylight_saving: new_york_saving,
    rules: [daily(clock(12), :sunrise(0))],
  }

  expect ask(home, at("2027-12-21T12:00Z")).times(from: :on)[..2] == [982_745, 982_800]
}

// ## Polar night and the midnight sun

test "in polar night an evening light comes on at noon, and under the midnight sun it stays off" {
  winter = evening.period(date_of(tromso, hour, "2027-12-21T12:00Z"))
  expect is_about(winter.start, "2027-12-21T11:12+01:00")
  expect winter.end == at("2027-12-21T23:00+01:00")
  expect is_empty(evening.period(date_of(tromso, 2 * hour, "2027-06-21T12:00Z")))
}

test "sunset to sunrise never blinks in polar night or under the midnight sun" {
  home = Household { location: tromso, offset: hour, rules: [daily(:sunset(0), :sunrise(0))] }
  winter = home.plan(at("2027-12-15T12:00Z"), room: 8)
  expect winter.is_on and winter.changes[0].time > at("2028-01-15T00:00Z")

  summer = home.plan(at("2027-06-15T12:00Z"), room: 8)
  expect not summer.is_on and summer.changes[0].time > at("2027-07-25T00:00Z")
}

test "a shift applies to the midnight sun's stand-in, so Tromsø gets half an hour a night" {
  home = Household {
    location: tromso,
    offset: hour,
    daylight_saving: europe_saving,
    rules: [daily(:sunset(-30 * minute), :sunrise(0))],
  }

  expect ask(home, at("2027-06-21T12:00Z")).times(from: :off)[..4]
    == [36_963, 38_763, 123_376, 125_176]
}

test "sunset until 02:00 lights two hours of Vardø's midnight sun" {
  home = Household {
    location: Location { latitude: 70_370_600, longitude: 31_110_700 },
    offset: hour,
    daylight_saving: europe_saving,
    rules: [daily(:sunset(0), clock(2))],
  }

  expect ask(home, at("2027-06-21T12:00Z")).times(from: :off)[..2] == [35_846, 43_200]
}

test "the poles and the date line get a schedule, even at the ends of the clock's range" {
  offset = each("fd30", "0348")
  latitude = each("faa2b580", "00000000", "055d4a80")
  longitude = each("f5456b00", "0aba9500")
  now = each(extreme_times)

  // On the longest vacation, from 12 hours before sunset until 12 hours after sunrise.
  request =
    hex("44534b51 0000002a 01 01 {offset} {latitude} {longitude} ffffffff ff 7f 02fd30 0102d0")
  expect read_reply(reply_to(padded(request), now)).now == now
}
