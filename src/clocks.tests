// Daylight saving: when the clocks change, and what that does to a schedule. What it does to a
// marked rule is in marks.tests.
import sim
import time
import ./calendar { dates }
import ./client { ask, hex, read_reply, reply_to, request_from }
import ./fixtures {
  at, autumn, clock, daily, evening, extreme_times, in_london, london, new_york, new_york_saving,
  six_to_eleven, spring, sunday, sydney, sydney_saving, uk_saving,
}
import ./planner { Household }
import ./rules { Rule }
import ./sun { Location }
import ./units { minute }
import ./vacation { Vacation }

// ## Summers and clock times

test "a summer is the last to have begun, even once it has ended" {
  time = at(each("2027-03-28T01:00Z", "2027-12-31T23:59Z", "2028-03-26T00:59Z"))
  expect uk_saving.last_summer(0, time)
    == Summer { start: at("2027-03-28T01:00Z"), end: at("2027-10-31T01:00Z"), saving: hour }
}

test "a southern summer spans New Year" {
  summer = sydney_saving.last_summer(10 * hour, at(each("2027-12-25T00:00Z", "2028-01-06T00:00Z")))
  expect summer.start == at("2027-10-03T02:00+10:00") and summer.end == at("2028-04-02T03:00+11:00")
}

test "a change's time can carry it into another year" {
  july = ClockChange { month: 7, week: 1, weekday: :sunday, time: 0 }
  early = ClockChange { month: 1, week: 1, weekday: :saturday, time: -day }
  late = ClockChange { month: 12, week: 5, weekday: :friday, time: 3 * day }
  (forward, start) = each((early, at("2027-12-31T00:00Z")), (late, at("2028-01-03T00:00Z")))
  yearly = DaylightSaving { saving: hour, forward, back: july }
  expect yearly.last_summer(0, start)
    == Summer { start, end: at("2028-07-02T00:00+01:00"), saving: hour }
  expect yearly.last_summer(0, start - 1).end == at("2027-07-04T00:00+01:00")
}

test "a skipped time is the moment of the jump, and a repeated time is its first occurrence" {
  (reading, expected) = each(
    ("2027-03-28T00:59Z", "2027-03-28T00:59Z"),
    ("2027-03-28T01:00Z", "2027-03-28T01:00Z"),
    ("2027-03-28T01:59Z", "2027-03-28T01:00Z"),
    ("2027-03-28T02:01Z", "2027-03-28T01:01Z"),
    ("2027-10-31T01:00Z", "2027-10-31T00:00Z"),
    ("2027-10-31T01:59Z", "2027-10-31T00:59Z"),
    ("2027-10-31T02:00Z", "2027-10-31T02:00Z"),
  )
  expect uk_saving.last_summer(0, at("2027-07-01T00:00Z")).adjust(at(reading)) == at(expected)
}

// A slow model of a change, on std's calendar. This is what the clocks read just before it.
fn reading_before(change: ClockChange, year: Int) -> Int {
  numbers = List
    .filled_by(31, i => i + 1)
    .filter_map(of_month => time.Date.of(year, change.month, of_month)?.day_number())
    .filter(number => (number + 3).floor_mod(7) == Int(change.weekday))
  numbers[if change.week == 5 { numbers.size - 1 } else { change.week - 1 }] * day + change.time
}

test "around any change, a clock time is when a ticking clock first reaches it" (
  offset: ClockOffset,
  yearly: DaylightSaving,
) {
  year = 1 + Sim.below(9998)
  (change, before, after) =
    each((yearly.forward, 0, yearly.saving), (yearly.back, yearly.saving, 0))
  reading = reading_before(change, year)
  moment = reading - offset - before

  // The highest reading so far, at each second from three hours before the change.
  first = moment - 3 * hour
  var highest = List<Int>()
  for now in first..moment + 3 * hour {
    shown = now + offset + if now < moment { before } else { after }
    highest.push(max(shown, highest.last() else shown))
  }

  for date in dates(london, offset, yearly, moment - 2 * day, moment + day) {
    for wanted in highest[0]..=highest[highest.size - 1] {
      time = wanted - offset - date.midnight
      if 0 <= time < 2 * day {
        expect date.clock_time(time) == first + highest.partition_point(shown => shown < wanted)
      }
    }
  }
}

// ## Schedules through a clock change

test "a version 2 schedule runs straight through a clock change" {
  request = request_from(in_london([six_to_eleven]))
  expect request[25..36] == hex("3c 03 05 06 00 3c 0a 05 06 00 78")

  bytes = reply_to(request, spring)
  expect bytes[..12] == hex("44534b52 0000002a 02 00 0008")

  reply = read_reply(bytes)
  expect reply.times(from: :off)
    == [21_600, 39_600, 104_400, 122_400, 190_800, 208_800, 277_200, 295_200]
  expect reply.ask_again == 86_400 and reply.covered == 363_600
}

test "a full reply in winter already has the summer's clock times" {
  reply = ask(in_london([six_to_eleven]), size: 1200)
  expect reply.changes.size == 292 and reply.times(from: :off).last() == 12_564_000
  expect reply.covered == 12_632_400
}

test "a London light goes off at 23:00 by its clocks on every night of a year" {
  home = in_london([six_to_eleven])
  for midnight in at("2027-01-01T00:00Z")..at("2028-01-01T00:00Z") by day {
    is_summer = at("2027-03-28T00:00Z") <= midnight < at("2027-10-31T00:00Z")
    expect home.plan(midnight, room: 8).changes[1].time
      == midnight + if is_summer { 22 * hour } else { 23 * hour }
  }
}

test "a time in the skipped hour is the moment of the jump" {
  expect ask(in_london([daily(clock(1, 15), clock(1, 45))]), spring).times(from: :off)[..2]
    == [130_500, 132_300]

  late = daily(clock(23), clock(1, 30))
  early = daily(clock(1, 30), clock(3))
  expect ask(in_london([late]), spring).times(from: :off)[..2] == [39_600, 46_800]
  expect ask(in_london([early]), spring).times(from: :off)[..2] == [46_800, 50_400]
  expect ask(in_london([late, early]), spring).times(from: :off)[..2] == [39_600, 50_400]
}

test "a time in the repeated hour is its first occurrence" {
  expect ask(in_london([daily(clock(1, 15), clock(1, 45))]), autumn).times(from: :off)[..3]
    == [44_100, 45_900, 134_100]
  expect ask(in_london([daily(clock(0, 30), clock(2))]), autumn).times(from: :off)[..2]
    == [41_400, 50_400]

  sundays = Rule { weekdays: 0x40, start: clock(0), end: clock(0) }
  expect ask(in_london([sundays]), autumn).times(from: :off)[..2] == [39_600, 129_600]
}

test "a rule that lasts all day stays on through a clock change" {
  plan = in_london([daily(clock(1, 30), clock(1, 30))]).plan(each(spring, autumn), room: 8)
  expect plan.is_on and plan.changes.is_empty() and plan.until - plan.now == 15_552_000
}

test "a clock change moves a rule's clock time, and not its sunrise or sunset" {
  expect ask(in_london([evening]), spring).times(from: :off)[..4]
    == [21_296, 39_600, 107_797, 122_400]

  nights = in_london([daily(:sunset(0), :sunrise(0))])
  now = each(spring, autumn)
  expect nights.plan(now, room: 292)
    == Household { ..nights, daylight_saving: none }.plan(now, room: 292)
}

test "standard time decides whether a rule ends on the next date, even in summer" {
  // Mean noon is at 11:20 here by standard time, and at 12:20 by the summer clock.
  east = Location { ..london, longitude: 10_000_000 }
  same_date = Household { ..in_london([daily(:sunset(0), clock(11, 20))]), location: east }
  expect ask(same_date, at("2027-06-21T12:00Z")).times(from: :off).is_empty()

  next_date = Household { ..same_date, rules: [daily(:sunset(0), clock(11, 19))] }
  expect ask(next_date, at("2027-06-21T12:00Z")).times(from: :off)[1] == 22 * hour + 19 * minute
}

test "a sunset that's only late by the summer clock leaves the light off" {
  // The sun sets at 20:21 by standard time.
  home = in_london([daily(:sunset(0), clock(21))])
  expect ask(home, at("2027-06-21T12:00Z")).times(from: :off)[0] > 30 * day
}

test "a vacation varies the times that the clock change has moved" {
  away = Household {
    ..in_london([six_to_eleven]),
    vacation: Vacation { seed: 9, variation: 30 * minute },
  }

  expect ask(away, spring).times(from: :off)
    == [22_975, 40_589, 103_410, 123_490, 189_689, 208_297, 278_778, 293_787]
}

// ## Other places' clocks

test "Sydney's clocks go back in April" {
  home = Household {
    location: sydney,
    offset: 10 * hour,
    daylight_saving: sydney_saving,
    rules: [six_to_eleven],
  }

  expect ask(home, at("2027-04-03T00:00Z")).times(from: :off)[..4]
    == [25_200, 43_200, 115_200, 133_200]
}

test "Lord Howe Island's clocks go forward by half an hour" {
  home = Household {
    location: Location { latitude: -31_550_000, longitude: 159_080_000 },
    offset: 630 * minute,
    daylight_saving: DaylightSaving {
      saving: 30 * minute,
      forward: sunday(10, 1, 120),
      back: sunday(4, 1, 120),
    },
    rules: [six_to_eleven],
  }

  expect ask(home, at("2027-10-02T00:00Z")).times(from: :off)[..4]
    == [27_000, 45_000, 111_600, 129_600]
}

test "New York's clocks go forward on the second Sunday of March, in a leap year too" {
  home = Household {
    location: new_york,
    offset: -5 * hour,
    daylight_saving: new_york_saving,
    rules: [six_to_eleven],
  }

  expect ask(home, at("2028-03-11T12:00Z")).times(from: :off)[..4]
    == [39_600, 57_600, 122_400, 140_400]
}

test "Nuuk's clocks jump on the evening before the date that names the change" {
  home = Household {
    location: Location { latitude: 64_180_000, longitude: -51_720_000 },
    offset: -2 * hour,
    daylight_saving: DaylightSaving {
      saving: hour,
      forward: sunday(3, 5, -60),
      back: sunday(10, 5, 0),
    },
    rules: [Rule { weekdays: 0x20, start: clock(18), end: clock(23, 30) }],
  }

  expect ask(home, spring).times(from: :off)[..2] == [28_800, 46_800]
}

test "the most extreme daylight saving gets a schedule, even at the ends of the clock's range" {
  (first, last) = (sunday(1, 1, -1440), sunday(each(3, 11), 5, 4320))
  (forward, back) = each((first, last), (last, first))
  home = Household {
    ..in_london([six_to_eleven]),
    offset: each(-12 * hour, 12 * hour),
    daylight_saving: DaylightSaving { saving: 2 * hour, forward, back },
  }

  expect ask(home, each(extreme_times), size: 1200).changes.size == 292
}
