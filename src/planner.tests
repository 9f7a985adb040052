import sim
import ./client { ask, is_on_at }
import ./fixtures {
  at, clock, daily, evening, in_london, is_about, january_noon, london, reykjavik, six_to_eleven,
  tromso,
}
import ./schedule { Change }
import ./slow_model
import ./units { day, hour, minute }

test "overlapping rules give one evening period" {
  home = Household {
    location: london,
    offset: 0,
    rules: [daily(clock(20), clock(23, 30)), evening],
  }

  plan = home.plan(at("2027-12-21T12:00Z"), room: 100)
  expect not plan.is_on and plan.changes.size == 100
  expect is_about(plan.changes[0].time, "2027-12-21T15:23Z")
  expect plan.changes[1] == Change { time: at("2027-12-21T23:30Z"), is_on: false }
}

test "a period that began yesterday is the present state" {
  home = Household { location: london, offset: 0, rules: [daily(:sunset(0), :sunrise(0))] }
  plan = home.plan(at("2027-12-21T03:00Z"), room: 8)
  expect plan.is_on and is_about(plan.changes[0].time, "2027-12-21T08:04Z")
}

test "sunset to sunrise never blinks in polar night or under the midnight sun" {
  home = Household { location: tromso, offset: hour, rules: [daily(:sunset(0), :sunrise(0))] }
  winter = home.plan(at("2027-12-15T12:00Z"), room: 8)
  expect winter.is_on and winter.changes[0].time > at("2028-01-15T00:00Z")

  summer = home.plan(at("2027-06-15T12:00Z"), room: 8)
  expect not summer.is_on and summer.changes[0].time > at("2027-07-25T00:00Z")
}

test "an evening rule never lights the small hours, at any latitude in any week" {
  home = Household {
    location: Location {
      latitude: each(-90, -67, 0, 55, 64, 66, 70, 78, 90) * 1_000_000,
      longitude: 0,
    },
    offset: each(0, 2 * hour),
    rules: [evening],
  }

  for week in 0..53 {
    midnight = at("2027-01-01T00:00Z") - home.offset + week * 7 * day
    plan = home.plan(midnight, room: 100)
    for time in midnight..plan.until by day {
      expect not is_on_at(plan, time + 23 * hour) and not is_on_at(plan, time + 3 * hour)
    }
  }
}

// Each period's edges are tried, for far more dates than the planner looks at.
test "no date that matters is left out" (home: Household, moment: Moment) {
  now = moment.seconds()
  plan = home.plan(now, room: 10_000)
  all = slow_model.periods_around(home, now)
  for edge in all.flat_map(period => [period.start - 1, period.start, period.end - 1, period.end]) {
    if now <= edge < plan.until {
      expect is_on_at(plan, edge) == all.any(period => period.start <= edge < period.end)
    }
  }
}

type Room = Int where 0 <= it <= 292

test "a plan has every change that fits, up to 180 days ahead" (
  home: Household,
  moment: Moment,
  room: Room,
) {
  slow_model.check_plan(home, moment.seconds(), room)
}

test "asking again later gives the rest of the same schedule" (home: Household, moment: Moment) {
  first = home.plan(moment.seconds(), room: 100_000)
  later = first.now + Sim.below(horizon)
  second = home.plan(later, room: 100_000)
  expect second.is_on == is_on_at(first, later)
  expect second.changes.filter(change => change.time < first.until)
    == first.changes.filter(change => change.time > later)
}

test "a vacation doesn't light an evening that a late sunset has canceled" (seed: u32) {
  home = Household {
    location: london,
    offset: hour,
    rules: [daily(:sunset(0), clock(21, 15))],  // The sun sets a few minutes later into July.
    vacation: Vacation { seed, variation: hour },
  }

  plan = home.plan(at("2027-06-18T12:00Z"), room: 8)
  expect not plan.is_on and plan.changes[0].time > at("2027-07-11T00:00Z")
}

test "a vacation doesn't open a gap between rules that touch" (seed: u32) {
  vacation = Vacation { seed, variation: 30 * minute }
  whole = Household { location: london, offset: 0, rules: [six_to_eleven], vacation }
  split = Household { ..whole, rules: [daily(clock(20), clock(23)), daily(clock(18), clock(20))] }
  now = january_noon
  expect split.plan(now, room: 100) == whole.plan(now, room: 100)
}

test "a vacation doesn't stretch six minutes before a late sunset into the night" {
  home = Household { location: reykjavik, offset: 0, rules: [evening] }

  now = at("2027-05-30T12:00Z")
  on = at("2027-05-30T22:54Z") + 5
  off = at("2027-05-30T23:00Z")
  expect home.plan(now, room: 8).changes[..2]
    == [Change { time: on, is_on: true }, Change { time: off, is_on: false }]

  // A third of those 355 seconds is 118.
  for seed in 844..944 {
    away = Household { ..home, vacation: Vacation { seed: u32(seed), variation: 255 * minute } }
    changes = away.plan(now, room: 8).changes
    expect changes[0].is_on and (changes[0].time - on).abs() <= 118
    expect (changes[1].time - off).abs() <= 118
  }
}

// These times were recorded from the first version.
test "a merged period of three times the variation has the same times in every release" {
  whole: List<Rule> = [daily(clock(18), clock(19, 30))]
  split: List<Rule> = [daily(clock(18), clock(18, 5)), daily(clock(18, 5), clock(19, 30))]
  home = Household {
    location: london,
    offset: 0,
    rules: each(whole, split),
    vacation: Vacation { seed: 9, variation: 30 * minute },
  }

  plan = home.plan(january_noon, room: 8)
  expect plan.changes.map(change => change.time - plan.now)
    == [22_021, 26_480, 106_255, 113_486, 194_615, 199_528, 282_329, 286_845]
}

test "sunrise until 03:00 never lights in London" {
  home = in_london([daily(:sunrise(0), clock(3))])
  expect ask(home, at(each("2027-01-01T12:00Z", "2027-05-01T12:00Z", "2027-09-01T12:00Z")))
    .times(from: :off)
    .is_empty()
}
