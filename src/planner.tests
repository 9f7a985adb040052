import sim
import ./fixtures {
  evening, six_to_eleven, january_noon, at, autumn, clock, daily, in_london, is_about, london,
  marked, reykjavik, spring, tromso, uk_saving,
}
import ./schedule { Change }
import ./slow_model
import ./units { day, hour, minute }

fn Schedule.is_on_at(self, time: Int) -> Bool {
  @changes.last_where(change => change.time <= time)?.is_on else @is_on
}

test "overlapping rules give one evening period" {
  home = Household {
    location: london,
    offset: 0,
    rules: [daily(clock(20), clock(23, 30)), evening],
  }

  plan = home.plan(at("2027-12-21T12:00Z"), room: 100)
  expect not plan.is_on and plan.changes.size == 100
  expect is_about(plan.changes[0].time, "2027-12-21T15:23Z")
  expect plan.changes[1] == Change { time: at("2027-12-21T23:30Z"), is_on: false }
}

test "a period that began yesterday is the present state" {
  home = Household { location: london, offset: 0, rules: [daily(:sunset(0), :sunrise(0))] }
  plan = home.plan(at("2027-12-21T03:00Z"), room: 8)
  expect plan.is_on and is_about(plan.changes[0].time, "2027-12-21T08:04Z")
}

test "sunset to sunrise never blinks in polar night or under the midnight sun" {
  home = Household { location: tromso, offset: hour, rules: [daily(:sunset(0), :sunrise(0))] }
  winter = home.plan(at("2027-12-15T12:00Z"), room: 8)
  expect winter.is_on and winter.changes[0].time > at("2028-01-15T00:00Z")

  summer = home.plan(at("2027-06-15T12:00Z"), room: 8)
  expect not summer.is_on and summer.changes[0].time > at("2027-07-25T00:00Z")
}

test "an evening rule never lights the small hours, at any latitude in any week" {
  home = Household {
    location: Location {
      latitude: each(-90, -67, 0, 55, 64, 66, 70, 78, 90) * 1_000_000,
      longitude: 0,
    },
    offset: each(0, 2 * hour),
    rules: [evening],
  }

  for week in 0..53 {
    midnight = at("2027-01-01T00:00Z") - home.offset + week * 7 * day
    plan = home.plan(midnight, room: 100)
    for time in midnight..plan.until by day {
      expect not plan.is_on_at(time + 23 * hour) and not plan.is_on_at(time + 3 * hour)
    }
  }
}

// Each period's edges are tried, for far more dates than the planner looks at.
test "no date that matters is left out" (home: Household, moment: Moment) {
  now = moment.seconds()
  plan = home.plan(now, room: 10_000)
  all = slow_model.periods_around(home, now)
  for edge in all.flat_map(period => [period.start - 1, period.start, period.end - 1, period.end]) {
    if now <= edge < plan.until {
      expect plan.is_on_at(edge) == all.any(period => period.start <= edge < period.end)
    }
  }
}

type Room = Int where 0 <= it <= 292

test "a plan has every change that fits, up to 180 days ahead" (
  home: Household,
  moment: Moment,
  room: Room,
) {
  slow_model.check_plan(home, moment.seconds(), room)
}

test "asking again later gives the rest of the same schedule" (home: Household, moment: Moment) {
  first = home.plan(moment.seconds(), room: 100_000)
  later = first.now + Sim.below(horizon)
  second = home.plan(later, room: 100_000)
  expect second.is_on == first.is_on_at(later)
  expect second.changes.filter(change => change.time < first.until)
    == first.changes.filter(change => change.time > later)
}

test "a vacation doesn't light an evening that a late sunset has canceled" (seed: u32) {
  home = Household {
    location: london,
    offset: hour,
    rules: [daily(:sunset(0), clock(21, 15))],  // The sun sets a few minutes later into July.
    vacation: Vacation { seed, variation: hour },
  }

  plan = home.plan(at("2027-06-18T12:00Z"), room: 8)
  expect not plan.is_on and plan.changes[0].time > at("2027-07-11T00:00Z")
}

test "a vacation doesn't open a gap between rules that touch" (seed: u32) {
  vacation = Vacation { seed, variation: 30 * minute }
  whole = Household { location: london, offset: 0, rules: [six_to_eleven], vacation }
  split = Household { ..whole, rules: [daily(clock(20), clock(23)), daily(clock(18), clock(20))] }
  now = january_noon
  expect split.plan(now, room: 100) == whole.plan(now, room: 100)
}

test "a vacation doesn't stretch six minutes before a late sunset into the night" {
  home = Household { location: reykjavik, offset: 0, rules: [evening] }

  now = at("2027-05-30T12:00Z")
  on = at("2027-05-30T22:54Z") + 5
  off = at("2027-05-30T23:00Z")
  expect home.plan(now, room: 8).changes[..2]
    == [Change { time: on, is_on: true }, Change { time: off, is_on: false }]

  // A third of those 355 seconds is 118.
  for seed in 844..944 {
    away = Household { ..home, vacation: Vacation { seed: u32(seed), variation: 255 * minute } }
    changes = away.plan(now, room: 8).changes
    expect changes[0].is_on and (changes[0].time - on).abs() <= 118
    expect (changes[1].time - off).abs() <= 118
  }
}

// These times were recorded from the first version.
test "a merged period of three times the variation has the same times in every release" {
  whole: List<Rule> = [daily(clock(18), clock(19, 30))]
  split: List<Rule> = [daily(clock(18), clock(18, 5)), daily(clock(18, 5), clock(19, 30))]
  home = Household {
    location: london,
    offset: 0,
    rules: each(whole, split),
    vacation: Vacation { seed: 9, variation: 30 * minute },
  }

  plan = home.plan(january_noon, room: 8)
  expect plan.changes.map(change => change.time - plan.now)
    == [22_021, 26_480, 106_255, 113_486, 194_615, 199_528, 282_329, 286_845]
}

// In seconds from the request. The light has to be off when it's made.
fn Household.times_from(self, now: ClockTime) -> List<Int> {
  plan = @plan(now, room: 8)
  expect not plan.is_on
  plan.changes.map(change => change.time - plan.now)
}

test "sunrise until 03:00 never lights in London" {
  home = in_london([daily(:sunrise(0), clock(3))])
  expect home.times_from(at(each("2027-01-01T12:00Z", "2027-05-01T12:00Z", "2027-09-01T12:00Z")))
    .is_empty()
}

test "a marked rule is measured in elapsed seconds when the clocks change" {
  // These 35 minutes by the clock last five in spring, and these five last 65 in autumn.
  expect in_london([marked(daily(clock(0, 55), clock(1, 30)))]).times_from(spring)[..2]
    == [129_300, 131_400]
  expect in_london([marked(daily(clock(1, 55), clock(2)))]).times_from(autumn) == [46_500, 50_400]
}

const until_jump = daily(clock(23), clock(0, 55))
const over_jump = marked(daily(clock(0, 55), clock(1, 30)))  // It lasts five minutes in spring.
const after_jump = daily(clock(1, 30), clock(3))

test "rules that a clock change makes short bridge a gap, like any that are skipped" {
  expect in_london([until_jump, over_jump, after_jump]).times_from(spring)[..2] == [39_600, 50_400]

  // Both of these last nine minutes, one on each side of the jump.
  chain: List<Rule> = [
    daily(clock(23), clock(0, 51)),
    marked(daily(clock(0, 51), clock(1, 30))),
    marked(daily(clock(1, 30), clock(2, 9))),
    daily(clock(2, 9), clock(3)),
  ]

  expect in_london(chain).times_from(spring)[..2] == [39_600, 50_400]
}

test "a rule that a clock change makes short is skipped, and lights nothing unless it bridges a gap" {
  expect in_london([until_jump, over_jump]).times_from(spring)[..2] == [39_600, 46_500]
  expect in_london([over_jump, after_jump]).times_from(spring)[..2] == [46_800, 50_400]
  expect in_london([until_jump, over_jump, daily(clock(2, 1), clock(3))]).times_from(spring)[..4]
    == [39_600, 46_500, 46_860, 50_400]
}

test "a skipped period that ends at the clocks' jump bridges its gap" {
  chain: List<Rule> = [until_jump, marked(daily(clock(0, 55), clock(1))), daily(clock(1), clock(3))]
  expect in_london(chain).times_from(spring)[..2] == [39_600, 50_400]
}

test "skipped periods leave their gap on the night that a clock change brings them to 20 minutes" {
  chain: List<Rule> = [
    daily(clock(23), clock(0, 40)),
    marked(daily(clock(0, 40), clock(0, 49))),
    marked(daily(clock(0, 49), clock(0, 55))),
    over_jump,
    after_jump,
  ]

  expect in_london(chain).times_from(spring)[..6]
    == [39_600, 45_600, 46_800, 50_400, 122_400, 136_800]
}

// Rules that mostly meet, at times in and around the hour that London's clocks skip.
fn rules_around_the_jump() -> List<Rule> {
  minutes = [30, 45, 50, 51, 55, 60, 65, 90, 115, 120, 125, 129, 130, 135, 150]
  var listed = List<Rule>(), start = Sim.below(4)
  while start < minutes.size - 1 {
    end = min(start + 1 + Sim.below(5), minutes.size - 1)
    rule = daily(clock(0, minutes[start]), clock(0, minutes[end]))
    listed.push(Rule { ..rule, is_marked: Sim.below(3) > 0 })
    start = end + [0, 0, 0, 0, -1, 1][Sim.below(6)]
    if listed.size == 8 { break }
  }

  listed
}

test "marked rules around a clock change match the slow model" (vacation: Vacation) {
  home = Household { ..in_london(rules_around_the_jump()), vacation }

  // The change may be just past the first week that the planner looks at.
  now = [spring, autumn][Sim.below(2)] + 14 * hour - Sim.below(8 * day)
  slow_model.check_plan(home, now, room: 100)
}

// Short rules that mostly meet, around a sunrise or a sunset in London on the day after `now`.
// Each end is by the clock or by the sun.
fn rules_around_the_sun(now: ClockTime) -> List<Rule> {
  date = calendar.dates(london, 0, uk_saving, now + day, now + day)[0]
  is_morning = Sim.below(2) == 0
  sun = if is_morning { date.sunrise } else { date.sunset }
  reading = sun - date.clock_time(12 * hour) + 12 * hour

  var boundaries = List<Boundary>(), shift = -Sim.below(30) * minute
  for _ in 0..3 + Sim.below(6) {
    by_sun: Boundary = if is_morning { :sunrise(shift) } else { :sunset(shift) }
    boundaries.push(if Sim.below(2) == 0 { by_sun } else { clock(0, (reading + shift) / minute) })
    shift += (1 + Sim.below(12)) * minute
  }

  // Now and then one is left out, or overlaps the next.
  var listed = List<Rule>()
  for i in 1..boundaries.size {
    rule = daily(boundaries[i - 1], boundaries[min(i + Sim.below(6) / 5, boundaries.size - 1)])
    if Sim.below(6) < 5 { listed.push(Rule { ..rule, is_marked: Sim.below(3) > 0 }) }
  }

  listed
}

test "marked rules around the sun match the slow model" (moment: Moment, vacation: Vacation) {
  now = moment.seconds()
  home = Household { ..in_london(rules_around_the_sun(now)), vacation }
  slow_model.check_plan(home, now, room: 100)
}

test "a mark never opens a gap of under twenty minutes in unbroken light" (moment: Moment) {
  is_by_sun = Sim.below(3) > 0
  now = if is_by_sun { moment.seconds() } else { [spring, autumn][Sim.below(2)] }
  home = in_london(if is_by_sun { rules_around_the_sun(now) } else { rules_around_the_jump() })
  plain = Household { ..home, rules: home.rules.map(rule => Rule { ..rule, is_marked: false }) }
  without_marks = plain.plan(now, room: 10_000)
  changes = home.plan(now, room: 100).changes
  for i in 1..changes.size {
    (off, on) = (changes[i - 1].time, changes[i].time)
    if changes[i].is_on and on - off < 1200 {
      expect not without_marks.is_on_at(off)
        or without_marks.changes.any(change => off < change.time < on)
    }
  }
}

// The lit periods of a full schedule, from a noon at which the light is off.
fn Household.periods_from(self, now: ClockTime) -> List<Period> {
  plan = @plan(now, room: 292)
  expect not plan.is_on
  plan.changes.chunks(2).map(pair => Period { start: pair[0].time, end: pair[1].time })
}

test "a vacation leaves a marked rule its ten minutes, and otherwise moves it as usual" {
  rule = daily(clock(18), clock(18, each(10, 11, 20)))
  vacation = Vacation { seed: 9, variation: each(10, 255) * minute }
  now = january_noon
  at_home = in_london([rule]).periods_from(now)
  unmarked = Household { ..in_london([rule]), vacation }.periods_from(now)
  away = Household { ..in_london([marked(rule)]), vacation }.periods_from(now)
  expect unmarked.any(period => period.length() < 600)
  expect away.size == 146 and away.all(period => period.length() >= 600)
  for i, period in away {
    expect period == if unmarked[i].length() >= 600 { unmarked[i] } else { at_home[i] }
  }
}

test "a vacation doesn't stretch a skipped period back into the schedule" (vacation: Vacation) {
  home = Household { ..in_london([marked(daily(clock(18), clock(18, 9)))]), vacation }
  expect home.times_from(spring).is_empty()
}

test "a skipped period that bridges a gap doesn't hold the light to its times from home" {
  vacation = Vacation { seed: 9, variation: 30 * minute }
  whole = Household { ..in_london([daily(clock(18), clock(18, 10))]), vacation }
  bridged = Household {
    ..whole,
    rules: [
      daily(clock(18), clock(18, 3)),
      marked(daily(clock(18, 3), clock(18, 7))),
      daily(clock(18, 7), clock(18, 10)),
    ],
  }

  expect bridged.periods_from(spring) == whole.periods_from(spring)
}

test "a mark only holds the merged period that its rule lights" {
  morning = daily(clock(7), clock(7, 10))
  dusk: List<Rule> = [marked(daily(clock(18), clock(18, 10))), daily(clock(18, 10), clock(18, 12))]
  skipped = marked(daily(clock(7), clock(7, 5)))
  home = Household {
    ..in_london(dusk + [morning, skipped]),
    vacation: Vacation { seed: 9, variation: 30 * minute },
  }

  unmarked = Household { ..home, rules: [daily(clock(18), clock(18, 12)), morning] }
  usual = unmarked.periods_from(january_noon)
  for i, period in home.periods_from(january_noon) {
    if i % 2 == 0 { expect period.length() >= 600 } else { expect period == usual[i] }
  }
}

test "with every rule marked, the lamp never blinks" (home: Household, moment: Moment) {
  changes = Household { ..home, rules: home.rules.map(marked) }.plan(moment.seconds(), 292).changes
  for i in 1..changes.size {
    expect changes[i].is_on or changes[i].time - changes[i - 1].time >= 600
  }
}

test "asking during a marked period on vacation gives the rest of it" (vacation: Vacation) {
  home = Household { ..in_london([marked(daily(clock(18), clock(18, 10)))]), vacation }
  for period in home.periods_from(spring)[..8] {
    plan = home.plan(period.start + Sim.below(600), room: 8)
    expect plan.is_on and plan.changes[0].time == period.end
  }
}
