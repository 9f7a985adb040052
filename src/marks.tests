// Rules that are marked "skip it when it's short".
import sim
import ./calendar { Date }
import ./client { ask, hex, is_on_at, read_reply, reply_to, request_from }
import ./fixtures {
  at, autumn, clock, daily, date_of, evening, in_london, january_noon, london, marked,
  six_to_eleven, spring, uk_saving, until_sunrise,
}
import ./periods { Period }
import ./planner { Household }
import ./rules { Boundary, Rule, lighting_on }
import ./slow_model
import ./sun { Location }
import ./units { ClockTime, day, hour, minute }
import ./vacation { Vacation }
import ./wire { decode_request }

const five_to_six = daily(clock(17), clock(18))
const nine_minutes = daily(clock(18), clock(18, 9))
const ten_minutes = daily(clock(18), clock(18, 10))

// These meet in and around the hour that London's clocks skip.
const until_jump = daily(clock(23), clock(0, 55))
const over_jump = marked(daily(clock(0, 55), clock(1, 30)))  // It lasts five minutes in spring.
const after_jump = daily(clock(1, 30), clock(3))

// A boundary of each kind that falls `seconds` after the date's sunrise.
fn boundaries_after_sunrise(date: Date, seconds: Int) -> List<Boundary> {
  time = date.sunrise + seconds
  [:clock(time - date.midnight), :sunrise(seconds), :sunset(time - date.sunset)]
}

// Rules that mostly meet, at times in and around the hour that London's clocks skip.
fn rules_around_the_jump() -> List<Rule> {
  minutes = [30, 45, 50, 51, 55, 60, 65, 90, 115, 120, 125, 129, 130, 135, 150]
  var listed = List<Rule>(), start = Sim.below(4)
  while start < minutes.size - 1 {
    end = min(start + 1 + Sim.below(5), minutes.size - 1)
    rule = daily(clock(0, minutes[start]), clock(0, minutes[end]))
    listed.push(Rule { ..rule, is_marked: Sim.below(3) > 0 })
    start = end + [0, 0, 0, 0, -1, 1][Sim.below(6)]
    if listed.size == 8 { break }
  }

  listed
}

// Short rules that mostly meet, around a sunrise or a sunset in London on the day after `now`.
// Each end is by the clock or by the sun.
fn rules_around_the_sun(now: ClockTime) -> List<Rule> {
  date = calendar.dates(london, 0, uk_saving, now + day, now + day)[0]
  is_morning = Sim.below(2) == 0
  sun = if is_morning { date.sunrise } else { date.sunset }
  reading = sun - date.clock_time(12 * hour) + 12 * hour

  var boundaries = List<Boundary>(), shift = -Sim.below(30) * minute
  for _ in 0..3 + Sim.below(6) {
    by_sun: Boundary = if is_morning { :sunrise(shift) } else { :sunset(shift) }
    boundaries.push(if Sim.below(2) == 0 { by_sun } else { clock(0, (reading + shift) / minute) })
    shift += (1 + Sim.below(12)) * minute
  }

  // Now and then one is left out, or overlaps the next.
  var listed = List<Rule>()
  for i in 1..boundaries.size {
    rule = daily(boundaries[i - 1], boundaries[min(i + Sim.below(6) / 5, boundaries.size - 1)])
    if Sim.below(6) < 5 { listed.push(Rule { ..rule, is_marked: Sim.below(3) > 0 }) }
  }

  listed
}

// The lit periods of a full schedule, from a noon at which the light is off.
fn periods_from(home: Household, now: ClockTime) -> List<Period> {
  plan = home.plan(now, room: 292)
  expect not plan.is_on
  plan.changes.chunks(2).map(pair => Period { start: pair[0].time, end: pair[1].time })
}

// ## In a request

test "version 2 reads the top bit of a rule's weekdays as its mark, and not as a day" {
  (byte, weekdays, is_marked): (u8, u8, Bool) =
    each((0x7f, 0x7f, false), (0x80, 0, true), (0xa0, 0x20, true), (0xff, 0x7f, true))
  var request = request_from(in_london([marked(six_to_eleven)]))
  request[36] = byte
  expect decode_request(request).rules
    == [Rule { weekdays, start: clock(18), end: clock(23), is_marked }]
}

test "the mark isn't a weekday, so alone it can't get a distant clock refused" {
  never_starts = marked(Rule { ..evening, weekdays: 0 })
  home = Household {
    ..in_london([never_starts]),
    location: Location { ..london, longitude: 100_000_000 },
  }

  expect ask(home).stays(:off)
  expect reply_to(request_from(Household { ..home, rules: [Rule { ..never_starts, weekdays: 1 }] }))
    == hex("44534b52 0000002a 02 07")
}

test "version 1 refuses a mark" {
  home = Household { location: london, offset: 0, rules: [marked(six_to_eleven)] }
  expect reply_to(request_from(home, version: 1)) == hex("44534b52 0000002a 01 06")
}

// ## What's skipped

test "a marked morning rule skips the week when it would only blink" {
  request = request_from(in_london([marked(until_sunrise)]))
  expect request[36..43] == hex("ff 00 01 86 01 00 00")

  now = at("2027-09-11T12:00Z")
  reply = read_reply(reply_to(request, now))
  expect reply.now == now and reply.covered == 1_013_400
  expect reply.times(from: :off)
    == [667_800, 668_475, 754_200, 754_971, 840_600, 841_467, 927_000, 927_963]
  expect ask(in_london([until_sunrise]), now).times(from: :off)[..2] == [63_000, 63_005]
}

test "a marked evening rule skips to August, and the skipped evenings take no room" {
  reply = ask(in_london([marked(daily(:sunset(0), clock(21)))]), at("2027-05-15T12:00Z"))
  expect reply.covered == 6_767_338
  expect reply.times(from: :off)
    == [27_932, 28_800, 114_422, 115_200, 200_911, 201_600, 287_398, 288_000]
}

test "ten marked minutes light, and nine only light without the mark" {
  expect ask(in_london([marked(ten_minutes)])).times(from: :off)[..2] == [21_600, 22_200]
  expect ask(in_london([marked(nine_minutes)])).stays(:off)
  expect ask(in_london([nine_minutes])).times(from: :off)[..2] == [21_600, 22_140]
}

test "a marked morning of 600 seconds lights, and one of 599 doesn't" {
  (longitude, on, off) = each((190_200, 63_000, 63_600), (192_200, 149_400, 150_095))
  home = Household {
    ..in_london([marked(until_sunrise)]),
    location: Location { ..london, longitude },
  }

  expect ask(home, at("2027-09-18T12:00Z")).times(from: :off)[..2] == [on, off]
}

test "a marked rule needs 600 seconds, whatever its start and end" {
  date = date_of(london, 0, "2027-12-21T12:00Z")
  length = each(1, 599, 600, 601)

  // From sunset, a sunrise or a morning's clock time would be the next date's.
  (start, end) = each((0, 0), (0, 1), (0, 2), (1, 0), (1, 1), (1, 2), (2, 2))
  rule =
    daily(boundaries_after_sunrise(date, 0)[start], boundaries_after_sunrise(date, length)[end])
  whole: List<Period> = [Period { start: date.sunrise, end: date.sunrise + length }]
  expect lighting_on([rule], [date]).lit == whole
  expect lighting_on([marked(rule)], [date]).lit == if length >= 600 { whole } else { [] }
}

test "a marked period that began before the request is measured whole" {
  now = at("2027-01-06T18:08Z")
  expect ask(in_london([marked(ten_minutes)]), now).times(from: :on)[0] == 120
  expect ask(in_london([marked(nine_minutes)]), now).stays(:off)
}

test "a marked period that runs past midnight is measured whole" {
  saturdays = marked(Rule { weekdays: 0x20, start: clock(23, 55), end: clock(0, 5) })
  expect ask(in_london([saturdays])).times(from: :off)[..4] == [302_100, 302_700, 906_900, 907_500]
  expect ask(in_london([Rule { ..saturdays, start: clock(23, 56) }])).stays(:off)
}

test "a marked rule that ends on the next date is measured across midnight" {
  date = date_of(london, 0, "2027-12-21T12:00Z")
  length = each(599, 600)
  start = date.midnight + day - 300
  rule = daily(
    each<Boundary>(:clock(day - 300), :sunset(start - date.sunset)),
    each<Boundary>(:clock(length - 300), :sunrise(start + length - date.next_sunrise)),
  )
  whole: List<Period> = [Period { start, end: start + length }]
  expect lighting_on([rule], [date]).lit == whole
  expect lighting_on([marked(rule)], [date]).lit == if length >= 600 { whole } else { [] }
}

test "each marked rule is measured alone, and other rules light as usual" {
  touching = in_london([marked(daily(clock(18), clock(18, 5))), daily(clock(18, 5), clock(23))])
  expect ask(touching).times(from: :off)[..2] == [21_900, 39_600]

  both_short =
    in_london([marked(daily(clock(18), clock(18, 6))), marked(daily(clock(18, 6), clock(18, 12)))])
  expect ask(both_short).stays(:off)

  apart = in_london([marked(six_to_eleven), daily(clock(7), clock(7, 2))])
  expect ask(apart).times(from: :off)[..4] == [21_600, 39_600, 68_400, 68_520]
}

test "with every rule marked, the lamp never blinks" (home: Household, moment: Moment) {
  changes = Household { ..home, rules: home.rules.map(marked) }.plan(moment.seconds(), 292).changes
  for i in 1..changes.size {
    expect changes[i].is_on or changes[i].time - changes[i - 1].time >= 600
  }
}

// ## Bridged gaps

test "five skipped seconds between two rules don't blink the lamp off" {
  (before, after) = (daily(clock(5), clock(6, 30)), daily(:sunrise(0), clock(9)))
  home = in_london([before, each(marked(until_sunrise), until_sunrise), after])
  reply = ask(home, at("2027-09-11T12:00Z"))
  expect reply.covered == 403_200
  expect reply.times(from: :off)
    == [57_600, 72_000, 144_000, 158_400, 230_400, 244_800, 316_800, 331_200]

  away = Household { ..home, vacation: Vacation { seed: 9, variation: 30 * minute } }
  expect ask(away, at("2027-09-11T12:00Z")).times(from: :off)[..4]
    == [58_372, 70_241, 145_706, 157_769]
}

test "skipped rules in a row keep the lamp on for 19 minutes, and not for 20" {
  (minutes, expected): (Int, List<Int>) =
    each((19, [18_000, 39_600]), (20, [18_000, 21_600, 22_800, 39_600]))
  home = in_london([
    five_to_six,
    marked(nine_minutes),
    marked(daily(clock(18, 9), clock(18, 18))),
    marked(daily(clock(18, 18), clock(18, minutes))),
    daily(clock(18, minutes), clock(23)),
  ])
  expect ask(home, size: 71).times(from: :off)[..expected.size] == expected
}

test "a skipped rule keeps the lamp on only if it covers the whole gap" {
  skipped = marked(daily(clock(18), clock(18, 5)))
  a_minute_late = in_london([five_to_six, skipped, daily(clock(18, 6), clock(23))])
  expect ask(a_minute_late).times(from: :off)[..4] == [18_000, 21_600, 21_960, 39_600]

  home = in_london([five_to_six, skipped, daily(clock(18, 5), clock(23))])
  expect ask(home, at("2027-01-06T18:02Z")).times(from: :on)[0] == 17_880
}

test "a skipped rule bridges a gap between marked rules too, but not beside a skipped one" {
  expect ask(in_london([
    marked(five_to_six),
    marked(daily(clock(17, 58), clock(18, 7))),
    marked(daily(clock(18, 6), clock(23))),
  ])).times(from: :off)[..2] == [18_000, 39_600]
  expect ask(in_london([
    marked(daily(clock(17, 55), clock(18))),
    marked(daily(clock(18), clock(18, 5))),
    daily(clock(18, 5), clock(23)),
  ])).times(from: :off)[..2] == [21_900, 39_600]
}

test "a skipped period bridges a gap between two dates' rules, if it's on the right weekday" {
  saturdays = Rule { weekdays: 0x20, start: clock(22), end: clock(23, 57) }
  midnight = marked(Rule { weekdays: 0x20, start: clock(23, 57), end: clock(0, 3) })
  sundays = Rule { weekdays: 0x40, start: clock(0, 3), end: clock(1) }
  expect ask(in_london([saturdays, midnight, sundays])).times(from: :off)[..4]
    == [295_200, 306_000, 900_000, 910_800]

  a_day_late = Rule { ..midnight, weekdays: 0x40 }
  expect ask(in_london([saturdays, a_day_late, sundays])).times(from: :off)[..4]
    == [295_200, 302_220, 302_580, 306_000]
}

test "rules that nearly meet leave their short gap, marked or not" {
  plain: List<Rule> = [daily(clock(7), clock(17)), daily(:sunset(0), clock(23))]
  home = in_london(each(plain, plain.map(marked)))
  expect ask(home, at("2027-02-07T12:00Z")).times(from: :on)[..2] == [18_000, 18_025]
}

test "marked rules around the sun match the slow model" (moment: Moment, vacation: Vacation) {
  now = moment.seconds()
  home = Household { ..in_london(rules_around_the_sun(now)), vacation }
  slow_model.check_plan(home, now, room: 100)
}

test "a mark never opens a gap of under twenty minutes in unbroken light" (moment: Moment) {
  is_by_sun = Sim.below(3) > 0
  now = if is_by_sun { moment.seconds() } else { [spring, autumn][Sim.below(2)] }
  home = in_london(if is_by_sun { rules_around_the_sun(now) } else { rules_around_the_jump() })
  plain = Household { ..home, rules: home.rules.map(rule => Rule { ..rule, is_marked: false }) }
  without_marks = plain.plan(now, room: 10_000)
  changes = home.plan(now, room: 100).changes
  for i in 1..changes.size {
    (off, on) = (changes[i - 1].time, changes[i].time)
    if changes[i].is_on and on - off < 1200 {
      expect not is_on_at(without_marks, off)
        or without_marks.changes.any(change => off < change.time < on)
    }
  }
}

// ## When the clocks change

test "a marked rule is measured in elapsed seconds when the clocks change" {
  // These 35 minutes by the clock last five in spring, and these five last 65 in autumn.
  expect ask(in_london([marked(daily(clock(0, 55), clock(1, 30)))]), spring).times(from: :off)[..2]
    == [129_300, 131_400]
  expect ask(in_london([marked(daily(clock(1, 55), clock(2)))]), autumn).times(from: :off)
    == [46_500, 50_400]
}

test "a rule from sunset that the clocks make short doesn't blink the lamp off" {
  home = in_london([
    daily(clock(12), :sunset(0)),
    marked(daily(:sunset(0), clock(19, 35))),
    daily(clock(19, 35), clock(23)),
  ])
  expect ask(home, at("2027-03-28T00:00Z")).times(from: :off)[..4]
    == [39_600, 79_200, 126_000, 165_600]
}

test "rules that a clock change makes short bridge a gap, like any that are skipped" {
  expect ask(in_london([until_jump, over_jump, after_jump]), spring).times(from: :off)[..2]
    == [39_600, 50_400]

  // Both of these last nine minutes, one on each side of the jump.
  chain: List<Rule> = [
    daily(clock(23), clock(0, 51)),
    marked(daily(clock(0, 51), clock(1, 30))),
    marked(daily(clock(1, 30), clock(2, 9))),
    daily(clock(2, 9), clock(3)),
  ]

  expect ask(in_london(chain), spring).times(from: :off)[..2] == [39_600, 50_400]
}

test "a rule that a clock change makes short lights nothing where it covers no whole gap" {
  expect ask(in_london([until_jump, over_jump]), spring).times(from: :off)[..2] == [39_600, 46_500]
  expect ask(in_london([over_jump, after_jump]), spring).times(from: :off)[..2] == [46_800, 50_400]

  a_minute_late = in_london([until_jump, over_jump, daily(clock(2, 1), clock(3))])
  expect ask(a_minute_late, spring).times(from: :off)[..4] == [39_600, 46_500, 46_860, 50_400]
}

test "a skipped period that ends at the clocks' jump bridges its gap" {
  chain: List<Rule> = [until_jump, marked(daily(clock(0, 55), clock(1))), daily(clock(1), clock(3))]
  expect ask(in_london(chain), spring).times(from: :off)[..2] == [39_600, 50_400]
}

test "skipped periods leave their gap on the night that a clock change brings them to 20 minutes" {
  chain: List<Rule> = [
    daily(clock(23), clock(0, 40)),
    marked(daily(clock(0, 40), clock(0, 49))),
    marked(daily(clock(0, 49), clock(0, 55))),
    over_jump,
    after_jump,
  ]

  expect ask(in_london(chain), spring).times(from: :off)[..6]
    == [39_600, 45_600, 46_800, 50_400, 122_400, 136_800]
}

test "marked rules around a clock change match the slow model" (vacation: Vacation) {
  home = Household { ..in_london(rules_around_the_jump()), vacation }

  // The change may be just past the first week that the planner looks at.
  now = [spring, autumn][Sim.below(2)] + 14 * hour - Sim.below(8 * day)
  slow_model.check_plan(home, now, room: 100)
}

// ## On vacation

test "a vacation leaves a marked rule its ten minutes, and otherwise moves it as usual" {
  rule = daily(clock(18), clock(18, each(10, 11, 20)))
  vacation = Vacation { seed: 9, variation: each(10, 255) * minute }
  now = january_noon
  at_home = periods_from(in_london([rule]), now)
  unmarked = periods_from(Household { ..in_london([rule]), vacation }, now)
  away = periods_from(Household { ..in_london([marked(rule)]), vacation }, now)
  expect unmarked.any(period => period.length() < 600)
  expect away.size == 146 and away.all(period => period.length() >= 600)
  for i, period in away {
    expect period == if unmarked[i].length() >= 600 { unmarked[i] } else { at_home[i] }
  }
}

test "a vacation doesn't stretch a skipped period back into the schedule" (vacation: Vacation) {
  home = Household { ..in_london([marked(nine_minutes)]), vacation }
  expect periods_from(home, spring).is_empty()
}

test "a skipped period that bridges a gap doesn't hold the light to its times from home" {
  vacation = Vacation { seed: 9, variation: 30 * minute }
  whole = Household { ..in_london([ten_minutes]), vacation }
  bridged = Household {
    ..whole,
    rules: [
      daily(clock(18), clock(18, 3)),
      marked(daily(clock(18, 3), clock(18, 7))),
      daily(clock(18, 7), clock(18, 10)),
    ],
  }

  expect periods_from(bridged, spring) == periods_from(whole, spring)
}

test "a mark only holds the merged period that its rule lights" {
  morning = daily(clock(7), clock(7, 10))
  dusk: List<Rule> = [marked(ten_minutes), daily(clock(18, 10), clock(18, 12))]
  skipped = marked(daily(clock(7), clock(7, 5)))
  home = Household {
    ..in_london(dusk + [morning, skipped]),
    vacation: Vacation { seed: 9, variation: 30 * minute },
  }

  unmarked = Household { ..home, rules: [daily(clock(18), clock(18, 12)), morning] }
  usual = periods_from(unmarked, january_noon)
  for i, period in periods_from(home, january_noon) {
    if i % 2 == 0 { expect period.length() >= 600 } else { expect period == usual[i] }
  }
}

test "asking during a marked period on vacation gives the rest of it" (vacation: Vacation) {
  home = Household { ..in_london([marked(ten_minutes)]), vacation }
  for period in periods_from(home, spring)[..8] {
    plan = home.plan(period.start + Sim.below(600), room: 8)
    expect plan.is_on and plan.changes[0].time == period.end
  }
}
