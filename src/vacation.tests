// What a vacation does to a schedule. What it does to a marked rule is in marks.tests.
import ./client { evening_request, read_reply, reply_to }
import ./fixtures { at, clock, daily, evening, january_noon, london, reykjavik, six_to_eleven }
import ./planner { Household }
import ./rules { Rule }
import ./schedule { Change }
import ./units { day, hour, minute }

fn evenings(count: Size) -> List<Period> {
  List.filled_by(count, i => Period { start: i * day + 18 * hour, end: i * day + 23 * hour })
}

test "changes spread over the whole variation, both ways, and differ from day to day" {
  varied = Vacation { seed: 7, variation: 20 * minute }.vary(evenings(365))
  starts = varied.map(period => period.start % day - 18 * hour)
  ends = varied.map(period => period.end % day - 23 * hour)
  expect starts != ends
  for shifts in [starts, ends] {
    expect shifts.any(shift => shift < -19 * minute) and shifts.any(shift => shift > 19 * minute)
    expect Set.of(shifts).size > 300
  }
}

test "another seed gives other times" {
  expect Vacation { seed: 1, variation: hour }.vary(evenings(3))
    != Vacation { seed: 2, variation: hour }.vary(evenings(3))
}

test "a short period or gap keeps at least a third of its length" (seed: u32) {
  varied = Vacation { seed, variation: hour }.vary([
    Period { start: 0, end: 90 },
    Period { start: 180, end: day },
  ])
  expect varied[0].end - varied[0].start >= 30 and varied[1].start - varied[0].end >= 30
}

test "half an hour moves by up to ten minutes at each end, both ways" {
  lit = Period { start: 18 * hour, end: 18 * hour + 30 * minute }
  varied = List.filled_by(
    1000,
    seed => Vacation { seed: u32(seed), variation: 30 * minute }.vary([lit])[0],
  )
  starts = varied.map(period => period.start - lit.start)
  ends = varied.map(period => period.end - lit.end)
  for shifts in [starts, ends] {
    expect shifts.all(shift => shift.abs() <= 10 * minute)
    expect shifts.any(shift => shift < -9 * minute) and shifts.any(shift => shift > 9 * minute)
  }
}

// These are small enough for 400 seeds to reach every second that a change may go to.
type Length = Int where 1 <= it <= 40
type SmallVariation = Int where 0 <= it <= 10

fn seconds_between(first: Int, last: Int) -> Set<Int> {
  Set.of(List.filled_by(last - first + 1, i => first + i))
}

test "a change goes to every second that the limits allow, and to no other" (
  gap_before: Length,
  length: Length,
  gap_after: Length,
  variation: SmallVariation,
) {
  lit = [
    Period { start: -day, end: -gap_before },
    Period { start: 0, end: length },
    Period { start: length + gap_after, end: day },
  ]

  varied = List.filled_by(400, seed => Vacation { seed: u32(seed), variation }.vary(lit)[1])
  most = min(variation, length / 3)
  expect Set.of(varied.map(period => period.start))
    == seconds_between(-min(most, gap_before / 3), most)
  expect Set.of(varied.map(period => period.end - length))
    == seconds_between(-most, min(most, gap_after / 3))
}

// Switches on vacation would jump to other times if an upgrade changed the generator. These
// times were recorded from the first version.
test "a seed gives the same times in every release" {
  expect Vacation { seed: 7, variation: 20 * minute }.vary(evenings(1))
    == [Period { start: 65_214, end: 83_832 }]
}

// ## For a household

test "a switch on vacation gets the same varied times when it asks again" {
  var request = evening_request(100)
  at_home = read_reply(reply_to(request)).changes
  request[24] = 20
  away = read_reply(reply_to(request)).changes
  expect away.size == at_home.size and away != at_home
  for i, change in away { expect (change.time - at_home[i].time).abs() <= 20 * 60 }

  expect read_reply(reply_to(request, january_noon + day)).changes[..15] == away[2..]
}

test "a vacation doesn't light an evening that a late sunset has canceled" (seed: u32) {
  home = Household {
    location: london,
    offset: hour,
    rules: [daily(:sunset(0), clock(21, 15))],  // The sun sets a few minutes later into July.
    vacation: Vacation { seed, variation: hour },
  }

  plan = home.plan(at("2027-06-18T12:00Z"), room: 8)
  expect not plan.is_on and plan.changes[0].time > at("2027-07-11T00:00Z")
}

test "a vacation doesn't open a gap between rules that touch" (seed: u32) {
  vacation = Vacation { seed, variation: 30 * minute }
  whole = Household { location: london, offset: 0, rules: [six_to_eleven], vacation }
  split = Household { ..whole, rules: [daily(clock(20), clock(23)), daily(clock(18), clock(20))] }
  now = january_noon
  expect split.plan(now, room: 100) == whole.plan(now, room: 100)
}

test "a vacation doesn't stretch six minutes before a late sunset into the night" {
  home = Household { location: reykjavik, offset: 0, rules: [evening] }

  now = at("2027-05-30T12:00Z")
  on = at("2027-05-30T22:54Z") + 5
  off = at("2027-05-30T23:00Z")
  expect home.plan(now, room: 8).changes[..2]
    == [Change { time: on, is_on: true }, Change { time: off, is_on: false }]

  // A third of those 355 seconds is 118.
  for seed in 844..944 {
    away = Household { ..home, vacation: Vacation { seed: u32(seed), variation: 255 * minute } }
    changes = away.plan(now, room: 8).changes
    expect changes[0].is_on and (changes[0].time - on).abs() <= 118
    expect (changes[1].time - off).abs() <= 118
  }
}

// These times were recorded from the first version.
test "a merged period of three times the variation has the same times in every release" {
  whole: List<Rule> = [daily(clock(18), clock(19, 30))]
  split: List<Rule> = [daily(clock(18), clock(18, 5)), daily(clock(18, 5), clock(19, 30))]
  home = Household {
    location: london,
    offset: 0,
    rules: each(whole, split),
    vacation: Vacation { seed: 9, variation: 30 * minute },
  }

  plan = home.plan(january_noon, room: 8)
  expect plan.changes.map(change => change.time - plan.now)
    == [22_021, 26_480, 106_255, 113_486, 194_615, 199_528, 282_329, 286_845]
}
