// How much a schedule covers, and when a switch is told to ask again.
import ./client { ask, evening_request, hex, read_reply, reply_to, request_from }
import ./fixtures { at, clock, evening, in_london, january_noon, london, six_to_eleven }
import ./periods { merge, periods_of }
import ./planner { Household }
import ./rules { Rule }

fn schedule_of(pairs: [(Int, Int)], now: Int, room: Size = 8) -> Schedule {
  upcoming(merge(periods_of(pairs)), now, now + horizon, room)
}

fn Schedule.times(self) -> List<Int> { @changes.map(change => change.time) }

test "a change at this very second is part of the present state" {
  starting = schedule_of([(10, 20), (30, 40)], now: 10)
  expect starting.is_on and starting.times() == [20, 30, 40]
  expect starting.changes.map(change => change.is_on) == [false, true, false]

  ending = schedule_of([(10, 20), (30, 40)], now: 20)
  expect not ending.is_on and ending.times() == [30, 40]
}

test "a full schedule runs out at the first change that doesn't fit" {
  full = schedule_of([(10, 20), (30, 40)], now: 0, room: 3)
  expect full.times() == [10, 20, 30] and full.until == 40 and full.ask_again() == 20
}

test "a schedule with room covers 180 days, and the switch asks again in a day" {
  long = schedule_of([(10, 20), (horizon - 1, horizon)], now: 0)
  expect long.times() == [10, 20, horizon - 1] and long.until == 180 * day
  expect long.ask_again() == day
}

test "a light that never changes still gets a schedule" {
  dark = schedule_of([], now: 0)
  expect not dark.is_on and dark.changes.is_empty() and dark.until == horizon

  lit = schedule_of([(-day, 182 * day)], now: 0)
  expect lit.is_on and lit.changes.is_empty() and lit.until == horizon
}

// ## In a reply

test "more padding gets more changes" {
  now = at("2027-01-06T18:00Z")
  expect read_reply(reply_to(evening_request(68), now)).changes.size == 9
  expect read_reply(reply_to(evening_request(69), now)).changes.size == 10

  reply = read_reply(reply_to(evening_request(1200), now))
  expect reply.state == :on and reply.changes.size == 292
  expect now + reply.covered == at("2027-06-01T23:00Z")
}

test "a daily rule fills the largest reply" {
  home = Household { location: london, offset: 0, rules: [six_to_eleven] }
  reply = ask(home, size: 1200, version: 1)
  expect reply.state == :off and reply.changes.size == 292
  expect reply.changes[0] == Change { time: january_noon + 21_600, is_on: true }
  expect reply.changes[291] == Change { time: january_noon + 12_567_600, is_on: false }
  expect reply.covered == 12_636_000 and reply.ask_again == 86_400

  small = ask(home, version: 1)
  expect small.changes == reply.changes[..8] and small.covered == 367_200
}

test "a reply with room covers 180 days, and leaves out a change at the second that it ends" {
  mondays = Rule { weekdays: 0x01, start: clock(12), end: clock(13) }
  home = Household { location: london, offset: 0, rules: [mondays] }
  (delay, count, last, is_on) = each((0, 50, 14_950_800, false), (1, 51, 15_551_999, true))
  now = january_noon + delay
  reply = ask(home, now, size: 1200, version: 1)
  expect reply.changes.size == count and reply.covered == 15_552_000
  expect reply.changes.last() == Change { time: now + last, is_on }
}

test "with no rules, the light is off for 180 days" {
  home = Household { location: london, offset: 0, rules: [] }
  expect ask(home, size: each(64, 1200), version: 1).stays(:off)
}

// This is README.md's example. test/readme_switch.py has it follow this reply to its end.
test "a schedule can run out with the light on" {
  request = request_from(in_london([evening]))
  expect request[..25] == hex("44534b51 0000002a 02 01 0000 0311f0c8 fffe0cc8 00000000 00")
  expect request[25..43] == hex("3c 030506003c 0a05060078 7f 02ffe2 000564")

  reply = read_reply(reply_to(request, at("2027-01-06T20:00Z")))
  expect reply.changes[7].is_on and reply.covered == 356_400 and reply.ask_again == 86_400
  expect reply.times(from: :on)
    == [10_800, 70_739, 97_200, 157_218, 183_600, 243_699, 270_000, 330_182]
}
