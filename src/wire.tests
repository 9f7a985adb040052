// What a request's bytes mean, and which requests are refused. The mark's bit is in marks.tests.
import sim
import ./client {
  ask, evening_request, hex, padded, patched, read_reply, reply_to, request_from, status_of,
}
import ./fixtures {
  at, clock, daily, evening, in_london, january_noon, london, new_york, six_to_eleven, spring,
  sydney,
}
import ./units { hour }

// README.md's statuses.
const accepted: u8 = 0
const unknown_version: u8 = 1
const too_short: u8 = 2
const bad_rule_count: u8 = 3
const bad_offset: u8 = 4
const bad_location: u8 = 5
const bad_rule: u8 = 6
const distant_clock: u8 = 7
const bad_saving: u8 = 8

const london_request = request_from(in_london([six_to_eleven]))

// ## Fields and versions

test "every field of a request is read" {
  expect decode_request(evening_request())
    == Household { location: london, offset: 0, rules: [evening] }

  header = hex("44534b51 00000001 01 02 0294 fdfb3400 09034554 deadbeef ff")
  expect decode_request(padded(header + hex("1f 000186 01000f 60 020000 01ffc4"))) == Household {
    location: sydney,
    offset: 11 * hour,
    rules: [
      Rule { weekdays: 0x1f, start: clock(6, 30), end: :sunrise(15 * minute) },
      Rule { weekdays: 0x60, start: :sunset(0), end: :sunrise(-hour) },
    ],
    vacation: Vacation { seed: 0xdead_beef, variation: 255 * minute },
  }
}

test "every field of daylight saving is read" {
  header = hex("44534b51 00000001 02 01 0258 fdfb3400 09034554 00000000 00")
  expect decode_request(padded(header + hex("1e 0a0100ffc4 04050610e0 7f 000438 000564")))
    == Household {
      location: sydney,
      offset: 10 * hour,
      daylight_saving: DaylightSaving {
        saving: 30 * minute,
        forward: ClockChange { month: 10, week: 1, weekday: :monday, time: -hour },
        back: ClockChange { month: 4, week: 5, weekday: :sunday, time: 72 * hour },
      },
      rules: [six_to_eleven],
    }
}

test "version 2 with no saving gets version 1's schedule" {
  first = reply_to(evening_request(), spring)
  expect first[8] == 1
  expect read_reply(first).times(from: :off)[..4] == [21_296, 39_600, 107_797, 126_000]

  request = evening_request()[..25] + List.filled(11, u8(0)) + evening_request()[25..53]
  expect reply_to(patched(request, 8, "02"), spring) == patched(first, 8, "02")
}

test "version 1 has room for 167 rules in 1,200 bytes" {
  home = Household { location: london, offset: 0, rules: List.filled(167, six_to_eleven) }

  reply = ask(home, size: 1200, version: 1)
  expect reply.changes.size == 292 and reply.changes[0].is_on and reply.covered == 12_636_000
  expect reply.times(from: :off)[0] == 21_600
  expect status_of(patched(request_from(home, 1200, version: 1), 9, "a8")) == bad_rule_count
}

test "version 2 has room for four rules in 64 bytes, and for 166 in 1,200" {
  (size, most, too_many) = each((64, "04", "05"), (1200, "a6", "a7"))
  request = padded(london_request, size)
  expect status_of(patched(request, 9, most)) == accepted
  expect status_of(patched(request, 9, too_many)) == bad_rule_count
}

// ## Faults

test "a request that's too short, or of another version, is refused" {
  expect reply_to(padded(hex("44534b51 0000002a 01"), 63)) == hex("44534b52 0000002a 01 02")
  expect reply_to(hex("44534b51 0000002a 02 00")) == hex("44534b52 0000002a 02 02")
  expect reply_to(hex("44534b51 0000002a 03 00")) == hex("44534b52 0000002a 01 01")
}

test "each number is accepted at the end of its range, and refused just past it" {
  (position, last, past, status): (Size, Str, Str, u8) = each(
    (9, "05", "06", bad_rule_count),  // Zeros are a rule with no weekdays, and 64 bytes hold five.
    (9, "01", "00", bad_rule_count),
    (10, "0348", "0349", bad_offset),
    (10, "fd30", "fd2f", bad_offset),
    (12, "055d4a80", "055d4a81", bad_location),
    (12, "faa2b580", "faa2b57f", bad_location),
    (16, "0aba9500", "0aba9501", bad_location),
    (16, "f5456b00", "f5456aff", bad_location),
    (25, "7f", "80", bad_rule),
    (26, "02", "03", bad_rule),
    (26, "0102d0", "0102d1", bad_rule),
    (26, "02fd30", "02fd2f", bad_rule),
    (29, "00059f", "0005a0", bad_rule),
    (29, "000000", "00ffff", bad_rule),
    (63, "00", "01", bad_rule_count),
  )

  // Its rule has no weekdays, so that any offset goes with any longitude.
  request = patched(evening_request(), 25, "00")
  expect status_of(patched(request, position, last)) == accepted
  expect status_of(patched(request, position, past)) == status
}

test "each field of a clock change is accepted at the end of its range, and refused just past it" {
  (field, last, past): (Size, Str, Str) = each(
    (0, "01", "00"),
    (0, "0c", "0d"),
    (1, "01", "00"),
    (1, "05", "06"),
    (2, "06", "07"),
    (3, "10e0", "10e1"),
    (3, "fa60", "fa5f"),
  )
  position = each(26, 31) + field
  expect status_of(patched(london_request, position, last)) == accepted
  expect status_of(patched(london_request, position, past)) == bad_saving
}

test "a saving is at most two hours, and can't put the clocks over 14 hours ahead" {
  expect status_of(patched(london_request, 25, "78")) == accepted
  expect status_of(patched(london_request, 25, "79")) == bad_saving
  expect status_of(patched(london_request, 10, "030c")) == accepted
  expect status_of(patched(london_request, 10, "030d")) == bad_saving
  expect status_of(patched(london_request, 10, "0349")) == bad_offset
}

test "with no saving, all ten bytes have to be zero" {
  expect status_of(patched(london_request, 25, "00")) == bad_saving
  expect status_of(patched(london_request, 25, "00".repeat(11))) == accepted

  zeros = each(1..=10)
  expect status_of(patched(london_request, 25, "00".repeat(zeros) + "01" + "00".repeat(10 - zeros)))
    == bad_saving
}

test "the two changes can't be in the same month, or in neighboring ones" {
  (forward, back) = (each(1..=12), each(1..=12))
  is_refused = [0, 1, 11].has((back - forward).floor_mod(12))
  expect status_of(patched(london_request, 26, "{forward.hex(2)} 0506003c {back.hex(2)}"))
    == if is_refused { bad_saving } else { accepted }
}

test "a request with many faults is told of each in turn, as they're mended" {
  var request = copy london_request
  for (position, fault) in [(8, "03"), (10, "7f"), (12, "7f"), (27, "06"), (37, "03"), (63, "01")] {
    request = patched(request, position, fault)
  }

  expect status_of(request[..63]) == unknown_version
  request[8] = london_request[8]
  expect status_of(request[..63]) == too_short
  expect status_of(request) == bad_offset
  for (position, status) in [
    (10, bad_location),
    (12, bad_saving),
    (27, bad_rule),
    (37, bad_rule_count),
    (63, accepted),
  ] {
    request[position] = london_request[position]
    expect status_of(request) == status
  }
}

test "any version 1 request gets a reply that fits, at any time" (now: Moment) {
  var request = evening_request()
  for _ in 0..3 { request[8 + Sim.below(25)] = u8(Sim.below(256)) }

  expect reply_to(request, now.seconds()).size <= request.size
}

test "any version 2 request gets a reply that fits, at any time" (now: Moment) {
  var request = request_from(in_london([evening]))
  for _ in 0..2 { request[9 + Sim.below(35)] = u8(Sim.below(256)) }

  reply = reply_to(request, now.seconds())
  expect reply.size <= request.size and reply[8] == 2
}

// ## Distant clocks

test "a rule that mixes the sun with a distant clock is refused" {
  home = each(
    Household { location: new_york, offset: 300 * minute, rules: [evening] },
    Household { location: sydney, offset: 0, rules: [daily(:sunrise(0), clock(22))] },
  )
  expect reply_to(request_from(home, version: 1)) == hex("44534b52 0000002a 01 07")
}

test "a clock is distant beyond exactly 240 minutes, the shorter way around the dial" {
  (latitude, longitude, minutes, status) = each(
    (0, 60_000_000, 0, accepted),
    (0, 60_000_001, 0, distant_clock),
    (0, -60_000_000, 0, accepted),
    (0, -60_000_001, 0, distant_clock),
    (0, -90_000_000, 840, accepted),
    (0, -89_999_999, 840, distant_clock),
    (0, 120_000_000, -720, accepted),
    (0, 119_999_999, -720, distant_clock),
    (40_712_800, -74_006_000, -300, accepted),   // New York
    (1_870_000, -157_400_000, 840, accepted),    // Kiritimati
    (64_501_100, -165_406_400, -480, accepted),  // Nome in summer
  )
  home = Household {
    location: Location { latitude, longitude },
    offset: minutes * minute,
    rules: [evening],
  }

  expect status_of(request_from(home, version: 1)) == status
}

test "a distant clock is refused only for a rule that has a weekday, the clock and the sun" {
  boundaries: List<Boundary> = [clock(8), :sunrise(0), :sunset(0)]
  (start, end) = (each(0..3), each(0..3))
  rule = Rule { weekdays: each(0, 0x40, 0x7f), start: boundaries[start], end: boundaries[end] }
  home = Household { location: sydney, offset: 0, rules: [daily(clock(8), clock(12)), rule] }
  is_refused = rule.weekdays != 0 and [(0, 1), (0, 2), (1, 0), (2, 0)].has((start, end))
  expect status_of(request_from(home, version: 1))
    == if is_refused { distant_clock } else { accepted }
}

test "both the standard and the summer clock have to be near solar time, in any season" {
  (longitude, status) = each(
    (-45_000_000, accepted),
    (-45_000_001, distant_clock),
    (60_000_000, accepted),
    (60_000_001, distant_clock),
  )
  home = Household { ..in_london([evening]), location: Location { ..london, longitude } }
  now = each(january_noon, at("2027-07-06T12:00Z"))
  request = request_from(home)
  expect reply_to(request, now)[8..10] == [2, status]
  expect status_of(request_from(Household { ..home, rules: [six_to_eleven] })) == accepted

  // There's no sixth week.
  expect reply_to(patched(request, 27, "06"), now) == hex("44534b52 0000002a 02 08")
}

test "any other fault is named before a distant clock" {
  var request = request_from(
    Household { location: new_york, offset: 300 * minute, rules: [evening, evening] },
    version: 1,
  )
  (position, byte, status): (Size, u8, u8) = each(
    (8, 3, unknown_version),
    (9, 6, bad_rule_count),
    (63, 1, bad_rule_count),
    (10, 0x7f, bad_offset),
    (12, 0x7f, bad_location),
    (33, 3, bad_rule),  // The second rule starts at a boundary of kind 3.
  )
  request[position] = byte
  expect status_of(request) == status
}
