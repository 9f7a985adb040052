import ./client { ask, evening_request, hex, padded, patched, reply_to, request_from, status_of }
import ./fixtures { evening, six_to_eleven, clock, daily, in_london, london, marked, sydney }
import ./units { hour }

// The evening request, with some of its bytes replaced. Its rule has no weekdays, so that any
// offset goes with any longitude.
fn request_with(at: Size, replacement: Str) -> List<u8> {
  var bytes = evening_request()
  bytes[25] = 0
  for i, byte in hex(replacement) { bytes[at + i] = byte }

  bytes
}

test "every field of a request is read" {
  expect decode_request(evening_request())
    == Household { location: london, offset: 0, rules: [evening] }

  header = hex("44534b51 00000001 01 02 0294 fdfb3400 09034554 deadbeef ff")
  expect decode_request(padded(header + hex("1f 000186 01000f 60 020000 01ffc4"))) == Household {
    location: sydney,
    offset: 11 * hour,
    rules: [
      Rule { weekdays: 0x1f, start: clock(6, 30), end: :sunrise(15 * minute) },
      Rule { weekdays: 0x60, start: :sunset(0), end: :sunrise(-hour) },
    ],
    vacation: Vacation { seed: 0xdead_beef, variation: 255 * minute },
  }
}

test "each number is accepted at the end of its range, and refused just past it" {
  (at, last, past, refusal): (Size, Str, Str, Refusal) = each(
    (9, "05", "06", :bad_rule_count),  // Zeros are a rule with no weekdays, and 64 bytes hold five.
    (9, "01", "00", :bad_rule_count),
    (10, "0348", "0349", :bad_offset),
    (10, "fd30", "fd2f", :bad_offset),
    (12, "055d4a80", "055d4a81", :bad_location),
    (12, "faa2b580", "faa2b57f", :bad_location),
    (16, "0aba9500", "0aba9501", :bad_location),
    (16, "f5456b00", "f5456aff", :bad_location),
    (25, "7f", "80", :bad_rule),
    (26, "02", "03", :bad_rule),
    (26, "0102d0", "0102d1", :bad_rule),
    (26, "02fd30", "02fd2f", :bad_rule),
    (29, "00059f", "0005a0", :bad_rule),
    (29, "000000", "00ffff", :bad_rule),
    (63, "00", "01", :bad_rule_count),
  )
  _ = decode_request(request_with(at, last))
  _ = decode_request(request_with(at, past)) catch e {
    expect e == refusal
    return
  }

  panic("it wasn't refused")
}

test "every field of daylight saving is read" {
  header = hex("44534b51 00000001 02 01 0258 fdfb3400 09034554 00000000 00")
  expect decode_request(padded(header + hex("1e 0a0100ffc4 04050610e0 7f 000438 000564")))
    == Household {
      location: sydney,
      offset: 10 * hour,
      daylight_saving: DaylightSaving {
        saving: 30 * minute,
        forward: ClockChange { month: 10, week: 1, weekday: :monday, time: -hour },
        back: ClockChange { month: 4, week: 5, weekday: :sunday, time: 72 * hour },
      },
      rules: [six_to_eleven],
    }
}

// Returns why London's version 2 request is refused, once some of its bytes are replaced.
fn refusal_with(at: Size, replacement: Str, size: Size = 64) -> Refusal? {
  var bytes = request_from(in_london([six_to_eleven]), size)
  for i, byte in hex(replacement) { bytes[at + i] = byte }

  _ = decode_request(bytes) catch refusal { return refusal }
  none
}

test "each field of a clock change is accepted at the end of its range, and refused just past it" {
  (field, last, past): (Size, Str, Str) = each(
    (0, "01", "00"),
    (0, "0c", "0d"),
    (1, "01", "00"),
    (1, "05", "06"),
    (2, "06", "07"),
    (3, "10e0", "10e1"),
    (3, "fa60", "fa5f"),
  )
  at = each(26, 31) + field
  expect refusal_with(at, last) is none and refusal_with(at, past) == :bad_saving
}

test "a saving is at most two hours, and can't put the clocks over 14 hours ahead" {
  expect refusal_with(25, "78") is none and refusal_with(25, "79") == :bad_saving
  expect refusal_with(10, "030c") is none and refusal_with(10, "030d") == :bad_saving
  expect refusal_with(10, "0349") == :bad_offset
}

test "with no saving, all ten bytes have to be zero" {
  expect refusal_with(25, "00") == :bad_saving
  expect refusal_with(25, "00".repeat(11)) is none

  zeros = each(1..=10)
  expect refusal_with(25, "00".repeat(zeros) + "01" + "00".repeat(10 - zeros)) == :bad_saving
}

test "the two changes can't be in the same month, or in neighboring ones" {
  (forward, back) = (each(1..=12), each(1..=12))
  is_refused = [0, 1, 11].has((back - forward).floor_mod(12))
  expect refusal_with(26, "{forward.hex(2)} 0506003c {back.hex(2)}")
    == if is_refused { :bad_saving } else { none }
}

test "version 2 has room for four rules in 64 bytes, and for 166 in 1,200" {
  expect refusal_with(9, "04") is none and refusal_with(9, "05") == :bad_rule_count
  expect refusal_with(9, "a6", 1200) is none and refusal_with(9, "a7", 1200) == :bad_rule_count
}

test "a request with many faults is told of each in turn, as they're mended" {
  valid = request_from(in_london([six_to_eleven]))
  var request = copy valid
  for (position, fault) in [(8, "03"), (10, "7f"), (12, "7f"), (27, "06"), (37, "03"), (63, "01")] {
    request = patched(request, position, fault)
  }

  expect status_of(reply_to(request[..63])) == 1
  request[8] = valid[8]
  expect status_of(reply_to(request[..63])) == 2
  expect status_of(reply_to(request)) == 4
  for (position, status) in [(10, 5), (12, 8), (27, 6), (37, 3), (63, 0)] {
    request[position] = valid[position]
    expect status_of(reply_to(request)) == status
  }
}

test "version 1 has room for 167 rules in 1,200 bytes" {
  home = Household { location: london, offset: 0, rules: List.filled(167, six_to_eleven) }

  reply = ask(home, size: 1200, version: 1)
  expect reply.changes.size == 292 and reply.changes[0].is_on and reply.covered == 12_636_000
  expect reply.times(from: :off)[0] == 21_600
  expect status_of(reply_to(patched(request_from(home, 1200, version: 1), 9, "a8"))) == 3
}
