import ./fixtures { clock, daily, evening_request, hex, london, padded, sydney }
import ./units { hour }

// The evening request, with some of its bytes replaced. Its rule has no weekdays, so that any
// offset goes with any longitude.
fn request_with(at: Size, replacement: Str) -> List<u8> {
  var bytes = evening_request()
  bytes[25] = 0
  for i, byte in hex(replacement) { bytes[at + i] = byte }

  bytes
}

test "every field of a request is read" {
  expect decode_request(evening_request())
    == Household { location: london, offset: 0, rules: [daily(:sunset(-30 * minute), clock(23))] }

  header = hex("44534b51 00000001 01 02 0294 fdfb3400 09034554 deadbeef ff")
  expect decode_request(padded(header + hex("1f 000186 01000f 60 020000 01ffc4"))) == Household {
    location: sydney,
    offset: 11 * hour,
    rules: [
      Rule { weekdays: 0x1f, start: clock(6, 30), end: :sunrise(15 * minute) },
      Rule { weekdays: 0x60, start: :sunset(0), end: :sunrise(-hour) },
    ],
    vacation: Vacation { seed: 0xdead_beef, variation: 255 * minute },
  }
}

test "each number is accepted at the end of its range, and refused just past it" {
  (at, last, past, refusal): (Size, Str, Str, Refusal) = each(
    (9, "05", "06", :bad_rule_count),  // Zeros are a rule with no weekdays, and 64 bytes hold five.
    (9, "01", "00", :bad_rule_count),
    (10, "0348", "0349", :bad_offset),
    (10, "fd30", "fd2f", :bad_offset),
    (12, "055d4a80", "055d4a81", :bad_location),
    (12, "faa2b580", "faa2b57f", :bad_location),
    (16, "0aba9500", "0aba9501", :bad_location),
    (16, "f5456b00", "f5456aff", :bad_location),
    (25, "7f", "80", :bad_rule),
    (26, "02", "03", :bad_rule),
    (26, "0102d0", "0102d1", :bad_rule),
    (26, "02fd30", "02fd2f", :bad_rule),
    (29, "00059f", "0005a0", :bad_rule),
    (29, "000000", "00ffff", :bad_rule),
    (63, "00", "01", :bad_rule_count),
  )
  _ = decode_request(request_with(at, last))
  _ = decode_request(request_with(at, past)) catch e {
    expect e == refusal
    return
  }

  panic("it wasn't refused")
}
