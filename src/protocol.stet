// README.md's tables of bytes, as terms for claims. Nothing here runs. It shares no constant or
// helper with wire.stet, so that one slip can't change both.
import ./clocks { ClockChange, DaylightSaving }
import ./planner { Household }
import ./rules { Boundary, Rule }
import ./schedule { Change, Schedule }

// ## Numbers

spec fn unsigned(bytes: [u8], at: Int, size: Int) -> Int {
  require 0 <= at <= at + size <= bytes.size

  big_endian(bytes[at..at + size])
}

spec fn signed(bytes: [u8], at: Int, size: Int) -> Int {
  require 0 <= at < at + size <= bytes.size

  unsigned(bytes, at, size) - if bytes[at] >= 128 { 1 << (8 * size) } else { 0 }
}

// ## Requests

// It's a request in some version of the protocol, so it's owed a reply.
pub spec fn is_request(datagram: [u8]) -> Bool {
  10 <= datagram.size <= 1200 and datagram[..4] == "DSKQ".bytes
}

pub spec fn id_of(request: [u8]) -> Int {
  require request.size >= 8

  unsigned(request, 4, 4)
}

spec fn is_version_2(request: [u8]) -> Bool { request.size > 8 and request[8] == 2 }

// Where the rules begin.
spec fn rules_at(request: [u8]) -> Int {
  if is_version_2(request) { 36 } else { 25 }
}

// In minutes. Version 1 has none.
spec fn saving_of(request: [u8]) -> Int {
  require request.size >= 36

  if is_version_2(request) { request[25] } else { 0 }
}

// The request has the fault that a status stands for. Only one with no other fault can have 7.
pub spec fn has_fault(request: [u8], status: Int) -> Bool {
  if status != 7 { return has_fault_of_form(request, status) }

  is_well_formed(request)
    and (has_distant_clock(request, 0) or has_distant_clock(request, saving_of(request)))
    and any i in 0..Int(request[9]) { is_mixed_rule(request, rules_at(request) + 7 * i) }
}

pub spec fn is_valid(request: [u8]) -> Bool {
  is_well_formed(request) and not has_fault(request, 7)
}

// These are the statuses from 1 to 6, and 8.
pub spec fn has_fault_of_form(request: [u8], status: Int) -> Bool {
  if status == 1 {
    return request.size <= 8 or (request[8] != 1 and request[8] != 2)
  }

  if request.size < 64 { return status == 2 }

  end = rules_at(request) + 7 * request[9]
  match status {
    3 => end > request.size or any at in end..request.size { request[at] != 0 }
    4 => not (-720 <= signed(request, 10, 2) <= 840)
    5 => signed(request, 12, 4).abs() > 90_000_000 or signed(request, 16, 4).abs() > 180_000_000
    6 => any i in 0..Int(request[9]) {
      rules_at(request) + 7 * i < request.size
        and not is_rule(request, rules_at(request) + 7 * i, request[8])
    }
    8 => is_version_2(request) and not is_daylight_saving(request, 25, signed(request, 10, 2))
    else => false
  }
}

pub spec fn is_well_formed(request: [u8]) -> Bool {
  not (has_fault_of_form(request, 1)
    or has_fault_of_form(request, 2)
    or has_fault_of_form(request, 3)
    or has_fault_of_form(request, 4)
    or has_fault_of_form(request, 5)
    or has_fault_of_form(request, 6)
    or has_fault_of_form(request, 8))
}

// The saving and its two changes can go with a standard offset of `offset` minutes.
pub spec fn is_daylight_saving(request: [u8], at: Int, offset: Int) -> Bool {
  if not (0 <= at <= request.size - 11) { return false }
  if request[at] == 0 {
    return every byte in request[at + 1..at + 11] { byte == 0 }
  }

  forward_month = Int(request[at + 1])
  back_month = Int(request[at + 6])
  request[at] <= 120
    and offset + request[at] <= 840
    and is_clock_change(request, at + 1)
    and is_clock_change(request, at + 6)
    and forward_month != back_month
    and forward_month % 12 + 1 != back_month
    and back_month % 12 + 1 != forward_month
}

pub spec fn is_clock_change(request: [u8], at: Int) -> Bool {
  0 <= at <= request.size - 5
    and 1 <= request[at] <= 12
    and 1 <= request[at + 1] <= 5
    and request[at + 2] <= 6
    and -1440 <= signed(request, at + 3, 2) <= 4320
}

// A clock that's `saving` minutes ahead of standard time is over 240 minutes from mean solar time,
// even if it's read a day earlier or later.
spec fn has_distant_clock(request: [u8], saving: Int) -> Bool {
  require request.size >= 25

  // In millionths of a minute.
  ahead = 1_000_000 * (signed(request, 10, 2) + saving) - 4 * signed(request, 16, 4)
  ahead.abs() > 240_000_000 and (ahead.abs() - 1_440_000_000).abs() > 240_000_000
}

// The rule has a weekday, and a clock time at just one of its ends.
spec fn is_mixed_rule(request: [u8], at: Int) -> Bool {
  0 <= at <= request.size - 7
    and request[at] % 0x80 != 0
    and (request[at + 1] == 0) != (request[at + 4] == 0)
}

pub spec fn is_rule(request: [u8], at: Int, version: Int) -> Bool {
  0 <= at <= request.size - 7
    and (request[at] <= 0x7f or version == 2)
    and is_boundary(request, at + 1)
    and is_boundary(request, at + 4)
}

spec fn is_boundary(request: [u8], at: Int) -> Bool {
  0 <= at <= request.size - 3 and match request[at] {
    0 => 0 <= signed(request, at + 1, 2) <= 1439
    1 | 2 => -720 <= signed(request, at + 1, 2) <= 720
    else => false
  }
}

// This fixes every field of the household.
pub spec fn says_household(request: [u8], household: Household) -> Bool {
  request.size >= 25
    and household.offset == 60 * signed(request, 10, 2)
    and household.location.latitude == signed(request, 12, 4)
    and household.location.longitude == signed(request, 16, 4)
    and household.vacation.seed == unsigned(request, 20, 4)
    and household.vacation.variation == 60 * request[24]
    and (if is_version_2(request) {
      says_daylight_saving(request, 25, household.daylight_saving)
    } else {
      household.daylight_saving is none
    })
    and household.rules.size == request[9]
    and every i, rule in household.rules { says_rule(request, rules_at(request) + 7 * i, rule) }
}

pub spec fn says_daylight_saving(request: [u8], at: Int, daylight_saving: DaylightSaving?) -> Bool {
  0 <= at <= request.size - 11
    and if daylight_saving is some(yearly) {
      yearly.saving == 60 * request[at]
        and says_clock_change(request, at + 1, yearly.forward)
        and says_clock_change(request, at + 6, yearly.back)
    } else {
      request[at] == 0
    }
}

pub spec fn says_clock_change(request: [u8], at: Int, change: ClockChange) -> Bool {
  0 <= at <= request.size - 5
    and change.month == request[at]
    and change.week == request[at + 1]
    and Int(change.weekday) == request[at + 2]
    and change.time == 60 * signed(request, at + 3, 2)
}

pub spec fn says_rule(request: [u8], at: Int, rule: Rule) -> Bool {
  0 <= at <= request.size - 7
    and rule.weekdays == request[at] % 0x80
    and rule.is_marked == (request[at] >= 0x80)
    and says_boundary(request, at + 1, rule.start)
    and says_boundary(request, at + 4, rule.end)
}

spec fn says_boundary(request: [u8], at: Int, boundary: Boundary) -> Bool {
  0 <= at <= request.size - 3 and match boundary {
    :clock(time) => request[at] == 0 and time == 60 * signed(request, at + 1, 2)
    :sunrise(shift) => request[at] == 1 and shift == 60 * signed(request, at + 1, 2)
    :sunset(shift) => request[at] == 2 and shift == 60 * signed(request, at + 1, 2)
  }
}

// ## Replies

pub spec fn reply_version(request: [u8]) -> Int {
  if is_version_2(request) { 2 } else { 1 }
}

spec fn begins_reply(reply: [u8], id: Int, version: Int, status: Int) -> Bool {
  reply.size >= 10
    and reply[..4] == "DSKR".bytes
    and unsigned(reply, 4, 4) == id
    and reply[8] == version
    and reply[9] == status
}

pub spec fn is_refusal(reply: [u8], id: Int, version: Int, status: Int) -> Bool {
  reply.size == 10 and begins_reply(reply, id, version, status)
}

// This fixes every byte of the reply.
pub spec fn is_schedule(reply: [u8], id: Int, version: Int, plan: Schedule) -> Bool {
  reply.size == 29 + 4 * plan.changes.size
    and begins_reply(reply, id, version, 0)
    and unsigned(reply, 10, 2) == plan.changes.size
    and signed(reply, 12, 8) == plan.now
    and plan.now + unsigned(reply, 20, 4) == plan.ask_again()
    and plan.now + unsigned(reply, 24, 4) == plan.until
    and is_state(reply[28], plan.is_on)
    and every i, change in plan.changes { is_change_at(reply, 29 + 4 * i, plan.now, change) }
}

spec fn is_state(byte: u8, is_on: Bool) -> Bool {
  byte == if is_on { 1 } else { 0 }
}

pub spec fn is_change_at(reply: [u8], at: Int, now: Int, change: Change) -> Bool {
  0 <= at <= reply.size - 4
    and is_state(reply[at], change.is_on)
    and now + 65_536 * reply[at + 1] + 256 * reply[at + 2] + reply[at + 3] == change.time
}
