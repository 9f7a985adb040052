// README.md's tables of bytes, as terms for claims. Nothing here runs. It shares no constant or
// helper with wire.stet, so that one slip can't change both.
import ./planner { Household }
import ./rules { Mark, Rule }
import ./schedule { Change, Schedule }

// ## Numbers

spec fn unsigned(bytes: [u8], at: Int, size: Int) -> Int {
  require 0 <= at <= at + size <= bytes.size

  big_endian(bytes[at..at + size])
}

spec fn signed(bytes: [u8], at: Int, size: Int) -> Int {
  require 0 <= at < at + size <= bytes.size

  unsigned(bytes, at, size) - if bytes[at] >= 128 { 1 << (8 * size) } else { 0 }
}

// ## Requests

// It's a request in some version of the protocol, so it's owed a reply.
pub spec fn is_request(datagram: [u8]) -> Bool {
  10 <= datagram.size <= 1200 and datagram[..4] == "DSKQ".bytes
}

pub spec fn id_of(request: [u8]) -> Int {
  require request.size >= 8

  unsigned(request, 4, 4)
}

// The request has the fault that a status stands for. Only one with no other fault can have 7.
pub spec fn has_fault(request: [u8], status: Int) -> Bool {
  if status != 7 { return has_fault_of_form(request, status) }

  is_well_formed(request)
    and has_distant_clock(request)
    and any i in 0..Int(request[9]) { is_mixed_rule(request, 25 + 7 * i) }
}

pub spec fn is_valid(request: [u8]) -> Bool {
  is_well_formed(request) and not has_fault(request, 7)
}

// These are the statuses from 1 to 6.
pub spec fn has_fault_of_form(request: [u8], status: Int) -> Bool {
  if status == 1 { return request.size <= 8 or request[8] != 1 }
  if request.size < 64 { return status == 2 }

  end = 25 + 7 * request[9]
  match status {
    3 => end > request.size or any at in end..request.size { request[at] != 0 }
    4 => not (-720 <= signed(request, 10, 2) <= 840)
    5 => signed(request, 12, 4).abs() > 90_000_000 or signed(request, 16, 4).abs() > 180_000_000
    6 => any i in 0..Int(request[9]) {
      25 + 7 * i < request.size and not is_rule(request, 25 + 7 * i)
    }
    else => false
  }
}

pub spec fn is_well_formed(request: [u8]) -> Bool {
  not (has_fault_of_form(request, 1)
    or has_fault_of_form(request, 2)
    or has_fault_of_form(request, 3)
    or has_fault_of_form(request, 4)
    or has_fault_of_form(request, 5)
    or has_fault_of_form(request, 6))
}

// The clock is over 240 minutes from mean solar time, even if it's read a day earlier or later.
spec fn has_distant_clock(request: [u8]) -> Bool {
  require request.size >= 25

  // In millionths of a minute.
  ahead = 1_000_000 * signed(request, 10, 2) - 4 * signed(request, 16, 4)
  ahead.abs() > 240_000_000 and (ahead.abs() - 1_440_000_000).abs() > 240_000_000
}

// The rule has a weekday, and a clock time at just one of its ends.
spec fn is_mixed_rule(request: [u8], at: Int) -> Bool {
  0 <= at <= request.size - 7
    and request[at] != 0
    and (request[at + 1] == 0) != (request[at + 4] == 0)
}

pub spec fn is_rule(request: [u8], at: Int) -> Bool {
  0 <= at <= request.size - 7
    and request[at] <= 0x7f
    and is_mark(request, at + 1)
    and is_mark(request, at + 4)
}

spec fn is_mark(request: [u8], at: Int) -> Bool {
  0 <= at <= request.size - 3 and match request[at] {
    0 => 0 <= signed(request, at + 1, 2) <= 1439
    1 | 2 => -720 <= signed(request, at + 1, 2) <= 720
    else => false
  }
}

// This fixes every field of the household.
pub spec fn says_household(request: [u8], household: Household) -> Bool {
  request.size >= 25
    and household.offset == 60 * signed(request, 10, 2)
    and household.location.latitude == signed(request, 12, 4)
    and household.location.longitude == signed(request, 16, 4)
    and household.vacation.seed == unsigned(request, 20, 4)
    and household.vacation.variation == 60 * request[24]
    and household.rules.size == request[9]
    and every i, rule in household.rules { says_rule(request, 25 + 7 * i, rule) }
}

pub spec fn says_rule(request: [u8], at: Int, rule: Rule) -> Bool {
  0 <= at <= request.size - 7
    and rule.weekdays == request[at]
    and says_mark(request, at + 1, rule.start)
    and says_mark(request, at + 4, rule.end)
}

spec fn says_mark(request: [u8], at: Int, mark: Mark) -> Bool {
  0 <= at <= request.size - 3 and match mark {
    :clock(time) => request[at] == 0 and time == 60 * signed(request, at + 1, 2)
    :sunrise(shift) => request[at] == 1 and shift == 60 * signed(request, at + 1, 2)
    :sunset(shift) => request[at] == 2 and shift == 60 * signed(request, at + 1, 2)
  }
}

// ## Replies

spec fn begins_reply(reply: [u8], id: Int, status: Int) -> Bool {
  reply.size >= 10
    and reply[..4] == "DSKR".bytes
    and unsigned(reply, 4, 4) == id
    and reply[8] == 1
    and reply[9] == status
}

pub spec fn is_refusal(reply: [u8], id: Int, status: Int) -> Bool {
  reply.size == 10 and begins_reply(reply, id, status)
}

// This fixes every byte of the reply.
pub spec fn is_schedule(reply: [u8], id: Int, plan: Schedule) -> Bool {
  reply.size == 29 + 4 * plan.changes.size
    and begins_reply(reply, id, 0)
    and unsigned(reply, 10, 2) == plan.changes.size
    and signed(reply, 12, 8) == plan.now
    and plan.now + unsigned(reply, 20, 4) == plan.ask_again()
    and plan.now + unsigned(reply, 24, 4) == plan.until
    and is_state(reply[28], plan.is_on)
    and every i, change in plan.changes { is_change_at(reply, 29 + 4 * i, plan.now, change) }
}

spec fn is_state(byte: u8, is_on: Bool) -> Bool {
  byte == if is_on { 1 } else { 0 }
}

pub spec fn is_change_at(reply: [u8], at: Int, now: Int, change: Change) -> Bool {
  0 <= at <= reply.size - 4
    and is_state(reply[at], change.is_on)
    and now + 65_536 * reply[at + 1] + 256 * reply[at + 2] + reply[at + 3] == change.time
}
