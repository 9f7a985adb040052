// README.md's tables of bytes, as terms for claims. Nothing here runs. It shares no constant or
// helper with wire.stet, so that one slip can't change both.
import ./schedule { Change, Schedule }

// ## Numbers

spec fn unsigned(bytes: [u8], at: Int, size: Int) -> Int {
  require 0 <= at <= at + size <= bytes.size

  big_endian(bytes[at..at + size])
}

spec fn signed(bytes: [u8], at: Int, size: Int) -> Int {
  require 0 <= at < at + size <= bytes.size

  unsigned(bytes, at, size) - if bytes[at] >= 128 { 1 << (8 * size) } else { 0 }
}

// ## Replies

spec fn begins_reply(reply: [u8], id: Int, status: Int) -> Bool {
  reply.size >= 10
    and reply[..4] == "DSKR".bytes
    and unsigned(reply, 4, 4) == id
    and reply[8] == 1
    and reply[9] == status
}

pub spec fn is_refusal(reply: [u8], id: Int, status: Int) -> Bool {
  reply.size == 10 and begins_reply(reply, id, status)
}

// This fixes every byte of the reply.
pub spec fn is_schedule(reply: [u8], id: Int, plan: Schedule) -> Bool {
  reply.size == 29 + 4 * plan.changes.size
    and begins_reply(reply, id, 0)
    and unsigned(reply, 10, 2) == plan.changes.size
    and signed(reply, 12, 8) == plan.now
    and plan.now + unsigned(reply, 20, 4) == plan.ask_again()
    and plan.now + unsigned(reply, 24, 4) == plan.until
    and is_state(reply[28], plan.is_on)
    and every i, change in plan.changes { is_change_at(reply, 29 + 4 * i, plan.now, change) }
}

spec fn is_state(byte: u8, is_on: Bool) -> Bool {
  byte == if is_on { 1 } else { 0 }
}

spec fn is_change_at(reply: [u8], at: Int, now: Int, change: Change) -> Bool {
  0 <= at <= reply.size - 4
    and is_state(reply[at], change.is_on)
    and now + 65_536 * reply[at + 1] + 256 * reply[at + 2] + reply[at + 3] == change.time
}
