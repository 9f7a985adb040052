// A switch's side of the protocol, for tests. It shares no code with wire.stet.
import codec
import ./fixtures { january_noon }
import ./main { answer }
import ./planner { Household }
import ./schedule { Change, Schedule }
import ./units { ClockTime, minute }

// ## Requests

pub fn hex(text: Str) -> List<u8> { codec.from_hex(text.replace(" ", "")) else panic("bad hex") }

pub fn padded(take bytes: List<u8>, size: Size = 64) -> List<u8> {
  bytes.grow_to(size, 0)
  bytes
}

// Replaces the bytes from `position` with others, given in hex.
pub fn patched(take bytes: List<u8>, position: Size, replacement: Str) -> List<u8> {
  for i, byte in hex(replacement) { bytes[position + i] = byte }

  bytes
}

// Request 42, from London in winter: every day from half an hour before sunset until 23:00.
pub fn evening_request(size: Size = 64) -> List<u8> {
  padded(hex("44534b51 0000002a 01 01 0000 0311f0c8 fffe0cc8 00000000 00 7f 02ffe2 000564"), size)
}

// Request 42, from any household whose times are whole minutes.
pub fn request_from(home: Household, size: Size = 64, version: u8 = 2) -> List<u8> {
  require version == 2 or home.daylight_saving is none

  var bytes = hex("44534b51 0000002a")
  bytes.push(version)
  bytes.push(u8(home.rules.size))
  bytes.put_be16(u16.wrap(home.offset / minute))
  bytes.put_be32(u32.wrap(home.location.latitude))
  bytes.put_be32(u32.wrap(home.location.longitude))
  bytes.put_be32(home.vacation.seed)
  bytes.push(u8(home.vacation.variation / minute))
  if home.daylight_saving is some(yearly) {
    bytes.push(u8(yearly.saving / minute))
    for change in [yearly.forward, yearly.back] {
      bytes.extend([u8(change.month), u8(change.week), u8(Int(change.weekday))])
      bytes.put_be16(u16.wrap(change.time / minute))
    }
  } else if version == 2 {
    bytes.grow_by(11, 0)
  }

  for rule in home.rules {
    bytes.push(rule.weekdays + if rule.is_marked { 0x80 } else { 0 })
    for boundary in [rule.start, rule.end] {
      (kind, seconds): (u8, Int) = match boundary {
        :clock(time) => (0, time)
        :sunrise(shift) => (1, shift)
        :sunset(shift) => (2, shift)
      }

      bytes.push(kind)
      bytes.put_be16(u16.wrap(seconds / minute))
    }
  }

  padded(bytes, size)
}

// ## Replies

// Returns what the server sends for a request that arrives at `now`.
pub fn reply_to(request: [u8], now: ClockTime = january_noon) -> List<u8> {
  answer(request, now) else panic("no reply")
}

pub fn status_of(request: [u8]) -> u8 { reply_to(request)[9] }

pub type State = on | off

// A reply with status 0. `ask_again` and `covered` are in seconds from `now`.
pub data Reply { now: Int, ask_again: Int, covered: Int, state: State, changes: List<Change> }

pub fn read_reply(bytes: [u8]) -> Reply {
  expect bytes[9] == 0 and bytes.size == 29 + 4 * number_in(bytes[10..12])

  now = Int.wrap(bytes.be64(12) else panic("no time"))
  Reply {
    now,
    ask_again: number_in(bytes[20..24]),
    covered: number_in(bytes[24..28]),
    state: [State.off, :on][bytes[28]],
    changes: bytes[29..].chunks(4)
      .map(change => Change { time: now + number_in(change[1..]), is_on: change[0] == 1 }),
  }
}

fn number_in(bytes: [u8]) -> Int {
  var number = 0
  for byte in bytes { number = 256 * number + byte }

  number
}

// Returns the schedule that a household's switch gets at `now`.
pub fn ask(
  home: Household,
  now: ClockTime = january_noon,
  size: Size = 64,
  version: u8 = 2,
) -> Reply {
  read_reply(reply_to(request_from(home, size, version), now))
}

// Returns the changes in seconds from the request. The light has to be `from` when that's made.
pub fn Reply.times(self, from: State) -> List<Int> {
  expect @state == from
  @changes.map(change => change.time - @now)
}

// The light is in that state for all 180 days.
pub fn Reply.stays(self, state: State) -> Bool {
  @state == state and @changes.is_empty() and @covered == 15_552_000 and @ask_again == 86_400
}

// Whether a switch that obeys the plan is on at `time`.
pub fn is_on_at(plan: Schedule, time: Int) -> Bool {
  plan.changes.last_where(change => change.time <= time)?.is_on else plan.is_on
}
