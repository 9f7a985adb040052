// The bytes of requests and replies. README.md describes them for a switch's programmer.
import cursor { Cursor }
import ./clocks { ChangeTime, ClockChange, ClockOffset, DaylightSaving, Saving }
import ./gregorian { Month, Week, Weekday }
import ./planner { Household }
import ./protocol
import ./rules { Boundary, Rule, Shift, TimeOfDay }
import ./schedule { Change, Schedule }
import ./sun { Latitude, Location, Longitude }
import ./units { minute }
import ./vacation { Vacation }

// The two differ, so that a forged sender can't make two servers answer each other forever.
const request_magic = "DSKQ"
const reply_magic = "DSKR"

// Version 2 adds daylight saving to a request, and lets it mark a rule.
pub type Version = u8 where 1 <= it <= 2

// Every version of the protocol begins with the magic, an id, the version and one more byte.
const prefix_size = 10

// A reply is never larger than its request, so a switch pads its request to make room.
pub const min_request_size = 64

// This passes through any IPv6 network in one piece. Longer datagrams are dropped.
pub const max_request_size = 1200

// On a clock that's further than this from mean solar time, a rule that mixes the clock and the sun
// may never light, or never go off.
const max_clock_distance = 240 * minute

// In version 2, this bit of a rule's weekdays byte marks it "skip it when it's short".
const mark_bit: u8 = 0x80

const clock_change_size = 5
const reply_header_size = 29
const change_size = 4

const status_ok: u8 = 0

pub table Refusal | status: u8 {
  unknown_version | 1
  too_short       | 2
  bad_rule_count  | 3
  bad_offset      | 4
  bad_location    | 5
  bad_rule        | 6
  distant_clock   | 7
  bad_saving      | 8
}

// Returns none if the datagram isn't a request in any version of this protocol.
pub fn request_id(datagram: [u8]) -> u32? {
  claim (result is not none) == protocol.is_request(datagram)
  claim if result is some(id) { id == protocol.id_of(datagram) }

  if not (prefix_size <= datagram.size <= max_request_size) { return none }
  if not datagram.starts_with(request_magic) { return none }
  datagram.be32(4)
}

// A request of an unknown version is refused in version 1.
pub fn reply_version(request: [u8]) -> Version {
  claim result == protocol.reply_version(request)

  if request.get(8) == 2 { 2 } else { 1 }
}

pub fn decode_request(datagram: [u8]) -> Household fails Refusal {
  claim succeeds == protocol.is_valid(datagram)
  claim if succeeds { protocol.says_household(datagram, result) }
  claim if fails Refusal(refusal) { protocol.has_fault(datagram, refusal.status) }

  household = decode_fields(datagram)
  if not has_local_clock(household) and household.rules.any(rule => rule.needs_local_clock()) {
    fail :distant_clock
  }

  household
}

// Both clocks count in every season, so that settings accepted in winter aren't refused in summer.
fn has_local_clock(household: Household) -> Bool {
  summer_offset = household.offset + (household.daylight_saving?.saving else 0)
  household.location.is_clock_within(household.offset, limit: max_clock_distance)
    and household.location.is_clock_within(summer_offset, limit: max_clock_distance)
}

fn decode_fields(datagram: [u8]) -> Household fails Refusal {
  claim succeeds == protocol.is_well_formed(datagram)
  claim if succeeds { protocol.says_household(datagram, result) }
  claim if fails Refusal(refusal) { protocol.has_fault_of_form(datagram, refusal.status) }

  version = Version.of(datagram.get(8) else fail :unknown_version) else fail :unknown_version
  if datagram.size < min_request_size { fail :too_short }

  var fields = cursor.new(datagram[9..])
  household = read_household(edit fields, version) catch cursor.Error(_) { fail :bad_rule_count }

  // Anything but padding would be a rule that wasn't counted, and so would never be obeyed.
  if fields.rest.any(byte => byte != 0) { fail :bad_rule_count }
  household
}

fn read_household(edit fields: Cursor, version: Version) -> Household {
  rule_count = fields.u8()
  offset = ClockOffset.of(read_minutes(edit fields)) else fail Refusal.bad_offset
  latitude = Latitude.of(i32.wrap(fields.be32())) else fail Refusal.bad_location
  longitude = Longitude.of(i32.wrap(fields.be32())) else fail Refusal.bad_location
  seed = fields.be32()
  variation = Int(fields.u8()) * minute
  daylight_saving = if version == 2 { read_daylight_saving(edit fields, offset) } else { none }

  Household {
    location: Location { latitude, longitude },
    offset,
    daylight_saving,
    rules: read_rules(edit fields, version, rule_count),
    vacation: Vacation { seed, variation },
  }
}

// Returns none if the clocks never change.
fn read_daylight_saving(edit fields: Cursor, offset: ClockOffset) -> DaylightSaving? {
  claim if offset % 60 == 0 {
    succeeds == protocol.is_daylight_saving(old fields.rest, 0, offset / 60)
  }

  claim if succeeds {
    protocol.says_daylight_saving(old fields.rest, 0, result)
      and fields.rest == (old fields.rest)[11..]
  }

  claim if fails Refusal(refusal) { refusal == :bad_saving }
  claim if fails cursor.Error(_) { (old fields.rest).size < 11 }

  seconds = Int(fields.u8()) * minute
  if seconds == 0 {
    if fields.bytes(2 * clock_change_size).any(byte => byte != 0) { fail Refusal.bad_saving }
    return none
  }

  saving = Saving.of(seconds) else fail Refusal.bad_saving
  forward = read_clock_change(edit fields) else fail Refusal.bad_saving
  back = read_clock_change(edit fields) else fail Refusal.bad_saving
  if not clocks.are_apart(forward.month, back.month) { fail Refusal.bad_saving }
  if ClockOffset.of(offset + saving) is none { fail Refusal.bad_saving }
  DaylightSaving { saving, forward, back }
}

fn read_clock_change(edit fields: Cursor) -> ClockChange? {
  month = try Month.of(fields.u8())
  week = try Week.of(fields.u8())
  weekday = try Weekday.all.get(fields.u8())
  time = try ChangeTime.of(read_minutes(edit fields))
  ClockChange { month, week, weekday, time }
}

fn read_rules(edit fields: Cursor, version: Version, count: u8) -> List<Rule> {
  claim if succeeds {
    result.size == count
      and fields.rest == (old fields.rest)[7 * Int(count)..]
      and every i, rule in result {
        protocol.is_rule(old fields.rest, 7 * i, version)
          and protocol.says_rule(old fields.rest, 7 * i, rule)
      }
  }

  claim if fails Refusal(refusal) {
    refusal == :bad_rule and any i in 0..Int(count) {
      7 * i < (old fields.rest).size and not protocol.is_rule(old fields.rest, 7 * i, version)
    }
  }

  claim if fails cursor.Error(_) { (old fields.rest).size < 7 * Int(count) }

  var listed = List<Rule>()
  for _ in 0..count { listed.push(read_rule(edit fields, version)) }

  listed
}

fn read_rule(edit fields: Cursor, version: Version) -> Rule {
  claim succeeds == protocol.is_rule(old fields.rest, 0, version)
  claim if succeeds {
    protocol.says_rule(old fields.rest, 0, result) and fields.rest == (old fields.rest)[7..]
  }

  claim if fails Refusal(refusal) { refusal == :bad_rule and (old fields.rest).size > 0 }
  claim if fails cursor.Error(_) { (old fields.rest).size < 7 }

  bits = fields.u8()
  is_marked = (bits & mark_bit) != 0
  if is_marked and version == 1 { fail Refusal.bad_rule }

  start = read_boundary(edit fields) else fail Refusal.bad_rule
  end = read_boundary(edit fields) else fail Refusal.bad_rule
  Rule { weekdays: bits & ~mark_bit, start, end, is_marked }
}

fn read_boundary(edit fields: Cursor) -> Boundary? {
  kind = fields.u8()
  seconds = read_minutes(edit fields)
  match kind {
    0 => :clock(try TimeOfDay.of(seconds))
    1 => :sunrise(try Shift.of(seconds))
    2 => :sunset(try Shift.of(seconds))
    else => none
  }
}

// Reads a signed number of minutes, and returns it in seconds.
fn read_minutes(edit fields: Cursor) -> Int { Int(i16.wrap(fields.be16())) * minute }

// How many changes fit in a reply that's no larger than the request.
pub fn room_for_changes(request_size: Size) -> Size {
  require request_size >= min_request_size

  (request_size - reply_header_size) / change_size
}

fn reply_prefix(id: u32, version: Version, status: u8) -> List<u8> {
  var bytes = copy reply_magic.bytes
  bytes.put_be32(id)
  bytes.push(version)
  bytes.push(status)
  bytes
}

pub fn encode_refusal(id: u32, version: Version, refusal: Refusal) -> List<u8> {
  claim protocol.is_refusal(result, id, version, refusal.status)

  reply_prefix(id, version, refusal.status)
}

pub fn encode_schedule(id: u32, version: Version, plan: Schedule) -> List<u8> {
  require plan.changes.size <= 65_535
  claim protocol.is_schedule(result, id, version, plan)

  var bytes = reply_prefix(id, version, status_ok)
  bytes.put_be16(u16(plan.changes.size))
  bytes.put_be64(u64.wrap(plan.now))  // The field is signed, in two's complement.
  bytes.put_be32(u32(plan.ask_again() - plan.now))
  bytes.put_be32(u32(plan.until - plan.now))
  bytes.push(state_byte(plan.is_on))
  spec header = bytes
  for at, change in plan.changes {
    // Each change takes four more bytes, and leaves those before it alone.
    invariant bytes.size == 29 + 4 * at and bytes[..29] == header
    invariant every i in 0..at {
      protocol.is_change_at(bytes, 29 + 4 * i, plan.now, plan.changes[i])
    }

    // Three bytes hold 194 days of seconds, which is past the horizon.
    bytes.push(state_byte(change.is_on))
    bytes.extend(u32(change.time - plan.now).be_bytes()[1..])
  }

  bytes
}

fn state_byte(is_on: Bool) -> u8 {
  if is_on { 1 } else { 0 }
}
