// Places, times and rules that several modules' tests use.
import codec
import time
import ./clocks { ClockChange, DaylightSaving }
import ./gregorian { Month, Week }
import ./planner { Household }
import ./rules { Mark, Rule }
import ./sun { Location }
import ./units { hour, minute }

pub const london = Location { latitude: 51_507_400, longitude: -127_800 }
pub const new_york = Location { latitude: 40_712_800, longitude: -74_006_000 }
pub const reykjavik = Location { latitude: 64_146_600, longitude: -21_942_600 }
pub const sydney = Location { latitude: -33_868_800, longitude: 151_209_300 }
pub const tromso = Location { latitude: 69_649_200, longitude: 18_955_300 }

pub fn sunday(month: Month, week: Week, minutes: Int) -> ClockChange {
  ClockChange { month, week, weekday: :sunday, time: minutes * minute }
}

pub const uk_saving = DaylightSaving {
  saving: hour,
  forward: sunday(3, 5, 60),
  back: sunday(10, 5, 120),
}

pub const sydney_saving = DaylightSaving {
  saving: hour,
  forward: sunday(10, 1, 120),
  back: sunday(4, 1, 180),
}

// Reads a time such as "2027-06-21T21:21+01:00".
pub fn at(text: Str) -> Int {
  (time.parse("{text[..16]}:00{text[16..]}") else panic("a bad time: {text}")).seconds()
}

// Almanacs give the sun's times to the minute.
pub fn is_about(time: Int, expected: Str) -> Bool { (time - at(expected)).abs() <= 60 }

pub fn clock(hours: Int, minutes: Int = 0) -> Mark { :clock(hours * hour + minutes * minute) }

pub fn daily(start: Mark, end: Mark) -> Rule { Rule { weekdays: 0b111_1111, start, end } }

pub fn marked(rule: Rule) -> Rule { Rule { ..rule, skips_short: true } }

pub fn hex(text: Str) -> List<u8> { codec.from_hex(text.replace(" ", "")) else panic("bad hex") }

pub fn padded(take bytes: List<u8>, size: Size = 64) -> List<u8> {
  bytes.grow_to(size, 0)
  bytes
}

// Request 42, from London in winter: every day from half an hour before sunset until 23:00.
pub fn evening_request(size: Size = 64) -> List<u8> {
  padded(hex("44534b51 0000002a 01 01 0000 0311f0c8 fffe0cc8 00000000 00 7f 02ffe2 000564"), size)
}

pub fn in_london(take rules: List<Rule>) -> Household {
  Household { location: london, offset: 0, daylight_saving: uk_saving, rules }
}

// The UK's clocks change 13 hours after each of these.
pub const spring = "2027-03-27T12:00Z"
pub const autumn = "2027-10-30T12:00Z"

// Request 42, from any household whose times are whole minutes. It's version 2 if that has daylight
// saving.
pub fn request_from(home: Household, size: Size = 64) -> List<u8> {
  var bytes = hex("44534b51 0000002a")
  bytes.push(if home.daylight_saving is none { 1 } else { 2 })
  bytes.push(u8(home.rules.size))
  bytes.put_be16(u16.wrap(home.offset / minute))
  bytes.put_be32(u32.wrap(home.location.latitude))
  bytes.put_be32(u32.wrap(home.location.longitude))
  bytes.put_be32(home.vacation.seed)
  bytes.push(u8(home.vacation.variation / minute))
  if home.daylight_saving is some(yearly) {
    bytes.push(u8(yearly.saving / minute))
    for change in [yearly.forward, yearly.back] {
      bytes.extend([u8(change.month), u8(change.week), u8(Int(change.weekday))])
      bytes.put_be16(u16.wrap(change.time / minute))
    }
  }

  for rule in home.rules {
    bytes.push(rule.weekdays + if rule.skips_short { 0x80 } else { 0 })
    for mark in [rule.start, rule.end] {
      (kind, seconds): (u8, Int) = match mark {
        :clock(time) => (0, time)
        :sunrise(shift) => (1, shift)
        :sunset(shift) => (2, shift)
      }

      bytes.push(kind)
      bytes.put_be16(u16.wrap(seconds / minute))
    }
  }

  padded(bytes, size)
}
