// Places, times and rules that several modules' tests use.
import time
import ./calendar { Date }
import ./clocks { ClockChange, ClockOffset, DaylightSaving }
import ./gregorian { Month, Week }
import ./planner { Household }
import ./rules { Boundary, Rule }
import ./sun { Location }
import ./units { ClockTime, hour, minute }

// ## Places

pub const london = Location { latitude: 51_507_400, longitude: -127_800 }
pub const new_york = Location { latitude: 40_712_800, longitude: -74_006_000 }
pub const reykjavik = Location { latitude: 64_146_600, longitude: -21_942_600 }
pub const sydney = Location { latitude: -33_868_800, longitude: 151_209_300 }
pub const tromso = Location { latitude: 69_649_200, longitude: 18_955_300 }

// ## Daylight saving

pub fn sunday(month: Month, week: Week, minutes: Int) -> ClockChange {
  ClockChange { month, week, weekday: :sunday, time: minutes * minute }
}

pub const uk_saving = DaylightSaving {
  saving: hour,
  forward: sunday(3, 5, 60),
  back: sunday(10, 5, 120),
}

pub const europe_saving = DaylightSaving {
  saving: hour,
  forward: sunday(3, 5, 120),
  back: sunday(10, 5, 180),
}

pub const new_york_saving = DaylightSaving {
  saving: hour,
  forward: sunday(3, 2, 120),
  back: sunday(11, 1, 120),
}

pub const sydney_saving = DaylightSaving {
  saving: hour,
  forward: sunday(10, 1, 120),
  back: sunday(4, 1, 180),
}

// ## Times

// Reads a time such as "2027-06-21T21:21+01:00".
pub fn at(text: Str) -> Int {
  (time.parse("{text[..16]}:00{text[16..]}") else panic("a bad time: {text}")).seconds()
}

// The tests' sunrises and sunsets are only written to the minute.
pub fn is_about(time: Int, expected: Str) -> Bool { (time - at(expected)).abs() <= 60 }

pub const january_noon = at("2027-01-06T12:00Z")  // It's a Wednesday.

// The UK's clocks change 13 hours after each of these.
pub const spring = at("2027-03-27T12:00Z")
pub const autumn = at("2027-10-30T12:00Z")

// The first second that the server's clock can show, the last of 1969, and the last of all.
pub const extreme_times: [ClockTime; 3] = [-576_460_752_304, -1, 576_460_752_303]

pub fn date_of(location: Location, offset: ClockOffset, time: Str) -> Date {
  calendar.dates(location, offset, none, at(time), at(time))[0]
}

// ## Rules

pub fn clock(hours: Int, minutes: Int = 0) -> Boundary { :clock(hours * hour + minutes * minute) }

pub fn daily(start: Boundary, end: Boundary) -> Rule { Rule { weekdays: 0b111_1111, start, end } }

pub fn marked(rule: Rule) -> Rule { Rule { ..rule, is_marked: true } }

pub const evening = daily(:sunset(-30 * minute), clock(23))
pub const until_sunrise = daily(clock(6, 30), :sunrise(0))
pub const six_to_eleven = daily(clock(18), clock(23))

pub fn in_london(take rules: List<Rule>) -> Household {
  Household { location: london, offset: 0, daylight_saving: uk_saving, rules }
}
