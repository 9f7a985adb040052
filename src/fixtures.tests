// Places, times and rules that several modules' tests use.
import time
import ./rules { Mark, Rule }
import ./sun { Location }
import ./units { hour, minute }

pub const london = Location { latitude: 51_507_400, longitude: -127_800 }
pub const new_york = Location { latitude: 40_712_800, longitude: -74_006_000 }
pub const reykjavik = Location { latitude: 64_146_600, longitude: -21_942_600 }
pub const sydney = Location { latitude: -33_868_800, longitude: 151_209_300 }
pub const tromso = Location { latitude: 69_649_200, longitude: 18_955_300 }

// Reads a time such as "2027-06-21T21:21+01:00".
pub fn at(text: Str) -> Int {
  (time.parse("{text[..16]}:00{text[16..]}") else panic("a bad time: {text}")).seconds()
}

// Almanacs give the sun's times to the minute.
pub fn is_about(time: Int, expected: Str) -> Bool { (time - at(expected)).abs() <= 60 }

pub fn clock(hours: Int, minutes: Int = 0) -> Mark { :clock(hours * hour + minutes * minute) }

pub fn daily(start: Mark, end: Mark) -> Rule { Rule { weekdays: 0b111_1111, start, end } }
