// Rules that are marked "skip it when it's short".
import ./client { ask }
import ./fixtures { clock, in_london, marked }
import ./rules { Rule }

test "a skipped period bridges a gap between two dates' rules, if it's on the right weekday" {
  saturdays = Rule { weekdays: 0x20, start: clock(22), end: clock(23, 57) }
  midnight = marked(Rule { weekdays: 0x20, start: clock(23, 57), end: clock(0, 3) })
  sundays = Rule { weekdays: 0x40, start: clock(0, 3), end: clock(1) }
  expect ask(in_london([saturdays, midnight, sundays])).times(from: :off)[..4]
    == [295_200, 306_000, 900_000, 910_800]

  a_day_late = Rule { ..midnight, weekdays: 0x40 }
  expect ask(in_london([saturdays, a_day_late, sundays])).times(from: :off)[..4]
    == [295_200, 302_220, 302_580, 306_000]
}
