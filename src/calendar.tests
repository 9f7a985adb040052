import sim
import time
import ./clocks { ClockChange }
import ./fixtures { at, is_about, london, new_york, sydney }

test "a date and its weekday are those on the switch's clock" {
  now = at("2027-01-06T20:00Z")

  [west] = dates(new_york, -5 * hour, none, now, now) else panic("one date")
  expect west.weekday == :wednesday and west.midnight == at("2027-01-06T00:00-05:00")

  [east] = dates(sydney, 11 * hour, none, now, now) else panic("one date")
  expect east.weekday == :thursday and east.midnight == at("2027-01-07T00:00+11:00")
}

test "each date has its own sunset, and the sunrise of the next" {
  week =
    dates(new_york, -4 * hour, none, at("2027-06-20T23:59-04:00"), at("2027-06-27T00:00-04:00"))
  expect week.size == 8 and week[0].weekday == :sunday and week[1].weekday == :monday
  expect is_about(week[1].sunset, "2027-06-21T20:31-04:00")
  for i in 1..week.size { expect week[i - 1].next_sunrise == week[i].sunrise }
}

// A slow model of a change, on std's calendar. This is what the clocks read just before it.
fn reading_before(change: ClockChange, year: Int) -> Int {
  numbers = List
    .filled_by(31, i => i + 1)
    .filter_map(of_month => time.Date.of(year, change.month, of_month)?.day_number())
    .filter(number => (number + 3).floor_mod(7) == Int(change.weekday))
  numbers[if change.week == 5 { numbers.size - 1 } else { change.week - 1 }] * day + change.time
}

test "around any change, a clock time is when a ticking clock first reaches it" (
  offset: ClockOffset,
  yearly: DaylightSaving,
) {
  year = 1 + Sim.below(9998)
  (change, before, after) =
    each((yearly.forward, 0, yearly.saving), (yearly.back, yearly.saving, 0))
  reading = reading_before(change, year)
  moment = reading - offset - before

  // The highest reading so far, at each second from three hours before the change.
  first = moment - 3 * hour
  var highest = List<Int>()
  for now in first..moment + 3 * hour {
    shown = now + offset + if now < moment { before } else { after }
    highest.push(max(shown, highest.last() else shown))
  }

  for date in dates(london, offset, yearly, moment - 2 * day, moment + day) {
    for wanted in highest[0]..=highest[highest.size - 1] {
      time = wanted - offset - date.midnight
      if 0 <= time < 2 * day {
        expect date.clock_time(time) == first + highest.partition_point(shown => shown < wanted)
      }
    }
  }
}
