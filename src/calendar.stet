// The dates on a switch's clock, each with its sunrise and sunset.
import ./clocks { ClockOffset, DaylightSaving, Summer }
import ./gregorian { Weekday, weekday_numbered }
import ./sun { Daylight, Location }
import ./units { day, eon, hour, minute }

// `midnight` is when the date begins by standard time, all year. In the far north, its sunset may
// come after it has ended.
pub type Date {
  pub readonly weekday: Weekday,
  pub readonly midnight: Int,
  pub readonly mean_noon: Int,
  pub readonly sunrise: Int,
  pub readonly sunset: Int,
  pub readonly next_sunrise: Int,
  summer: Summer?,  // The only one that can affect its clock times, or the next date's.
}
  claim -2 * eon <= @midnight <= 2 * eon
  claim @midnight <= @mean_noon < @midnight + day
  claim @mean_noon - 13 * hour < @sunrise <= @sunset < @mean_noon + 13 * hour
  claim @sunset >= @mean_noon - 30 * minute
  claim @mean_noon + 11 * hour < @next_sunrise < @mean_noon + 25 * hour

// Solar noon and midnight are within half an hour of their mean times, so this is more than enough.
const sundial_margin = hour

// A clock can be from any time zone, so mean noon can come at any time of a date. The earliest
// sunrise is when that's 00:00, and the sun rises at the solar midnight before it.
pub const max_sunrise_before_midnight = 12 * hour + sundial_margin

// The latest is when mean noon is at the end of the date, and the next date's sun only rises at its
// own solar noon, a day later.
pub const max_next_sunrise_after_midnight = day + day + sundial_margin

// A rule may end on the next date, so a date's clock times run up to 48:00.
const clock_time_span = 2 * day

// Returns when the household's clocks reach a time, given in seconds after 00:00 on this date.
// From 24:00, it's a time on the next date.
pub fn Date.clock_time(self, time: Int) -> Int {
  require 0 <= time < clock_time_span
  claim @midnight + time - 2 * hour <= result <= @midnight + time

  standard = @midnight + time
  if @summer is some(summer) { summer.adjust(standard) } else { standard }
}

// Dates are numbered from 1 January 1970. The calendar that claims speak of has this many on each
// side of it, which is over an eon.
pub const last_number = 13_000_000

pub spec fn number_at(offset: ClockOffset, time: Int) -> Int { (time + offset).floor_div(86_400) }

// A date depends on its number, and not on which others are listed with it.
pub spec fn date_numbered(
  location: Location,
  offset: ClockOffset,
  daylight_saving: DaylightSaving?,
  number: Int,
) -> Date {
  require -last_number <= number <= last_number
  claim result.midnight == number * 86_400 - offset

  midnight = number * 86_400 - offset
  mean_noon = location.mean_noon(midnight)
  Date {
    weekday: weekday_numbered(number),
    midnight,
    mean_noon,
    sunrise: daylight_around(location, mean_noon).sunrise,
    sunset: daylight_around(location, mean_noon).sunset,
    next_sunrise: daylight_around(location, mean_noon + 86_400).sunrise,
    // Its clock times run to the end of the next date, so a summer that begins by then counts.
    summer: if daylight_saving is some(yearly) {
      yearly.last_summer(offset, midnight + 2 * 86_400)
    } else {
      none
    },
  }
}

// A clock time on a date is the first moment at which the clocks show it, or anything later.
pub proof fn clock_times_follow_the_clocks(
  location: Location,
  offset: ClockOffset,
  daylight_saving: DaylightSaving?,
  number: Int,
  time: Int,
) {
  require -last_number <= number <= last_number, 0 <= time < 2 * day
  claim clocks.first_shows(
    offset,
    daylight_saving,
    number * 86_400 + time,
    date_numbered(location, offset, daylight_saving, number).clock_time(time),
  )

  midnight = number * day - offset
  if daylight_saving is some(yearly) {
    clocks.adjusting_follows_the_clocks(offset, yearly, midnight + 2 * day, midnight + time)
  }
}

// A spec needs a value even where `daylight` would panic, though no schedule is sent there.
spec fn daylight_around(location: Location, mean_noon: Int) -> Daylight {
  require -2 * eon <= mean_noon <= 2 * eon

  try_daylight(location, mean_noon) else Daylight { sunrise: mean_noon, sunset: mean_noon }
}

// To the prover, an optional result is none if the call doesn't return.
fn try_daylight(location: Location, mean_noon: Int) -> Daylight? { location.daylight(mean_noon) }

// Returns each date from the one that has the time `first` to the one that has `last`.
pub fn dates(
  location: Location,
  offset: ClockOffset,
  daylight_saving: DaylightSaving?,
  first: Int,
  last: Int,
) -> List<Date> {
  require -eon <= first <= last <= eon
  claim result.size > 0 and result[0].midnight <= first < result[0].midnight + day
  claim result[result.size - 1].midnight <= last < result[result.size - 1].midnight + day
  claim every i, date in result {
    date.midnight == result[0].midnight + i * day and (date.midnight + offset).floor_mod(day) == 0
  }

  claim result.size == number_at(offset, last) - number_at(offset, first) + 1
  claim every i, date in result {
    date == date_numbered(location, offset, daylight_saving, number_at(offset, first) + i)
  }

  // Dates are numbered from 1 January 1970, which was a Thursday.
  first_number = (first + offset).floor_div(day)
  count = (last + offset).floor_div(day) - first_number + 1
  first_midnight = first_number * day - offset
  first_noon = location.mean_noon(first_midnight)
  daylights = List.filled_by(count + 1, i => location.daylight(first_noon + i * day))
  List.filled_by(count, i => Date {
    weekday: Weekday.all[(first_number + i + Int(Weekday.thursday)).floor_mod(7)],
    midnight: first_midnight + i * day,
    mean_noon: first_noon + i * day,
    sunrise: daylights[i].sunrise,
    sunset: daylights[i].sunset,
    next_sunrise: daylights[i + 1].sunrise,
    // A summer that begins before the date's last clock time can move that. Only the last one to
    // begin by then matters, since any earlier one ended weeks before it.
    summer: daylight_saving.map(
      yearly => yearly.last_summer(offset, first_midnight + i * day + clock_time_span)
    ),
  })
}
