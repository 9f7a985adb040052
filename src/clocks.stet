// When a household's clocks change for daylight saving, and what that does to a clock time.
import ./gregorian { Month, Week, Weekday, Year, last_year, mean_year }
import ./units { day, eon, hour }

// How many seconds standard time is ahead of UTC. These are the extremes of the world's time zones.
pub type ClockOffset = Int where -12 * hour <= it <= 14 * hour

// How many seconds the clocks go forward.
pub type Saving = Int where 0 < it <= 2 * hour

// Seconds after the midnight that begins a change's date, as the clocks read just before it.
pub type ChangeTime = Int where -day <= it <= 3 * day

pub data ClockChange { month: Month, week: Week, weekday: Weekday, time: ChangeTime }

// Either change may come first in the year.
pub data DaylightSaving { saving: Saving, forward: ClockChange, back: ClockChange }
  where are_apart(forward.month, back.month)

// With a whole month between them on both sides, the two changes take turns, weeks apart.
pub fn are_apart(one: Month, other: Month) -> Bool { 2 <= (one - other).abs() <= 10 }

// Returns the Unix time of a year's change, for clocks that are `ahead` seconds ahead of UTC.
fn ClockChange.time_in(self, year: Year, ahead: Int) -> Int {
  require -day <= ahead <= day
  claim result == @moment(year, ahead)

  gregorian.find_date(year, @month, @week, @weekday) * day + @time - ahead
}

// ## What the clocks show

// When clocks that are `ahead` seconds ahead of UTC reach a year's change.
spec fn ClockChange.moment(self, year: Year, ahead: Int) -> Int {
  opaque

  // It's near where it would be if all months were equally long.
  claim -6 * 86_400
    <= result + ahead - (12 * (year - 1970) + @month - 1) * (mean_year / 12)
    <= 36 * 86_400

  gregorian.find_date(year, @month, @week, @weekday) * 86_400 + @time - ahead
}

// The clocks have gone forward, and haven't gone back since.
spec fn DaylightSaving.is_in_effect(self, offset: ClockOffset, time: Int) -> Bool {
  any year in -last_year..=last_year {
    @forward.moment(year, offset) <= time and not any other in -last_year..=last_year {
      @forward.moment(year, offset) < @back.moment(other, offset + @saving) <= time
    }
  }
}

// How many seconds the clocks are ahead of standard time.
pub spec fn saving_at(offset: ClockOffset, daylight_saving: DaylightSaving?, time: Int) -> Int {
  claim 0 <= result <= 7200

  if daylight_saving is some(yearly) and yearly.is_in_effect(offset, time) {
    yearly.saving
  } else {
    0
  }
}

// `time` is the first moment at which the clocks show `reading`, or anything later. A reading is a
// date and a time of day, in seconds from the start of 1 January 1970.
pub spec fn first_shows(
  offset: ClockOffset,
  daylight_saving: DaylightSaving?,
  reading: Int,
  time: Int,
) -> Bool {
  time + offset + saving_at(offset, daylight_saving, time) >= reading and every earlier: Int {
    if earlier < time {
      earlier + offset + saving_at(offset, daylight_saving, earlier) < reading
    }
  }
}

// ## One summer at a time

// The clocks are forward from the Unix time `start` up to `end`.
pub data Summer { start: Int, end: Int, saving: Saving }

// Returns the last summer to begin by `time`, which may have ended.
pub fn DaylightSaving.last_summer(self, offset: ClockOffset, time: Int) -> Summer {
  require -2 * eon <= time <= 2 * eon
  claim result.saving == @saving and result.start <= time and result.start + day < result.end

  // No other summer comes within a week before `time`.
  claim every recent in time - 7 * day..=time {
    @is_in_effect(offset, recent) == (result.start <= recent < result.end)
  }

  nearest = 1970 + (time - @forward.time_in(1970, offset) + mean_year / 2).floor_div(mean_year)
  year = if @forward.time_in(nearest, offset) <= time { nearest } else { nearest - 1 }
  end_year = if @back.month > @forward.month { year } else { year + 1 }
  proof summers_take_turns(self, offset, year, end_year)
  Summer {
    start: @forward.time_in(year, offset),
    end: @back.time_in(end_year, offset + @saving),
    saving: @saving,
  }
}

// From one change forward until the next, the saving is in effect up to the change back between
// them. It isn't in the week before.
proof fn summers_take_turns(
  yearly: DaylightSaving,
  offset: ClockOffset,
  year: Year,
  end_year: Year,
) {
  require -last_year < year < last_year
  require end_year == if yearly.back.month > yearly.forward.month { year } else { year + 1 }
  claim every time in yearly.forward.moment(year, offset) - 7 * day
      ..yearly.forward.moment(year + 1, offset) {
    yearly.is_in_effect(offset, time)
      == (yearly.forward.moment(year, offset)
        <= time
        < yearly.back.moment(end_year, offset + yearly.saving))
  } by {
    prove every earlier in -last_year..year {
      yearly.forward.moment(earlier, offset)
        < yearly.back.moment(end_year - 1, offset + yearly.saving)
        <= time
    }
  }
}

// Returns when the clocks reach what a standard clock shows at the Unix time `standard`. A skipped
// time is reached at the jump, and a repeated one the first time around.
pub fn Summer.adjust(self, standard: Int) -> Int {
  require -3 * eon <= standard <= 3 * eon
  claim standard - @saving <= result <= standard

  early = standard - @saving
  if @start <= standard and early < @end { max(early, @start) } else { standard }
}

// The last summer to begin by `time` is enough for any clock time in the two days before it, which
// is how long a date's clock times run.
pub proof fn adjusting_follows_the_clocks(
  offset: ClockOffset,
  yearly: DaylightSaving,
  time: Int,
  standard: Int,
) {
  require -2 * eon <= time <= 2 * eon, time - 2 * day <= standard <= time
  claim first_shows(
    offset,
    yearly,
    standard + offset,
    yearly.last_summer(offset, time).adjust(standard),
  )
}
