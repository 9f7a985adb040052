// Works out a household's schedule from its rules.
part promises, proofs/planner

import ./calendar { Date, date_numbered, last_number, number_at }
import ./clocks { ClockOffset, DaylightSaving }
import ./periods { Period, are_separate, is_edge, is_lit }
import ./rules { Boundary, Layer, Lighting, Rule, TimeOfDay }
import ./schedule { Change, Schedule, horizon, state_at }
import ./sun { Location }
import ./units { ClockTime, day, eon, hour }
import ./vacation { Vacation }

pub data Household {
  location: Location,
  offset: ClockOffset,
  daylight_saving: DaylightSaving? = none,
  rules: List<Rule>,
  vacation: Vacation = Vacation {},
}

// Adds each date from the one that has the time `first` to the one that has `last`, and keeps
// each of the lighting's lists merged.
fn Household.add_dates(self, edit lighting: Lighting, first: Int, last: Int) {
  require -eon <= first <= last <= eon
  claim every earliest: Int {
    if earliest <= first and @has_dates(old lighting, earliest, first) {
      @has_dates(lighting, earliest, last + day)
    }
  }

  dates = calendar.dates(@location, @offset, @daylight_saving, first, last)
  added = rules.lighting_on(@rules, dates)

  spec from = number_at(@offset, first)
  spec to = number_at(@offset, last + day)
  prove to == from + dates.size
  prove every number in from..to { dates[number - from] == @date(number) }
  prove every layer: Layer {
    every time: Int {
      is_lit(added.layer(layer), time) == @dates_add_to(layer, from, to, time)
    }
  }

  lighting.lit = periods.merge(lighting.lit + added.lit)
  lighting.marked = periods.merge(lighting.marked + added.marked)
  lighting.skipped = periods.merge(lighting.skipped + added.skipped)
}

// How far beyond each end of a schedule the rules' periods have to be known. The vacation depends
// on the changes within its influence, and a gap at the edge of that may be bridged by what lies up
// to the limit further on. `no_other_date_matters` proves that this is enough.
fn Household.margin(self) -> Int { @vacation.influence() + rules.bridge_limit }

pub fn Household.plan(self, now: ClockTime, room: Size) -> Schedule {
  claim result.now == now and result.changes.size <= room
  claim result.until == now + horizon or result.changes.size == room
  claim @is_served_by(result)

  // It ends early only at a change that doesn't fit.
  claim if result.until < now + horizon { @has_light(result.until) != @has_light(result.until - 1) }

  // At home, the light is on exactly when some rule wants it on.
  claim if @vacation.variation == 0 {
    every time in now..result.until {
      state_at(result.is_on, result.changes, time) == @wants_light(time)
    }
  }

  // On vacation, it's as the rules want it at some time within the variation.
  claim every time in now..result.until {
    any near in time - @vacation.variation..=time + @vacation.variation {
      state_at(result.is_on, result.changes, time) == @wants_light(near)
    }
  }

  // An earlier date's periods have all ended before the margin begins.
  earliest = now - @margin() - rules.max_after_midnight

  // Most replies fill within a week, and each date's sun takes a search. So start with a week, and
  // look a quarter further each time that isn't enough, working out only the dates that are new.
  var days = 7, first = earliest, lighting = Lighting {}
  loop {
    invariant earliest <= first <= now + days * day + @margin() + rules.max_before_midnight
    invariant @has_dates(lighting, earliest, first)
    decreases horizon / day - days

    end = now + days * day

    // A later date's periods all start after the margin ends.
    last = end + @margin() + rules.max_before_midnight
    @add_dates(edit lighting, first, last)

    // Skipping a period mustn't make the lamp blink off between two others.
    lit = periods.bridge_gaps(lighting.lit, lighting.skipped, limit: rules.bridge_limit)
    drawn = @vacation.vary(lit)
    varied = vacation.keep_marked_long(lit, drawn, lighting.marked)

    proof no_other_date_matters(self, now, end, lighting, lit)
    proof varied_as_promised(self, now, end, lit, lighting.marked, drawn, varied)
    plan = schedule.upcoming(varied, now, end, room)
    if plan.until < end or end == now + horizon { return plan }

    first = last + day
    days = min(days + days / 4, horizon / day)
  }
}
