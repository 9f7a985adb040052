// Works out a household's schedule from its rules.
part promises, proofs/planner

import ./calendar { Date, date_numbered, last_number, number_at }
import ./clocks { ClockOffset, DaylightSaving }
import ./periods { Period, are_separate, is_edge, is_lit }
import ./rules { Mark, Rule }
import ./schedule { Change, Schedule, horizon, state_at }
import ./sun { Location }
import ./units { ClockTime, day, eon, hour }
import ./vacation { Vacation }

pub data Household {
  location: Location,
  offset: ClockOffset,
  daylight_saving: DaylightSaving? = none,
  rules: List<Rule>,
  vacation: Vacation = Vacation {},
}

// The periods of each date from the one that has the time `first` to the one that has `last`.
fn Household.periods_between(self, first: Int, last: Int) -> List<Period> {
  require -eon <= first <= last <= eon
  claim periods.are_in_range(result)
  claim every time: Int {
    is_lit(result, time)
      == @is_lit_by_dates(number_at(@offset, first), number_at(@offset, last) + 1, time)
  }

  rules.periods_on(@rules, calendar.dates(@location, @offset, @daylight_saving, first, last))
}

pub fn Household.plan(self, now: ClockTime, room: Size) -> Schedule {
  claim result.now == now and result.changes.size <= room
  claim result.until == now + horizon or result.changes.size == room
  claim @is_served_by(result)

  // It ends early only at a change that doesn't fit.
  claim if result.until < now + horizon { @has_light(result.until) != @has_light(result.until - 1) }

  // At home, the light is on exactly when some rule wants it on.
  claim if @vacation.variation == 0 {
    every time in now..result.until {
      state_at(result.is_on, result.changes, time) == @wants_light(time)
    }
  }

  // On vacation, it's as the rules want it at some time within the variation.
  claim every time in now..result.until {
    any near in time - @vacation.variation..=time + @vacation.variation {
      state_at(result.is_on, result.changes, time) == @wants_light(near)
    }
  }

  // Most replies fill within a week, and each date's sun takes a search. So start with a week, and
  // look a quarter further each time that isn't enough, working out only the dates that are new.
  earliest = now - @vacation.reach() - rules.reach_after
  var days = 7, first = earliest, lit = List<Period>()
  loop {
    invariant earliest <= first <= now + days * day + @vacation.reach() + rules.reach_before
    invariant every time: Int {
      is_lit(lit, time)
        == @is_lit_by_dates(number_at(@offset, earliest), number_at(@offset, first), time)
    }

    decreases horizon / day - days

    end = now + days * day
    last = end + @vacation.reach() + rules.reach_before
    lit = periods.merge(lit + @periods_between(first, last))
    varied = @vacation.vary(lit)

    proof no_other_date_matters(self, now, end, lit)
    proof varied_as_promised(self, now, end, lit, varied)
    plan = schedule.upcoming(varied, now, end, room)
    if plan.until < end or end == now + horizon { return plan }

    first = last + day
    days = min(days + days / 4, horizon / day)
  }
}
