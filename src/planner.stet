// Works out a household's schedule from its rules.
part promises, proofs/planner

import ./calendar { ClockOffset, Date, date_numbered, last_number }
import ./periods { Period, are_separate, is_edge, is_lit }
import ./rules { Rule, want_light }
import ./schedule { Change, Schedule, horizon, state_at }
import ./sun { Location }
import ./units { ClockTime, eon, hour }
import ./vacation { Vacation }

pub data Household {
  location: Location,
  offset: ClockOffset,
  rules: List<Rule>,
  vacation: Vacation = Vacation {},
}

// Every date whose rules could affect a schedule that begins at `now`.
fn Household.dates_around(self, now: ClockTime) -> List<Date> {
  claim every time in now - @vacation.reach() - 1..=now + horizon + @vacation.reach() {
    want_light(@rules, result, time) == @wants_light(time)
  }

  first = now - @vacation.reach() - rules.reach_after
  last = now + horizon + @vacation.reach() + rules.reach_before
  calendar.dates(@location, @offset, first, last)
}

pub fn Household.plan(self, now: ClockTime, room: Size) -> Schedule {
  claim result.now == now and result.changes.size <= room
  claim result.until == now + horizon or result.changes.size == room
  claim @is_served_by(result)

  // It ends early only at a change that doesn't fit.
  claim if result.until < now + horizon { @has_light(result.until) != @has_light(result.until - 1) }

  // At home, the light is on exactly when some rule wants it on.
  claim if @vacation.variation == 0 {
    every time in now..result.until {
      state_at(result.is_on, result.changes, time) == @wants_light(time)
    }
  }

  // On vacation, it's as the rules want it at some time within the variation.
  claim every time in now..result.until {
    any near in time - @vacation.variation..=time + @vacation.variation {
      state_at(result.is_on, result.changes, time) == @wants_light(near)
    }
  }

  lit = periods.merge(rules.periods_on(@rules, @dates_around(now)))
  varied = @vacation.vary(lit)

  proof varied_as_promised(self, now, lit, varied)
  schedule.upcoming(varied, now, room)
}
