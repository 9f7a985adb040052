// Works out a household's schedule from its rules.
import ./calendar { ClockOffset, Date }
import ./periods
import ./rules { Rule, want_light }
import ./schedule { Schedule, horizon, state_at }
import ./sun { Location }

pub data Household { location: Location, offset: ClockOffset, rules: List<Rule> }

// Every date whose rules could affect a schedule that begins at `now`.
fn Household.dates_around(self, now: Int) -> List<Date> {
  calendar.dates(@location, @offset, now - rules.reach_after, now + horizon + rules.reach_before)
}

pub fn Household.plan(self, now: Int, room: Size) -> Schedule {
  claim result.now == now and result.changes.size <= room
  claim result.until == now + horizon or result.changes.size == room

  // The light is on exactly when some rule wants it on.
  claim every time in now..result.until {
    state_at(result.is_on, result.changes, time) == want_light(@rules, @dates_around(now), time)
  }

  lit = periods.merge(rules.periods_on(@rules, @dates_around(now)))
  schedule.upcoming(lit, now, room)
}
