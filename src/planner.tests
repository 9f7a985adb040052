// What holds for any household at any time. Each subject's own cases are in its file.
import sim
import ./client { is_on_at }
import ./slow_model

// Each period's edges are tried, for far more dates than the planner looks at.
test "no date that matters is left out" (home: Household, moment: Moment) {
  now = moment.seconds()
  plan = home.plan(now, room: 10_000)
  all = slow_model.periods_around(home, now)
  for edge in all.flat_map(period => [period.start - 1, period.start, period.end - 1, period.end]) {
    if now <= edge < plan.until {
      expect is_on_at(plan, edge) == all.any(period => period.start <= edge < period.end)
    }
  }
}

type Room = Int where 0 <= it <= 292

test "a plan has every change that fits, up to 180 days ahead" (
  home: Household,
  moment: Moment,
  room: Room,
) {
  slow_model.check_plan(home, moment.seconds(), room)
}

test "asking again later gives the rest of the same schedule" (home: Household, moment: Moment) {
  first = home.plan(moment.seconds(), room: 100_000)
  later = first.now + Sim.below(horizon)
  second = home.plan(later, room: 100_000)
  expect second.is_on == is_on_at(first, later)
  expect second.changes.filter(change => change.time < first.until)
    == first.changes.filter(change => change.time > later)
}
