// A slow, plain model of the planner, with its own numbers. It decides for itself which dates
// matter, and what's skipped, bridged or held.
import ./calendar
import ./periods { Period }
import ./planner { Household }
import ./units { ClockTime, day }

// Steps from one period to another, to see whether they leave no second out from `start` to `end`.
fn are_chained(links: [Period], start: Int, end: Int) -> Bool {
  var time = start
  while time < end {
    time = (links.first_where(link => link.start <= time < link.end) else return false).end
  }

  true
}

// Takes every date of the longest schedule at once, and ten more on each side.
pub fn periods_around(home: Household, now: ClockTime) -> List<Period> {
  dates = calendar.dates(
    home.location,
    home.offset,
    home.daylight_saving,
    now - 10 * day,
    now + 190 * day,
  )
  var kept = List<Period>(), with_mark = List<Period>(), skipped = List<Period>()
  for rule in home.rules {
    for date in dates {
      if ((rule.weekdays >> Int(date.weekday)) & 1) == 0 { continue }

      period = rule.period(date)
      if not rule.is_marked or period.length() >= 600 {
        kept.push(period)
        if rule.is_marked { with_mark.push(period) }
      } else {
        skipped.push(period)
      }
    }
  }

  // The lamp stays on through a gap of under 1,200 seconds, if skipped periods cover all of it.
  var lit = List<Period>()
  for period in periods.merge(kept) {
    if lit.last() is some(last)
        and period.start - last.end < 1200
        and are_chained(skipped, last.end, period.start) {
      lit[lit.size - 1].end = period.end
    } else {
      lit.push(period)
    }
  }

  var varied = home.vacation.vary(lit)
  for i, period in lit {
    if varied[i].length() < 600
        and with_mark.any(other => period.start <= other.start < period.end) {
      varied[i] = period
    }
  }

  varied
}

// The plan has the model's changes, as many as fit in 180 days, and ends where the next would be.
pub fn check_plan(home: Household, now: ClockTime, room: Size) {
  end = now + 15_552_000
  times = periods_around(home, now)
    .flat_map(period => [period.start, period.end])
    .filter(time => now < time < end)
  plan = home.plan(now, room)
  expect plan.changes.map(change => change.time) == times.first_items(room)
  expect plan.until == (times.get(room) else end)
}
