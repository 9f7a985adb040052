import ./periods

fn schedule_of(pairs: [(Int, Int)], now: Int, room: Size = 8) -> Schedule {
  upcoming(
    periods.merge(pairs.map(((start, end)) => Period { start, end })),
    now,
    now + horizon,
    room,
  )
}

fn Schedule.times(self) -> List<Int> { @changes.map(change => change.time) }

test "a change at this very second is part of the present state" {
  starting = schedule_of([(10, 20), (30, 40)], now: 10)
  expect starting.is_on and starting.times() == [20, 30, 40]
  expect starting.changes.map(change => change.is_on) == [false, true, false]

  ending = schedule_of([(10, 20), (30, 40)], now: 20)
  expect not ending.is_on and ending.times() == [30, 40]
}

test "a full schedule runs out at the first change that doesn't fit" {
  full = schedule_of([(10, 20), (30, 40)], now: 0, room: 3)
  expect full.times() == [10, 20, 30] and full.until == 40 and full.ask_again() == 20
}

test "a schedule with room covers 180 days, and the switch asks again in a day" {
  long = schedule_of([(10, 20), (horizon - 1, horizon)], now: 0)
  expect long.times() == [10, 20, horizon - 1] and long.until == 180 * day
  expect long.ask_again() == day
}

test "a light that never changes still gets a schedule" {
  dark = schedule_of([], now: 0)
  expect not dark.is_on and dark.changes.is_empty() and dark.until == horizon

  lit = schedule_of([(-day, 182 * day)], now: 0)
  expect lit.is_on and lit.changes.is_empty() and lit.until == horizon
}
