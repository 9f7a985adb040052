// What a switch is told: its present state, its next changes and when to ask again.
import ./periods { Period, are_separate, is_edge, is_lit }
import ./units { ClockTime, day }

// A switch that loses its network keeps working for this long, if its changes fit in a reply.
pub const horizon = 180 * day

pub data Change { time: Int, is_on: Bool }

// It covers the times from `now` up to `until`, and not `until` itself.
pub type Schedule {
  pub readonly now: ClockTime,
  pub readonly is_on: Bool,
  pub readonly changes: List<Change>,
  pub readonly until: Int,
}
  claim @now < @until <= @now + horizon
  claim every change in @changes { @now < change.time < @until }
  claim alternate(@is_on, @changes)

// Each change reverses the state before it, and comes strictly later.
pub spec fn alternate(is_on: Bool, changes: [Change]) -> Bool {
  (changes.size == 0 or changes[0].is_on != is_on) and every i in 1..changes.size {
    changes[i].is_on != changes[i - 1].is_on and changes[i].time > changes[i - 1].time
  }
}

// The state at `time` of a switch that starts as `is_on`, and obeys the changes.
pub spec fn state_at(is_on: Bool, changes: [Change], time: Int) -> Bool {
  last = changes.last() else return is_on
  if last.time <= time { last.is_on } else { state_at(is_on, changes[..changes.size - 1], time) }
}

// Returns the state at `time`, and when it next changes.
fn look_up(periods: [Period], time: Int) -> (Bool, Int?) {
  proved require are_separate(periods)
  claim result.0 == is_lit(periods, time)
  claim if result.1 is some(next) { next > time and is_lit(periods, next) != result.0 }
  claim every later: Int {
    if time <= later and (result.1 is none or (result.1 is some(next) and later < next)) {
      is_lit(periods, later) == result.0
    }
  }

  period = periods.get(periods.partition_point(each => each.end <= time)) else return (false, none)
  if period.start <= time { (true, period.end) } else { (false, period.start) }
}

// Lists the changes after `now`, up to `end` or until there are `room` of them.
pub fn upcoming(periods: [Period], now: ClockTime, end: Int, room: Size) -> Schedule {
  proved require are_separate(periods) and now < end <= now + horizon
  claim result.now == now and result.until <= end and result.changes.size <= room

  // A switch that obeys the schedule is on exactly during the periods.
  claim every time in now..result.until {
    state_at(result.is_on, result.changes, time) == is_lit(periods, time)
  }

  // Its changes are the periods' starts and ends.
  claim every change in result.changes {
    is_edge(periods, change.time) and change.is_on == is_lit(periods, change.time)
  }

  claim every time in now + 1..result.until {
    if is_edge(periods, time) {
      any change in result.changes { change.time == time }
    }
  }

  // It ends early only at a change that doesn't fit.
  claim if result.until < end {
    result.changes.size == room
      and is_lit(periods, result.until) != is_lit(periods, result.until - 1)
  }

  (is_on, first) = look_up(periods, now)
  var changes = List<Change>(), until = min(first else end, end)
  while until < end and changes.size < room {
    // The changes so far are right up to the next one.
    invariant every time in now..until { state_at(is_on, changes, time) == is_lit(periods, time) }
    invariant if until < end { is_lit(periods, until) != is_lit(periods, until - 1) }

    (turns_on, next) = look_up(periods, until)
    changes.push(Change { time: until, is_on: turns_on })
    until = min(next else end, end)
  }

  Schedule { now, is_on, changes, until }
}

// Halfway through leaves time for retries, and once a day corrects a cheap clock's drift.
pub fn Schedule.ask_again(self) -> Int {
  claim @now < result <= @until and result <= @now + day
  claim result < @until or @until == @now + 1

  @now + min((@until - @now).ceil_div(2), day)
}
