// Periods in which a light is on. All times are Unix times, in seconds.
part proofs/periods

import ./units { eon }

// It includes its start and not its end, so it's empty unless it ends after it starts.
pub data Period { start: Int, end: Int }

pub fn Period.length(self) -> Int {
  proved require @start.abs() <= 4 * eon and @end.abs() <= 4 * eon

  @end - @start
}

pub spec fn is_lit(periods: [Period], time: Int) -> Bool {
  any period in periods { period.start <= time < period.end }
}

pub spec fn is_edge(periods: [Period], time: Int) -> Bool {
  is_lit(periods, time) != is_lit(periods, time - 1)
}

// The periods are in time order, none is empty, and there's a gap between any two.
pub spec fn are_separate(periods: [Period]) -> Bool {
  (every period in periods { period.start < period.end }) and every i in 0..periods.size {
    every j in 0..i { periods[j].end < periods[i].start }
  }
}

pub spec fn are_in_range(periods: [Period]) -> Bool {
  every period in periods {
    -3 * eon <= period.start <= 3 * eon and -3 * eon <= period.end <= 3 * eon
  }
}

// Makes one period of those that overlap or touch, and drops the empty ones.
pub fn merge(periods: [Period]) -> List<Period> {
  claim are_separate(result)
  claim if are_in_range(periods) { are_in_range(result) }
  claim every time: Int { is_lit(result, time) == is_lit(periods, time) }

  var sorted = copy periods, merged = List<Period>()
  sorted.sort_by_int(period => period.start)
  for at, period in sorted {
    invariant every time: Int { is_lit(merged, time) == is_lit(sorted[..at], time) }

    add_latest(edit merged, period)
  }

  merged
}

// Adds a period that starts no earlier than any so far.
fn add_latest(edit merged: List<Period>, period: Period) {
  proved require are_separate(merged)
  proved require every earlier in merged { earlier.start <= period.start }
  claim are_separate(merged)
  claim every earlier in merged { earlier.start <= period.start }
  claim every time: Int {
    is_lit(merged, time) == (is_lit(old merged, time) or period.start <= time < period.end)
  }

  if period.end <= period.start { return }

  if merged.last() is some(last) and period.start <= last.end {
    merged[merged.size - 1].end = max(last.end, period.end)
  } else {
    merged.push(period)
  }
}

// The light goes off at `start`, and next comes on at `end`.
pub spec fn is_gap(periods: [Period], start: Int, end: Int) -> Bool {
  is_lit(periods, start - 1)
    and is_lit(periods, end)
    and every time in start..end { not is_lit(periods, time) }
}

// `time` is in a gap that's shorter than `limit`, and `bridges` cover all of that gap.
pub spec fn is_in_bridged_gap(periods: [Period], bridges: [Period], limit: Int, time: Int) -> Bool {
  any start in time - limit..=time {
    any end in time + 1..start + limit {
      is_gap(periods, start, end) and every between in start..end { is_lit(bridges, between) }
    }
  }
}

// Keeps the light on through each gap that's shorter than `limit`, if one of `bridges` covers it.
pub fn bridge_gaps(periods: [Period], bridges: [Period], limit: Int) -> List<Period> {
  proved require are_separate(periods) and are_in_range(periods) and are_separate(bridges)
  claim are_separate(result) and are_in_range(result)
  claim every time: Int {
    is_lit(result, time)
      == (is_lit(periods, time) or is_in_bridged_gap(periods, bridges, limit, time))
  }

  if bridges.is_empty() { return copy periods }

  // Both lists can have a hundred periods a day, so this goes through each just once.
  var bridged = List<Period>(), next = 0
  for at, period in periods {
    invariant every passed in 0..next { at > 0 and bridges[passed].end < periods[at - 1].start }
    invariant every earlier in bridged { at > 0 and earlier.start <= periods[at - 1].start }
    invariant every time: Int {
      is_lit(bridged, time)
        == (is_lit(periods[..at], time) or is_bridged_before(periods, bridges, limit, at, time))
    }

    while next < bridges.size and bridges[next].end < period.start { next += 1 }

    gap = Period {
      start: if at > 0 { periods[at - 1].end } else { period.start },
      end: period.start,
    }

    is_covered = bridges.get(next) is some(bridge) and bridge.start <= gap.start
    start = if is_covered and gap.length() < limit { gap.start } else { period.start }
    add_latest(edit bridged, Period { start, end: period.end })
  }

  prove every time: Int {
    is_in_bridged_gap(periods, bridges, limit, time)
      == is_bridged_before(periods, bridges, limit, periods.size, time)
  } by {
    bridged_gaps_are_listed(periods, bridges, limit, time)
  }

  bridged
}

// Some of the time in `period` is lit.
pub fn overlap(periods: [Period], period: Period) -> Bool {
  proved require are_separate(periods) and period.start < period.end
  claim result == any time in period.start..period.end { is_lit(periods, time) }

  at = periods.partition_point(each => each.end <= period.start)
  next = periods.get(at) else return false
  prove is_lit(periods, max(next.start, period.start))
  next.start < period.end
}
