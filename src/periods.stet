// Periods in which a light is on. All times are Unix times, in seconds.
import ./units { eon }

// It includes its start and not its end, so it's empty unless it ends after it starts.
pub data Period { start: Int, end: Int }

pub fn Period.length(self) -> Int { @end - @start }

pub spec fn is_lit(periods: [Period], time: Int) -> Bool {
  any period in periods { period.start <= time < period.end }
}

pub spec fn is_edge(periods: [Period], time: Int) -> Bool {
  is_lit(periods, time) != is_lit(periods, time - 1)
}

// The periods are in time order, none is empty, and there's a gap between any two.
pub spec fn are_separate(periods: [Period]) -> Bool {
  (every period in periods { period.start < period.end }) and every i in 0..periods.size {
    every j in 0..i { periods[j].end < periods[i].start }
  }
}

pub spec fn are_in_range(periods: [Period]) -> Bool {
  every period in periods {
    -3 * eon <= period.start <= 3 * eon and -3 * eon <= period.end <= 3 * eon
  }
}

// Joins the periods that overlap or touch, and drops the empty ones.
pub fn merge(periods: [Period]) -> List<Period> {
  claim are_separate(result)
  claim if are_in_range(periods) { are_in_range(result) }
  claim every time: Int { is_lit(result, time) == is_lit(periods, time) }

  var sorted = copy periods, merged = List<Period>()
  sorted.sort_by_int(period => period.start)
  for at, period in sorted {
    invariant every time: Int { is_lit(merged, time) == is_lit(sorted[..at], time) }

    add_latest(edit merged, period)
  }

  merged
}

// Adds a period that starts no earlier than any so far.
fn add_latest(edit merged: List<Period>, period: Period) {
  proved require are_separate(merged)
  proved require every earlier in merged { earlier.start <= period.start }
  claim are_separate(merged)
  claim every earlier in merged { earlier.start <= period.start }
  claim every time: Int {
    is_lit(merged, time) == (is_lit(old merged, time) or period.start <= time < period.end)
  }

  if period.end <= period.start { return }

  if merged.last() is some(last) and period.start <= last.end {
    merged[merged.size - 1].end = max(last.end, period.end)
  } else {
    merged.push(period)
  }
}
