// Why the gaps between a list's neighbors are all the gaps that there are in time.
part of periods

// The gap before period `i` is under the limit, and inside one bridge.
spec fn is_bridged(periods: [Period], bridges: [Period], limit: Int, i: Int) -> Bool {
  0 < i < periods.size and periods[i].start - periods[i - 1].end < limit and any bridge in bridges {
    bridge.start <= periods[i - 1].end and periods[i].start <= bridge.end
  }
}

// `time` is in such a gap, between two of the first `count` periods.
spec fn is_bridged_before(
  periods: [Period],
  bridges: [Period],
  limit: Int,
  count: Int,
  time: Int,
) -> Bool {
  require count <= periods.size

  any i in 1..count {
    periods[i - 1].end <= time < periods[i].start and is_bridged(periods, bridges, limit, i)
  }
}

proof fn bridged_gaps_are_listed(periods: [Period], bridges: [Period], limit: Int, time: Int) {
  require are_separate(periods), are_separate(bridges)
  claim is_in_bridged_gap(periods, bridges, limit, time)
    == is_bridged_before(periods, bridges, limit, periods.size, time)

  prove every i in 1..periods.size { is_gap(periods, periods[i - 1].end, periods[i].start) }
  prove every start in time - limit..=time {
    every end in time + 1..start + limit {
      if is_gap(periods, start, end) and every between in start..end { is_lit(bridges, between) } {
        any i in 1..periods.size {
          periods[i - 1].end == start
            and periods[i].start == end
            and is_bridged(periods, bridges, limit, i)
        }
      }
    }
  } by {
    one_period_covers(bridges, start, end)
  }
}

proof fn one_period_covers(periods: [Period], start: Int, end: Int) {
  require are_separate(periods), start < end
  claim if every time in start..end { is_lit(periods, time) } {
    any period in periods { period.start <= start and end <= period.end }
  }

  if periods.first_where(period => period.start <= start < period.end) is some(first) {
    prove not is_lit(periods, first.end)
  }
}
