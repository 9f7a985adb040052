// Why varying the periods of a few dates gives what promises.stet says of the whole calendar.
part of planner

// ## The margins around a schedule
// Each is the one before it, and a step more.

// A change that's this near can be moved into the schedule, or across its start.
spec fn Household.move_margin(self) -> Int { @vacation.variation }

// Whether such a change is held depends on the draw for the other end of its period.
spec fn Household.hold_margin(self) -> Int { @move_margin() + stated_never_short }

// That draw depends on the changes beside it.
spec fn Household.draw_margin(self) -> Int { @hold_margin() + @neighbor_range() }

spec fn is_within(margin: Int, now: Int, end: Int, time: Int) -> Bool {
  now - margin <= time <= end + margin
}

// ## The dates that a plan looks at

// Some rule puts `time` in the layer, counting the dates numbered from `first` up to `next`.
spec fn Household.dates_add_to(self, layer: Layer, first: Int, next: Int, time: Int) -> Bool {
  any number in -last_number..=last_number {
    first <= number < next and any rule in @rules { rule.adds_to(layer, @date(number), time) }
  }
}

// It has the dates from the one with the time `first`, up to the one with the time `next`.
spec fn Household.has_dates(self, lighting: Lighting, first: Int, next: Int) -> Bool {
  (from, to) = (number_at(@offset, first), number_at(@offset, next))
  periods.are_in_range(lighting.lit) and every layer: Layer {
    are_separate(lighting.layer(layer)) and every time: Int {
      is_lit(lighting.layer(layer), time) == @dates_add_to(layer, from, to, time)
    }
  }
}

// The periods are what the rules want, throughout the draw margin. That takes one second more at
// the start, since a change is a difference from the second before it.
spec fn Household.is_described_by(self, now: Int, end: Int, lit: [Period]) -> Bool {
  now < end <= now + horizon
    and are_separate(lit)
    and every time in now - @draw_margin() - 1..=end + @draw_margin() {
      is_lit(lit, time) == @wants_light(time)
    }
}

// The same for what marked rules light, which only matters to a period that may be held.
spec fn Household.is_marked_as(self, now: Int, end: Int, marked: [Period]) -> Bool {
  every time in now - @hold_margin()..=end + @hold_margin() {
    is_lit(marked, time) == @has_marked_light(time)
  }
}

// Earlier dates' periods have ended before anything that a schedule depends on, and later ones
// begin after it.
proof fn no_other_date_matters(
  home: Household,
  now: ClockTime,
  end: Int,
  lighting: Lighting,
  lit: [Period],
) {
  require now < end <= now + horizon, are_separate(lit)
  require home.has_dates(
    lighting,
    now - home.margin() - rules.max_after_midnight,
    end + home.margin() + rules.max_before_midnight + day,
  )
  require every time: Int {
    is_lit(lit, time)
      == (is_lit(lighting.lit, time)
        or periods.is_in_bridged_gap(lighting.lit, lighting.skipped, stated_bridge_limit, time))
  }

  claim home.is_described_by(now, end, lit)
  claim home.is_marked_as(now, end, lighting.marked)

  // What's bridged is known wherever the periods are, except within the limit of either end.
  spec first = now - home.margin() - 1
  spec last = end + home.margin()
  prove every time in first..=last { is_lit(lighting.lit, time) == home.is_lit_outright(time) }
  prove every time in first..=last { is_lit(lighting.skipped, time) == home.is_skipped(time) }
  prove every time in first + stated_bridge_limit..=last - stated_bridge_limit {
    is_lit(lit, time) == home.wants_light(time)
  } by {
    same_gaps(home, lighting, time)
  }
}

proof fn same_gaps(home: Household, lighting: Lighting, time: Int) {
  require every near in time - stated_bridge_limit..=time + stated_bridge_limit {
    is_lit(lighting.lit, near) == home.is_lit_outright(near)
      and is_lit(lighting.skipped, near) == home.is_skipped(near)
  }

  claim periods.is_in_bridged_gap(lighting.lit, lighting.skipped, stated_bridge_limit, time)
    == home.is_in_bridged_gap(time)
}

// ## Varying those dates' periods

proof fn edges_are_ends(periods: [Period], time: Int) {
  require are_separate(periods)
  claim is_edge(periods, time)
    == any period in periods { period.start == time or period.end == time }
  claim every period in periods {
    if period.start == time { is_lit(periods, time) }
  }

  claim every period in periods {
    if period.end == time { not is_lit(periods, time) }
  }
}

proof fn start_is_drawn(
  home: Household,
  now: ClockTime,
  end: Int,
  lit: [Period],
  varied: [Period],
  i: Int,
) {
  require home.is_described_by(now, end, lit), home.vacation.moves(lit, varied)
  require 0 <= i < lit.size, is_within(home.hold_margin(), now, end, lit[i].start)
  claim home.wants_change(lit[i].start) and home.wants_light(lit[i].start)
  claim home.drawn(lit[i].start) == varied[i].start

  time = lit[i].start
  far = home.neighbor_range()
  before = if i > 0 { max(time - far, lit[i - 1].end) } else { time - far }
  after = min(time + far, lit[i].end)
  neighbors(home, now, end, lit, time, before, after)
}

proof fn end_is_drawn(
  home: Household,
  now: ClockTime,
  end: Int,
  lit: [Period],
  varied: [Period],
  i: Int,
) {
  require home.is_described_by(now, end, lit), home.vacation.moves(lit, varied)
  require 0 <= i < lit.size, is_within(home.hold_margin(), now, end, lit[i].end)
  claim home.wants_change(lit[i].end) and not home.wants_light(lit[i].end)
  claim home.drawn(lit[i].end) == varied[i].end

  time = lit[i].end
  far = home.neighbor_range()
  before = max(time - far, lit[i].start)
  after = if i + 1 < lit.size { min(time + far, lit[i + 1].start) } else { time + far }
  neighbors(home, now, end, lit, time, before, after)
}

// A change is moved according to the edges beside it, or to the ends of the neighbor range.
proof fn neighbors(
  home: Household,
  now: ClockTime,
  end: Int,
  lit: [Period],
  time: Int,
  before: Int,
  after: Int,
) {
  require home.is_described_by(now, end, lit), is_within(home.hold_margin(), now, end, time)
  require time - home.neighbor_range() <= before <= time <= after <= time + home.neighbor_range()
  require before == time - home.neighbor_range() or (before < time and is_edge(lit, before))
  require after == time + home.neighbor_range() or (after > time and is_edge(lit, after))
  require every between in before + 1..time { not is_edge(lit, between) }
  require every between in time + 1..after { not is_edge(lit, between) }
  claim home.drawn(time)
    == if is_lit(lit, time) {
      home.vacation.destination(time, min(time - before, after - time), after - time)
    } else {
      home.vacation.destination(time, time - before, min(time - before, after - time))
    }

  far = home.neighbor_range()

  // The search through the calendar stops where the list says, on each side.
  prove home.change_before(time, time - far) == before
    and home.change_after(time, time + far) == after
}

// Whether a change is held depends on the other end of its period.
proof fn start_is_moved(
  home: Household,
  now: ClockTime,
  end: Int,
  lit: [Period],
  marked: [Period],
  drawn: [Period],
  varied: [Period],
  i: Int,
) {
  require home.is_described_by(now, end, lit), home.is_marked_as(now, end, marked)
  require home.vacation.moves(lit, drawn), vacation.keeps_marked_long(lit, drawn, marked, varied)
  require 0 <= i < lit.size, is_within(home.move_margin(), now, end, lit[i].start)
  claim home.wants_change(lit[i].start) and home.wants_light(lit[i].start)
  claim home.moved(lit[i].start) == varied[i].start

  start_is_drawn(home, now, end, lit, drawn, i)
  if lit[i].end - lit[i].start < stated_never_short { end_is_drawn(home, now, end, lit, drawn, i) }
  prove home.change_after(lit[i].start, lit[i].start + stated_never_short)
    == min(lit[i].end, lit[i].start + stated_never_short)
}

proof fn end_is_moved(
  home: Household,
  now: ClockTime,
  end: Int,
  lit: [Period],
  marked: [Period],
  drawn: [Period],
  varied: [Period],
  i: Int,
) {
  require home.is_described_by(now, end, lit), home.is_marked_as(now, end, marked)
  require home.vacation.moves(lit, drawn), vacation.keeps_marked_long(lit, drawn, marked, varied)
  require 0 <= i < lit.size, is_within(home.move_margin(), now, end, lit[i].end)
  claim home.wants_change(lit[i].end) and not home.wants_light(lit[i].end)
  claim home.moved(lit[i].end) == varied[i].end

  end_is_drawn(home, now, end, lit, drawn, i)
  if lit[i].end - lit[i].start < stated_never_short {
    start_is_drawn(home, now, end, lit, drawn, i)
  }

  prove home.change_before(lit[i].end, lit[i].end - stated_never_short)
    == max(lit[i].start, lit[i].end - stated_never_short)
}

// No change reaches the time that its neighbor had, or the time that it has now.
spec fn stay_apart(lit: [Period], varied: [Period]) -> Bool {
  are_separate(lit)
    and are_separate(varied)
    and varied.size == lit.size
    and (every i in 0..lit.size {
      varied[i].start < lit[i].end and lit[i].start < varied[i].end
    })
    and every i in 0..lit.size {
      every j in 0..i {
        varied[j].end < lit[i].start and lit[j].end < varied[i].start
      }
    }
}

// Varying changes the state at a time exactly if it moves a start or an end across that time.
proof fn crossing_flips(lit: [Period], varied: [Period], time: Int) {
  require stay_apart(lit, varied)
  claim (is_lit(varied, time) != is_lit(lit, time)) == any i in 0..lit.size {
    (lit[i].start <= time) != (varied[i].start <= time)
      or (lit[i].end <= time) != (varied[i].end <= time)
  }
}

// These are the three parts of `is_served_by`, for the varied periods.
proof fn varied_as_promised(
  home: Household,
  now: ClockTime,
  end: Int,
  lit: [Period],
  marked: [Period],
  drawn: [Period],
  varied: [Period],
) {
  require home.is_described_by(now, end, lit), home.vacation.moves(lit, drawn), are_separate(drawn)
  require home.is_marked_as(now, end, marked),
    vacation.keeps_marked_long(lit, drawn, marked, varied)
  claim stay_apart(lit, varied)
  claim every time in now..end { is_lit(varied, time) == home.has_light(time) } by {
    crossing_flips(lit, varied, time)
  }

  claim every time in now..end {
    if is_edge(varied, time) {
      any wanted in time - home.vacation.variation..=time + home.vacation.variation {
        home.wants_change(wanted)
          and time == home.moved(wanted)
          and is_lit(varied, time) == home.wants_light(wanted)
      }
    }
  }

  claim every wanted in now - home.vacation.variation..end + home.vacation.variation {
    if home.wants_change(wanted) {
      is_edge(varied, home.moved(wanted))
        and is_lit(varied, home.moved(wanted)) == home.wants_light(wanted)
    }
  } by {
    edges_are_ends(lit, wanted)
  }

  prove every i in 0..lit.size {
    if is_within(home.move_margin(), now, end, lit[i].start) {
      home.wants_change(lit[i].start)
        and home.wants_light(lit[i].start)
        and home.moved(lit[i].start) == varied[i].start
    }
  } by {
    start_is_moved(home, now, end, lit, marked, drawn, varied, i)
  }

  prove every i in 0..lit.size {
    if is_within(home.move_margin(), now, end, lit[i].end) {
      home.wants_change(lit[i].end)
        and not home.wants_light(lit[i].end)
        and home.moved(lit[i].end) == varied[i].end
    }
  } by {
    end_is_moved(home, now, end, lit, marked, drawn, varied, i)
  }
}

// ## Lemmas for the other promises

// Only a change within the variation can make the light differ from what the rules want.
proof fn light_was_wanted(home: Household, time: Int) {
  require -eon <= time <= eon, home.has_light(time)
  claim any near in time - home.vacation.variation..=time + home.vacation.variation {
    home.wants_light(near)
  }
}

// Earlier dates' periods have ended by `time`, and later ones haven't begun.
proof fn unlit_until_sunset(home: Household, rule: Rule, number: Int, time: Int) {
  require -last_number <= number < last_number
  claim if rule.start is :sunset(shift) and rule.end is :clock(end) {
    if home.ending_time(end, number) <= time < home.date(number + 1).sunset + shift {
      not home.is_lit_by(rule, time)
    }
  }
}

// Widens the dark times from `start` up to `end`, until there's light on both sides.
proof fn gap_is_within(home: Household, first: Int, last: Int, start: Int, end: Int, time: Int) {
  require first <= start <= time < end <= last < first + stated_bridge_limit
  require home.wants_light(first - 1), home.wants_light(last)
  require every between in first..last { home.is_lit_without_marks(between) }
  require every between in start..end { not home.wants_light(between) }
  decreases (start - first) + (last - end)
  claim home.is_in_bridged_gap(time)

  if not home.wants_light(start - 1) {
    gap_is_within(home, first, last, start - 1, end, time)
  } else if not home.wants_light(end) {
    gap_is_within(home, first, last, start, end + 1, time)
  } else {
    skipped_periods_never_switch(home, start)
    skipped_periods_never_switch(home, end)
    prove every between in start..end {
      not home.is_lit_outright(between) and home.is_skipped(between)
    } by {
      light_is_outright_or_bridged(home, between)
    }
  }
}

proof fn light_is_outright_or_bridged(home: Household, time: Int) {
  claim home.wants_light(time) == (home.is_lit_outright(time) or home.is_in_bridged_gap(time))
}
