// What a household's light should do at any time, whenever its switch asks. Nothing here runs.
part of planner

// ## The promised lengths
// These are in seconds, and apart from the code's own, so that one slip can't change both.

// A marked rule is skipped if it would last under ten minutes.
const stated_long_enough = 600

// Skipped periods bridge a gap of under twenty minutes.
const stated_bridge_limit = 1200

// A vacation leaves a period at least a third of its length, so it can't make one of this length
// short.
const stated_never_short = 3 * stated_long_enough

// A change moves by at most a third of the way to its neighbor, so one that's this far away or more
// leaves it the whole variation.
spec fn Household.neighbor_range(self) -> Int { 3 * @vacation.variation }

// ## What the rules want

spec fn Household.date(self, number: Int) -> Date {
  require -last_number <= number <= last_number

  date_numbered(@location, @offset, @daylight_saving, number)
}

// Some rule has the light on at `time`, whatever the others do. That counts every date.
spec fn Household.is_lit_outright(self, time: Int) -> Bool {
  any number in -last_number..=last_number {
    any rule in @rules { rule.lights(@date(number), time) }
  }
}

spec fn Household.is_skipped(self, time: Int) -> Bool {
  any number in -last_number..=last_number {
    any rule in @rules { rule.skips(@date(number), time) }
  }
}

// The light would go off around `time` for under twenty minutes, and skipped periods cover all of
// that.
spec fn Household.is_in_bridged_gap(self, time: Int) -> Bool {
  any start in time - stated_bridge_limit..=time {
    any end in time + 1..start + stated_bridge_limit {
      @is_lit_outright(start - 1)
        and @is_lit_outright(end)
        and every between in start..end { not @is_lit_outright(between) and @is_skipped(between) }
    }
  }
}

// The rule has the light on at `time`, counting every date in the calendar.
pub spec fn Household.is_lit_by(self, rule: Rule, time: Int) -> Bool {
  any number in -last_number..=last_number {
    rule.lights(@date(number), time)
      or (rule.skips(@date(number), time) and @is_in_bridged_gap(time))
  }
}

pub spec fn Household.wants_light(self, time: Int) -> Bool {
  any rule in @rules { @is_lit_by(rule, time) }
}

pub spec fn Household.wants_change(self, time: Int) -> Bool {
  @wants_light(time) != @wants_light(time - 1)
}

// The last change before `time`, or `earliest` if there's none since then.
spec fn Household.change_before(self, time: Int, earliest: Int) -> Int {
  require earliest <= time
  decreases time - earliest
  claim earliest <= result <= time
  claim result == earliest or (result < time and @wants_change(result))
  claim every between in result + 1..time { not @wants_change(between) }

  if time - 1 <= earliest { return earliest }
  if @wants_change(time - 1) { time - 1 } else { @change_before(time - 1, earliest) }
}

// The first change after `time`, or `latest` if there's none until then.
spec fn Household.change_after(self, time: Int, latest: Int) -> Int {
  require time <= latest
  decreases latest - time
  claim time <= result <= latest
  claim result == latest or (result > time and @wants_change(result))
  claim every between in time + 1..result { not @wants_change(between) }

  if time + 1 >= latest { return latest }
  if @wants_change(time + 1) { time + 1 } else { @change_after(time + 1, latest) }
}

// ## What a clock change does to a rule

// The same date, for a household whose clocks stay on standard time.
spec fn Household.standard_date(self, number: Int) -> Date {
  require -last_number <= number <= last_number

  date_numbered(@location, @offset, none, number)
}

// A boundary that would be at `standard` with no daylight saving is at `time`. A clock time is when
// the household's clocks first show what a standard clock would, and the sun's times don't move.
spec fn Household.puts(self, boundary: Boundary, standard: Int, time: Int) -> Bool {
  match boundary {
    :clock(_) => clocks.first_shows(@offset, @daylight_saving, standard + @offset, time)
    :sunrise(_) | :sunset(_) => time == standard
  }
}

// So standard time decides a rule's dates, and only its clock times move.
pub proof fn rules_follow_the_clocks(home: Household, rule: Rule, number: Int) {
  require -last_number <= number <= last_number

  spec period = rule.period(home.date(number))
  spec standard = rule.period(home.standard_date(number))
  claim home.date(number).weekday == home.standard_date(number).weekday
  claim home.puts(rule.start, standard.start, period.start)
  claim home.puts(rule.end, standard.end, period.end)

  if rule.start is :clock(start) {
    calendar.clock_times_follow_the_clocks(
      home.location, home.offset, home.daylight_saving, number, start,
    )
  }

  if rule.end is :clock(end) {
    calendar.clock_times_follow_the_clocks(
      home.location, home.offset, home.daylight_saving, number, end,
    )
    calendar.clock_times_follow_the_clocks(
      home.location,
      home.offset,
      home.daylight_saving,
      number,
      day + end,
    )
  }
}

// Once a rule has gone off, it stays off for that date, even if the clocks go back.
pub proof fn no_rule_lights_twice(home: Household, rule: Rule, number: Int, on: Int, off: Int) {
  require -last_number <= number <= last_number, on < off
  require rule.lights(home.date(number), on), not rule.lights(home.date(number), off)
  claim every later: Int {
    if later > off { not rule.lights(home.date(number), later) }
  }
}

// If one rule would end at a clock time just as another starts, they still meet, even in a skipped
// or a repeated hour. The two may belong to different dates.
pub proof fn no_gap_opens(
  home: Household,
  first: Rule,
  first_number: Int,
  second: Rule,
  second_number: Int,
) {
  require -last_number <= first_number <= last_number, -last_number <= second_number <= last_number
  require first.end is :clock(_), second.start is :clock(_)
  require first.period(home.standard_date(first_number)).end
    == second.period(home.standard_date(second_number)).start
  claim first.period(home.date(first_number)).end == second.period(home.date(second_number)).start

  rules_follow_the_clocks(home, first, first_number)
  rules_follow_the_clocks(home, second, second_number)
}

// ## What a mark does to the light around it

// Some rule would have the light on at `time`, if none were marked.
spec fn Household.is_lit_without_marks(self, time: Int) -> Bool {
  any number in -last_number..=last_number {
    any rule in @rules { rule.spans(@date(number), time) }
  }
}

// Light that would be unbroken without marks never goes off for less than twenty minutes.
pub proof fn no_mark_opens_a_short_gap(home: Household, start: Int, end: Int, time: Int) {
  require start <= time < end < start + stated_bridge_limit,
    home.wants_light(start - 1),
    home.wants_light(end)
  require every between in start..end { home.is_lit_without_marks(between) }
  claim home.wants_light(time)

  light_is_outright_or_bridged(home, time)
  if not home.wants_light(time) { gap_is_within(home, start, end, time, time + 1, time) }
}

// The lamp only comes on or goes off where a period that isn't skipped starts or ends.
pub proof fn skipped_periods_never_switch(home: Household, time: Int) {
  require home.wants_change(time)
  claim home.is_lit_outright(time) == home.wants_light(time)
  claim home.is_lit_outright(time - 1) == home.wants_light(time - 1)

  light_is_outright_or_bridged(home, time)
  light_is_outright_or_bridged(home, time - 1)
}

// ## What a vacation makes of that

// Where a vacation's draw puts the change that the rules want at `time`. It knows nothing of marks.
spec fn Household.drawn(self, time: Int) -> Int {
  require -3 * eon <= time <= 3 * eon
  claim time - @vacation.variation <= result <= time + @vacation.variation

  far = @neighbor_range()
  before = time - @change_before(time, time - far)
  after = @change_after(time, time + far) - time
  lit_length = if @wants_light(time) { after } else { before }
  @vacation.destination(time, min(before, lit_length), min(after, lit_length))
}

// A marked rule that's long enough has the light on at `time`.
spec fn Household.has_marked_light(self, time: Int) -> Bool {
  any number in -last_number..=last_number {
    any rule in @rules { rule.is_marked and rule.lights(@date(number), time) }
  }
}

// The change at `time` starts or ends a lit period that a marked rule has a part in, and that the
// draws would leave under ten minutes. They can't do that to one of half an hour.
spec fn Household.is_held(self, time: Int) -> Bool {
  require -2 * eon <= time <= 2 * eon

  start = if @wants_light(time) { time } else { @change_before(time, time - stated_never_short) }
  end = if @wants_light(time) { @change_after(time, time + stated_never_short) } else { time }
  end - start < stated_never_short
    and @drawn(end) - @drawn(start) < stated_long_enough
    and any between in start..end { @has_marked_light(between) }
}

// When the light makes the change that the rules want at `time`.
pub spec fn Household.moved(self, time: Int) -> Int {
  require -2 * eon <= time <= 2 * eon
  claim time - @vacation.variation <= result <= time + @vacation.variation

  if @is_held(time) { time } else { @drawn(time) }
}

// No two changes meet or swap. A period or a gap keeps at least a third of its length.
pub proof fn changes_keep_their_order(home: Household, first: Int, second: Int) {
  require -eon <= first < second <= eon, home.wants_change(first), home.wants_change(second)
  claim 3 * (home.moved(second) - home.moved(first)) >= second - first
}

// Each end of a lit period moves by at most a third of its length, so the period is never more than
// five thirds as long as the rules asked.
pub proof fn periods_stay_in_proportion(home: Household, start: Int, end: Int) {
  require -eon <= start < end <= eon, home.wants_change(start), home.wants_change(end)
  require every time in start..end { home.wants_light(time) }
  claim 3 * (home.moved(start) - start).abs() <= end - start
  claim 3 * (home.moved(end) - end).abs() <= end - start
  claim 3 * (home.moved(end) - home.moved(start)) <= 5 * (end - start)
}

// A lit period in which a marked rule has a part lasts ten minutes or more, on vacation too. That
// leaves out only a skipped period that's keeping the lamp on through a short gap.
pub proof fn marked_rules_never_blink(
  home: Household,
  rule: Rule,
  start: Int,
  time: Int,
  end: Int,
) {
  require -eon <= start <= time < end <= eon, home.wants_change(start), home.wants_change(end)
  require every between in start..end { home.wants_light(between) }
  require home.rules.has(rule), rule.is_marked, home.is_lit_by(rule, time)
  require not home.is_in_bridged_gap(time)
  claim end - start >= stated_long_enough
  claim home.moved(end) - home.moved(start) >= stated_long_enough

  prove home.has_marked_light(time)
  prove home.change_after(start, start + stated_never_short) == min(end, start + stated_never_short)
  prove home.change_before(end, end - stated_never_short) == max(start, end - stated_never_short)
}

// With no marked rule, every period lights however short it is, and every change goes to its draw.
pub proof fn unmarked_rules_are_never_skipped_or_held(home: Household, time: Int) {
  require -eon <= time <= eon, every rule in home.rules { not rule.is_marked }
  claim home.moved(time) == home.drawn(time)
  claim home.wants_light(time) == any rule in home.rules {
    any number in -last_number..=last_number { rule.spans(home.date(number), time) }
  }
}

// The light is as the rules want it, unless a change has been moved across `time`.
pub spec fn Household.has_light(self, time: Int) -> Bool {
  require -eon <= time <= eon

  @wants_light(time) != any wanted in time - @vacation.variation..=time + @vacation.variation {
    @wants_change(wanted) and (wanted <= time) != (@moved(wanted) <= time)
  }
}

// ## What a schedule says

// A switch that obeys the plan has the light as above, and the plan's changes are exactly the
// wanted ones, each at the time that it's moved to.
pub spec fn Household.is_served_by(self, plan: Schedule) -> Bool {
  variation = @vacation.variation
  obeys = every time in plan.now..plan.until {
    state_at(plan.is_on, plan.changes, time) == @has_light(time)
  }

  adds_none = every change in plan.changes {
    any wanted in change.time - variation..=change.time + variation {
      @wants_change(wanted)
        and change.time == @moved(wanted)
        and change.is_on == @wants_light(wanted)
    }
  }

  drops_none = every wanted in plan.now - variation..plan.until + variation {
    if @wants_change(wanted) and plan.now < @moved(wanted) < plan.until {
      any change in plan.changes {
        change.time == @moved(wanted) and change.is_on == @wants_light(wanted)
      }
    }
  }

  obeys and adds_none and drops_none
}

// Where two of a household's schedules overlap, they have the same states and the same changes,
// whenever they were asked for and however much room they had.
pub proof fn asking_again_changes_nothing(home: Household, one: Schedule, other: Schedule) {
  require home.is_served_by(one), home.is_served_by(other)
  claim every time in max(one.now, other.now)..min(one.until, other.until) {
    state_at(one.is_on, one.changes, time) == state_at(other.is_on, other.changes, time)
  }

  claim every change in one.changes {
    if other.now < change.time < other.until { other.changes.has(change) }
  }
}

// When a rule from sunset until the clock time `end` is over, if it starts on that date. Only a
// time in the morning, by both the standard clock and the mean sun, is on the next day.
spec fn Household.ending_time(self, end: TimeOfDay, number: Int) -> Int {
  require -last_number <= number <= last_number

  date = @date(number)
  is_morning = end < 12 * hour and date.midnight + end < date.mean_noon
  date.clock_time(end + if is_morning { 24 * hour } else { 0 })
}

// Such a rule leaves the light off from its ending time until the next date's sunset, however late
// the sun set. Only another rule, or a vacation's variation, can have it on in between.
pub proof fn late_sunset_leaves_the_night_dark(
  home: Household,
  plan: Schedule,
  rule: Rule,
  number: Int,
  time: Int,
) {
  require home.is_served_by(plan), -last_number <= number < last_number
  require plan.now <= time < plan.until, state_at(plan.is_on, plan.changes, time)
  claim if rule.start is :sunset(shift) and rule.end is :clock(end) {
    variation = home.vacation.variation
    next_start = home.date(number + 1).sunset + shift
    if home.ending_time(end, number) + variation <= time < next_start - variation {
      any other in home.rules {
        other != rule
          and any near in time - variation..=time + variation { home.is_lit_by(other, near) }
      }
    }
  }

  light_was_wanted(home, time)
  if range_list(time - home.vacation.variation, time + home.vacation.variation + 1)
        .first_where(near => home.wants_light(near))
      is some(near) {
    // Some rule wanted the light then, and it can't have been this one.
    unlit_until_sunset(home, rule, number, near)
  }
}
