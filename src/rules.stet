// A household's lighting rules, and the period that each one lights on a date.
import ./calendar { Date }
import ./gregorian { Weekday }
import ./periods { Period, are_in_range, is_lit }
import ./units { day, hour, minute }

// What the household's clocks show, in seconds after 00:00.
pub type TimeOfDay = Int where 0 <= it < day

const max_shift = 12 * hour

// Seconds after the sun's event, or before it if negative.
pub type Shift = Int where -max_shift <= it <= max_shift

// Where a rule starts or ends.
pub type Boundary = clock(TimeOfDay) | sunrise(Shift) | sunset(Shift)

// One bit for each weekday on which a rule starts, from Monday in the lowest.
pub type Weekdays = u8 where it < 128

// A household marks a rule "skip it when it's short" if it would rather have no light than a blink.
pub data Rule { weekdays: Weekdays, start: Boundary, end: Boundary, is_marked: Bool = false }

// A period is short if it lasts less than this.
pub const long_enough = 10 * minute

// Skipped periods bridge a gap that they cover, and so keep the lamp on, if it's shorter than this.
pub const bridge_limit = 20 * minute

// A period starts at most 25 hours before the midnight that begins its date, and ends at most 61
// after it. Both extremes are a sunrise with the largest shift, since sunsets and clock times fall
// between them. `Rule.period` claims that no rule goes further.
pub const max_before_midnight = calendar.max_sunrise_before_midnight + max_shift
pub const max_after_midnight = calendar.max_next_sunrise_after_midnight + max_shift

const clock_noon = 12 * hour

// "Sunrise until 01:00" runs past midnight, but "sunrise until 05:00" is for early summer mornings.
const end_of_small_hours = 3 * hour

fn Rule.starts_on(self, weekday: Weekday) -> Bool {
  claim result == (@weekdays / bit_of(weekday) % 2 == 1)

  ((@weekdays >> Int(weekday)) & 1) == 1
}

spec fn bit_of(weekday: Weekday) -> Int {
  match weekday {
    :monday => 0x01
    :tuesday => 0x02
    :wednesday => 0x04
    :thursday => 0x08
    :friday => 0x10
    :saturday => 0x20
    :sunday => 0x40
  }
}

// It applies to some weekday, and has a clock time at one end and the sun at the other.
pub fn Rule.needs_local_clock(self) -> Bool {
  @weekdays != 0 and (@start is :clock(_)) != (@end is :clock(_))
}

// This goes by the rule's wording, and never by the day's sunrise or sunset. Otherwise a sunset
// just after the ending time would move that end to the next evening. It uses standard time all
// year, so that a clock change can't move an end by a day either.
fn Rule.ends_next_day(self, date: Date) -> Bool {
  match (@start, @end) {
    (:clock(start), :clock(end)) => end <= start
    (:clock(start), :sunrise(_)) => start >= clock_noon
    (:sunrise(_), :clock(end)) => end < end_of_small_hours
    // It has to be morning by the sun too, since the clock may be hours from solar time.
    (:sunset(_), :clock(end)) => end < clock_noon and date.midnight + end < date.mean_noon
    (:sunset(_), :sunrise(_)) => true
    (:sunrise(_), :sunrise(_)) | (_, :sunset(_)) => false
  }
}

// The period is empty if the sun has put its start after its end, or the clocks skip all of it.
pub fn Rule.period(self, date: Date) -> Period {
  // A light that comes on at sunset is off by an afternoon or evening ending time of the same date,
  // however late the sun sets. With a morning one, it's off before the next noon.
  claim if @start is :sunset(_) and @end is :clock(time) {
    result.end < date.mean_noon + day
      and if time >= 12 * hour or date.midnight + time >= date.mean_noon {
        result.end == date.clock_time(time)
      }
  }

  // The same goes for a light that's on from a morning time until sunrise, however early that is.
  claim if @start is :clock(time) and time < 12 * hour and @end is :sunrise(shift) {
    result.end == date.sunrise + shift
  }

  claim result.start == time_of(@start, date) and result.end == stated_end(self, date)
  claim result.start >= date.midnight - max_before_midnight
    and result.end <= date.midnight + max_after_midnight

  start = match @start {
    :clock(time) => date.clock_time(time)
    :sunrise(shift) => date.sunrise + shift
    :sunset(shift) => date.sunset + shift
  }

  is_next_day = @ends_next_day(date)
  end = match @end {
    :clock(time) => date.clock_time(time + if is_next_day { day } else { 0 })
    :sunrise(shift) => shift + if is_next_day { date.next_sunrise } else { date.sunrise }
    :sunset(shift) => date.sunset + shift
  }

  Period { start, end }
}

// When a boundary falls on a date.
spec fn time_of(boundary: Boundary, date: Date) -> Int {
  match boundary {
    :clock(time) => date.clock_time(time)
    :sunrise(shift) => date.sunrise + shift
    :sunset(shift) => date.sunset + shift
  }
}

// README.md's table of the rules that end on the next day, row by row.
spec fn stated_end(rule: Rule, date: Date) -> Int {
  match (rule.start, rule.end) {
    (:clock(start), :clock(end)) if end <= start => date.clock_time(86_400 + end)
    (:clock(start), :sunrise(shift)) if start >= 12 * 3600 => date.next_sunrise + shift
    (:sunrise(_), :clock(end)) if end < 3 * 3600 => date.clock_time(86_400 + end)
    (:sunset(_), :clock(end)) if end < min(12 * 3600, date.mean_noon - date.midnight) =>
      date.clock_time(86_400 + end)
    (:sunset(_), :sunrise(shift)) => date.next_sunrise + shift
    else => time_of(rule.end, date)
  }
}

// `time` is in the rule's period for the date, whether or not that's skipped.
pub spec fn Rule.spans(self, date: Date, time: Int) -> Bool {
  @starts_on(date.weekday) and @period(date).start <= time < @period(date).end
}

pub spec fn Rule.lights(self, date: Date, time: Int) -> Bool {
  @spans(date, time) and (not @is_marked or @period(date).end - @period(date).start >= 600)
}

// The rule would light `time`, but it's marked, and its period for the date is short.
pub spec fn Rule.skips(self, date: Date, time: Int) -> Bool {
  @spans(date, time) and not @lights(date, time)
}

// What rules make of some dates.
pub data Lighting {
  lit: List<Period> = [],
  marked: List<Period> = [],   // The part of that which marked rules light.
  skipped: List<Period> = [],  // What marked rules would light, if it weren't short.
}

// One of a Lighting's lists, so that a claim can speak of all three at once.
pub type Layer = lit | marked | skipped

pub spec fn Lighting.layer(self, layer: Layer) -> [Period] {
  match layer {
    :lit => @lit
    :marked => @marked
    :skipped => @skipped
  }
}

// The rule's period for the date has `time`, and belongs in that layer.
pub spec fn Rule.adds_to(self, layer: Layer, date: Date, time: Int) -> Bool {
  match layer {
    :lit => @lights(date, time)
    :marked => @is_marked and @lights(date, time)
    :skipped => @skips(date, time)
  }
}

// Returns the period of each rule on each of its dates. They may overlap or be empty.
pub fn lighting_on(rules: [Rule], dates: [Date]) -> Lighting {
  claim every layer: Layer {
    every time: Int {
      is_lit(result.layer(layer), time) == any date in dates {
        any rule in rules { rule.adds_to(layer, date, time) }
      }
    }
  }

  claim are_in_range(result.lit)

  var lighting = Lighting {}
  for date in dates {
    invariant are_in_range(lighting.lit)

    spec earlier = lighting
    for rules_done, rule in rules {
      invariant every layer: Layer {
        every time: Int {
          is_lit(lighting.layer(layer), time)
            == (is_lit(earlier.layer(layer), time)
              or any done in rules[..rules_done] { done.adds_to(layer, date, time) })
        }
      }

      if not rule.starts_on(date.weekday) { continue }

      period = rule.period(date)
      if rule.is_marked and period.length() < long_enough {
        lighting.skipped.push(period)
      } else {
        lighting.lit.push(period)
        if rule.is_marked { lighting.marked.push(period) }
      }
    }
  }

  lighting
}
