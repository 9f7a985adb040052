// Moves each change a little, so that an empty house doesn't look as if it's on a timer.
import random
import ./periods { Period, are_in_range, are_separate, is_lit, overlap }
import ./rules { long_enough }
import ./units { eon }

// Each change moves by up to `variation` seconds either way. It's 0 when the household is at home.
pub data Vacation { seed: u32 = 0, variation: Variation = 0 }

pub type Variation = Int where 0 <= it <= 255 * 60

// A change takes up to a third of the time on each side, so it can't meet its neighbor.
const share = 3

// Each end can take a third of a period, which leaves a third. So one that lasts this long is still
// long enough for a marked rule, however its ends move.
const never_short = share * long_enough

// How far away a change can be, and still affect the light at some time. That takes three steps.
pub fn Vacation.influence(self) -> Int {
  // A change can move across that time from this far away.
  to_change = @variation

  // Whether it's held depends on where the other end of its period goes, unless that period is
  // too long to become short.
  to_other_end = never_short

  // That depends on the next change beyond, if a share of the distance is under the variation.
  to_neighbor = share * @variation

  to_change + to_other_end + to_neighbor
}

// The draw depends on the change's own time and not on when the switch asks, so it's repeatable.
fn Vacation.draw(self, time: Int, choices: Int) -> Int {
  require choices >= 1
  claim 0 <= result < choices

  var rng = random.stream(@seed, time)
  rng.below(choices)
}

// Where a change goes, if it may take a share of `before` seconds before it and `after` after it.
pub spec fn Vacation.destination(self, time: Int, before: Int, after: Int) -> Int {
  require -3 * eon <= time <= 3 * eon, before >= 0, after >= 0
  claim time - min(@variation, before / 3) <= result <= time + min(@variation, after / 3)

  back = min(@variation, before / 3)
  forward = min(@variation, after / 3)
  time - back + @draw(time, back + forward + 1)
}

fn Vacation.move(self, time: Int, before: Int, after: Int) -> Int {
  proved require time.abs() <= 3 * eon and before >= 0 and after >= 0
  claim result == @destination(time, before, after)

  earliest = time - min(@variation, before / share)
  latest = time + min(@variation, after / share)
  earliest + @draw(time, latest - earliest + 1)
}

pub fn Vacation.vary(self, periods: [Period]) -> List<Period> {
  proved require are_separate(periods) and are_in_range(periods)

  // No period is added, lost or merged with another, and none moves further than was asked.
  claim result.size == periods.size and are_separate(result)
  claim are_within(@variation, periods, result)
  claim @moves(periods, result)

  ample = share * @variation
  List.filled_by(periods.size, i => {
    Period { start, end } = periods[i]
    gap_before = if i > 0 { start - periods[i - 1].end } else { ample }
    gap_after = if i + 1 < periods.size { periods[i + 1].start - end } else { ample }

    // The length limits a move outward too, so that a short period stays short.
    length = end - start
    Period {
      start: @move(start, before: min(gap_before, length), after: length),
      end: @move(end, before: length, after: min(gap_after, length)),
    }
  })
}

// Puts back each period that varying has made short, if a marked rule lights any of it.
pub fn keep_marked_long(periods: [Period], varied: [Period], marked: [Period]) -> List<Period> {
  proved require are_separate(periods) and are_in_range(periods) and are_separate(marked)
  proved require are_within(eon, periods, varied)
  claim keeps_marked_long(periods, varied, marked, result)

  List.filled_by(periods.size, i => {
    is_held = varied[i].length() < long_enough and overlap(marked, periods[i])
    if is_held { periods[i] } else { varied[i] }
  })
}

pub spec fn keeps_marked_long(
  periods: [Period],
  varied: [Period],
  marked: [Period],
  kept: [Period],
) -> Bool {
  varied.size == periods.size and kept.size == periods.size and every i, period in periods {
    is_held = varied[i].end - varied[i].start < 600
      and any time in period.start..period.end { is_lit(marked, time) }
    kept[i] == if is_held { period } else { varied[i] }
  }
}

// Each start and end has gone to its destination. Beyond three variations, a neighbor has no
// effect.
pub spec fn Vacation.moves(self, periods: [Period], varied: [Period]) -> Bool {
  are_separate(periods)
    and are_in_range(periods)
    and varied.size == periods.size
    and every i, period in periods {
      far = 3 * @variation
      length = min(far, period.end - period.start)
      gap_before = if i > 0 { min(far, period.start - periods[i - 1].end) } else { far }
      gap_after = if i + 1 < periods.size {
        min(far, periods[i + 1].start - period.end)
      } else {
        far
      }

      varied[i].start == @destination(period.start, min(gap_before, length), length)
        and varied[i].end == @destination(period.end, length, min(gap_after, length))
    }
}

pub spec fn are_within(limit: Int, periods: [Period], varied: [Period]) -> Bool {
  varied.size == periods.size and every i, period in periods {
    (varied[i].start - period.start).abs() <= limit and (varied[i].end - period.end).abs() <= limit
  }
}
