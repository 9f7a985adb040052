import ./units { day, hour, minute }

fn evenings(count: Size) -> List<Period> {
  List.filled_by(count, i => Period { start: i * day + 18 * hour, end: i * day + 23 * hour })
}

test "changes spread over the whole variation, both ways, and differ from day to day" {
  varied = Vacation { seed: 7, variation: 20 * minute }.vary(evenings(365))
  starts = varied.map(period => period.start % day - 18 * hour)
  ends = varied.map(period => period.end % day - 23 * hour)
  expect starts != ends
  for shifts in [starts, ends] {
    expect shifts.any(shift => shift < -19 * minute) and shifts.any(shift => shift > 19 * minute)
    expect Set.of(shifts).size > 300
  }
}

test "another seed gives other times" {
  expect Vacation { seed: 1, variation: hour }.vary(evenings(3))
    != Vacation { seed: 2, variation: hour }.vary(evenings(3))
}

test "a short period or gap keeps at least a third of its length" (seed: u32) {
  varied = Vacation { seed, variation: hour }.vary([
    Period { start: 0, end: 90 },
    Period { start: 180, end: day },
  ])
  expect varied[0].end - varied[0].start >= 30 and varied[1].start - varied[0].end >= 30
}

test "half an hour moves by up to ten minutes at each end, both ways" {
  lit = Period { start: 18 * hour, end: 18 * hour + 30 * minute }
  varied = List.filled_by(
    1000,
    seed => Vacation { seed: u32(seed), variation: 30 * minute }.vary([lit])[0],
  )
  starts = varied.map(period => period.start - lit.start)
  ends = varied.map(period => period.end - lit.end)
  for shifts in [starts, ends] {
    expect shifts.all(shift => shift.abs() <= 10 * minute)
    expect shifts.any(shift => shift < -9 * minute) and shifts.any(shift => shift > 9 * minute)
  }
}

// These are small enough for 400 seeds to reach every second that a change may go to.
type Length = Int where 1 <= it <= 40
type SmallVariation = Int where 0 <= it <= 10

fn seconds_between(first: Int, last: Int) -> Set<Int> {
  Set.of(List.filled_by(last - first + 1, i => first + i))
}

test "a change goes to every second that the limits allow, and to no other" (
  gap_before: Length,
  length: Length,
  gap_after: Length,
  variation: SmallVariation,
) {
  lit = [
    Period { start: -day, end: -gap_before },
    Period { start: 0, end: length },
    Period { start: length + gap_after, end: day },
  ]

  varied = List.filled_by(400, seed => Vacation { seed: u32(seed), variation }.vary(lit)[1])
  most = min(variation, length / 3)
  expect Set.of(varied.map(period => period.start))
    == seconds_between(-min(most, gap_before / 3), most)
  expect Set.of(varied.map(period => period.end - length))
    == seconds_between(-most, min(most, gap_after / 3))
}

// Switches on vacation would jump to other times if an upgrade changed the generator. These
// times were recorded from the first version.
test "a seed gives the same times in every release" {
  expect Vacation { seed: 7, variation: 20 * minute }.vary(evenings(1))
    == [Period { start: 65_214, end: 83_832 }]
}
