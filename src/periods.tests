pub fn periods_of(pairs: [(Int, Int)]) -> List<Period> {
  pairs.map(((start, end)) => Period { start, end })
}

test "periods that overlap, nest or touch become one" {
  expect merge(periods_of([(5, 9), (1, 6), (2, 3), (9, 12)])) == periods_of([(1, 12)])
}

test "periods with a gap stay apart, in time order" {
  expect merge(periods_of([(7, 9), (1, 6), (7, 8)])) == periods_of([(1, 6), (7, 9)])
}

test "a period that ends before it starts lights nothing" {
  expect merge([]).is_empty()
  expect merge(periods_of([(4, 4), (9, 2)])).is_empty()
  expect merge(periods_of([(1, 5), (3, 2), (6, 6)])) == periods_of([(1, 5)])
}
