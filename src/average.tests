fn of_pairs(pairs: [(Ticks, Quantity)]) -> Ticks {
  of(pairs.map(((ticks, quantity)) => Fill { ticks, quantity }))
}

test "larger trades count for more" {
  expect of_pairs([(100, 3), (104, 1)]) == 101
  expect of_pairs([(100, 2), (101, 1)]) == 100
  expect of_pairs([(100, 1), (101, 2)]) == 101
}

test "a tie goes away from zero" {
  expect of_pairs([(100, 1), (101, 1)]) == 101
  expect of_pairs([(-100, 1), (-101, 1)]) == -101
  expect of_pairs([(-1, 1), (1, 1)]) == 0
}

test "there's no average of no trades" { expect of([]) fails :no_trades }

test "the largest trades don't overflow" {
  most = 9_000_000_000_000_000_000
  expect of_pairs([(most, Int.max_value() - 1), (most, 1)]) == most
  expect of_pairs([(-most, Int.max_value())]) == -most
  expect of_pairs([(1, Int.max_value()), (1, 1)]) fails :too_much_volume
}
