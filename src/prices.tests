test "a price on a tick converts both ways" {
  expect to_ticks(4512.50, 0.25) == 18_050
  expect to_ticks(-6.75, 0.25) == -27
  expect from_ticks(18_050, 0.25) == 4512.50
}

test "a price between two ticks has no count" {
  expect to_ticks(4512.10, 0.25) is none
  expect to_ticks(-0.10, 0.25) is none
}

test "a count too large for a price has none" {
  expect from_ticks(9_000_000_000, 1) == 9_000_000_000
  expect from_ticks(9_000_000_001, 1) is none
  expect from_ticks(Int.max_value(), 0.25) is none
}

test "a price is written with the tick size's places" {
  expect format(4512.5, 0.25) == "4512.50"
  expect format(4510, 10) == "4510"
  expect format(110.5, 0.00390625) == "110.50000000"
  expect format(0.000000001, 0.000000001) == "0.000000001"
}

test "a written price reads back the same" (ticks: i32, tick: TickSize) {
  price = from_ticks(ticks, tick) else return
  expect Amount.read(format(price, tick)) == price
}
