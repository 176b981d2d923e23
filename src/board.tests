import ./samples { june, march, outright, september, spread }

fn board_with_march(ticks: Ticks) -> Board {
  var board = Board.new(0.25)
  expect board.publish(outright(march, ticks)) is :published(_)
  board
}

test "a derived price is the anchor's minus the spread's" {
  var board = board_with_march(400)
  expect board.publish(spread(march, june, -27)) is :published(_)
  expect board.publish(spread(june, september, 7)) is :published(_)
  expect board.entries.map(entry => entry.ticks) == [400, 427, 420]
  expect board.entries.map(entry => entry.price) == [100, 106.75, 105]
}

test "a month can't come before its anchor, or be its own" {
  var board = board_with_march(400)
  expect board.publish(spread(june, september, 1)) == :refused(:anchor_not_final(june))
  expect board.publish(spread(june, june, 0)) == :refused(:anchor_not_final(june))
  expect board.entries.size == 1
}

test "one tick is the lowest price" {
  var board = board_with_march(400)
  expect board.publish(spread(march, june, 401)) == :refused(:below_one_tick)
  expect board.publish(spread(march, june, 400)) == :refused(:below_one_tick)
  expect board.publish(outright(june, 0)) == :refused(:below_one_tick)
  expect board.publish(spread(march, june, 399)) is :published(Entry { ticks: 1, .. })
}

test "a month keeps its first price" {
  var board = board_with_march(400)
  first = board.entries[0]
  expect board.publish(outright(march, each(400, 401))) == :refused(:already_published(first))
  expect board.entries == [first]
}

test "a price that's too large is refused" {
  var board = board_with_march(36_000_000_000)
  expect board.publish(spread(march, june, -1)) == :refused(:too_large)

  most = 9_000_000_000_000_000_000
  var finest = Board.new(0.000000001)
  expect finest.publish(outright(march, most)) is :published(_)
  expect finest.publish(spread(march, june, -most)) == :refused(:too_large)
}
