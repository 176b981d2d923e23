import ./chain as chains
import ./samples { june, march, september }

const closing_window = Window.read("14:59:30-15:00:00") else panic("that's a window")

// With a window, each row begins with its time.
fn read_rows(rows: Str, lots: LotCount? = none, window: Window? = none) -> Trades {
  chain = chains.read("month,anchor\n2027-03,\n2027-06,2027-03\n2027-09,2027-06\n")
  time_column = if window is none { "" } else { "time," }
  read("{time_column}month,against,price,quantity\n{rows}", chain, 0.25, lots, window)
}

fn problem_in(rows: Str, lots: LotCount? = none, window: Window? = none) -> Text {
  _ = read_rows(rows, lots, window) catch e { return e.message }
  "accepted"
}

const in_march = Market { month: march, anchor: none }
const june_on_march = Market { month: june, anchor: march }
const september_on_june = Market { month: september, anchor: june }

test "a front month gets its own trades" {
  trades = read_rows("2027-03,,100.25,7\n2027-03,,100,1\n")
  expect trades.fills_for(in_march)
    == [Fill { ticks: 401, quantity: 7 }, Fill { ticks: 400, quantity: 1 }]
}

test "a spread is the anchor minus the month, whichever leg is named first" {
  trades = read_rows("2027-03,2027-06,-1.25,2\n2027-06,2027-03,1.50,3\n")
  expect trades.fills_for(june_on_march)
    == [Fill { ticks: -5, quantity: 2 }, Fill { ticks: -6, quantity: 3 }]
  expect trades.fills_for(in_march).is_empty()
}

test "a deferred month's own trades, and its spreads against other months, aren't used" {
  trades = read_rows("2027-06,,101,1\n2027-03,2027-09,-2,1\n2027-09,2027-03,2,1\n")
  expect trades.fills_for(each(in_march, june_on_march, september_on_june)).is_empty()
}

test "spreads against a backup are negated in the same way, and kept apart from the anchor's" {
  chain = chains.read("month,anchor,backup\n2027-03,,\n2027-06,2027-03,\n2027-09,2027-06,2027-03\n")
  rows = "2027-03,2027-09,-7,1\n2027-06,2027-09,-0.25,2\n2027-09,2027-03,7.25,3\n2027-09,,1,4\n"
  trades = read("month,against,price,quantity\n{rows}", chain, 0.25)
  expect trades.fills_for(Market { month: september, anchor: march })
    == [Fill { ticks: -28, quantity: 1 }, Fill { ticks: -29, quantity: 3 }]
  expect trades.fills_for(september_on_june) == [Fill { ticks: -1, quantity: 2 }]
  expect trades.fills_for(each(in_march, june_on_march)).is_empty()
}

test "a trade that can't be right is refused, even if it wouldn't be used" {
  expect problem_in("2027-04,,100,1") == "line 2: 2027-04 isn't in the chain"
  expect problem_in("2027-03,2027-04,1,1") == "line 2: 2027-04 isn't in the chain"
  expect problem_in("2027-03,2027-03,0,1") == "line 2: a spread needs two different months"
  expect problem_in("2027-06,,100.10,1") == "line 2: the price isn't a whole number of ticks"
}

test "only a spread may be at zero or below" {
  price = each("0", "-0.00", "-0.25", "-9000000000")
  expect problem_in("{each(march, june)},{each("", " ", "\"\"")},{price},1")
    == "line 2: a trade with no against needs a price above zero"
  expect problem_in("2027-03,{each(june, september)},{price},1") == "accepted"
}

test "a row's other mistake is reported ahead of a price at zero or below" {
  expect problem_in("2027-04,,-1,1") == "line 2: 2027-04 isn't in the chain"
  expect problem_in("2027-03,,-0.10,1") == "line 2: the price isn't a whole number of ticks"
  expect problem_in("2027-03,,-1,0").starts_with("line 2: quantity ")
}

test "a number is never rounded or stretched to fit" {
  price = each("100.2500000001", "9000000000.25", "1e30", "NaN", "")
  expect problem_in("2027-03,,{price},1").starts_with("line 2: price ")
  expect problem_in("2027-03,,100,{each("0", "-1", "1.5", "")}").starts_with("line 2: quantity ")
}

test "a total may be anything from 0 to the largest that fits in 64 bits" {
  expect problem_in("", lots: 0) == "accepted"
  expect problem_in("2027-03,,1,9223372036854775806\n2027-06,,1,1\n", lots: Int.max_value())
    == "accepted"
}

test "a larger total never wraps round, and is refused only if it's checked" {
  rows = "2027-03,,1,9223372036854775807\n2027-06,,1,9223372036854775807\n2027-09,,1,7\n"
  lots = each(5, Int.max_value())
  expect problem_in(rows, lots) == "its quantities total 18446744073709551621 lots, not {lots}"
  expect problem_in(rows) == "accepted"
}

test "a damaged file is read or refused, with no panic" (position: u8, new_byte: u8?) {
  var rows = copy "2027-03,,100.25,7\n\"2027-06\",2027-03,-1.50,3\n".bytes
  index = Int(position) % rows.size
  if new_byte is some(byte) { rows[index] = byte } else { rows.truncate(index) }
  _ = problem_in(rows.utf8_lossy())
}

test "only the trades in the window count, in any order" {
  rows = """
    15:00:00,2027-03,,1,1
    14:59:59,2027-03,,2,2
    09:00:00,2027-03,2027-06,3,3
    14:59:30,2027-06,2027-03,4,4
    """

  trades = read_rows(rows, window: closing_window)
  expect trades.fills_for(in_march) == [Fill { ticks: 8, quantity: 2 }]
  expect trades.fills_for(june_on_march) == [Fill { ticks: -16, quantity: 4 }]
}

test "a time may have spaces or quotes around it, and a blank row needs none" {
  time = each(" 14:59:30\t", "\"14:59:30\"")
  trades = read_rows(",,,,\n{time},2027-03,,1,1", window: closing_window)
  expect trades.fills_for(in_march) == [Fill { ticks: 4, quantity: 1 }]
}

test "an empty or malformed time is refused, ahead of its row's other mistakes" {
  row = "{each("", " ", "9:30:00", "24:00:00")},{each("2027-03,,1,1", "2027-06,,1,1", "x,,0,0")}"
  expect problem_in("14:59:30,2027-03,,1,1\n{row}", window: closing_window)
    == "line 3: time must be HH:MM:SS, with up to nine decimal places"
}

test "a window needs a time column, even with no trades" {
  chain = chains.read("month,anchor\n2027-03,\n")
  expect read("month,against,price,quantity\n", chain, 0.25, window: closing_window) fails Problem {
    message: "the header has no time column",
  }
}

test "a mistake is refused as usual in the window, and skipped outside it" {
  row = each(
    "2027-04,,100,1",
    "2027-03,2027-03,0,1",
    "2027-03,,100.10,1",
    "March,,100,1",
    "2027-03,,,1",
    "2027-03,,100,0",
  )

  expect problem_in(row) != "accepted"
  expect problem_in("14:59:30,{row}", window: closing_window) == problem_in(row)
  expect problem_in("09:30:00,{row}", window: closing_window) == "accepted"
}

test "a trade with no against at zero or below is refused outside the window too" {
  price = each("0", "-0.00", "+0", "-.5", "-1.", "-1e2", " -0.10 ", "-9000000001", "-0.0000000001")
  row = "09:30:00,{each(march, june)},{each("", " ", "\"\"")},{price},1"
  expect problem_in(row, window: closing_window)
    == "line 2: a trade with no against needs a price above zero"
  expect problem_in("09:30:00,2027-03,2027-06,{price},1", window: closing_window) == "accepted"
}

test "a row outside the window still needs the header's number of cells" {
  expect problem_in("09:30:00,2027-03,,100", window: closing_window)
    == "line 2: a row has a different number of cells than the header"
}

test "the total is of the rows outside the window too, so each needs a quantity" {
  rows = "14:59:30,2027-03,,1,2\n09:30:00,2027-04,,1.10,5\n"
  expect problem_in(rows, lots: 7, window: closing_window) == "accepted"
  expect problem_in(rows, lots: 2, window: closing_window) == "its quantities total 7 lots, not 2"

  with_bad_quantity = "{rows}09:30:00,2027-03,,1,{each("0", "-1", "")}\n"
  expect problem_in(with_bad_quantity, lots: 7, window: closing_window)
    .starts_with("line 4: quantity ")
}

type Column = month | against | price | quantity | comment | time
type SampleLots = Int where 1 <= it <= 120

data SampleRow {
  is_spread: Bool,
  lots: SampleLots,
  is_quoted: Bool,
  has_blank_row: Bool,
  is_in_window: Bool,
}

// A cut can leave a shorter number that still parses, or end at a comment's own line break.
fn cell_for(row: SampleRow, column: Column) -> Text {
  text: Text = match column {
    :month => "2027-03"
    :against => if row.is_spread { "2027-06" } else { "" }
    :price => "4512.25"
    :quantity => "{row.lots}"
    :comment => if row.is_quoted { "late\nfill" } else { "late" }
    :time => if row.is_in_window { "14:59:30.25" } else { "15:00:00.25" }
  }

  if row.is_quoted { "\"{text}\"" } else { text }
}

test "with the whole file's total, a copy that's cut anywhere in its trades is refused" (
  rows: [SampleRow; 3],
  last_column: Column,
  has_crlf: Bool,
) {
  window = each(none, some(closing_window))
  columns = Column.all.filter(column => column != last_column) + [last_column]
  end = if has_crlf { "\r\n" } else { "\n" }
  var text = columns.map(column => column.name).join(",") + end, trades_end = 0
  for row in rows {
    text.add(columns.map(column => cell_for(row, column)).join(",") + end)
    trades_end = text.size
    if row.has_blank_row { text.add(",,{end}") }
  }

  chain = chains.read("month,anchor\n2027-03,\n2027-06,2027-03\n")
  lots = rows.sum(row => row.lots)
  for size in 0..trades_end {
    expect read(text[..size], chain, 0.25, lots, window) fails Problem { .. }
  }

  expect read(text, chain, 0.25, lots, window).by_market
    == read(text, chain, 0.25, none, window).by_market
}
