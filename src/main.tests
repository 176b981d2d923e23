// These tests run the real main on a simulated machine.
import tasks
import server/scenarios { CommandResult, run_command, start_command, write_file }

const command = "--chain chain.csv --trades trades.csv --tick 0.25 --board day"
const chain_text = "month,anchor\n2027-03,\n2027-06,2027-03\n2027-09,2027-06\n"
const trades_header = "month,against,price,quantity\n"
const trades_text = """
  month,against,price,quantity
  2027-03,,4512.25,30
  2027-03,,4513.25,10
  2027-03,2027-06,-6.75,5
  2027-09,2027-06,0.25,2

  """

const full_board = """
  month,price,ticks,anchor,spread_ticks,note
  2027-03,4512.50,18050,,,own trades
  2027-06,4519.25,18077,2027-03,-27,spread 2027-03/2027-06
  2027-09,4519.50,18078,2027-06,-1,spread 2027-06/2027-09

  """

const full_report = """
  2027-03 published at 4512.50 from own trades
  2027-06 published at 4519.25 from spread 2027-03/2027-06 at -6.75
  2027-09 published at 4519.50 from spread 2027-06/2027-09 at -0.25

  """

const some_unsettled = "settle: some months are refused or disputed\n"
const needs_price = "a trade with no against needs a price above zero"

fn with_tool(scene: fn()) {
  files = [("chain.csv", chain_text.bytes), ("trades.csv", trades_text.bytes)]
  scenarios.run(main, autostart: false, files: files, scene)
}

fn board_text() -> Text? { scenarios.read_file("day/prices.csv") }

fn stopped(exit_code: Int, message: Str) -> CommandResult {
  CommandResult { exit_code, stderr: "settle: {message}\n" }
}

test "a day is settled, and running it again changes nothing" with scenarios {
  with_tool(() => {
    expect run_command(command) == CommandResult { stdout: full_report }
    expect board_text() == full_board
    expect run_command(command)
      == CommandResult { stdout: full_report.replace("published", "already published") }
    expect board_text() == full_board
  })
}

test "the clerk is told why each month was refused" with scenarios {
  (rows, expected) = each(
    ("", "2027-03 REFUSED: it has no trades"),
    ("2027-03,,1,1", "2027-06 REFUSED: no spread traded against 2027-03"),
    ("2027-06,2027-09,1,1", "2027-09 REFUSED: its anchor 2027-06 is refused or disputed"),
    ("2027-03,,1,1\n2027-03,2027-06,1,1", "2027-06 REFUSED: its price would be below one tick"),
    (
      "2027-03,,9000000000,1\n2027-03,2027-06,-1,1",
      "2027-06 REFUSED: its price would be too large to write",
    ),
    (
      "2027-03,,1,1\n2027-03,,1,9223372036854775807",
      "2027-03 REFUSED: its total quantity is too large to count",
    ),
  )

  with_tool(() => {
    write_file("trades.csv", trades_header + rows)
    finished = run_command(command)
    expect finished.exit_code == 1 and finished.stderr == some_unsettled
    expect finished.stdout.lines().has(expected)
    expect board_text() is some(text) and not text.contains("\n{expected.first_bytes(7)}")
  })
}

test "other trades don't change a published price" with scenarios {
  with_tool(() => {
    _ = run_command(command)
    write_file("trades.csv", trades_text.replace(",0.25,2", ",0.50,2"))
    finished = run_command(command)
    expect finished.exit_code == 1
    expect finished.stdout.lines()[2]
      == "2027-09 DISPUTED: already published at 4519.50 from spread 2027-06/2027-09 at -0.25, "
        + "which these inputs don't give"
    expect board_text() == full_board
  })
}

test "a month whose row was cut off the board isn't published at another price" with scenarios {
  with_tool(() => {
    _ = run_command(command)
    write_file("day/prices.csv", full_board.lines()[..3].join("\n") + "\n")
    write_file("trades.csv", trades_text.replace(",0.25,2", ",0.50,2"))
    finished = run_command(command)
    expect board_text() == full_board
    expect finished.exit_code == 1 and finished.stdout.contains("2027-09 DISPUTED")
  })
}

const chain_with_backups = """
  month,anchor,backup
  2027-03,,
  2027-06,2027-03,
  2027-09,2027-06,2027-03
  2027-12,2027-09,2027-06

  """

const march_trades = trades_header + "2027-03,,4512.25,30\n2027-03,,4513.25,10\n"

fn unsettled(stdout: Str) -> CommandResult {
  CommandResult { exit_code: 1, stdout, stderr: some_unsettled }
}

test "a month falls back on its backup, and keeps that price when a late spread comes"
    with scenarios {
  rows = "2027-06,2027-09,-0.25,2\n2027-03,2027-09,-7.00,1\n2027-09,2027-03,7.25,1\n"
    + "2027-09,2027-12,-1.50,4\n"
  first_report = """
    2027-03 published at 4512.50 from own trades
    2027-06 REFUSED: no spread traded against 2027-03
    2027-09 published at 4519.75 from spread 2027-03/2027-09 at -7.25
    2027-12 published at 4521.25 from spread 2027-09/2027-12 at -1.50

    """
  second_report = """
    2027-03 already published at 4512.50 from own trades
    2027-06 published at 4519.25 from spread 2027-03/2027-06 at -6.75
    2027-09 already published at 4519.75 from spread 2027-03/2027-09 at -7.25
    2027-12 already published at 4521.25 from spread 2027-09/2027-12 at -1.50

    """

  with_tool(() => {
    write_file("chain.csv", chain_with_backups)
    write_file("trades.csv", march_trades + rows)
    expect run_command(command) == unsettled(first_report)
    expect board_rows()[1] == "2027-09,4519.75,18079,2027-03,-29,spread 2027-03/2027-09"

    write_file("trades.csv", march_trades + rows + "2027-03,2027-06,-6.75,5\n")
    expect run_command(command) == CommandResult { stdout: second_report }
  })
}

test "a source that fails refuses the month, though its backup would serve" with scenarios {
  (rows, reason) = each(
    ("2027-06,2027-09,4512.50,1", "its price would be below one tick"),
    ("2027-06,2027-09,-9000000000,1", "its price would be too large to write"),
    (
      "2027-06,2027-09,1,1\n2027-06,2027-09,1,9223372036854775807",
      "its total quantity is too large to count",
    ),
  )

  with_tool(() => {
    write_file("chain.csv", chain_with_backups)
    write_file("trades.csv", march_trades + "2027-03,2027-06,0,1\n2027-03,2027-09,0,1\n" + rows)
    expect run_command(command).stdout.lines()[2] == "2027-09 REFUSED: {reason}"
    expect board_rows().size == 2
  })
}

test "too large a quantity against a refused anchor is passed over only if there's another source"
    with scenarios {
  rows = "2027-06,2027-09,1,1\n2027-06,2027-09,1,9223372036854775807\n2027-03,2027-09,0,1\n"
  (chain, words) = each(
    (chain_text, "REFUSED: its total quantity is too large to count"),
    (chain_with_backups, "published at 4512.50 from spread 2027-03/2027-09 at 0.00"),
  )

  with_tool(() => {
    write_file("chain.csv", chain)
    write_file("trades.csv", march_trades + rows)
    expect run_command(command).stdout.lines()[2] == "2027-09 {words}"
  })
}

test "a published month is still agreed with if its anchor and backup change places"
    with scenarios {
  with_tool(() => {
    _ = run_command(command)
    write_file(
      "chain.csv",
      "month,anchor,backup\n2027-03,,\n2027-06,2027-03,\n2027-09,2027-03,2027-06\n",
    )
    write_file("trades.csv", trades_text + "2027-03,2027-09,{each("-1", "9000")},1\n")
    expect run_command(command)
      == CommandResult { stdout: full_report.replace("published", "already published") }
  })
}

const with_previous = "{command} --previous previous.csv"
const previous_board = """
  month,price,ticks,anchor,spread_ticks,note
  2026-12,4490.00,17960,,,own trades
  2027-03,4500.00,18000,2026-12,-40,spread 2026-12/2027-03
  2027-09,4508.00,18032,2027-03,-32,spread 2027-03/2027-09
  2027-06,4506.00,18024,2027-09,8,previous spread 2027-09/2027-06
  2027-12,4511.00,18044,2027-09,-12,spread 2027-09/2027-12

  """

test "a month falls back on the previous spread, and is disputed once that source is gone"
    with scenarios {
  rows = "2027-03,2027-09,-7.00,1\n2027-09,2027-12,-1.50,4\n2027-06,2027-12,-9.00,50\n"
  first_report = """
    2027-03 published at 4512.50 from own trades
    2027-06 published at 4518.50 from previous spread 2027-03/2027-06 at -6.00
    2027-09 published at 4519.50 from spread 2027-03/2027-09 at -7.00
    2027-12 published at 4521.00 from spread 2027-09/2027-12 at -1.50

    """
  last_report = "2027-03 already published at 4512.50 from own trades\n"
    + "2027-06 DISPUTED: already published at 4518.50 from previous spread 2027-03/2027-06 "
    + "at -6.00, which these inputs don't give\n"
    + "2027-09 already published at 4519.50 from spread 2027-03/2027-09 at -7.00\n"
    + "2027-12 already published at 4521.00 from spread 2027-09/2027-12 at -1.50\n"

  with_tool(() => {
    write_file("chain.csv", chain_with_backups)
    write_file("trades.csv", march_trades + rows)
    write_file("previous.csv", previous_board)
    expect run_command(with_previous) == CommandResult { stdout: first_report }
    expect board_rows().has("2027-06,4518.50,18074,2027-03,-24,previous spread 2027-03/2027-06")
    expect scenarios.read_file("previous.csv") == previous_board

    // The late spread gives the same price, but it isn't the source that the board names.
    write_file("trades.csv", march_trades + rows + "2027-03,2027-06,-6.00,5\n")
    expect run_command(with_previous)
      == CommandResult { stdout: first_report.replace("published", "already published") }
    expect run_command(command) == unsettled(last_report)
  })
}

test "if every source is passed over, the clerk is told why for each" with scenarios {
  stdout = "2027-03 published at 4512.50 from own trades\n"
    + "2027-06 REFUSED: no spread traded against 2027-03; no previous spread against 2027-03\n"
    + "2027-09 published at 4520.50 from previous spread 2027-03/2027-09 at -8.00\n"
    + "2027-12 REFUSED: no spread traded against 2027-09; its backup 2027-06 is refused or "
    + "disputed; no previous spread against 2027-09; no previous spread against 2027-06\n"

  with_tool(() => {
    write_file("chain.csv", chain_with_backups)
    write_file("trades.csv", march_trades + "2027-06,2027-09,-0.25,2\n2027-06,2027-12,-2.00,1\n")
    write_file(
      "previous.csv",
      """
        month,price,ticks,anchor,spread_ticks,note
        2027-03,4500.00,18000,,,own trades
        2027-09,4508.00,18032,2027-03,-32,spread 2027-03/2027-09

        """,
    )
    expect run_command(with_previous) == unsettled(stdout)
  })
}

test "--previous rescues neither a front month nor a price below one tick" with scenarios {
  stdout = """
    2027-03 published at 1.00 from own trades
    2027-12 REFUSED: it has no trades
    2027-06 REFUSED: its price would be below one tick
    2027-09 REFUSED: its anchor 2027-06 is refused or disputed

    """
  rows = "2027-03,,1.00,1\n2027-03,2027-06,1.00,1\n2027-06,2027-09,-0.25,2\n"

  with_tool(() => {
    write_file("chain.csv", "month,anchor\n2027-03,\n2027-12,\n2027-06,2027-03\n2027-09,2027-06\n")
    write_file("trades.csv", trades_header + rows)
    write_file("previous.csv", previous_board)
    expect run_command(with_previous) == unsettled(stdout)
  })
}

test "--previous has to be a board at today's tick size, even if no month needs it" with scenarios {
  header = "month,price,ticks,anchor,spread_ticks,note\n"
  half_ticks =
    "2027-03,4500.0,9000,,,own trades\n2027-06,4506.0,9012,2027-03,-12,spread 2027-03/2027-06\n"
  damaged = "this row is damaged, or was settled with another tick size"
  (text, problem) = each(
    (header + half_ticks, "line 2: {damaged}"),
    (previous_board.replace(",-12,", ",-11,"), "line 6: {damaged}"),
    ("", "the header has no month column"),
    (trades_text, "the header has no ticks column"),
  )

  with_tool(() => {
    expect run_command(with_previous) == stopped(2, "previous.csv: no such file or folder")
    write_file("previous.csv", text)
    expect run_command(with_previous) == stopped(2, "previous.csv: {problem}")
    expect board_text() is none

    write_file("previous.csv", header)
    expect run_command(with_previous) == CommandResult { stdout: full_report }
  })
}

test "a board with previous spreads serves as the next day's --previous" with scenarios {
  stdout = """
    2027-03 published at 100.00 from own trades
    2027-06 published at 106.00 from previous spread 2027-03/2027-06 at -6.00
    2027-09 published at 108.00 from previous spread 2027-06/2027-09 at -2.00

    """

  with_tool(() => {
    write_file("trades.csv", march_trades)
    write_file("previous.csv", previous_board)
    expect run_command(with_previous).exit_code == 0

    write_file("trades.csv", trades_header + "2027-03,,100,1\n")
    expect run_command(command.replace("day", "next --previous day/prices.csv"))
      == CommandResult { stdout }
  })
}

test "bad input exits with 2 and publishes nothing" with scenarios {
  with_tool(() => {
    expect run_command(command.replace("chain.csv", "x")) == stopped(2, "x: no such file or folder")
    expect run_command(command.replace("0.25", each("0", "-1", "0.0000000001"))).exit_code == 2
    expect run_command("{command} --workers 0").exit_code == 2

    write_file("trades.csv", trades_text + "2027-03,,4512.10,1\n")
    expect run_command(command)
      == stopped(2, "trades.csv: line 6: the price isn't a whole number of ticks")
    expect board_text() is none
  })
}

test "a circle through a backup is refused" with scenarios {
  with_tool(() => {
    write_file(
      "chain.csv",
      "month,anchor,backup\n2027-03,,\n2027-06,2027-03,2027-09\n2027-09,2027-06,\n",
    )
    expect run_command(command)
      == stopped(2, "chain.csv: line 3: the anchors and backups of 2027-06 go round in a circle")
    expect board_text() is none
  })
}

test "a spread whose second month was left out is refused" with scenarios {
  rows = """
    2027-03,,4512.25,30
    2027-03,,4513.25,10
    2027-03,,-6.75,5
    2027-03,2027-06,-6.75,5
    2027-06,2027-09,-0.25,2

    """

  with_tool(() => {
    write_file("trades.csv", trades_header + rows)
    expect run_command(command) == stopped(2, "trades.csv: line 4: {needs_price}")
    expect board_text() is none

    write_file("trades.csv", trades_header + rows.replace(",,-6.75", ",2027-06,-6.75"))
    expect run_command(command) == CommandResult { stdout: full_report }
  })
}

test "a deferred month's own trade at zero is refused, though it wouldn't be used" with scenarios {
  with_tool(() => {
    write_file("trades.csv", trades_text + "2027-06,,0,18\n")
    expect run_command(command) == stopped(2, "trades.csv: line 6: {needs_price}")
    expect board_text() is none
  })
}

test "a month may trade at one tick, and a spread at zero" with scenarios {
  rows = "2027-03,,0.25,1\n2027-03,2027-06,0,3\n2027-06,2027-09,0.25,2\n"
  stdout = """
    2027-03 published at 0.25 from own trades
    2027-06 published at 0.25 from spread 2027-03/2027-06 at 0.00
    2027-09 REFUSED: its price would be below one tick

    """

  with_tool(() => {
    write_file("trades.csv", trades_header + rows)
    expect run_command(command) == unsettled(stdout)
  })
}

test "--lots counts every row once, even one that no month settles from" with scenarios {
  rows = "2027-03,,4512.25,30\n2027-03,,4513.25,10\n2027-03,2027-06,-6.75,5\n"
  last_rows = "2027-06,2027-09,-0.25,2\n2027-06,,4519.00,3\n2027-03,2027-09,-7.00,4\n"

  with_tool(() => {
    write_file("trades.csv", trades_header + rows)
    expect run_command("{command} --lots 54")
      == stopped(2, "trades.csv: its quantities total 45 lots, not 54")
    expect board_text() is none

    write_file("trades.csv", trades_header + rows + last_rows)
    expect run_command("{command} --lots 54") == CommandResult { stdout: full_report }
    expect board_text() == full_board
  })
}

test "the last line break is needed with --lots, and only then" with scenarios {
  text = """
    month,against,quantity,price
    2027-03,2027-06,5,-6.75
    2027-06,2027-09,2,-0.25
    2027-03,,30,4512.25
    2027-03,,10,4513.25
    """

  with_tool(() => {
    write_file("trades.csv", each(text.trim_suffix("3.25"), text, "{text}\n,,,"))
    expect run_command("{command} --lots 47")
      == stopped(2, "trades.csv: it doesn't end with a line break, so it may be cut short")
    expect board_text() is none

    write_file("trades.csv", text)
    expect run_command(command) == CommandResult { stdout: full_report }
  })
}

test "the wrong --lots is refused even if every month is on the board" with scenarios {
  lots = each(0, 46, 48, Int.max_value())
  with_tool(() => {
    _ = run_command(command)
    expect run_command("{command} --lots {lots}")
      == stopped(2, "trades.csv: its quantities total 47 lots, not {lots}")
    expect board_text() == full_board and scenarios.read_file("day/prices.ledger") == full_board
  })
}

test "--lots has to be a whole number that fits in 64 bits" with scenarios {
  value = each("-1", "47.0", "4e1", "many", "", "9223372036854775808")
  with_tool(() => {
    finished = run_command("{command} --lots={value}")
    expect finished.exit_code == 2 and finished.stdout == ""
    expect finished.stderr.starts_with("settle: --lots ")
    expect board_text() is none
  })
}

test "a board with another tick size is left alone" with scenarios {
  with_tool(() => {
    _ = run_command(command)
    reason = "this row is damaged, or was settled with another tick size"
    expect run_command(command.replace("0.25", "0.05"))
      == stopped(2, "day/prices.csv: line 2: {reason}")
    expect board_text() == full_board
  })
}

test "a board that isn't text is reported as damaged" with scenarios {
  with_tool(() => {
    write_file("day/prices.csv", [0xff])
    expect run_command(command) == stopped(2, "day/prices.csv: it isn't UTF-8 text")
  })
}

test "a board with no ledger, or with one that's behind, is built on" with scenarios {
  with_tool(() => {
    write_file("day/prices.csv", full_board.lines()[..3].join("\n"))
    if each(false, true) {
      write_file("day/prices.ledger", full_board.lines()[..2].join("\n"))
    }

    finished = run_command(command)
    expect finished.exit_code == 0 and finished.stdout.count("already published") == 2
    expect board_text() == full_board and scenarios.read_file("day/prices.ledger") == full_board
  })
}

test "a board that its ledger doesn't bear out is left alone" with scenarios {
  edited = full_board.replace("4519.50,18078,2027-06,-1", "4519.75,18079,2027-06,-2")
  (name, text, message) = each(
    ("prices.csv", edited, "prices.csv: it doesn't match prices.ledger"),
    ("prices.ledger", edited, "prices.csv: it doesn't match prices.ledger"),
    ("prices.ledger", "", "prices.ledger: the header has no month column"),
  )

  with_tool(() => {
    _ = run_command(command)
    write_file("day/{name}", text)
    files = (board_text(), scenarios.read_file("day/prices.ledger"))
    expect run_command(command) == stopped(2, "day/{message}")
    expect (board_text(), scenarios.read_file("day/prices.ledger")) == files
  })
}

test "a board that was moved away is neither started afresh nor put back" with scenarios {
  with_tool(() => {
    _ = run_command(command)
    scenarios.remove_file("day/prices.csv")
    expect run_command(command) == stopped(
      2,
      "day/prices.csv: it's missing, so copy prices.ledger to it, or use a new folder",
    )
    expect board_text() is none
  })
}

test "a board that can't be written exits with 3" with scenarios {
  with_tool(() => {
    scenarios.set_disk_fault(:full)
    finished = run_command(command)
    expect finished.exit_code == 3 and finished.stdout == ""
    expect finished.stderr.starts_with("settle: the board may be incomplete: ")
  })
}

test "a lost report exits with 3, and the board is whole" with scenarios {
  with_tool(() => {
    process = start_command(command)
    process.close_output()
    expect process.wait_for_exit(1m) == 3
    expect board_text() == full_board
  })
}

test "after a kill, a power cut or a bad disk, another run finishes the board" with scenarios {
  with_tool(() => {
    results = simulate(() => tasks.map_index(2, _ => run_command(command)))

    // What's left is whole rows, with every price that was reported.
    survivors = board_text() else ""
    expect full_board.starts_with(survivors) and (survivors == "" or survivors.ends_with("\n"))
    if results.any(finished => finished.exit_code == 0) { expect survivors == full_board }
    expect results.count(finished => finished.stdout.contains("2027-06 published")) <= 1

    expect run_command(command).exit_code == 0
    scenarios.power_loss()
    expect board_text() == full_board
  })
}

test "--workers sets how many months can share a save, and is 4 by default" with scenarios {
  (option, workers) = each(("--workers 1", 1), ("--workers 2", 2), ("", 4), ("--workers 6", 6))
  months = List.filled_by(24, n => "{2027 + n}-03")

  with_tool(() => {
    write_file("chain.csv", "month,anchor\n" + months.map(month => "{month},\n").join(""))
    write_file("trades.csv", trades_header + months.map(month => "{month},,1,1\n").join(""))
    scenarios.set_disk_fault(:slow(1s))

    // A member watches the board grow.
    process = start_command("{command} {option}")
    var sizes: List<Int> = [0]
    while process.wait_for_exit(100ms) is none {
      if board_text() is some(text) { sizes.push_unique(text.lines().size - 1) }
    }

    expect process.exit_code() == 0
    expect List.filled_by(sizes.size - 1, i => sizes[i + 1] - sizes[i]).max() == workers
  })
}

// Months are numbers here. There are few, and prices are small, so that trades often share a month
// and results often fall below one tick.
type MonthNumber = Int where 1 <= it <= 4
type FewTicks = Int where -6 <= it <= 12
type FewLots = Int where 1 <= it <= 3
type Market = own | anchor_first | anchor_second | other(MonthNumber)
data SampleTrade { month: MonthNumber, against: MonthNumber?, ticks: FewTicks, lots: FewLots }

// One run's inputs. `anchors[i]` is the anchor of month i + 1.
data SampleDay { anchors: List<Int?>, trades: List<SampleTrade> }

// Works out a month's own price, or its spread's, from the words of SPEC.md and NOTES.md.
fn model_mean(month: Int, day: SampleDay) -> Int? {
  anchor = day.anchors[month - 1]
  var lots = List<Int>()
  for trade in day.trades {
    for _ in 0..trade.lots {
      if anchor is none and trade.month == month and trade.against is none {
        lots.push(trade.ticks)
      }

      if anchor == trade.month and trade.against == month { lots.push(trade.ticks) }
      if anchor is some(leg) and trade.month == month and trade.against == leg {
        lots.push(-trade.ticks)
      }
    }
  }

  if lots.is_empty() { return none }
  (F64(lots.sum()) / F64(lots.size)).round().to_int()
}

fn model_price(month: Int, day: SampleDay) -> Int? {
  mean = try model_mean(month, day)
  price = if day.anchors[month - 1] is some(leg) {
    (try model_price(leg, day)) - mean
  } else {
    mean
  }

  if price >= 1 { price } else { none }
}

fn month_cell(month: Int?) -> Text {
  if month is some(number) { "2027-0{number}" } else { "" }
}

// The month's row on a board that only this day's inputs have gone into.
fn model_row(month: Int, day: SampleDay) -> Text? {
  ticks = try model_price(month, day)
  var source = ",,own trades"
  if day.anchors[month - 1] is some(anchor) {
    spread = try model_mean(month, day)
    source = "{month_cell(anchor)},{spread},spread {month_cell(anchor)}/{month_cell(month)}"
  }

  "{month_cell(month)},{(F64(ticks) / 4).to_fixed(2)},{ticks},{source}"
}

type Sample = (MonthNumber, Market, FewTicks, FewLots)

fn sample_day(anchor_choices: [u8; 4], samples: [Sample]) -> SampleDay {
  // Each month is a front month, or is anchored on a later one.
  var anchors = List<Int?>()
  for i, choice in anchor_choices {
    month = i + 1
    distance = Int(choice) % (4 - i)
    anchors.push(if distance == 0 { none } else { month + distance })
  }

  var trades = List<SampleTrade>()
  for (month, market, ticks, lots) in samples {
    var trade = SampleTrade { month, against: none, ticks, lots }
    match (market, anchors[month - 1]) {
      (:anchor_first, some(anchor)) => (trade.month, trade.against) = (anchor, month)
      (:anchor_second, some(anchor)) => trade.against = anchor
      (:other(leg), _) if leg != month => trade.against = leg
      else => {}
    }

    trades.push(trade)
  }

  SampleDay { anchors, trades }
}

fn run_day(day: SampleDay, gives_lots: Bool = false) -> CommandResult {
  var chain = "month,anchor\n", rows = copy trades_header
  for i, anchor in day.anchors { chain.add("{month_cell(i + 1)},{month_cell(anchor)}\n") }
  for SampleTrade { month, against, ticks, lots } in day.trades {
    rows.add("{month_cell(month)},{month_cell(against)},{F64(ticks) / 4},{lots}\n")
  }

  write_file("chain.csv", chain)
  write_file("trades.csv", rows)
  option = if gives_lots { " --lots {day.trades.sum(trade => trade.lots)}" } else { "" }
  run_command(command + option)
}

fn board_rows() -> List<Text> {
  text = board_text() else panic("a run always saves a board")
  text.lines()[1..].map(line => Text(line))
}

// Plays a clerk who is refused once for each trade with no `against` at zero or below, and who then
// gives it a price above zero. Returns the day as it's been corrected.
fn correct_refused_trades(take day: SampleDay) -> SampleDay {
  before = board_text()
  while day.trades.find_where(trade => trade.against is none and trade.ticks <= 0) is some(i) {
    expect run_day(day) == stopped(2, "trades.csv: line {i + 2}: {needs_price}")
    expect board_text() == before
    day.trades[i].ticks = 1 - day.trades[i].ticks
  }

  day
}

test "the board matches a simple model" (
  anchor_choices: [u8; 4],
  samples: [Sample; 12],
  gives_lots: Bool,
) with scenarios {
  with_tool(() => {
    day = correct_refused_trades(sample_day(anchor_choices, samples))
    expected = [1, 2, 3, 4].filter_map(month => model_row(month, day))
    expect run_day(day, gives_lots).exit_code == if expected.size == 4 { 0 } else { 1 }
    expect board_rows().sorted() == expected
  })
}

table Status | words: Str {
  published  | "published at"
  kept       | "already published at"
  disputed   | "DISPUTED:"
  refused    | "REFUSED:"
}

// What a run should say of a month, given the rows that were already on the board.
fn model_status(month: Int, day: SampleDay, earlier: [Text]) -> Status {
  var row = model_row(month, day)
  if day.anchors[month - 1] is some(anchor)
      and model_status(anchor, day, earlier) is :disputed | :refused {
    row = none
  }

  match earlier.first_where(line => line.starts_with(month_cell(month))) {
    some(line) => if row == line { :kept } else { :disputed }
    none => if row is none { :refused } else { :published }
  }
}

type TradeCount = Int where 0 <= it <= 12

// The first run has only some of the trades, and one month may have another anchor by the second.
test "a second run with other inputs matches a simple model" (
  anchor_choices: [u8; 4],
  samples: [Sample; 12],
  early_count: TradeCount,
  moved: MonthNumber,
  new_choice: u8,
) with scenarios {
  var later_choices = anchor_choices
  later_choices[moved - 1] = new_choice

  with_tool(() => {
    _ = run_day(correct_refused_trades(sample_day(anchor_choices, samples[..early_count])))
    earlier = board_rows()
    day = correct_refused_trades(sample_day(later_choices, samples))
    finished = run_day(day)

    var added = List<Text>(), exit_code = 0
    lines = finished.stdout.lines().sorted()
    expect lines.size == 4
    for month in 1..=4 {
      status = model_status(month, day, earlier)
      expect lines[month - 1].starts_with("{month_cell(month)} {status.words}")
      if status is :published {
        added.push(model_row(month, day) else panic("it has a price"))
      }

      if status is :disputed | :refused { exit_code = 1 }
    }

    expect finished.exit_code == exit_code
    expect board_rows()[..earlier.size] == earlier
    expect board_rows()[earlier.size..].sorted() == added
  })
}
