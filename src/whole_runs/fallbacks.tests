// Months that settle from a backup, or from an earlier day's board.
import server/scenarios { CommandResult, run_command, write_file }
import ../main { with_tool }
import ../samples { board_header }
import ./helpers {
  agreed_with, board_rows, board_text, chain_text, command, command_with, damaged_row, full_report,
  march_trades, previous_board, stopped, trades_header, trades_text, unsettled, with_previous,
}

const chain_with_backups = """
  month,anchor,backup
  2027-03,,
  2027-06,2027-03,
  2027-09,2027-06,2027-03
  2027-12,2027-09,2027-06

  """

test "a month falls back on its backup, and keeps that price when a late spread comes"
    with scenarios {
  rows = "2027-06,2027-09,-0.25,2\n2027-03,2027-09,-7.00,1\n2027-09,2027-03,7.25,1\n"
    + "2027-09,2027-12,-1.50,4\n"
  first_report = """
    2027-03 published at 4512.50 from own trades
    2027-06 REFUSED: no spread traded against 2027-03
    2027-09 published at 4519.75 from spread 2027-03/2027-09 at -7.25
    2027-12 published at 4521.25 from spread 2027-09/2027-12 at -1.50

    """
  second_report = """
    2027-03 already published at 4512.50 from own trades
    2027-06 published at 4519.25 from spread 2027-03/2027-06 at -6.75
    2027-09 already published at 4519.75 from spread 2027-03/2027-09 at -7.25
    2027-12 already published at 4521.25 from spread 2027-09/2027-12 at -1.50

    """

  with_tool(() => {
    write_file("chain.csv", chain_with_backups)
    write_file("trades.csv", march_trades + rows)
    expect run_command(command) == unsettled(first_report)
    expect board_rows()[1] == "2027-09,4519.75,18079,2027-03,-29,spread 2027-03/2027-09"

    write_file("trades.csv", march_trades + rows + "2027-03,2027-06,-6.75,5\n")
    expect run_command(command) == CommandResult { stdout: second_report }
  })
}

test "a source that fails refuses the month, though its backup would serve" with scenarios {
  (rows, reason) = each(
    ("2027-06,2027-09,4512.50,1", "its price would be below one tick"),
    ("2027-06,2027-09,-9000000000,1", "its price would be too large to write"),
    (
      "2027-06,2027-09,1,1\n2027-06,2027-09,1,9223372036854775807",
      "its total quantity is too large to count",
    ),
  )

  with_tool(() => {
    write_file("chain.csv", chain_with_backups)
    write_file("trades.csv", march_trades + "2027-03,2027-06,0,1\n2027-03,2027-09,0,1\n" + rows)
    expect run_command(command).stdout.lines()[2] == "2027-09 REFUSED: {reason}"
    expect board_rows().size == 2
  })
}

test "too large a quantity against a refused anchor is passed over only if there's another source"
    with scenarios {
  rows = "2027-06,2027-09,1,1\n2027-06,2027-09,1,9223372036854775807\n2027-03,2027-09,0,1\n"
  (chain, words) = each(
    (chain_text, "REFUSED: its total quantity is too large to count"),
    (chain_with_backups, "published at 4512.50 from spread 2027-03/2027-09 at 0.00"),
  )

  with_tool(() => {
    write_file("chain.csv", chain)
    write_file("trades.csv", march_trades + rows)
    expect run_command(command).stdout.lines()[2] == "2027-09 {words}"
  })
}

test "against one refused anchor, too large a quantity refuses only the month with no backup"
    with scenarios {
  chain = """
    month,anchor,backup
    2027-03,,
    2027-06,2027-03,
    2027-09,2027-06,
    2027-12,2027-06,2027-03
    2028-03,2027-03,

    """
  rows = """
    2027-03,,100,1
    2027-06,2027-09,-1,1
    2027-06,2027-09,-1,9223372036854775807
    2027-06,2027-12,-2,1
    2027-06,2027-12,-2,9223372036854775807
    2027-03,2027-12,-4,1
    2027-03,2028-03,-9000000000,1

    """
  stdout = """
    2027-03 published at 100 from own trades
    2027-06 REFUSED: no spread traded against 2027-03
    2028-03 REFUSED: its price would be too large to write
    2027-09 REFUSED: its total quantity is too large to count
    2027-12 published at 104 from spread 2027-03/2027-12 at -4

    """

  with_tool(() => {
    write_file("chain.csv", chain)
    write_file("trades.csv", trades_header + rows)
    expect run_command("{command_with(tick: "1")} --workers 2") == unsettled(stdout)
  })
}

test "a month falls back on the previous spread, and is disputed once that source is gone"
    with scenarios {
  rows = "2027-03,2027-09,-7.00,1\n2027-09,2027-12,-1.50,4\n2027-06,2027-12,-9.00,50\n"
  first_report = """
    2027-03 published at 4512.50 from own trades
    2027-06 published at 4518.50 from previous spread 2027-03/2027-06 at -6.00
    2027-09 published at 4519.50 from spread 2027-03/2027-09 at -7.00
    2027-12 published at 4521.00 from spread 2027-09/2027-12 at -1.50

    """
  last_report = "2027-03 already published at 4512.50 from own trades\n"
    + "2027-06 DISPUTED: already published at 4518.50 from previous spread 2027-03/2027-06 "
    + "at -6.00, which these inputs don't give\n"
    + "2027-09 already published at 4519.50 from spread 2027-03/2027-09 at -7.00\n"
    + "2027-12 already published at 4521.00 from spread 2027-09/2027-12 at -1.50\n"

  with_tool(() => {
    write_file("chain.csv", chain_with_backups)
    write_file("trades.csv", march_trades + rows)
    write_file("previous.csv", previous_board)
    expect run_command(with_previous) == CommandResult { stdout: first_report }
    expect board_rows().has("2027-06,4518.50,18074,2027-03,-24,previous spread 2027-03/2027-06")
    expect scenarios.read_file("previous.csv") == previous_board

    // The late spread gives the same price, but it isn't the source that the board names.
    write_file("trades.csv", march_trades + rows + "2027-03,2027-06,-6.00,5\n")
    expect run_command(with_previous) == agreed_with(first_report)
    expect run_command(command) == unsettled(last_report)
  })
}

test "the previous spread against the backup is the last resort" with scenarios {
  // The space before backup is dropped.
  chain = "month,anchor, backup\n2027-03,,\n2027-06,2027-03,\n2027-09,2027-06,2027-03\n"
  previous = board_header + """
    2027-03,4500.00,18000,,,own trades
    2027-09,4511.25,18045,2027-03,-45,spread 2027-03/2027-09

    """
  stdout = """
    2027-03 published at 4520.00 from own trades
    2027-06 published at 4526.00 from spread 2027-03/2027-06 at -6.00
    2027-09 published at 4531.25 from previous spread 2027-03/2027-09 at -11.25

    """

  with_tool(() => {
    write_file("chain.csv", chain)
    write_file("trades.csv", trades_header + "2027-03,,4520.00,10\n2027-03,2027-06,-6.00,2\n")
    write_file("previous.csv", previous)
    expect run_command(with_previous) == CommandResult { stdout }
  })
}

test "if every source is passed over, the clerk is told why for each" with scenarios {
  stdout = "2027-03 published at 4512.50 from own trades\n"
    + "2027-06 REFUSED: no spread traded against 2027-03; no previous spread against 2027-03\n"
    + "2027-09 published at 4520.50 from previous spread 2027-03/2027-09 at -8.00\n"
    + "2027-12 REFUSED: no spread traded against 2027-09; its backup 2027-06 is refused or "
    + "disputed; no previous spread against 2027-09; no previous spread against 2027-06\n"

  with_tool(() => {
    write_file("chain.csv", chain_with_backups)
    write_file("trades.csv", march_trades + "2027-06,2027-09,-0.25,2\n2027-06,2027-12,-2.00,1\n")
    write_file(
      "previous.csv",
      board_header + """
        2027-03,4500.00,18000,,,own trades
        2027-09,4508.00,18032,2027-03,-32,spread 2027-03/2027-09

        """,
    )
    expect run_command(with_previous) == unsettled(stdout)
  })
}

test "--previous rescues neither a front month nor a price below one tick" with scenarios {
  stdout = """
    2027-03 published at 1.00 from own trades
    2027-12 REFUSED: it has no trades
    2027-06 REFUSED: its price would be below one tick
    2027-09 REFUSED: its anchor 2027-06 is refused or disputed

    """
  rows = "2027-03,,1.00,1\n2027-03,2027-06,1.00,1\n2027-06,2027-09,-0.25,2\n"

  with_tool(() => {
    write_file("chain.csv", "month,anchor\n2027-03,\n2027-12,\n2027-06,2027-03\n2027-09,2027-06\n")
    write_file("trades.csv", trades_header + rows)
    write_file("previous.csv", previous_board)
    expect run_command(with_previous) == unsettled(stdout)
  })
}

test "--previous has to be a board at today's tick size, even if no month needs it" with scenarios {
  half_ticks =
    "2027-03,4500.0,9000,,,own trades\n2027-06,4506.0,9012,2027-03,-12,spread 2027-03/2027-06\n"

  // December's price is 12 ticks above September's, so a spread of -11 doesn't give it.
  wrong_spread = previous_board.replace("2027-09,-12,", "2027-09,-11,")
  (text, problem) = each(
    (board_header + half_ticks, "line 2: {damaged_row}"),
    (wrong_spread, "line 6: {damaged_row}"),
    ("", "the header has no month column"),
    (trades_text, "the header has no ticks column"),
  )

  with_tool(() => {
    expect run_command(with_previous) == stopped(2, "previous.csv: no such file or folder")
    write_file("previous.csv", text)
    expect run_command(with_previous) == stopped(2, "previous.csv: {problem}")
    expect board_text() is none

    write_file("previous.csv", board_header)
    expect run_command(with_previous) == CommandResult { stdout: full_report }
  })
}

test "a board with previous spreads serves as the next day's --previous" with scenarios {
  stdout = """
    2027-03 published at 100.00 from own trades
    2027-06 published at 106.00 from previous spread 2027-03/2027-06 at -6.00
    2027-09 published at 108.00 from previous spread 2027-06/2027-09 at -2.00

    """

  with_tool(() => {
    write_file("trades.csv", march_trades)
    write_file("previous.csv", previous_board)
    expect run_command(with_previous).exit_code == 0

    write_file("trades.csv", trades_header + "2027-03,,100,1\n")
    expect run_command("{command_with(board: "next")} --previous day/prices.csv")
      == CommandResult { stdout }
  })
}
