// Later runs, whose inputs may not give the prices that are already on the board.
import server/scenarios { run_command, write_file }
import ../main { with_tool }
import ../samples { board_header }
import ./helpers {
  agreed_with, board_text, board_to_march, command, command_with, files_in, full_board, full_report,
  march_trades, stopped, trades_header, trades_moving_september, trades_text, tuesday_trades,
  two_months, unsettled,
}

test "other trades don't change a published price" with scenarios {
  with_tool(() => {
    _ = run_command(command)
    write_file("trades.csv", trades_moving_september)
    finished = run_command(command)
    expect finished.exit_code == 1
    expect finished.stdout.lines()[2]
      == "2027-09 DISPUTED: already published at 4519.50 from spread 2027-06/2027-09 at -0.25, "
        + "which these inputs don't give"
    expect board_text() == full_board
  })
}

test "a published month is still agreed with if its anchor and backup change places"
    with scenarios {
  with_tool(() => {
    _ = run_command(command)
    write_file(
      "chain.csv",
      "month,anchor,backup\n2027-03,,\n2027-06,2027-03,\n2027-09,2027-03,2027-06\n",
    )
    write_file("trades.csv", trades_text + "2027-03,2027-09,{each("-1", "9000")},1\n")
    expect run_command(command) == agreed_with(full_report)
  })
}

test "another day's trades add nothing to a board whose front month they dispute" with scenarios {
  settle = "{command_with(tick: "1")} --workers {each(1, 4)}"
  chain = "month,anchor\n2027-03,\n2027-06,\n2027-09,\n2027-12,\n2028-03,2027-03\n2028-06,2027-09\n"
  board = board_header + """
    2027-06,100,100,,,own trades
    2027-09,103,103,,,own trades

    """
  tuesday = "2027-03,,201,1\n2027-06,,200,1\n2027-09,,103,1\n"
    + "2027-03,2028-03,-9,1\n2027-09,2028-06,-8,1\n"
  tuesday_report = """
    2027-03 REFUSED: a front month is disputed
    2027-06 DISPUTED: already published at 100 from own trades, which these inputs don't give
    2027-09 already published at 103 from own trades
    2027-12 REFUSED: it has no trades
    2028-03 REFUSED: its anchor 2027-03 is refused or disputed
    2028-06 REFUSED: a front month is disputed

    """
  monday = "2027-03,,98,1\n2027-06,,100,1\n2027-09,,103,1\n"
    + "2027-03,2028-03,-6,1\n2027-09,2028-06,-5,1\n"
  monday_report = """
    2027-03 published at 98 from own trades
    2027-06 already published at 100 from own trades
    2027-09 already published at 103 from own trades
    2027-12 REFUSED: it has no trades
    2028-03 published at 104 from spread 2027-03/2028-03 at -6
    2028-06 published at 108 from spread 2027-09/2028-06 at -5

    """
  late_report = "2027-03 already published at 98 from own trades\n"
    + "2027-06 already published at 100 from own trades\n"
    + "2027-09 already published at 103 from own trades\n"
    + "2027-12 published at 106 from own trades\n"
    + "2028-03 DISPUTED: already published at 104 from spread 2027-03/2028-03 at -6, "
    + "which these inputs don't give\n"
    + "2028-06 already published at 108 from spread 2027-09/2028-06 at -5\n"

  with_tool(() => {
    write_file("chain.csv", chain)
    write_file("day/prices.csv", board)
    write_file("trades.csv", trades_header + tuesday)
    expect run_command(settle) == unsettled(tuesday_report)
    expect files_in("day") == [board, board]

    write_file("trades.csv", trades_header + monday)
    expect run_command(settle) == unsettled(monday_report)

    // A deferred month's dispute holds back no other.
    write_file("trades.csv", trades_header + monday + "2027-03,2028-03,-8,1\n2027-12,,106,1\n")
    expect run_command(settle) == unsettled(late_report)
  })
}

test "a disputed front month is reported ahead of a new month's own fault" with scenarios {
  rows = each(
    "2027-03,2027-06,9000,1",         // below one tick
    "2027-03,2027-06,-9000000000,1",  // too large to write
    "2027-03,2027-06,1,1\n2027-03,2027-06,1,9223372036854775807",
  )

  // December has no trades, too many to count, or another price.
  december = each("", "2027-12,,1,1\n2027-12,,1,9223372036854775807\n", "2027-12,,2,1\n")

  with_tool(() => {
    write_file("chain.csv", two_months + "2027-12,\n")
    write_file("trades.csv", march_trades + "2027-12,,1,1\n")
    _ = run_command(command)
    before = files_in("day")

    write_file("trades.csv", march_trades + december + rows)
    expect run_command(command).stdout.lines()[2] == "2027-06 REFUSED: a front month is disputed"
    expect files_in("day") == before
  })
}

test "a run that disputes a front month still puts back what the ledger has fixed" with scenarios {
  with_tool(() => {
    _ = run_command(command)
    write_file("day/prices.csv", board_to_march)
    write_file("trades.csv", tuesday_trades)
    expect run_command(command).stdout.count("DISPUTED") == 3
    expect board_text() == full_board
  })
}

test "a front month that only the ledger has can be disputed, and holds back new prices"
    with scenarios {
  chain = "month,anchor\n2027-03,\n2027-06,2027-03\n2027-09,2027-06\n2027-12,\n2028-03,2027-03\n"
  rows = """
    2027-03,,100,1
    2027-03,2027-06,-2,1
    2027-06,2027-09,500,1
    2027-03,2028-03,-8,1
    2027-03,2028-03,-8,9223372036854775807

    """
  shown = board_header + "2027-03,100,100,,,own trades\n"
  ledger = shown + """
    2027-12,110,110,,,own trades
    2027-06,102,102,2027-03,-2,spread 2027-03/2027-06

    """
  stdout = """
    2027-03 already published at 100 from own trades
    2027-12 DISPUTED: already published at 110 from own trades, which these inputs don't give
    2027-06 already published at 102 from spread 2027-03/2027-06 at -2
    2028-03 REFUSED: a front month is disputed
    2027-09 REFUSED: a front month is disputed

    """

  with_tool(() => {
    write_file("chain.csv", chain)
    write_file("trades.csv", trades_header + rows)
    write_file("day/prices.csv", shown)
    write_file("day/prices.ledger", ledger)
    expect run_command(command_with(tick: "1")) == unsettled(stdout)
    expect files_in("day") == [ledger, ledger]

    // An edit that the ledger doesn't bear out is neither built on nor undone.
    edited = board_header + "2027-03,101,101,,,own trades\n"
    write_file("day/prices.csv", edited)
    expect run_command(command_with(tick: "1"))
      == stopped(2, "day/prices.csv: it doesn't match prices.ledger")
    expect files_in("day") == [edited, ledger]
  })
}
