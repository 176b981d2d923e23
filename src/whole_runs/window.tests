// Settling from the trades in a closing window.
import server/scenarios { CommandResult, run_command, write_file }
import ../main { with_tool }
import ./helpers {
  board_text, board_to_june, command, full_board, full_report, needs_price, report_to_june, stopped,
  timed_header, timed_trades, two_months, unsettled, with_window,
}

test "a day is settled from its window, and a later run goes by its own" with scenarios {
  later_report = "2027-03 already published at 4512.50 from own trades\n"
    + "2027-06 already published at 4519.25 from spread 2027-03/2027-06 at -6.75\n"
    + "2027-09 DISPUTED: already published at 4519.50 from spread 2027-06/2027-09 at -0.25, "
    + "which these inputs don't give\n"

  with_tool(() => {
    write_file("trades.csv", timed_trades)
    expect run_command(with_window) == CommandResult { stdout: full_report }
    expect run_command("{command} --window 14:59:40-15:00:00") == unsettled(later_report)
    expect board_text() == full_board
  })
}

test "the window has its start and not its end, to the nanosecond" with scenarios {
  text = """
    time,month,against,price,quantity
    14:59:29.999999999,2027-03,,100.00,1
    14:59:30,2027-03,,200.00,1
    14:59:59.999999999,2027-03,,202.00,1
    15:00:00,2027-03,,400.00,1
    14:59:30.000,2027-03,2027-06,-1.00,1
    15:00:00.0,2027-03,2027-06,-9.00,1

    """
  stdout = """
    2027-03 published at 201.00 from own trades
    2027-06 published at 202.00 from spread 2027-03/2027-06 at -1.00

    """

  with_tool(() => {
    write_file("chain.csv", two_months)
    write_file("trades.csv", text)
    expect run_command(with_window) == CommandResult { stdout }
  })
}

test "a source with no trades in the window counts as untraded" with scenarios {
  chain = "month,anchor,backup\n2027-03,,\n2028-03,,\n2027-06,2027-03,\n2027-09,2027-06,2027-03\n"
  rows = """
    2027-03,,4520.00,40,14:59:45
    2028-03,,4560.00,3,10:00:00
    2027-03,2027-06,-8.00,5,13:00:00
    2027-06,2027-09,-4.00,5,14:00:00
    2027-03,2027-09,-13.00,2,14:59:31.5

    """
  stdout = """
    2027-03 published at 4520.00 from own trades
    2028-03 REFUSED: it has no trades
    2027-06 published at 4526.75 from previous spread 2027-03/2027-06 at -6.75
    2027-09 published at 4533.00 from spread 2027-03/2027-09 at -13.00

    """

  with_tool(() => {
    write_file("chain.csv", chain)
    write_file("trades.csv", timed_header + rows)
    write_file("previous.csv", board_to_june)
    expect run_command("{with_window} --previous previous.csv") == unsettled(stdout)
  })
}

test "a malformed time is refused with --window, and ignored without it" with scenarios {
  rows = "2027-03,,4512.25,30,14:59:41\n2027-03,,4513.25,10,{each("14:59", "")}\n"
    + "2027-03,2027-06,-6.75,5,14:59:50\n"

  with_tool(() => {
    write_file("chain.csv", two_months)
    write_file("trades.csv", timed_header + rows)
    expect run_command(with_window)
      == stopped(2, "trades.csv: line 3: time must be HH:MM:SS, with up to nine decimal places")
    expect board_text() is none
    expect run_command(command) == CommandResult { stdout: report_to_june }
  })
}

test "--window needs a time column" with scenarios {
  with_tool(() => {
    expect run_command(with_window) == stopped(2, "trades.csv: the header has no time column")
    expect board_text() is none
  })
}

test "--window has to be two times, with the start before the end" with scenarios {
  value = each("15:00:00-15:00:00", "15:00:00-14:59:30", "14:59-15:00", "15:00:00", "")
  with_tool(() => {
    write_file("trades.csv", timed_trades)
    finished = run_command("{command} --window={value}")
    expect finished.exit_code == 2 and finished.stdout == ""
    expect finished.stderr.starts_with("settle: --window must be START-END")
    expect board_text() is none
  })
}

test "with --window, --lots is still the whole day's volume" with scenarios {
  with_tool(() => {
    write_file("trades.csv", timed_trades)
    expect run_command("{with_window} --lots 47")
      == stopped(2, "trades.csv: its quantities total 277 lots, not 47")
    expect board_text() is none
    expect run_command("{with_window} --lots 277") == CommandResult { stdout: full_report }
  })
}

test "a spread whose second month was left out is refused outside the window too" with scenarios {
  with_tool(() => {
    // The spread at 11:15:02 loses its second month.
    write_file("trades.csv", timed_trades.replace("2027-06,-9.00", ",-9.00"))
    expect run_command(with_window) == stopped(2, "trades.csv: line 4: {needs_price}")
    expect board_text() is none
  })
}

test "mistakes outside the window are skipped, apart from a price at zero or below" with scenarios {
  // The first row is between two ticks, and the last is a spread of a month against itself.
  first_rows = timed_header + "2027-03,,4470.10,200,09:30:00\n"
  last_rows = """
    2027-03,,4512.25,30,14:59:41
    2027-03,2027-06,-6.75,5,14:59:50
    2027-03,2027-03,0,3,15:00:00

    """
  stdout = """
    2027-03 published at 4512.25 from own trades
    2027-06 published at 4519.00 from spread 2027-03/2027-06 at -6.75

    """

  with_tool(() => {
    write_file("chain.csv", two_months)
    write_file("trades.csv", first_rows + "2027-04,,4480.00,7,10:00:00\n" + last_rows)
    expect run_command("{with_window} --lots 245") == CommandResult { stdout }

    write_file("trades.csv", first_rows + "2027-03,,-9.00,7,10:00:00\n" + last_rows)
    expect run_command("{with_window} --lots 245")
      == stopped(2, "trades.csv: line 3: {needs_price}")
  })
}
