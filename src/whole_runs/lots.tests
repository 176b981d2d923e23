// Checking the trades file against the day's volume.
import server/scenarios { CommandResult, run_command, write_file }
import ../main { with_tool }
import ./helpers { board_text, command, files_in, full_board, full_report, stopped, trades_header }

test "--lots counts every row once, even one that no month settles from" with scenarios {
  rows = "2027-03,,4512.25,30\n2027-03,,4513.25,10\n2027-03,2027-06,-6.75,5\n"
  last_rows = "2027-06,2027-09,-0.25,2\n2027-06,,4519.00,3\n2027-03,2027-09,-7.00,4\n"

  with_tool(() => {
    write_file("trades.csv", trades_header + rows)
    expect run_command("{command} --lots 54")
      == stopped(2, "trades.csv: its quantities total 45 lots, not 54")
    expect board_text() is none

    write_file("trades.csv", trades_header + rows + last_rows)
    expect run_command("{command} --lots 54") == CommandResult { stdout: full_report }
    expect board_text() == full_board
  })
}

test "the last line break is needed with --lots, and only then" with scenarios {
  text = """
    month,against,quantity,price
    2027-03,2027-06,5,-6.75
    2027-06,2027-09,2,-0.25
    2027-03,,30,4512.25
    2027-03,,10,4513.25
    """

  with_tool(() => {
    // The file ends inside its last price, at the end of that row, or after a blank row.
    write_file("trades.csv", each(text.trim_suffix("3.25"), text, "{text}\n,,,"))
    expect run_command("{command} --lots 47")
      == stopped(2, "trades.csv: it doesn't end with a line break, so it may be cut short")
    expect board_text() is none

    write_file("trades.csv", text)
    expect run_command(command) == CommandResult { stdout: full_report }
  })
}

test "the wrong --lots is refused even if every month is on the board" with scenarios {
  lots = each(0, 46, 48, Int.max_value())
  with_tool(() => {
    _ = run_command(command)
    expect run_command("{command} --lots {lots}")
      == stopped(2, "trades.csv: its quantities total 47 lots, not {lots}")
    expect files_in("day") == [full_board, full_board]
  })
}

test "--lots has to be a whole number that fits in 64 bits" with scenarios {
  value = each("-1", "47.0", "4e1", "many", "", "9223372036854775808")
  with_tool(() => {
    finished = run_command("{command} --lots={value}")
    expect finished.exit_code == 2 and finished.stdout == ""
    expect finished.stderr.starts_with("settle: --lots ")
    expect board_text() is none
  })
}
