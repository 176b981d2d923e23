// These tests run the real main on a simulated machine. The rest are in whole_runs/, by subject.
import server/scenarios { CommandResult, run_command, write_file }
import ./whole_runs/helpers {
  agreed_with, board_text, chain_text, command, command_with, full_board, full_report,
  some_unsettled, stopped, trades_header, trades_text,
}

// Runs the scene on a machine that has the program, and a sample chain.csv and trades.csv.
pub fn with_tool(scene: fn()) {
  files = [("chain.csv", chain_text.bytes), ("trades.csv", trades_text.bytes)]
  scenarios.run(main, autostart: false, files: files, scene)
}

test "a day is settled, and running it again changes nothing" with scenarios {
  with_tool(() => {
    expect run_command(command) == CommandResult { stdout: full_report }
    expect board_text() == full_board
    expect run_command(command) == agreed_with(full_report)
    expect board_text() == full_board
  })
}

test "the clerk is told why each month was refused" with scenarios {
  (rows, expected) = each(
    ("", "2027-03 REFUSED: it has no trades"),
    ("2027-03,,1,1", "2027-06 REFUSED: no spread traded against 2027-03"),
    ("2027-06,2027-09,1,1", "2027-09 REFUSED: its anchor 2027-06 is refused or disputed"),
    ("2027-03,,1,1\n2027-03,2027-06,1,1", "2027-06 REFUSED: its price would be below one tick"),
    (
      "2027-03,,9000000000,1\n2027-03,2027-06,-1,1",
      "2027-06 REFUSED: its price would be too large to write",
    ),
    (
      "2027-03,,1,1\n2027-03,,1,9223372036854775807",
      "2027-03 REFUSED: its total quantity is too large to count",
    ),
  )

  with_tool(() => {
    write_file("trades.csv", trades_header + rows)
    finished = run_command(command)
    expect finished.exit_code == 1 and finished.stderr == some_unsettled
    expect finished.stdout.lines().has(expected)
    (month, _) = expected.cut(' ')
    expect board_text() is some(text) and not text.contains("\n{month}")
  })
}

test "bad input exits with 2 and publishes nothing" with scenarios {
  with_tool(() => {
    expect run_command(command_with(chain: "x")) == stopped(2, "x: no such file or folder")
    expect run_command(command_with(tick: each("0", "-1", "0.0000000001"))).exit_code == 2
    expect run_command("{command} --workers 0").exit_code == 2

    write_file("trades.csv", trades_text + "2027-03,,4512.10,1\n")
    expect run_command(command)
      == stopped(2, "trades.csv: line 6: the price isn't a whole number of ticks")
    expect board_text() is none
  })
}
