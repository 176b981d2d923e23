// These tests run the real main on a simulated machine.
import server/scenarios { CommandResult, run_command, start_command, write_file }

const command = "--chain chain.csv --trades trades.csv --tick 0.25 --board day"
const chain_text = "month,anchor\n2027-03,\n2027-06,2027-03\n2027-09,2027-06\n"
const trades_header = "month,against,price,quantity\n"
const trades_text = """
  month,against,price,quantity
  2027-03,,4512.25,30
  2027-03,,4513.25,10
  2027-03,2027-06,-6.75,5
  2027-09,2027-06,0.25,2

  """

const full_board = """
  month,price,ticks,anchor,spread_ticks,note
  2027-03,4512.50,18050,,,own trades
  2027-06,4519.25,18077,2027-03,-27,spread 2027-03/2027-06
  2027-09,4519.50,18078,2027-06,-1,spread 2027-06/2027-09

  """

const full_report = """
  2027-03 published at 4512.50 from own trades
  2027-06 published at 4519.25 from spread 2027-03/2027-06 at -6.75
  2027-09 published at 4519.50 from spread 2027-06/2027-09 at -0.25

  """

const some_unsettled = "settle: some months are refused or disputed\n"

fn with_tool(scene: fn()) {
  files = [("chain.csv", chain_text.bytes), ("trades.csv", trades_text.bytes)]
  scenarios.run(main, autostart: false, files: files, scene)
}

fn board_text() -> Text? { scenarios.read_file("day/prices.csv") }

fn stopped(exit_code: Int, message: Str) -> CommandResult {
  CommandResult { exit_code, stderr: "settle: {message}\n" }
}

test "a day is settled, and running it again changes nothing" with scenarios {
  with_tool(() => {
    expect run_command(command) == CommandResult { stdout: full_report }
    expect board_text() == full_board
    expect run_command(command)
      == CommandResult { stdout: full_report.replace("published", "already published") }
    expect board_text() == full_board
  })
}

test "the clerk is told why each month was refused" with scenarios {
  (rows, expected) = each(
    ("", "2027-03 REFUSED: it has no trades"),
    ("2027-03,,1,1", "2027-06 REFUSED: no spread traded against 2027-03"),
    ("2027-06,2027-09,1,1", "2027-09 REFUSED: its anchor 2027-06 is refused or disputed"),
    ("2027-03,,1,1\n2027-03,2027-06,1,1", "2027-06 REFUSED: its price would be below one tick"),
    (
      "2027-03,,9000000000,1\n2027-03,2027-06,-1,1",
      "2027-06 REFUSED: its price would be too large to write",
    ),
    (
      "2027-03,,1,1\n2027-03,,1,9223372036854775807",
      "2027-03 REFUSED: its total quantity is too large to count",
    ),
  )

  with_tool(() => {
    write_file("trades.csv", trades_header + rows)
    finished = run_command(command)
    expect finished.exit_code == 1 and finished.stderr == some_unsettled
    expect finished.stdout.lines().has(expected)
    expect board_text() is some(text) and not text.contains("\n{expected.first_bytes(7)}")
  })
}

test "other trades don't change a published price" with scenarios {
  with_tool(() => {
    _ = run_command(command)
    write_file("trades.csv", trades_text.replace(",0.25,2", ",0.50,2"))
    finished = run_command(command)
    expect finished.exit_code == 1
    expect finished.stdout.lines()[2]
      == "2027-09 DISPUTED: already published at 4519.50 from spread 2027-06/2027-09 at -0.25, "
        + "which these inputs don't give"
    expect board_text() == full_board
  })
}

test "bad input exits with 2 and publishes nothing" with scenarios {
  with_tool(() => {
    expect run_command(command.replace("chain.csv", "x")) == stopped(2, "x: no such file or folder")
    expect run_command(command.replace("0.25", each("0", "-1", "0.0000000001"))).exit_code == 2
    expect run_command("{command} --workers 0").exit_code == 2

    write_file("trades.csv", trades_text + "2027-03,,4512.10,1\n")
    expect run_command(command)
      == stopped(2, "trades.csv: line 6: the price isn't a whole number of ticks")
    expect board_text() is none
  })
}

test "a board with another tick size is left alone" with scenarios {
  with_tool(() => {
    _ = run_command(command)
    reason = "this row is damaged, or was settled with another tick size"
    expect run_command(command.replace("0.25", "0.05"))
      == stopped(2, "day/prices.csv: line 2: {reason}")
    expect board_text() == full_board
  })
}

test "a board that can't be written exits with 3" with scenarios {
  with_tool(() => {
    scenarios.set_disk_fault(:full)
    finished = run_command(command)
    expect finished.exit_code == 3 and finished.stdout == ""
    expect finished.stderr.starts_with("settle: the board may be incomplete: ")
  })
}

test "a lost report exits with 3, and the board is whole" with scenarios {
  with_tool(() => {
    process = start_command(command)
    process.close_output()
    expect process.wait_for_exit(1m) == 3
    expect board_text() == full_board
  })
}
