// These tests run the real main on a simulated machine. The rest are in whole_runs/, by subject.
import server/scenarios { CommandResult, run_command, start_command, write_file }
import ./samples { month_cell }
import ./whole_runs/helpers {
  agreed_with, board_text, board_to_june, chain_text, command, command_with, full_board,
  full_report, needs_price, previous_board, some_unsettled, stopped, timed_trades, trades_header,
  trades_text, unsettled, with_previous, with_window,
}

// Runs the scene on a machine that has the program, and a sample chain.csv and trades.csv.
pub fn with_tool(scene: fn()) {
  files = [("chain.csv", chain_text.bytes), ("trades.csv", trades_text.bytes)]
  scenarios.run(main, autostart: false, files: files, scene)
}

test "a day is settled, and running it again changes nothing" with scenarios {
  with_tool(() => {
    expect run_command(command) == CommandResult { stdout: full_report }
    expect board_text() == full_board
    expect run_command(command) == agreed_with(full_report)
    expect board_text() == full_board
  })
}

test "the clerk is told why each month was refused" with scenarios {
  (rows, expected) = each(
    ("", "2027-03 REFUSED: it has no trades"),
    ("2027-03,,1,1", "2027-06 REFUSED: no spread traded against 2027-03"),
    ("2027-06,2027-09,1,1", "2027-09 REFUSED: its anchor 2027-06 is refused or disputed"),
    ("2027-03,,1,1\n2027-03,2027-06,1,1", "2027-06 REFUSED: its price would be below one tick"),
    (
      "2027-03,,9000000000,1\n2027-03,2027-06,-1,1",
      "2027-06 REFUSED: its price would be too large to write",
    ),
    (
      "2027-03,,1,1\n2027-03,,1,9223372036854775807",
      "2027-03 REFUSED: its total quantity is too large to count",
    ),
  )

  with_tool(() => {
    write_file("trades.csv", trades_header + rows)
    finished = run_command(command)
    expect finished.exit_code == 1 and finished.stderr == some_unsettled
    expect finished.stdout.lines().has(expected)
    (month, _) = expected.cut(' ')
    expect board_text() is some(text) and not text.contains("\n{month}")
  })
}

test "bad input exits with 2 and publishes nothing" with scenarios {
  with_tool(() => {
    expect run_command(command_with(chain: "x")) == stopped(2, "x: no such file or folder")
    expect run_command(command_with(tick: each("0", "-1", "0.0000000001"))).exit_code == 2
    expect run_command("{command} --workers 0").exit_code == 2

    write_file("trades.csv", trades_text + "2027-03,,4512.10,1\n")
    expect run_command(command)
      == stopped(2, "trades.csv: line 6: the price isn't a whole number of ticks")
    expect board_text() is none
  })
}

test "a second trades file is refused, and not settled in place of the first" with scenarios {
  with_tool(() => {
    write_file("chain.csv", "month,anchor\n2027-03,\n")
    write_file("am.csv", trades_header + "2027-03,,100,90\n")
    write_file("pm.csv", trades_header + "2027-03,,110,10\n")
    finished = run_command("--chain chain.csv --trades am.csv --trades pm.csv --tick 1 --board day")
    expect finished.exit_code == 2 and finished.stdout == ""
    expect finished.stderr.starts_with("settle: --trades was given twice")
    expect board_text() is none

    write_file("trades.csv", trades_header + "2027-03,,100,90\n2027-03,,110,10\n")
    whole_day = command_with(tick: "1")
    expect run_command(whole_day).stdout == "2027-03 published at 101 from own trades\n"
    expect run_command(whole_day).stdout == "2027-03 already published at 101 from own trades\n"
  })
}

// The options are taken from the help, so one that's added later has to be tried here too.
test "any option that's given twice is refused, even with the same value" with scenarios {
  options = "{with_window} --workers 2 --lots 277 --previous previous.csv"
  values = Map.of(options.words().list().chunks(2).list(), pair => (Text(pair[0]), Text(pair[1])))

  with_tool(() => {
    write_file("trades.csv", timed_trades)
    write_file("previous.csv", previous_board)
    help = run_command("--help").stdout
    names = help.words().filter(word => word.starts_with("--") and word != "--help")
    expect Set.of(names.map(name => Text(name))) == Set.of(values.keys())

    for name, value in values {
      for twice in ["{options} {name} {value}", "{name}={value} {options}"] {
        finished = run_command(twice)
        expect finished.exit_code == 2 and finished.stdout == ""
        expect finished.stderr.starts_with("settle: {name} was given twice")
        expect board_text() is none
      }
    }

    expect run_command(options) == CommandResult { stdout: full_report }
  })
}

test "a misspelled backup column is refused, and not taken for an extra one" with scenarios {
  name = each("Backup", "backups")

  // Without its backup, September would settle from this board's spread against June.
  previous = board_to_june + "2027-09,4524.25,18097,2027-06,-20,spread 2027-06/2027-09\n"
  stdout = """
    2027-03 published at 4520.00 from own trades
    2027-06 published at 4526.75 from previous spread 2027-03/2027-06 at -6.75
    2027-09 published at 4533.00 from spread 2027-03/2027-09 at -13.00

    """

  with_tool(() => {
    write_file("trades.csv", trades_header + "2027-03,,4520,10\n2027-03,2027-09,-13,2\n")
    write_file("previous.csv", previous)
    write_file(
      "chain.csv",
      "month,anchor,{name}\n2027-03,,\n2027-06,2027-03,\n2027-09,2027-06,2027-03\n",
    )
    expect run_command(with_previous)
      == stopped(2, "chain.csv: the header has \"{name}\" but no backup column")
    expect board_text() is none

    write_file(
      "chain.csv",
      "month,anchor,backup,Backup reason\n2027-03,,,\n2027-06,2027-03,,\n"
        + "2027-09,2027-06,2027-03,June is thin\n",
    )
    expect run_command(with_previous) == CommandResult { stdout }
  })
}

test "a circle through a backup is refused" with scenarios {
  with_tool(() => {
    write_file(
      "chain.csv",
      "month,anchor,backup\n2027-03,,\n2027-06,2027-03,2027-09\n2027-09,2027-06,\n",
    )
    expect run_command(command)
      == stopped(2, "chain.csv: line 3: the anchors and backups of 2027-06 go round in a circle")
    expect board_text() is none
  })
}

test "a spread whose second month was left out is refused" with scenarios {
  rows = """
    2027-03,,4512.25,30
    2027-03,,4513.25,10
    2027-03,,-6.75,5
    2027-03,2027-06,-6.75,5
    2027-06,2027-09,-0.25,2

    """

  with_tool(() => {
    write_file("trades.csv", trades_header + rows)
    expect run_command(command) == stopped(2, "trades.csv: line 4: {needs_price}")
    expect board_text() is none

    // The clerk fills in the month that was left out.
    write_file("trades.csv", trades_header + rows.replace(",,-6.75", ",2027-06,-6.75"))
    expect run_command(command) == CommandResult { stdout: full_report }
  })
}

test "a deferred month's own trade at zero is refused, though it wouldn't be used" with scenarios {
  with_tool(() => {
    write_file("trades.csv", trades_text + "2027-06,,0,18\n")
    expect run_command(command) == stopped(2, "trades.csv: line 6: {needs_price}")
    expect board_text() is none
  })
}

test "a month may trade at one tick, and a spread at zero" with scenarios {
  rows = "2027-03,,0.25,1\n2027-03,2027-06,0,3\n2027-06,2027-09,0.25,2\n"
  stdout = """
    2027-03 published at 0.25 from own trades
    2027-06 published at 0.25 from spread 2027-03/2027-06 at 0.00
    2027-09 REFUSED: its price would be below one tick

    """

  with_tool(() => {
    write_file("trades.csv", trades_header + rows)
    expect run_command(command) == unsettled(stdout)
  })
}

test "--workers sets how many months can share a save, and is 4 by default" with scenarios {
  (option, workers) = each(("--workers 1", 1), ("--workers 2", 2), ("", 4), ("--workers 6", 6))
  months = List.filled_by(24, n => month_cell(n + 1))

  with_tool(() => {
    write_file("chain.csv", "month,anchor\n" + months.map(month => "{month},\n").join(""))
    write_file("trades.csv", trades_header + months.map(month => "{month},,1,1\n").join(""))
    scenarios.set_disk_fault(:slow(1s))

    // A member watches the board grow.
    process = start_command("{command} {option}")
    var sizes: List<Int> = [0]
    while process.wait_for_exit(100ms) is none {
      if board_text() is some(text) { sizes.push_unique(text.lines().size - 1) }
    }

    expect process.exit_code() == 0
    expect List.filled_by(sizes.size - 1, i => sizes[i + 1] - sizes[i]).max() == workers
  })
}
