// The command line. The tests of --lots, --previous and --window are with their subjects.
import server/scenarios { CommandResult, run_command, start_command, write_file }
import ../main { with_tool }
import ../samples { month_cell }
import ./helpers {
  board_text, command, command_with, full_report, previous_board, timed_trades, trades_header,
  with_window,
}

test "a second trades file is refused, and not settled in place of the first" with scenarios {
  with_tool(() => {
    write_file("chain.csv", "month,anchor\n2027-03,\n")
    write_file("am.csv", trades_header + "2027-03,,100,90\n")
    write_file("pm.csv", trades_header + "2027-03,,110,10\n")
    finished = run_command("--chain chain.csv --trades am.csv --trades pm.csv --tick 1 --board day")
    expect finished.exit_code == 2 and finished.stdout == ""
    expect finished.stderr.starts_with("settle: --trades was given twice")
    expect board_text() is none

    write_file("trades.csv", trades_header + "2027-03,,100,90\n2027-03,,110,10\n")
    whole_day = command_with(tick: "1")
    expect run_command(whole_day).stdout == "2027-03 published at 101 from own trades\n"
    expect run_command(whole_day).stdout == "2027-03 already published at 101 from own trades\n"
  })
}

// The options are taken from the help, so one that's added later has to be tried here too.
test "any option that's given twice is refused, even with the same value" with scenarios {
  options = "{with_window} --workers 2 --lots 277 --previous previous.csv"
  values = Map.of(options.words().list().chunks(2).list(), pair => (Text(pair[0]), Text(pair[1])))

  with_tool(() => {
    write_file("trades.csv", timed_trades)
    write_file("previous.csv", previous_board)
    help = run_command("--help").stdout
    names = help.words().filter(word => word.starts_with("--") and word != "--help")
    expect Set.of(names.map(name => Text(name))) == Set.of(values.keys())

    for name, value in values {
      for twice in ["{options} {name} {value}", "{name}={value} {options}"] {
        finished = run_command(twice)
        expect finished.exit_code == 2 and finished.stdout == ""
        expect finished.stderr.starts_with("settle: {name} was given twice")
        expect board_text() is none
      }
    }

    expect run_command(options) == CommandResult { stdout: full_report }
  })
}

test "--workers sets how many months can share a save, and is 4 by default" with scenarios {
  (option, workers) = each(("--workers 1", 1), ("--workers 2", 2), ("", 4), ("--workers 6", 6))
  months = List.filled_by(24, n => month_cell(n + 1))

  with_tool(() => {
    write_file("chain.csv", "month,anchor\n" + months.map(month => "{month},\n").join(""))
    write_file("trades.csv", trades_header + months.map(month => "{month},,1,1\n").join(""))
    scenarios.set_disk_fault(:slow(1s))

    // A member watches the board grow.
    process = start_command("{command} {option}")
    var sizes: List<Int> = [0]
    while process.wait_for_exit(100ms) is none {
      if board_text() is some(text) { sizes.push_unique(text.lines().size - 1) }
    }

    expect process.exit_code() == 0
    expect List.filled_by(sizes.size - 1, i => sizes[i + 1] - sizes[i]).max() == workers
  })
}
