// The board's two files, when they're damaged, disagree or can't be saved.
import tasks
import server/scenarios { run_command, start_command, write_file }
import ../main { with_tool }
import ./helpers {
  board_text, board_to_june, board_to_march, command, command_with, damaged_row, files_in,
  full_board, stopped, trades_moving_september,
}

test "a board with another tick size is left alone" with scenarios {
  with_tool(() => {
    _ = run_command(command)
    expect run_command(command_with(tick: "0.05"))
      == stopped(2, "day/prices.csv: line 2: {damaged_row}")
    expect board_text() == full_board
  })
}

test "a board that isn't text is reported as damaged" with scenarios {
  with_tool(() => {
    write_file("day/prices.csv", [0xff])
    expect run_command(command) == stopped(2, "day/prices.csv: it isn't UTF-8 text")
  })
}

test "a board with no ledger, or with one that's behind, is built on" with scenarios {
  with_tool(() => {
    // An editor may have dropped the last line break too.
    write_file("day/prices.csv", board_to_june.trim_end())
    if each(false, true) { write_file("day/prices.ledger", board_to_march.trim_end()) }

    finished = run_command(command)
    expect finished.exit_code == 0 and finished.stdout.count("already published") == 2
    expect files_in("day") == [full_board, full_board]
  })
}

test "a month whose row was cut off the board isn't published at another price" with scenarios {
  with_tool(() => {
    _ = run_command(command)
    write_file("day/prices.csv", board_to_june)
    write_file("trades.csv", trades_moving_september)
    finished = run_command(command)
    expect board_text() == full_board
    expect finished.exit_code == 1 and finished.stdout.contains("2027-09 DISPUTED")
  })
}

test "a board that its ledger doesn't bear out is left alone" with scenarios {
  // This is a sound board, but September is one tick higher than it was published at.
  edited = board_to_june + "2027-09,4519.75,18079,2027-06,-2,spread 2027-06/2027-09\n"
  (name, text, message) = each(
    ("prices.csv", edited, "prices.csv: it doesn't match prices.ledger"),
    ("prices.ledger", edited, "prices.csv: it doesn't match prices.ledger"),
    ("prices.ledger", "", "prices.ledger: the header has no month column"),
  )

  with_tool(() => {
    _ = run_command(command)
    write_file("day/{name}", text)
    before = files_in("day")
    expect run_command(command) == stopped(2, "day/{message}")
    expect files_in("day") == before
  })
}

test "a board that was moved away is neither started afresh nor put back" with scenarios {
  with_tool(() => {
    _ = run_command(command)
    scenarios.remove_file("day/prices.csv")
    expect run_command(command) == stopped(
      2,
      "day/prices.csv: it's missing, so copy prices.ledger to it, or use a new folder",
    )
    expect board_text() is none
  })
}

test "a board that can't be written exits with 3" with scenarios {
  with_tool(() => {
    scenarios.set_disk_fault(:full)
    finished = run_command(command)
    expect finished.exit_code == 3 and finished.stdout == ""
    expect finished.stderr.starts_with("settle: the board may be incomplete: ")
  })
}

test "a lost report exits with 3, and the board is whole" with scenarios {
  with_tool(() => {
    process = start_command(command)
    process.close_output()
    expect process.wait_for_exit(1m) == 3
    expect board_text() == full_board
  })
}

test "after a kill, a power cut or a bad disk, another run finishes the board" with scenarios {
  with_tool(() => {
    results = simulate(() => tasks.map_index(2, _ => run_command(command)))

    // What's left is whole rows, with every price that was reported.
    survivors = board_text() else ""
    expect full_board.starts_with(survivors) and (survivors == "" or survivors.ends_with("\n"))
    if results.any(finished => finished.exit_code == 0) { expect survivors == full_board }
    expect results.count(finished => finished.stdout.contains("2027-06 published")) <= 1

    expect run_command(command).exit_code == 0
    scenarios.power_loss()
    expect board_text() == full_board
  })
}
