// The path that --board gives, and what happens if it comes to lead elsewhere during a run.
import file_details
import io
import sim
import server/scenarios { CommandResult, run_command, start_command, write_file }
import ../main { with_tool }
import ../samples { board_header }
import ./helpers {
  agreed_with, board_text, board_to_march, command, command_with, files_in, full_board, full_report,
  stopped, trades_header, tuesday_trades,
}

test "a board's path may end in /., whether or not its folder exists" with scenarios {
  (path, folder) =
    each(("day", "day/"), ("a/./b", "a/b/"), ("/here/day", "day/"), (".", ""), ("/here", ""))
  ending = each("/.", "/./.", "//.")

  with_tool(() => {
    dotted = command_with(board: path + ending)
    expect run_command(dotted) == CommandResult { stdout: full_report }
    expect scenarios.read_file("{folder}prices.csv") == full_board
    expect run_command(each(dotted, command_with(board: path))) == agreed_with(full_report)
  })
}

test "a board's path that names a file exits with 3, but only if the inputs are sound"
    with scenarios {
  with_tool(() => {
    write_file("day", "This is a file.\n")
    write_file("chain.csv", "month,anchor\n2027-03,\n")
    expect run_command(command) == stopped(2, "trades.csv: line 4: 2027-06 isn't in the chain")

    write_file("trades.csv", trades_header + "2027-03,,4512.25,30\n")
    finished = run_command(command)
    expect finished.exit_code == 3 and finished.stdout == ""
    expect finished.stderr.contains("it isn't a folder")
  })
}

// Leaves a board in the folder tuesday, whose prices are all 100 above `full_board`'s.
fn settle_tuesday() {
  write_file("tuesday.csv", tuesday_trades)
  expect run_command(command_with(trades: "tuesday.csv", board: "tuesday")).exit_code == 0
}

test "a board that takes the folder's name during a run keeps its prices" with scenarios {
  with_tool(() => {
    settle_tuesday()
    tuesday = files_in("tuesday")

    scenarios.set_disk_fault(:slow(1s))
    process = start_command(command)
    scenarios.wait_for(1m, () => board_text() is some(text) and text.contains("2027-03"))
    scenarios.main_host().run_function(() => {
      io.rename("day", "old", durable: false)
      io.rename("tuesday", "day", durable: false)
    })

    expect process.wait_for_exit(10m) == 0
    expect files_in("day") == tuesday
    expect files_in("old") == [full_board, full_board]
  })
}

test "a run whose folder is removed exits with 3, and doesn't use the next one" with scenarios {
  with_tool(() => {
    settle_tuesday()
    tuesday = files_in("tuesday")

    scenarios.set_disk_fault(:slow(1s))
    process = start_command(command)
    scenarios.wait_for(1m, () => board_text() is some(text) and text.contains("2027-03"))
    scenarios.main_host().run_function(() => {
      io.remove_tree("day", durable: false)
      io.rename("tuesday", "day", durable: false)
    })

    expect process.wait_for_exit(10m) == 3
    expect files_in("day") == tuesday
  })
}

// The ways in which `--board` can come to lead somewhere else. A run begins on a/day, and the other
// board is b/day. The last two columns say where each is afterward.
table Move       | option: Str  | own: Str  | other: Str {
  rename_folder  | "a/day"      | "old"     | "a/day"
  rename_parent  | "a/day"      | "old/day" | "a/day"
  repoint_link   | "link"       | "a/day"   | "b/day"
  repoint_parent | "parent/day" | "a/day"   | "b/day"
}

fn make_move(move: Move) {
  match move {
    :rename_folder => {
      io.rename("a/day", "old")
      io.rename("b/day", "a/day")
    }
    :rename_parent => {
      io.rename("a", "old")
      io.rename("b", "a")
    }
    :repoint_link => {
      io.remove("link")
      file_details.make_symlink("b/day", "link")
    }
    :repoint_parent => {
      io.remove("parent")
      file_details.make_symlink("b", "parent")
    }
  }
}

test "whenever its path comes to lead elsewhere, a run stays with one board" with scenarios {
  move = each(Move.all)
  operation = each(1..=120)
  own_board = board_to_march
  other_board = board_header + "2027-03,4612.50,18450,,,own trades\n"

  with_tool(() => {
    for name in ["prices.csv", "prices.ledger"] {
      write_file("a/day/{name}", own_board)
      write_file("b/day/{name}", other_board)
    }

    scenarios.main_host().run_function(() => {
      file_details.make_symlink("a/day", "link")
      file_details.make_symlink("a", "parent")
    })

    (finished, moved) = sim.pause_at_file_operation(
      operation,
      1m,
      () => run_command(command_with(board: move.option)),
      _ => scenarios.main_host().run_function(() => {
        make_move(move)
        io.remove("chain.csv")
      }),
    )

    if operation == 120 { expect moved is none }  // So no operation was left out.
    if moved is none { return }

    // The chain went with the move, so a run that has read it had begun before that.
    expect files_in(move.other) == [other_board, other_board]
    expect (finished.exit_code, files_in(move.own))
      == if finished.stderr.starts_with("settle: chain.csv: ") {
        (2, [own_board, own_board])
      } else {
        (0, [full_board, full_board])
      }
  })
}
