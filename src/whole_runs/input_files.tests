// What the chain and the trades file may hold.
import server/scenarios { CommandResult, run_command, write_file }
import ../main { with_tool }
import ./helpers {
  board_text, board_to_june, command, command_with, full_report, needs_price, stopped,
  trades_header, trades_text, unsettled, with_previous,
}

test "a spreadsheet's files are read, with their columns in any order" with scenarios {
  chain = "\u{feff}anchor,comment,month\r\n2027-06,expiring,2027-03\r\n,,\r\n,lead,2027-06\r\n"
    + "2027-06,,2027-09\r\n"
  trades = "quantity,price,against,month,trader\r\n1,110.5,,2027-06,A1\r\n"
    + "1,110.53125,,2027-06,B2\r\n,,,,\r\n2,0.25,2027-06,2027-03,A1\r\n"
    + "2,0.28125,2027-06,2027-03,B2\r\n3,0.5,2027-09,2027-06,\"C3, late\"\r\n"
  stdout = """
    2027-06 published at 110.53125 from own trades
    2027-03 published at 110.81250 from spread 2027-06/2027-03 at -0.28125
    2027-09 published at 110.03125 from spread 2027-06/2027-09 at 0.50000

    """

  with_tool(() => {
    write_file("chain.csv", chain)
    write_file("trades.csv", trades)
    expect run_command(command_with(tick: "0.03125")) == CommandResult { stdout }
  })
}

test "a misspelled backup column is refused, and not taken for an extra one" with scenarios {
  name = each("Backup", "backups")

  // Without its backup, September would settle from this board's spread against June.
  previous = board_to_june + "2027-09,4524.25,18097,2027-06,-20,spread 2027-06/2027-09\n"
  stdout = """
    2027-03 published at 4520.00 from own trades
    2027-06 published at 4526.75 from previous spread 2027-03/2027-06 at -6.75
    2027-09 published at 4533.00 from spread 2027-03/2027-09 at -13.00

    """

  with_tool(() => {
    write_file("trades.csv", trades_header + "2027-03,,4520,10\n2027-03,2027-09,-13,2\n")
    write_file("previous.csv", previous)
    write_file(
      "chain.csv",
      "month,anchor,{name}\n2027-03,,\n2027-06,2027-03,\n2027-09,2027-06,2027-03\n",
    )
    expect run_command(with_previous)
      == stopped(2, "chain.csv: the header has \"{name}\" but no backup column")
    expect board_text() is none

    write_file(
      "chain.csv",
      "month,anchor,backup,Backup reason\n2027-03,,,\n2027-06,2027-03,,\n"
        + "2027-09,2027-06,2027-03,June is thin\n",
    )
    expect run_command(with_previous) == CommandResult { stdout }
  })
}

test "a circle through a backup is refused" with scenarios {
  with_tool(() => {
    write_file(
      "chain.csv",
      "month,anchor,backup\n2027-03,,\n2027-06,2027-03,2027-09\n2027-09,2027-06,\n",
    )
    expect run_command(command)
      == stopped(2, "chain.csv: line 3: the anchors and backups of 2027-06 go round in a circle")
    expect board_text() is none
  })
}

test "a spread whose second month was left out is refused" with scenarios {
  rows = """
    2027-03,,4512.25,30
    2027-03,,4513.25,10
    2027-03,,-6.75,5
    2027-03,2027-06,-6.75,5
    2027-06,2027-09,-0.25,2

    """

  with_tool(() => {
    write_file("trades.csv", trades_header + rows)
    expect run_command(command) == stopped(2, "trades.csv: line 4: {needs_price}")
    expect board_text() is none

    // The clerk fills in the month that was left out.
    write_file("trades.csv", trades_header + rows.replace(",,-6.75", ",2027-06,-6.75"))
    expect run_command(command) == CommandResult { stdout: full_report }
  })
}

test "a deferred month's own trade at zero is refused, though it wouldn't be used" with scenarios {
  with_tool(() => {
    write_file("trades.csv", trades_text + "2027-06,,0,18\n")
    expect run_command(command) == stopped(2, "trades.csv: line 6: {needs_price}")
    expect board_text() is none
  })
}

test "a month may trade at one tick, and a spread at zero" with scenarios {
  rows = "2027-03,,0.25,1\n2027-03,2027-06,0,3\n2027-06,2027-09,0.25,2\n"
  stdout = """
    2027-03 published at 0.25 from own trades
    2027-06 published at 0.25 from spread 2027-03/2027-06 at 0.00
    2027-09 REFUSED: its price would be below one tick

    """

  with_tool(() => {
    write_file("trades.csv", trades_header + rows)
    expect run_command(command) == unsettled(stdout)
  })
}
