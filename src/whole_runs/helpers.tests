// What the tests of whole runs share: a sample day, its commands, and ways to look at a run.
import server/scenarios { CommandResult }
import ../samples { board_header }

// By default, it settles the files that `with_tool` makes, in a folder that doesn't exist yet.
pub fn command_with(
  chain: Str = "chain.csv",
  trades: Str = "trades.csv",
  tick: Str = "0.25",
  board: Str = "day",
) -> Text {
  "--chain {chain} --trades {trades} --tick {tick} --board {board}"
}

pub const command = command_with()
pub const with_previous = "{command} --previous previous.csv"
pub const with_window = "{command} --window 14:59:30-15:00:00"

pub const two_months = "month,anchor\n2027-03,\n2027-06,2027-03\n"
pub const chain_text = two_months + "2027-09,2027-06\n"

pub const trades_header = "month,against,price,quantity\n"
pub const march_trades = trades_header + "2027-03,,4512.25,30\n2027-03,,4513.25,10\n"
pub const trades_text = march_trades + "2027-03,2027-06,-6.75,5\n2027-09,2027-06,0.25,2\n"

// These differ only in September's spread, so they'd put it one tick higher.
pub const trades_moving_september =
  march_trades + "2027-03,2027-06,-6.75,5\n2027-09,2027-06,0.50,2\n"

// Another day's trades. March is 100 higher and the spreads are the same, so every price moves.
pub const tuesday_trades = trades_header + """
  2027-03,,4612.25,30
  2027-03,,4613.25,10
  2027-03,2027-06,-6.75,5
  2027-09,2027-06,0.25,2

  """

// The trades that fall in `with_window` are those of `trades_text`. The whole file has 277 lots.
pub const timed_header = "month,against,price,quantity,time\n"
pub const timed_trades = timed_header + """
  2027-03,,4470.00,200,09:30:00
  2027-03,,4512.25,30,14:59:41
  2027-03,2027-06,-9.00,20,11:15:02
  2027-03,,4530.00,10,15:20:00
  2027-03,2027-06,-6.75,5,14:59:50
  2027-09,2027-06,0.25,2,14:59:35
  2027-03,,4513.25,10,14:59:58

  """

// The board that `trades_text` gives, after each month in turn.
pub const board_to_march = board_header + "2027-03,4512.50,18050,,,own trades\n"

pub const board_to_june =
  board_to_march + "2027-06,4519.25,18077,2027-03,-27,spread 2027-03/2027-06\n"

pub const full_board = board_to_june + "2027-09,4519.50,18078,2027-06,-1,spread 2027-06/2027-09\n"

pub const report_to_june = """
  2027-03 published at 4512.50 from own trades
  2027-06 published at 4519.25 from spread 2027-03/2027-06 at -6.75

  """

pub const full_report =
  report_to_june + "2027-09 published at 4519.50 from spread 2027-06/2027-09 at -0.25\n"

// An earlier day's board, for --previous.
pub const previous_board = board_header + """
  2026-12,4490.00,17960,,,own trades
  2027-03,4500.00,18000,2026-12,-40,spread 2026-12/2027-03
  2027-09,4508.00,18032,2027-03,-32,spread 2027-03/2027-09
  2027-06,4506.00,18024,2027-09,8,previous spread 2027-09/2027-06
  2027-12,4511.00,18044,2027-09,-12,spread 2027-09/2027-12

  """

pub const some_unsettled = "settle: some months are refused or disputed\n"
pub const needs_price = "a trade with no against needs a price above zero"
pub const damaged_row = "this row is damaged, or was settled with another tick size"

// A run that stopped before it had a report.
pub fn stopped(exit_code: Int, message: Str) -> CommandResult {
  CommandResult { exit_code, stderr: "settle: {message}\n" }
}

// A run that refused or disputed some months.
pub fn unsettled(stdout: Str) -> CommandResult {
  CommandResult { exit_code: 1, stdout, stderr: some_unsettled }
}

// A run that agreed with every price in an earlier run's report.
pub fn agreed_with(first_report: Str) -> CommandResult {
  CommandResult { stdout: first_report.replace("published", "already published") }
}

pub fn board_text() -> Text? { scenarios.read_file("day/prices.csv") }

pub fn board_rows() -> List<Text> {
  text = board_text() else panic("a run always saves a board")
  text.lines()[1..].map(line => Text(line))
}

// A folder's prices.csv and its ledger.
pub fn files_in(folder: Str) -> List<Text?> {
  ["prices.csv", "prices.ledger"].map(name => scenarios.read_file("{folder}/{name}"))
}
