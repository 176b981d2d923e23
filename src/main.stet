// settle --chain FILE --trades FILE --tick SIZE --board FOLDER [--workers N] [--lots N]
//   [--previous FILE] [--window START-END]
import cli
import io
import system
import ./board_file
import ./board_folder { BoardFolder }
import ./chain as chains { Link }
import ./day { Day }
import ./input { Problem }
import ./outcome { Outcome }
import ./prices { TickSize }
import ./report
import ./settlement
import ./trades as trade_files { LotCount }
import ./window { Window }
import ./workers { WorkerCount }

// Files are only changed or locked through an open folder. A path won't do, since it can come to
// lead to another board.
claim never uses files except [files.read, io.Folder.open_or_create, io.Folder.lock, io.Folder.save]

// One folder is locked, and the board is read from and saved in that one.
claim before io.Folder.lock(_, _, _) { io.Folder.lock never called }
claim before io.Folder.read(folder, _, _) { io.Folder.lock(folder, _, _) returned _ }
claim before io.Folder.save(folder, _, _, _, _) { io.Folder.lock(folder, _, _) returned _ }

// Nothing but the board is saved, so the next two claims cover every file that's written.
claim never uses io.Folder.save except [board_file.save]

// The board is read once, after the lock is taken, and is only ever saved with all that it had.
claim before board_file.load(_, _) { io.Folder.lock returned _ and board_file.load never called }

claim before board_file.save(_, saved) {
  any board_file.load(_, _) returned loaded { loaded.entries.is_prefix_of(saved.entries) }
}

// Settles each month of a futures contract, and publishes the prices on a board.
data Options {
  chain: cli.File,           // CSV with the columns month and anchor, and optionally backup
  trades: cli.File,          // CSV with the columns month, against, price and quantity
  tick: TickSize,            // the contract's smallest step in price, such as 0.25
  board: cli.File,           // the folder for this contract and day, where members read prices.csv
  workers: WorkerCount = 4,  // how many months to work on at once
  lots: LotCount?,           // the day's volume, to check that the trades file is whole
  previous: cli.File?,       // an earlier day's prices.csv, for spreads that didn't trade today
  window: Window?,           // settle only from these times, by the trades' time column
}

Options is cli.Cli {
  tick as "--tick SIZE", board as "--board FOLDER", window as "--window START-END"
}

// The ways that a run can stop. Each holds the message for the clerk.
type Failure = bad_input(Text) | cut_short(Text)

fn read_file<T: Owned>(file: cli.File, parse: fn(Str) -> T fails Problem) -> T {
  text = io.read_text(file.path()) catch e { fail Failure.bad_input(e.unquoted()) }
  parse(text) catch problem { fail Failure.bad_input("{file.text()}: {problem.message}") }
}

fn read_day(options: Options) -> Day {
  tick = options.tick
  chain = read_file(options.chain, text => chains.read(text))
  trades = read_file(
    options.trades,
    text => trade_files.read(text, chain, tick, options.lots, options.window),
  )
  previous = options.previous.map(file => read_file(file, text => board_file.parse(text, tick)))
  Day { chain, trades, previous, tick }
}

fn settle(take folder: BoardFolder, day: Day, options: Options) -> List<(Link, Outcome)> {
  settlement.run(folder.open(), day, options.workers) catch e {
    fail match e {
      Problem(problem) => Failure.bad_input("{options.board.text()}/{problem.message}")
      else => Failure.cut_short("the board may be incomplete: {e}")
    }
  }
}

fn print_report(outcomes: [(Link, Outcome)], tick: TickSize) {
  lines = outcomes.map(((link, outcome)) => report.line(link, outcome, tick))
  io.write_stdout(lines.join("")) catch e {
    fail Failure.cut_short("the board is saved, but the report was lost: {e}")
  }
}

// Returns whether every month is settled. Every input is checked before anything is published.
fn run(options: Options) -> Bool {
  // No month is worked on unless the trades have the total that the clerk gave.
  claim before settlement.run(_, day, _) {
    if options.lots is some(lots) { day.trades.has_total(lots) }
  }

  // The trades are read with the clerk's window, if any.
  claim before trade_files.read(_, _, _, _, window) { window == options.window }

  // The workers get an earlier day's board just when the clerk named one.
  claim before settlement.run(_, day, _) { (day.previous is none) == (options.previous is none) }

  // The folder is found first, since it may be moved while the inputs are being read.
  folder = board_folder.find(options.board.path())
  day = read_day(options)
  outcomes = settle(folder, day, options)
  print_report(outcomes, day.tick)
  outcomes.all(((_, outcome)) => outcome.is_settled())
}

fn report_error(exit_code: u8, message: Str) -> u8 {
  io.report(exit_code, "settle: {system.unquoted_line(message)}")
}

fn main() -> u8 {
  options = cli.read<Options>("settle", reject_repeats: true) catch e { return cli.report(e) }
  is_all_settled = run(options) catch failure {
    return match failure {
      :bad_input(message) => report_error(2, message)
      :cut_short(message) => report_error(3, message)
    }
  }

  if is_all_settled { 0 } else { report_error(1, "some months are refused or disputed") }
}
