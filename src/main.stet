// settle --chain FILE --trades FILE --tick SIZE --board FOLDER [--workers N] [--lots N]
//   [--previous FILE] [--window START-END]
import cli
import io
import system
import ./board_file
import ./chain as chains
import ./day { Day }
import ./input { Problem }
import ./prices { TickSize }
import ./report
import ./settlement
import ./trades as trade_files { LotCount }
import ./window { Window }
import ./workers { WorkerCount }

// The board is read once, after a lock is taken, and is only ever saved with all that it had.
claim before board_file.load(_, _) { io.Folder.lock returned _ and board_file.load never called }

claim before board_file.save(_, saved) {
  any board_file.load(_, _) returned loaded { loaded.entries.is_prefix_of(saved.entries) }
}

claim never uses files except [
  files.read,
  io.Folder.open_or_create,
  io.Folder.lock,
  board_file.save,
]

// A path can come to lead to another board. So nothing is locked or saved by its path, and the
// board is read from and saved in the one open folder that was locked.
claim never uses files except [files.read, io.Folder.open_or_create, io.Folder.lock, io.Folder.save]
claim before io.Folder.lock(_, _, _) { io.Folder.lock never called }
claim before io.Folder.save(folder, _, _, _, _) { io.Folder.lock(folder, _, _) returned _ }
claim before io.Folder.read(folder, _, _) { io.Folder.lock(folder, _, _) returned _ }

// Settles each month of a futures contract, and publishes the prices on a board.
data Options {
  chain: cli.File,           // CSV with the columns month and anchor, and optionally backup
  trades: cli.File,          // CSV with the columns month, against, price and quantity
  tick: TickSize,            // the contract's smallest step in price, such as 0.25
  board: cli.File,           // the folder for this contract and day, where members read prices.csv
  workers: WorkerCount = 4,  // how many months to work on at once
  lots: LotCount?,           // the day's volume, to check that the trades file is whole
  previous: cli.File?,       // an earlier day's prices.csv, for spreads that didn't trade today
  window: Window?,           // settle only from these times, by the trades' time column
}

Options is cli.Cli {
  tick as "--tick SIZE", board as "--board FOLDER", window as "--window START-END"
}

// The ways that a run can stop. Each holds the message for the clerk.
type Failure = bad_input(Text) | cut_short(Text)

fn read_file<T: Owned>(file: cli.File, parse: fn(Str) -> T fails Problem) -> T {
  text = io.read_text(file.path()) catch e { fail Failure.bad_input(e.unquoted()) }
  parse(text) catch problem { fail Failure.bad_input("{file.text()}: {problem.message}") }
}

fn read_day(options: Options) -> Day {
  tick = options.tick
  chain = read_file(options.chain, text => chains.read(text))
  trades = read_file(
    options.trades,
    text => trade_files.read(text, chain, tick, options.lots, options.window),
  )
  previous = options.previous.map(file => read_file(file, text => board_file.parse(text, tick)))
  Day { chain, trades, previous, tick }
}

// Unlike `open_to_edit`, this syncs the folder's name, which a run that was killed may not have.
fn open_if_there(path: Path) -> io.Folder? {
  if io.exists(path) { io.Folder.open_or_create(path) } else { none }
}

// Returns whether every month is settled. Every input is checked before anything is published.
fn run(options: Options) -> Bool {
  // No month is worked on unless the trades have the total that the clerk gave.
  claim before settlement.run(_, day, _) {
    if options.lots is some(lots) { day.trades.has_total(lots) }
  }

  // The trades are read with the clerk's window, if any.
  claim before trade_files.read(_, _, _, _, window) { window == options.window }

  // The workers get an earlier day's board just when the clerk named one.
  claim before settlement.run(_, day, _) { (day.previous is none) == (options.previous is none) }

  // The run keeps to the folder that's there now, even if it's moved while the inputs are read.
  // Making a new one, or reporting one that can't be opened, waits until they've been checked.
  path = options.board.path()
  existing = open_if_there(path) catch _ { none }

  day = read_day(options)
  outcomes = {
    folder = existing else io.Folder.open_or_create(path)
    settlement.run(folder, day, options.workers)
  } catch e {
    fail match e {
      Problem(problem) => Failure.bad_input("{options.board.text()}/{problem.message}")
      else => Failure.cut_short("the board may be incomplete: {e}")
    }
  }

  lines = outcomes.map(((link, outcome)) => report.line(link, outcome, day.tick))
  io.write_stdout(lines.join("")) catch e {
    fail Failure.cut_short("the board is saved, but the report was lost: {e}")
  }

  outcomes.all(((_, outcome)) => outcome.is_settled())
}

fn report_error(exit_code: u8, message: Str) -> u8 {
  io.report(exit_code, "settle: {system.unquoted_line(message)}")
}

fn main() -> u8 {
  options = cli.read<Options>("settle", reject_repeats: true) catch e { return cli.report(e) }
  is_all_settled = run(options) catch failure {
    return match failure {
      :bad_input(message) => report_error(2, message)
      :cut_short(message) => report_error(3, message)
    }
  }

  if is_all_settled { 0 } else { report_error(1, "some months are refused or disputed") }
}
