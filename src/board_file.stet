// The board's folder. Members read one CSV file, and a second, the ledger, is a copy that keeps
// each price from before they can see it.
import csv
import io
import time { YearMonth }
import ./board { Board, Entry, Quote, Source }
import ./input { Problem, problem_at }
import ./prices { TickSize, Ticks }

data Row {
  month: YearMonth,
  price: Text,
  ticks: Ticks,
  anchor: YearMonth?,
  spread_ticks: Ticks?,
  note: Text,
}

Row is csv.Csv { is_saved = true }

const prices_name = "prices.csv"
const ledger_name = "prices.ledger"

// Returns every price that members may have seen. A folder with neither file has an empty board.
// The caller has to hold the folder's lock.
pub fn load(folder: io.Folder, tick: TickSize) -> Board {
  // Nothing that either file has is left out.
  claim if succeeds {
    every parse(_, _) returned found { found.entries.is_prefix_of(result.entries) }
  }

  claim never uses files except [io.Folder.read]

  prices_file = read(folder, prices_name, tick)
  ledger = read(folder, ledger_name, tick) else Board.new(tick)
  shown = prices_file else {
    if ledger.entries.is_empty() { return ledger }

    // No crash does this. If the file was moved to make way for another day's, then putting it back
    // would show members the wrong day's prices.
    fail Problem {
      message: "{prices_name}: it's missing, so copy {ledger_name} to it, or use a new folder",
    }
  }

  if ledger.entries.starts_with(shown.entries) { return ledger }
  if shown.entries.starts_with(ledger.entries) { return shown }  // It was saved without a ledger.
  fail Problem { message: "{prices_name}: it doesn't match {ledger_name}" }
}

// Returns none if there's no such file.
fn read(folder: io.Folder, name: Str, tick: TickSize) -> Board? {
  // A file that's there is never taken for an empty board, which the next save would put over it.
  claim if succeeds {
    match result {
      none => io.Folder.read failed io.Error { reason: :missing, .. }
      some(board) => parse returned board
    }
  }

  contents = folder.read(name) catch io.Error { reason: :missing, .. } { return none }
  text = contents.utf8() else fail Problem { message: "{name}: it isn't UTF-8 text" }
  parse(text, tick) catch problem { fail Problem { message: "{name}: {problem.message}" } }
}

// Files are replaced whole. Appending would be cheaper, but a member could then read half a line.
pub fn save(folder: io.Folder, board: Board) {
  text = render(board)

  // A file can be read a moment before it's safe from a power cut, so the ledger has to come first.
  folder.save(ledger_name, text)
  folder.save(prices_name, text)
}

pub fn note(quote: Quote) -> Text {
  match quote.source {
    :own_trades => "own trades"
    :traded_spread(anchor) => "spread {anchor}/{quote.month}"
    :previous_spread(anchor) => "previous spread {anchor}/{quote.month}"
  }
}

fn source_of(row: Row) -> Source {
  anchor = row.anchor else return :own_trades
  if row.note.starts_with("previous ") { :previous_spread(anchor) } else { :traded_spread(anchor) }
}

fn row_for(entry: Entry, tick: TickSize) -> Row {
  // A row shows the month and the spread that were used, and never passes one off as today's.
  claim result.ticks == entry.ticks and result.anchor == entry.quote.source.anchor()
  claim if result.anchor is not none { result.spread_ticks == entry.quote.ticks }
  claim result.note.starts_with("previous spread ") == (entry.quote.source is :previous_spread(_))

  quote = entry.quote
  Row {
    month: quote.month,
    price: prices.format(entry.price, tick),
    ticks: entry.ticks,
    anchor: quote.source.anchor(),
    spread_ticks: if quote.source is :own_trades { none } else { quote.ticks },
    note: note(quote),
  }
}

fn render(board: Board) -> Text {
  var out = csv.Writer.for_programs(',', line_ending: :lf)
  out.write_header<Row>()
  for entry in board.entries {
    out.write_record(row_for(entry, board.tick)) catch _ { panic("every Row fits its own header") }
  }

  out.take_text()
}

// Publishes each row again, so that a file which breaks the board's rules is never built on.
pub fn parse(text: Str, tick: TickSize) -> Board {
  // No row that was parsed is dropped, moved or given another price.
  claim if succeeds {
    csv.Reader.decode<Row>.calls.map(
      call => (call.result?.month, call.result?.ticks, call.result?.anchor)
    )
      == result.entries.map(
        entry => (some(entry.quote.month), some(entry.ticks), entry.quote.source.anchor())
      )
  }

  var board = Board.new(tick)
  input.each_row<Row>(text, (row, line) => {
    ticks = row.spread_ticks else row.ticks
    quote = Quote { month: row.month, source: source_of(row), ticks }
    if not (board.publish(quote) is :published(entry) and row_for(entry, tick) == row) {
      fail problem_at(line, "this row is damaged, or was settled with another tick size")
    }
  })

  board
}
