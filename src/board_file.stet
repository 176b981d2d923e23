// The board as members see it, which is a CSV file in the board's folder.
import csv
import io
import time { YearMonth }
import ./board { Board, Entry, Quote }
import ./input { Problem, problem_at }
import ./prices { TickSize, Ticks }

data Row {
  month: YearMonth,
  price: Text,
  ticks: Ticks,
  anchor: YearMonth?,
  spread_ticks: Ticks?,
  note: Text,
}

Row is csv.Csv { is_saved = true }

pub const name = "prices.csv"

fn path_in(folder: Path) -> Path { "{folder}/{name}" }

// A folder with no file has an empty board. The caller has to hold the folder's lock.
pub fn load(folder: Path, tick: TickSize) -> Board {
  contents = io.read(path_in(folder)) catch io.Error { reason: :missing, .. } {
    return Board.new(tick)
  }

  parse(contents.utf8() else fail Problem { message: "it isn't UTF-8 text" }, tick)
}

// The file is replaced whole. Appending would be cheaper, but a member could then read half a line.
pub fn save(folder: Path, board: Board) { io.save(path_in(folder), render(board)) }

pub fn note(quote: Quote) -> Text {
  if quote.anchor is some(anchor) { "spread {anchor}/{quote.month}" } else { "own trades" }
}

fn row_for(entry: Entry, tick: TickSize) -> Row {
  quote = entry.quote
  Row {
    month: quote.month,
    price: prices.format(entry.price, tick),
    ticks: entry.ticks,
    anchor: quote.anchor,
    spread_ticks: if quote.anchor is none { none } else { quote.ticks },
    note: note(quote),
  }
}

fn render(board: Board) -> Text {
  var out = csv.Writer.for_programs(',', line_ending: :lf)
  out.write_header<Row>()
  for entry in board.entries {
    out.write_record(row_for(entry, board.tick)) catch _ { panic("every Row fits its own header") }
  }

  out.take_text()
}

// Publishes each row again, so that a file which breaks the board's rules is never built on.
fn parse(text: Str, tick: TickSize) -> Board {
  // No row that was parsed is dropped, moved or given another price.
  claim if succeeds {
    csv.Reader.decode<Row>.calls.map(
      call => (call.result?.month, call.result?.ticks, call.result?.anchor)
    )
      == result.entries.map(
        entry => (some(entry.quote.month), some(entry.ticks), entry.quote.anchor)
      )
  }

  var board = Board.new(tick)
  input.each_row<Row>(text, (row, line) => {
    quote = Quote { month: row.month, anchor: row.anchor, ticks: row.spread_ticks else row.ticks }
    if not (board.publish(quote) is :published(entry) and row_for(entry, tick) == row) {
      fail problem_at(line, "this row is damaged, or was settled with another tick size")
    }
  })

  board
}
