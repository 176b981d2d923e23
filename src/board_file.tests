import system { FakeDisk }
import ./samples { any_quote, board_header, june, march, outright, previous_spread, spread }

const march_row = "2027-03,100.00,400,,,own trades\n"
const june_row = "2027-06,101.25,405,2027-03,-5,spread 2027-03/2027-06\n"

fn refusal_at(line: Int) -> Problem {
  problem_at(line, "this row is damaged, or was settled with another tick size")
}

fn problem_in(rows: Str, tick: TickSize = 0.25) -> Problem? {
  _ = parse(board_header + rows, tick) catch e { return e }
  none
}

test "a board is saved with its notes, and loaded again"
    with Fs, Disk, FileInfo, FileControl = FakeDisk.new() {
  folder = io.Folder.open_or_create("day")
  var board = load(folder, 0.25)
  expect board.entries.is_empty()

  _ = board.publish(outright(march, 400))
  _ = board.publish(spread(march, june, -5))
  save(folder, board)
  expect io.read_text("day/prices.csv") == board_header + march_row + june_row
  expect load(folder, 0.25) == board
}

test "a file that breaks the board's rules is refused" {
  expect problem_in(june_row + march_row) == refusal_at(2)
  expect problem_in(march_row + march_row) == refusal_at(3)
  expect problem_in(march_row + june_row.replace("-5", "-6")) == refusal_at(3)
  expect problem_in(march_row + june_row.replace("101.25", "101.30")) == refusal_at(3)
  expect problem_in(march_row + june_row.first_bytes(40)) == refusal_at(3)
  expect problem_in("2027-03,0.00,0,,,own trades\n") == refusal_at(2)
}

test "a previous spread has its own note, and is read back as one" {
  text =
    board_header + march_row + "2027-06,101.25,405,2027-03,-5,previous spread 2027-03/2027-06\n"
  board = parse(text, 0.25)
  expect board.entries[1].quote == previous_spread(march, june, -5)
  expect render(board) == text
}

test "a note has to be exactly what its row's source would have" {
  wrong = each("previous spread 2027-09/2027-06", "previous 2027-03/2027-06", "own trades", "")
  expect problem_in(march_row + "2027-06,101.25,405,2027-03,-5,{wrong}\n") == refusal_at(3)
  expect problem_in(march_row.replace("own", "previous own")) == refusal_at(2)
}

test "a board with another tick size is refused" {
  expect problem_in(march_row, tick: 0.05) == refusal_at(2)
}

test "an empty file isn't taken for an empty board" { expect parse("", 0.25) fails Problem { .. } }

test "any board reads back the same" (steps: List<(YearMonth, u8?, Bool, i32)>, tick: TickSize) {
  var board = Board.new(tick)
  for (month, position, is_previous, ticks) in steps {
    anchor = position.map(at => board.entries.get(at % 4)?.quote.month) else none
    _ = board.publish(any_quote(month, anchor, is_previous, ticks))
  }

  expect parse(render(board), tick) == board
}
