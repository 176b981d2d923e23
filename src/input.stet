// What the readers of CSV files share.
import csv

// A mistake in a file, in words for the clerk.
pub data Problem { message: Text }

pub fn problem_at(line: Int, message: Str) -> Problem {
  Problem { message: "line {line}: {message}" }
}

// Passes each row after the header to `handle`, with the number of its line.
pub fn each_row<T: csv.Csv + Owned>(text: Str, handle: fn(T, Int) fails Problem) fails Problem {
  {
    var rows = csv.named_reader(text, ',')
    for name in csv.column_names<T>() {
      if not rows.names.has(name) { fail Problem { message: "the header has no {name} column" } }
    }

    while rows.next() {
      if rows.row.all(cell => cell.is_blank()) { continue }  // A spreadsheet saves these as ",,".
      handle(rows.decode<T>(csv.RecordOptions { trim_cells: true }), rows.line)
    }
  } catch e {
    fail match e {
      csv.ParseError(reason) => problem_at(reason.line, "{reason.kind.message()}")
      csv.RecordError(reason) => problem_at(reason.line, "{reason.column} {reason.message}")
      Problem(problem) => problem
    }
  }
}
