// What the readers of CSV files share.
import csv

// A mistake in a file, in words for the clerk.
pub data Problem { message: Text }

pub fn problem_at(line: Int, message: Str) -> Problem {
  Problem { message: "line {line}: {message}" }
}

// Passes each row after the header to `handle`, with the number of its line. The header may leave
// out the columns in `optional`. Its names go to `check_header` before any row is read.
pub fn each_row<T: csv.Csv + Owned>(
  text: Str,
  handle: fn(T, Int) fails Problem,
  optional: [Str] = [],
  check_header: fn([Text]) fails Problem = accept_header,
) fails Problem {
  columns = csv.column_names<T>().filter(name => not optional.has(name))
  each_raw_row(text, columns, row => handle(decode<T>(row, optional), row.line), check_header)
}

pub fn accept_header(_names: [Text]) {}

// Reads the columns that `T` has, and no others.
pub fn decode<T: csv.Csv + Owned>(row: csv.Reader, optional: [Str] = []) -> T {
  row.decode<T>(csv.RecordOptions { allow_missing: optional, trim_cells: true })
}

// Like `each_row`, for a file whose rows aren't all read alike. The header needs all of `columns`.
pub fn each_raw_row(
  text: Str,
  columns: [Text],
  handle: fn(csv.Reader) fails Problem | csv.RecordError,
  check_header: fn([Text]) fails Problem = accept_header,
) fails Problem {
  {
    tidied = empty_blank_rows(text)
    var rows = csv.named_reader(if tidied is some(tidy) { tidy[..] } else { text }, ',')
    for name in columns {
      if not rows.names.has(name) { fail Problem { message: "the header has no {name} column" } }
    }

    check_header(rows.names)
    while rows.next() { handle(rows) }
  } catch e {
    fail match e {
      csv.ParseError(reason) => problem_at(reason.line, "{reason.kind.message()}")
      csv.RecordError(reason) => problem_at(reason.line, "{reason.column} {reason.message}")
      Problem(problem) => problem
    }
  }
}

// A spreadsheet saves a blank row as ",,", which a named reader would take for the header, or
// refuse for its number of cells. Emptying those rows' lines keeps the others' numbers. Returns
// none if there's nothing to change, which saves copying a large file.
fn empty_blank_rows(text: Str) -> Text? {
  var rows = csv.reader(text, ','), blank_lines = Set<Int>()
  while rows.next() {
    if rows.row.all(cell => cell.is_blank()) {
      line_breaks = rows.row.sum(cell => cell.count("\n"))
      for line in rows.line..=rows.line + line_breaks { blank_lines.add(line) }
    }
  }

  if blank_lines.is_empty() { return none }

  var tidied = ""
  for i, line in text.split('\n').list() {
    if not blank_lines.has(i + 1) { tidied.add(line) }
    tidied.push('\n')
  }

  tidied
}
