// What the readers of CSV files share.
import csv

// A mistake in a file, in words for the clerk.
pub data Problem { message: Text }

pub fn problem_at(line: Int, message: Str) -> Problem {
  Problem { message: "line {line}: {message}" }
}

// Passes each row after the header to `handle`, with the number of its line.
pub fn each_row<T: csv.Csv + Owned>(text: Str, handle: fn(T, Int) fails Problem) fails Problem {
  each_raw_row(text, csv.column_names<T>(), row => handle(decode<T>(row), row.line))
}

// Like `each_row`, for a file whose rows aren't all read alike. The header needs all of `columns`.
pub fn each_raw_row(
  text: Str,
  columns: [Text],
  handle: fn(csv.Reader) fails Problem | csv.RecordError,
) fails Problem {
  with_rows(text, columns, (edit rows) => {
    while rows.next() { handle(rows) }
  })
}

// Checks that the header has all of `columns`, and then lets `read` go through the rows after it.
// A mistake in the CSV or in a cell becomes a Problem.
pub fn with_rows(
  text: Str,
  columns: [Text],
  read: fn(edit csv.Reader) fails Problem | csv.ParseError | csv.RecordError,
) fails Problem {
  {
    tidied = empty_blank_rows(text)
    var rows = csv.named_reader(if tidied is some(tidy) { tidy[..] } else { text }, ',')
    for name in columns {
      if not rows.names.has(name) { fail Problem { message: "the header has no {name} column" } }
    }

    read(edit rows)
  } catch e {
    fail match e {
      csv.ParseError(reason) => problem_at(reason.line, "{reason.kind.message()}")
      csv.RecordError(reason) => problem_at(reason.line, "{reason.column} {reason.message}")
      Problem(problem) => problem
    }
  }
}

// Reads the columns that `T` has, and no others. The header may lack those in `allow_missing`.
pub fn decode<T: csv.Csv + Owned>(row: csv.Reader, allow_missing: [Str] = []) -> T {
  row.decode<T>(csv.RecordOptions { allow_missing, trim_cells: true })
}

// Whether `decode` will find this column. Its `trim_cells` drops spaces and tabs from names too.
pub fn has_column(rows: csv.Reader, column: Str) -> Bool {
  rows.names.any(name => name.trim_chars(ascii_set(" \t")) == column)
}

// A spreadsheet saves a blank row as ",,", which a named reader would take for the header, or
// refuse for its number of cells. Emptying those rows' lines keeps the others' numbers. Returns
// none if there's nothing to change, which saves copying a large file.
fn empty_blank_rows(text: Str) -> Text? {
  var rows = csv.reader(text, ','), blank_lines = Set<Int>()
  while rows.next() {
    if rows.row.all(cell => cell.is_blank()) {
      line_breaks = rows.row.sum(cell => cell.count("\n"))
      for line in rows.line..=rows.line + line_breaks { blank_lines.add(line) }
    }
  }

  if blank_lines.is_empty() { return none }

  var tidied = ""
  for i, line in text.split('\n').list() {
    if not blank_lines.has(i + 1) { tidied.add(line) }
    tidied.push('\n')
  }

  tidied
}
