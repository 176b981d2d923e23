// What the readers of CSV files share.
import csv

// A mistake in a file, in words for the clerk.
pub data Problem { message: Text }

pub fn problem_at(line: Int, message: Str) -> Problem {
  Problem { message: "line {line}: {message}" }
}

// Passes each row after the header to `handle`, with the number of its line.
pub fn each_row<T: csv.Csv + Owned>(text: Str, handle: fn(T, Int) fails Problem) fails Problem {
  tidied = empty_blank_lines(text)

  {
    var rows = csv.named_reader(if tidied is some(tidy) { tidy[..] } else { text }, ',')
    for name in csv.column_names<T>() {
      if not rows.names.has(name) { fail Problem { message: "the header has no {name} column" } }
    }

    while rows.next() {
      if rows.row.all(cell => cell.is_blank()) { continue }  // Its cells were quoted.
      handle(rows.decode<T>(csv.RecordOptions { trim_cells: true }), rows.line)
    }
  } catch e {
    fail match e {
      csv.ParseError(reason) => problem_at(reason.line, "{reason.kind.message()}")
      csv.RecordError(reason) => problem_at(reason.line, "{reason.column} {reason.message}")
      Problem(problem) => problem
    }
  }
}

// A spreadsheet saves a blank row as ",,", and the reader would refuse one with too few or too many
// cells. Emptying those lines keeps the others' numbers. Returns none if there's nothing to change,
// which saves copying a large file.
fn empty_blank_lines(text: Str) -> Text? {
  if not text.split('\n').any(line => needs_emptying(line)) { return none }

  var tidied = ""
  for line in text.split('\n') {
    if not needs_emptying(line) { tidied.add(line) }
    tidied.push('\n')
  }

  tidied
}

fn needs_emptying(line: Str) -> Bool {
  line != "" and line != "\r" and line.bytes.all(byte => byte == ',' or byte.is_space())
}
