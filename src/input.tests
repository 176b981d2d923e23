data Pair { name: Text, count: Int }
Pair is csv.Csv

// Returns each row as "line:name=count", or else the problem.
fn rows_in(text: Str) -> Text {
  var found = List<Text>()
  each_row<Pair>(text, (pair, line) => found.push("{line}:{pair.name}={pair.count}")) catch e {
    return e.message
  }

  found.join(" ")
}

test "a blank row is ignored wherever it is, and still counts as a line" {
  blank = each("", "  ", "\t", ",", " , ", ",,,")
  end = each("\n", "\r\n")
  lines: List<Str> = [blank, "name,count", blank, "a,1", blank, "a,1", blank]
  expect rows_in(lines.join(end)) == "4:a=1 6:a=1"
  expect rows_in("name,count\n\"\",\" \"\na,1") == "3:a=1"
}

test "a blank row is ignored after a byte-order mark, or if its cells are quoted" {
  expect rows_in("\u{feff},\r\nname,count\r\na,1\r\n") == "3:a=1"
  expect rows_in("\"\",\"\"\nname,count\na,1\n") == "3:a=1"
  expect rows_in("name,count\n\"\"\na,1\n") == "3:a=1"
}

table BlankCell     | written: Str {
  empty             | ""
  spaces            | " \t"
  no_break_space    | "\u{a0}"
  quoted            | "\"\""
  quoted_space      | "\" \""
  quoted_line_break | "\"\n\""
  quoted_returns    | "\"\r\r\n\""
}

// Each list of cells is a blank row, and `gaps[i]` has those that come before the file's row i.
test "blank rows of any kind change nothing but the line numbers" (
  gaps: [[List<BlankCell>?; 2]; 4],
  has_byte_order_mark: Bool,
  has_crlf: Bool,
) {
  // The first name has lines that would be blank rows if they weren't inside its quotes.
  rows: List<Str> = ["name,count", "\"a\r\n,\n\"\"\n\rb\",1", "c,2"]
  end = if has_crlf { "\r\n" } else { "\n" }

  var text = if has_byte_order_mark { "\u{feff}" } else { "" }, lines = List<Int>()
  for i, gap in gaps {
    for blank_row in gap {
      if blank_row is some(cells) { text.add(cells.map(cell => cell.written).join(",") + end) }
    }

    lines.push(text.count("\n") + 1)
    if rows.get(i) is some(row) { text.add(row + end) }
  }

  expect rows_in(text) == "{lines[1]}:a\r\n,\n\"\n\rb=1 {lines[2]}:c=2"
}

test "a row that's only partly blank is never ignored" {
  expect rows_in("name,count\n,1\n") == "2:=1"
  expect rows_in("name,count\na,\n").starts_with("line 2: count ")
  expect rows_in("name,count,comment\n,,late\n").starts_with("line 2: count ")
  expect rows_in("name,count\n{each("a", "a,1,", ",,1")}\n")
    == "line 2: a row has a different number of cells than the header"
}

test "extra columns are ignored" {
  expect rows_in("id,count,name,,\n7,1,a,,\n") == "2:a=1"
  expect rows_in("name,count,comment\na,1,\"x\n,\ny\"\nb,2,") == "2:a=1 5:b=2"
}

test "a header needs each column, and can't repeat a name" {
  expect rows_in(each("", ",\n", "count\n1\n")) == "the header has no name column"
  expect rows_in("name,count,{each("count,x", "x,x")}\n")
    == "line 1: two columns have the same name"
}
