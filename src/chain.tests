import ./samples { december, june, march, month_cell, september }

const with_backups = "month,anchor,backup"

fn problem_in(rows: Str, header: Str = "month,anchor") -> Text {
  _ = read("{header}\n{rows}") catch e { return e.message }
  "accepted"
}

test "anchors come first, whatever the order of the file or the calendar" {
  chain = read("month,anchor\n2027-12,2027-09\n2027-09,2027-06\n2027-03,2027-06\n2027-06,\n")
  expect chain.links == [
    Link { month: june, anchor: none },
    Link { month: september, anchor: june },
    Link { month: march, anchor: june },
    Link { month: december, anchor: september },
  ]
}

test "a spreadsheet's file is read" {
  chain = read("\u{feff}anchor,month,comment\r\n ,2027-03 ,lead\r\n\r\n,,\r\n2027-03,2027-06,\r\n")
  expect chain.links == [Link { month: march, anchor: none }, Link { month: june, anchor: march }]
}

test "a chain that can't be followed is refused" {
  expect problem_in("") == "there are no months"
  expect problem_in("2027-03,\n2027-03,\n") == "line 3: 2027-03 is listed twice"
  expect problem_in("2027-06,2027-03\n") == "line 2: the anchor 2027-03 isn't in the chain"
  expect problem_in("2027-03,2027-03\n") == "line 2: the anchors of 2027-03 go round in a circle"
  expect problem_in("2027-03,\n2027-06,2027-09\n2027-09,2027-06\n")
    == "line 3: the anchors of 2027-06 go round in a circle"
}

test "a mistake is reported at its own line, counting blank ones" {
  rows = "2027-03,\n,\n2027-06,2027-03\n\n"
  expect problem_in(rows + "2027-03,2027-06\n") == "line 6: 2027-03 is listed twice"
  expect problem_in(rows + "2027-09,2027-12\n") == "line 6: the anchor 2027-12 isn't in the chain"
  expect problem_in(rows + "2027-09,2027-09\n")
    == "line 6: the anchors of 2027-09 go round in a circle"
}

test "a month comes after its backup too, and months that are ready together keep their order" {
  rows = "2027-12,2027-03,2027-06\n2027-09,2027-06, \n2027-06,2027-03,\n2027-03,,\n"
  expect read("{with_backups}\n{rows}").links == [
    Link { month: march, anchor: none },
    Link { month: june, anchor: march },
    Link { month: december, anchor: march, backup: june },
    Link { month: september, anchor: june },
  ]
}

test "a backup that can't be a second anchor is refused" {
  (rows, problem) = each(
    ("2027-06,,2027-03", "a front month can't have a backup"),
    ("2027-06,2027-03,2027-03", "the backup 2027-03 is also the anchor"),
    ("2027-06,2027-03,2027-09", "the backup 2027-09 isn't in the chain"),
    ("2027-06,2027-03,soon", "backup must be a year and month, such as 2026-01"),
    ("2027-06,2027-03,2027-06", "the anchors and backups of 2027-06 go round in a circle"),
    (
      "2027-06,2027-03,2027-09\n2027-09,2027-06,",
      "the anchors and backups of 2027-06 go round in a circle",
    ),
    ("2027-06,2027-06,", "the anchors of 2027-06 go round in a circle"),
  )

  expect problem_in("2027-03,,\n,,\n{rows}\n", with_backups) == "line 4: {problem}"
}

test "a malformed file is refused" {
  expect read("") fails Problem { message: "the header has no month column" }
  expect read("month\n2027-03\n") fails Problem { message: "the header has no anchor column" }
  expect problem_in("2027-13,\n") == "line 2: month must be a year and month, such as 2026-01"
  expect problem_in("2027-03\n") == "line 2: a row has a different number of cells than the header"
}

test "the backup column's name may have spaces and tabs around it, but no other blank" {
  rows = "2027-03,,\n2027-06,2027-03,\n2027-09,2027-06,2027-03\n"
  padded = each(" backup", "backup ", "\t backup\t")
  expect read("month,anchor,{padded}\n{rows}").links[2].backup == march

  name = each("\u{a0}backup", "backup\u{c}", "backup\n")
  expect problem_in(rows, "month,anchor,\"{name}\"")
    == "the header has \"{name}\" but no backup column"
}

test "a misspelled backup column is reported after a missing column, and ahead of any row" {
  expect problem_in("", "month,Backup") == "the header has no anchor column"
  expect problem_in(each("", "March,,\n", "2027-03\n"), "month,anchor,Backup")
    == "the header has \"Backup\" but no backup column"
}

table Affix | text: Str {
  nothing   | ""
  up        | "up"
  ups       | "ups"
  month     | "up_month"
  space     | " "
  fall      | "fall"
  accent    | "é"
}

// A column's name has the word back in some mix of capitals, unless one of its letters is left out.
type LetterIndex = Int where 0 <= it <= 3
data NearName { before: Affix, capitals: [Bool; 4], left_out: LetterIndex?, after: Affix }

fn spell(name: NearName) -> Text {
  var word = ""
  for i, is_capital in name.capitals {
    letters: Str = if is_capital { "BACK" } else { "back" }
    if name.left_out != i { word.add(letters[i..i + 1]) }
  }

  "{name.before.text}{word}{name.after.text}"
}

type ColumnIndex = Int where 0 <= it <= 3

test "backups under any name with back in it are either used or refused" (
  near: NearName,
  position: ColumnIndex,
  has_backup_column: Bool,
) {
  name = spell(near)
  is_backup = name.trim() == "backup"
  var rows: List<List<Text>> = [
    ["month", "anchor", if has_backup_column and not is_backup { "backup" } else { "other" }],
    ["2027-03", "", ""],
    ["2027-06", "2027-03", ""],
    ["2027-09", "2027-06", "2027-03"],
  ]
  cells: List<Text> = [name, "", "", "2027-03"]
  for i, cell in cells { rows[i].insert(position, cell) }
  lines = rows.map(row => row.join(","))
  text = lines.join("\n")

  if has_backup_column or is_backup {
    expect read(text).links[2].backup == march
  } else if near.left_out is none {
    expect problem_in(lines[1..].join("\n"), lines[0])
      == "the header has \"{name}\" but no backup column"
  } else {
    expect read(text).links[2].backup is none
  }
}

type MonthNumber = Int where 1 <= it <= 5

// `anchors[i]` is the anchor of month i + 1.
test "a chain is accepted just when every month leads to a front month" (
  anchors: [MonthNumber?; 5],
) {
  var text = "month,anchor\n", has_circle = false
  for i, anchor in anchors {
    text.add("{month_cell(i + 1)},{month_cell(anchor)}\n")
    var at = anchor
    for _ in 0..5 {
      if at is some(number) { at = anchors[number - 1] }
    }

    if at is not none { has_circle = true }
  }

  if has_circle {
    expect read(text) fails Problem { .. }
    return
  }

  links = read(text).links
  expect links.map(link => link.month.month).sorted() == [1, 2, 3, 4, 5]
  for i, link in links {
    expect link.anchor is none or links[..i].any(earlier => link.anchor == earlier.month)
  }
}

// Whether every path of anchors and backups from `month` ends within `steps`.
fn paths_end(month: Int?, needs: [(Int?, Int?)], steps: Int) -> Bool {
  (anchor, backup) = needs[(month else return true) - 1]
  steps > 0 and paths_end(anchor, needs, steps - 1) and paths_end(backup, needs, steps - 1)
}

test "every chain of three months is accepted just when its backups are sound and it has no circle" {
  choices: List<Int?> = [none, 1, 2, 3]
  pairs = choices.flat_map(anchor => choices.map(backup => (anchor, backup)))
  for n in 0..16 * 16 * 16 {
    needs = [pairs[n % 16], pairs[n / 16 % 16], pairs[n / 256]]
    var text = "{with_backups}\n", is_sound = true
    for i, (anchor, backup) in needs {
      text.add("{month_cell(i + 1)},{month_cell(anchor)},{month_cell(backup)}\n")
      if backup is not none and (anchor is none or backup == anchor) { is_sound = false }
      if not paths_end(i + 1, needs, 3) { is_sound = false }
    }

    chain = read(text) catch problem {
      expect not is_sound and problem.message.starts_with("line ")
      continue
    }

    order = chain.links.map(link => some(Int(link.month.month)))
    expect is_sound and order.size == 3
    for i, (anchor, backup) in needs {
      position = order.find(i + 1) else panic("no month is lost")
      expect [anchor, backup].all(need => need is none or order[..position].has(need))
    }
  }
}
