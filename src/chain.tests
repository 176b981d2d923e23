import ./samples { december, june, march, september }

fn problem_in(rows: Str) -> Text {
  _ = read("month,anchor\n{rows}") catch e { return e.message }
  "accepted"
}

test "anchors come first, whatever the order of the file or the calendar" {
  chain = read("month,anchor\n2027-12,2027-09\n2027-09,2027-06\n2027-03,2027-06\n2027-06,\n")
  expect chain.links == [
    Link { month: june, anchor: none },
    Link { month: september, anchor: june },
    Link { month: march, anchor: june },
    Link { month: december, anchor: september },
  ]
}

test "a spreadsheet's file is read" {
  chain = read("\u{feff}anchor,month,comment\r\n ,2027-03 ,lead\r\n\r\n,,\r\n2027-03,2027-06,\r\n")
  expect chain.links == [Link { month: march, anchor: none }, Link { month: june, anchor: march }]
}

test "a chain that can't be followed is refused" {
  expect problem_in("") == "there are no months"
  expect problem_in("2027-03,\n2027-03,\n") == "line 3: 2027-03 is listed twice"
  expect problem_in("2027-06,2027-03\n") == "line 2: the anchor 2027-03 isn't in the chain"
  expect problem_in("2027-03,2027-03\n") == "line 2: the anchors of 2027-03 go round in a circle"
  expect problem_in("2027-03,\n2027-06,2027-09\n2027-09,2027-06\n")
    == "line 3: the anchors of 2027-06 go round in a circle"
}

test "a mistake is reported at its own line, counting blank ones" {
  rows = "2027-03,\n,\n2027-06,2027-03\n\n"
  expect problem_in(rows + "2027-03,2027-06\n") == "line 6: 2027-03 is listed twice"
  expect problem_in(rows + "2027-09,2027-12\n") == "line 6: the anchor 2027-12 isn't in the chain"
  expect problem_in(rows + "2027-09,2027-09\n")
    == "line 6: the anchors of 2027-09 go round in a circle"
}

test "a malformed file is refused" {
  expect read("") fails Problem { message: "the header has no month column" }
  expect read("month\n2027-03\n") fails Problem { message: "the header has no anchor column" }
  expect problem_in("2027-13,\n") == "line 2: month must be a year and month, such as 2026-01"
  expect problem_in("2027-03\n") == "line 2: a row has a different number of cells than the header"
}

type MonthNumber = Int where 1 <= it <= 5

// `anchors[i]` is the anchor of month i + 1.
test "a chain is accepted just when every month leads to a front month" (
  anchors: [MonthNumber?; 5],
) {
  var text = "month,anchor\n", has_circle = false
  for i, anchor in anchors {
    text.add("2027-0{i + 1},{anchor.map(number => "2027-0{number}") else ""}\n")
    var at = anchor
    for _ in 0..5 {
      if at is some(number) { at = anchors[number - 1] }
    }

    if at is not none { has_circle = true }
  }

  if has_circle {
    expect read(text) fails Problem { .. }
    return
  }

  links = read(text).links
  expect links.map(link => link.month.month).sorted() == [1, 2, 3, 4, 5]
  for i, link in links {
    expect link.anchor is none or links[..i].any(earlier => link.anchor == earlier.month)
  }
}
