// Runs generated days through the program, and compares each run with the model.
import server/scenarios { CommandResult, run_command, write_file }
import ../main { with_tool }
import ../samples { board_header, month_cell }
import ./helpers {
  board_rows, board_text, command, needs_price, stopped, timed_header, trades_header, with_previous,
}
import ./model { model_outcome, price_cell }
import ./sample_days {
  MonthNumber, Sample, SampleDay, SampleTime, SampleTrade, SampleWindow, SmallPrice, ThinMonth,
  sample_day, sample_times, thin_day,
}

fn run_day(day: SampleDay, gives_lots: Bool = false) -> CommandResult {
  has_backups = day.backups.any(backup => backup is not none)
  var chain = if has_backups { "month,anchor,backup\n" } else { "month,anchor\n" }
  for i, anchor in day.anchors {
    backup_cell = if has_backups { ",{month_cell(day.backups[i])}" } else { "" }
    chain.add("{month_cell(i + 1)},{month_cell(anchor)}{backup_cell}\n")
  }

  var rows = Text(if day.times is none { trades_header } else { timed_header })
  for i, SampleTrade { month, against, ticks, lots } in day.trades {
    time_cell = if day.times is some(times) { ",{sample_times[times[i]]}" } else { "" }
    rows.add("{month_cell(month)},{month_cell(against)},{F64(ticks) / 4},{lots}{time_cell}\n")
  }

  write_file("chain.csv", chain)
  write_file("trades.csv", rows)
  var option = if gives_lots { " --lots {day.trades.sum(trade => trade.lots)}" } else { "" }
  if day.window is some(window) {
    option.add(" --window {sample_times[window.start]}-{sample_times[window.end]}")
  }

  previous = day.previous else return run_command(command + option)

  var previous_text = Text(board_header)
  for i, entry in previous {
    ticks = entry else continue
    previous_text.add("{month_cell(i + 1)},{price_cell(ticks)},{ticks},,,own trades\n")
  }

  write_file("previous.csv", previous_text)
  run_command(with_previous + option)
}

// Plays a clerk who is refused once for each trade with no `against` at zero or below, and who then
// gives it a price above zero. Returns the day as it's been corrected.
fn correct_refused_trades(take day: SampleDay) -> SampleDay {
  before = board_text()
  while day.trades.find_where(trade => trade.against is none and trade.ticks <= 0) is some(i) {
    expect run_day(day) == stopped(2, "trades.csv: line {i + 2}: {needs_price}")
    expect board_text() == before
    day.trades[i].ticks = 1 - day.trades[i].ticks
  }

  day
}

// Runs the day, and compares the report, the exit code and the board with the model's.
fn check_day(day: SampleDay, gives_lots: Bool = false) {
  loaded = if board_text() is none { [] } else { board_rows() }
  outcomes = [1, 2, 3, 4].map(month => model_outcome(month, day, loaded))
  finished = run_day(day, gives_lots)

  lines = finished.stdout.lines().map(line => Text(line))
  expected = List.filled_by(4, i => "{month_cell(i + 1)} {outcomes[i].words}")
  expect lines.sorted() == expected
  for i, line in expected {
    for leg in [day.anchors[i], day.backups[i]].filter_map(leg => leg) {
      expect (lines.find(expected[leg - 1]), lines.find(line)) is (some(a), some(b)) and a < b
    }
  }

  expect finished.exit_code == if outcomes.all(it => it.ticks is not none) { 0 } else { 1 }
  expect board_rows()[..loaded.size] == loaded
  expect board_rows()[loaded.size..].sorted() == outcomes.filter_map(outcome => outcome.new_row)
}

test "the board matches a simple model" (
  anchor_choices: [u8; 4],
  samples: [Sample; 12],
  gives_lots: Bool,
) with scenarios {
  with_tool(
    () => check_day(correct_refused_trades(sample_day(anchor_choices, samples)), gives_lots)
  )
}

type TradeCount = Int where 0 <= it <= 12

// The first run has only some of the trades, and one month may have another anchor by the second.
test "a second run with other inputs matches a simple model" (
  anchor_choices: [u8; 4],
  samples: [Sample; 12],
  early_count: TradeCount,
  moved: MonthNumber,
  new_choice: u8,
) with scenarios {
  var later_choices = anchor_choices
  later_choices[moved - 1] = new_choice

  with_tool(() => {
    check_day(correct_refused_trades(sample_day(anchor_choices, samples[..early_count])))
    check_day(correct_refused_trades(sample_day(later_choices, samples)))
  })
}

// Before each run, one month gets other anchors, spreads and a previous price.
test "runs with backups and previous spreads match a simple model" (
  front_price: SmallPrice,
  first_months: [ThinMonth; 4],
  runs: [(MonthNumber, ThinMonth, Bool); 3],
) with scenarios {
  with_tool(() => {
    var months = first_months
    for (moved, thin, has_previous) in runs {
      months[moved - 1] = thin
      check_day(thin_day(front_price, months, has_previous))
    }
  })
}

test "runs with windows, or with none, match a simple model" (
  anchor_choices: [u8; 4],
  samples: [Sample; 12],
  times: [SampleTime; 12],
  runs: [(SampleWindow?, Bool); 3],
) with scenarios {
  with_tool(() => {
    var day = sample_day(anchor_choices, samples)
    day.times = copy times[..]
    for (window, gives_lots) in runs {
      day.window = window
      day = correct_refused_trades(day)
      check_day(day, gives_lots)
    }
  })
}
