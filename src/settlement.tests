import sim
import system { FakeDisk }
import time { YearMonth }
import ./board { Board, Entry, Quote }
import ./chain as chains
import ./samples { board_header, december, june, march, month_cell, september }
import ./trades as trade_files

with Fs, Disk, FileInfo, FileControl = FakeDisk.new()

// March is the front month. June and December are derived from it, and September from June.
const chain_text = "month,anchor\n2027-09,2027-06\n2027-06,2027-03\n2027-12,2027-03\n2027-03,\n"
const march_trade = "2027-03,,100,1\n"
const june_trade = "2027-03,2027-06,-2,1\n"
const september_trade = "2027-06,2027-09,5,1\n"
const december_trade = "2027-12,2027-03,9,1\n"
const all_trades = march_trade + june_trade + september_trade + december_trade

// Each month's row as members should see it, worked out by hand.
const march_row = "2027-03,100,100,,,own trades"
const june_row = "2027-06,102,102,2027-03,-2,spread 2027-03/2027-06"
const september_row = "2027-09,97,97,2027-06,5,spread 2027-06/2027-09"
const december_row = "2027-12,109,109,2027-03,-9,spread 2027-03/2027-12"
const all_rows: List<Text> = [march_row, june_row, september_row, december_row]

// `rows` are the trades and `links` is the chain's file. The tick size is 1.
fn day_with(rows: Str, links: Str = chain_text, previous: Board? = none) -> Day {
  chain = chains.read(links)
  trades = trade_files.read("month,against,price,quantity\n{rows}", chain, 1)
  Day { chain, trades, previous, tick: 1 }
}

fn run_day(day: Day, workers: WorkerCount = 4) -> Map<YearMonth, Outcome> {
  outcomes = run(io.Folder.open_or_create("day"), day, workers)
  Map.of(outcomes, ((link, outcome)) => (link.month, outcome))
}

fn run_with(rows: Str, links: Str = chain_text) -> Map<YearMonth, Outcome> {
  run_day(day_with(rows, links))
}

// Runs the day through crashes and a failing disk, and then cuts the power.
fn run_through_faults(day: Day, workers: WorkerCount = 4) {
  simulate(() => sim.with_crashes(() => {
    _ = run_day(day, workers) catch e { expect e is io.Error(_) }
  }))

  Disk.restart(Sim.below(9))
}

fn visible_rows() -> List<Text> {
  contents = Fs.files.get("day/prices.csv") else return []
  text = contents.utf8_lossy()
  text.lines()[1..].map(line => Text(line))
}

// Every row is right and is there once, and each derived month is below its anchor.
fn is_board_sound() -> Bool {
  rows = visible_rows()
  for i, row in rows {
    if not all_rows.has(row) or rows[..i].has(row) { return false }
    anchor_row = if row == september_row { june_row } else { march_row }
    if row != march_row and not rows[..i].has(anchor_row) { return false }
  }

  true
}

test "every month is settled, by any number of workers" {
  outcomes = run_day(day_with(all_trades), workers: each(1, 2, 3, Int.max_value()))
  expect outcomes.all((_, outcome) => outcome is :published(_))
  expect visible_rows().sorted() == all_rows
}

test "a refused month holds back its own branch and no other" {
  outcomes = run_with(march_trade + "2027-03,2027-06,100,1\n" + september_trade + december_trade)
  expect outcomes[june] == :refused(:below_one_tick)
  expect outcomes[september] == :refused(:passed_over([:unsettled(june)]))
  expect visible_rows() == [march_row, december_row]
}

test "a later run adds the months that had no trades" {
  expect run_with(march_trade + september_trade)[june]
    == :refused(:passed_over([:no_price(:traded_spread(march))]))
  expect visible_rows() == [march_row]

  outcomes = run_with(all_trades)
  expect outcomes[march] is :kept(_) and outcomes[september] is :published(_)
  expect visible_rows().sorted() == all_rows
}

test "nothing is derived from a published price that this run's trades don't give" {
  _ = run_with(march_trade)
  outcomes = run_with(each("2027-03,,101,1\n", "") + june_trade + december_trade)
  expect outcomes[march] is :disputed(Entry { ticks: 100, .. })
  expect outcomes[june] == :refused(:passed_over([:unsettled(march)]))
  expect outcomes[december] == :refused(:passed_over([:unsettled(march)]))
  expect visible_rows() == [march_row]
}

test "a published month is disputed if a later chain gives it another anchor" {
  _ = run_with(march_trade + june_trade + september_trade)

  // September was published at 97, from a spread of 5 against June.
  (anchor, trade) = each(
    ("2027-03", "2027-03,2027-09,5,1\n"),  // the same spread
    ("2027-03", "2027-03,2027-09,3,1\n"),  // the same price
    ("", "2027-09,,5,1\n"),
    ("", "2027-09,,97,1\n"),
  )

  links = "month,anchor\n2027-03,\n2027-06,2027-03\n2027-09,{anchor}\n2027-12,2027-09\n"
  outcomes = run_with(march_trade + june_trade + trade + "2027-09,2027-12,1,1\n", links: links)
  expect outcomes[june] is :kept(_)
  expect outcomes[september] is :disputed(Entry { ticks: 97, .. })
  expect outcomes[december] == :refused(:passed_over([:unsettled(september)]))
  expect visible_rows() == [march_row, june_row, september_row]
}

test "a published month stays when a later chain leaves it out, whatever fails" {
  _ = run_with(march_trade + june_trade + september_trade)
  first_rows: List<Text> = [march_row, june_row, september_row]

  later = day_with(march_trade + december_trade, "month,anchor\n2027-03,\n2027-12,2027-03\n")
  always(
    () => visible_rows().first_items(3) == first_rows,
    () => {
      run_through_faults(later)
      expect run_day(later).keys() == [march, december]
    },
  )

  expect visible_rows() == all_rows
}

test "at no step does a derived month precede its anchor, whatever fails" {
  workers = each(1, 4)
  always(is_board_sound, () => {
    run_through_faults(day_with(all_trades), workers)
    survivors = visible_rows()
    expect run_with(all_trades).all((_, outcome) => outcome.is_settled())
    expect visible_rows()[..survivors.size] == survivors
  })

  expect visible_rows().sorted() == all_rows
}

test "a price that members have seen isn't replaced after a power cut" {
  Disk.power_loss_after = each(0..40)
  _ = run_with(march_trade) catch e { expect e is io.Error(_) }
  seen = visible_rows()
  Disk.restart(each(0..10))

  // A late trade would move March to 101.
  _ = run_with(march_trade + "2027-03,,102,1\n")
  expect visible_rows().first_items(seen.size) == seen
}

// What goes wrong in a run. A number counts the changes that the disk makes first.
type ChangeCount = Int where 0 <= it <= 60
type Mishap = power_cut(ChangeCount, seed: u8) | failed_change(ChangeCount) | last_row_removed

// Every trade is there, but each run may price any month differently.
fn trades_with(moves: [Bool; 4]) -> Text {
  by = moves.map(is_moved => if is_moved { 1 } else { 0 })
  "2027-03,,{100 + by[0]},1\n2027-03,2027-06,{by[1]},1\n"
    + "2027-06,2027-09,{by[2]},1\n2027-03,2027-12,{by[3]},1\n"
}

test "whatever happens between runs, members only ever see one price for a month" (
  runs: [([Bool; 4], Mishap); 4],
) {
  var seen = List<Text>()
  for (moves, mishap) in runs {
    match mishap {
      :power_cut(changes, _) => Disk.power_loss_after = changes
      :failed_change(changes) => Fs.failing_changes = [changes]
      :last_row_removed => {}
    }

    _ = run_with(trades_with(moves)) catch e { expect e is io.Error(_) }
    rows = visible_rows()
    expect rows.starts_with(seen) or seen.starts_with(rows)
    if rows.size > seen.size { seen = copy rows }

    match mishap {
      :power_cut(_, seed) => Disk.restart(seed)
      :failed_change(_) => Fs.failing_changes = []
      :last_row_removed => {
        text = io.read_text("day/prices.csv")
        io.save("day/prices.csv", text.trim_suffix("{rows.last() else ""}\n"))
      }
    }
  }

  // One sound run shows it all again, even with no trades to work it out from.
  _ = run_with("")
  expect visible_rows().starts_with(seen)
}

test "of three runs at once, just one publishes each month" {
  runs = always(is_board_sound, () => {
    simulate(only: [], () => tasks.map_index(3, _ => run_with(all_trades)))
  })

  for month in [march, june, september, december] {
    expect runs.count(outcomes => outcomes[month] is :published(_)) == 1
    expect runs.count(outcomes => outcomes[month] is :kept(_)) == 2
  }
}

// Whether a month trades on each of two days, and at what price or spread.
type FewTicks = Int where 1 <= it <= 2
data TwoDays { anchor_choice: u8, row_key: u8, ticks: [FewTicks?; 2] }
type FewWorkers = Int where 1 <= it <= 5

// About half the months are front months. Each other is anchored on an earlier one.
fn anchor_of(months: [TwoDays], i: Int) -> Int? {
  choice = Int(months[i].anchor_choice) % (2 * i + 1)
  if choice < i { choice + 1 } else { none }
}

// `index` is 0 for the first day, and 1 for the second.
fn one_day(months: [TwoDays], index: Int) -> Day {
  var links = "month,anchor\n", rows = ""
  for i in List.filled_by(months.size, i => i).sorted_by(i => months[i].row_key) {
    link = "{month_cell(i + 1)},{month_cell(anchor_of(months, i))}"
    links.add("{link}\n")
    ticks = months[i].ticks[index] else continue
    rows.add("{link},{ticks},1\n")
  }

  day_with(rows, links)
}

test "a run that disputes a front month fixes no new price, whatever the order or the workers" (
  months: [TwoDays; 5],
  workers: FewWorkers,
) {
  _ = run_day(one_day(months, 0), workers)
  first_ledger = Fs.files["day/prices.ledger"]
  first_rows = visible_rows()

  outcomes = simulate(only: [], () => run_day(one_day(months, 1), workers))
  disputes_front_month = outcomes.any((month, outcome) => {
    outcome is :disputed(_) and anchor_of(months, month.month - 1) is none
  })

  if disputes_front_month {
    expect Fs.files["day/prices.ledger"] == first_ledger and visible_rows() == first_rows
    expect outcomes.all((_, outcome) => outcome is not :published(_))
  } else {
    // Every month that traded, and whose anchor is settled, is on the board.
    expect outcomes.all((_, outcome) => {
      outcome is not :refused(_) or outcome is :refused(:passed_over(_))
    })
  }
}

// Each of the four sources settles one month here. September's backup is final before its anchor
// is, and the others can't tell their source until they know that April is refused.
const fallback_chain = """
  month,anchor,backup
  2027-03,,
  2027-04,2027-03,
  2027-06,2027-03,2027-04
  2027-09,2027-06,2027-03
  2027-12,2027-04,2027-09
  2028-03,2027-04,2027-12
  """

const fallback_trades = march_trade
  + "2027-03,2027-04,100,1\n"  // April is refused, but only once the board has seen its quote.
  + "2027-04,2027-06,-1,1\n2027-06,2027-09,5,1\n2027-03,2027-09,-7,1\n"
  + "2027-04,2027-12,-1,1\n2027-12,2027-09,3,1\n"

const fallback_previous = board_header + """
  2027-03,50,50,,,own trades
  2027-04,51,51,,,own trades
  2027-06,54,54,,,own trades
  2027-09,60,60,,,own trades
  2027-12,70,70,,,own trades
  2028-03,90,90,,,own trades
  """

// Each is derived from the one before, so this is the only order.
const fallback_rows: List<Text> = [
  march_row,
  "2027-06,104,104,2027-03,-4,previous spread 2027-03/2027-06",
  "2027-09,99,99,2027-06,5,spread 2027-06/2027-09",
  "2027-12,102,102,2027-09,-3,spread 2027-09/2027-12",
  "2028-03,122,122,2027-12,-20,previous spread 2027-12/2028-03",
]

fn fallback_day() -> Day {
  day_with(fallback_trades, fallback_chain, board_file.parse(fallback_previous, 1))
}

fn is_fallback_board_sound() -> Bool { fallback_rows.starts_with(visible_rows()) }

test "each month gets the same source with any number of workers, whatever fails" {
  workers = each(1, 6)
  always(is_fallback_board_sound, () => {
    run_through_faults(fallback_day(), workers)
    expect run_day(fallback_day(), 3).count((_, outcome) => outcome.is_settled()) == 5
  })

  expect visible_rows() == fallback_rows
}

test "runs at once agree on each month's source, and just one publishes it" {
  runs = always(is_fallback_board_sound, () => {
    simulate(only: [], () => tasks.map([2, 3, 6], workers => run_day(fallback_day(), workers)))
  })

  expect visible_rows() == fallback_rows
  expect runs.sum(outcomes => outcomes.count((_, outcome) => outcome is :published(_))) == 5
  expect runs.sum(outcomes => outcomes.count((_, outcome) => outcome is :kept(_))) == 10
}

// Stands in for the board's task, and holds its answers until every worker is waiting. Returns the
// months, by number, whose quotes were waiting together in each round.
fn rounds_of_quotes(day: Day, workers: WorkerCount) -> List<List<Int>> {
  with Inbox = mailbox.new() {
    (rounds, _) = tasks.all(
      () => {
        var board = Board.new(1), found = List<List<Int>>()
        while mailbox.receive(Inbox) is some(first) {
          sim.sleep(1m)
          var requests: List<(mailbox.Ticket, Quote)> = [first]
          while Inbox.try_receive() is some(request) { requests.push(request) }
          found.push(requests.map(((_, quote)) => Int(quote.month.month)).sorted())
          for (ticket, quote) in requests { Inbox.reply(ticket, board.publish(quote)) }
        }

        found
      },
      () => run_workers(day, Board.new(1), workers),
    )

    rounds
  }
}

test "as many months are worked on at once as there are workers" {
  var links = "month,anchor\n", rows = ""
  for month in 1..=5 {
    links.add("{month_cell(month)},\n")
    rows.add("{month_cell(month)},,100,1\n")
  }

  day = day_with(rows, links)
  simulate(only: [], () => {
    expect rounds_of_quotes(day, 1) == [[1], [2], [3], [4], [5]]
    expect rounds_of_quotes(day, 2) == [[1, 2], [3, 4], [5]]
    expect rounds_of_quotes(day, 4) == [[1, 2, 3, 4], [5]]
    expect rounds_of_quotes(day, 64) == [[1, 2, 3, 4, 5]]
  })
}

test "months with one anchor are worked on together, once the board has answered for it" {
  expect simulate(only: [], () => rounds_of_quotes(day_with(all_trades), 4)) == [[3], [6, 12], [9]]
}
