import concurrency_check { Call, Timing }
import system { FakeDisk }
import tasks
import time { YearMonth }
import ./samples { any_quote, june, march, outright, september, spread }

with Inbox = mailbox.new(), Fs, Disk, FileInfo, FileControl = FakeDisk.new()

fn while_serving<R: Owned>(work: concurrent fn() -> R) -> R {
  folder = io.Folder.open_or_create("day")
  (_, answer) = tasks.all(
    () => serve(folder, Board.new(1)),
    () => {
      outcome = work()
      Inbox.close()
      outcome
    },
  )

  answer
}

fn saved_board() -> Board { board_file.load(io.Folder.open_to_read("day"), 1) }

fn saved_prices() -> Map<YearMonth, Int> {
  Map.of(saved_board().entries, entry => (entry.quote.month, Int(entry.ticks)))
}

test "a price is in the file by the time that its worker hears" {
  while_serving(() => {
    expect publish(outright(march, 400)) is :published(_)
    expect saved_prices() == Map.of_pairs([(march, 400)])
    expect publish(spread(march, june, 3)) is :published(_)
    expect saved_prices() == Map.of_pairs([(march, 400), (june, 397)])
  })
}

test "no worker hears of a price that couldn't be saved" {
  folder = io.Folder.open_or_create("day")
  Fs.free_bytes = 0
  (failure, verdict) = tasks.all(
    () => {
      serve(folder, Board.new(1)) catch e { return some(e.reason) }
      none
    },
    () => some(publish(outright(march, 400))) catch _ { none },
  )

  expect failure == :full and verdict is none
  expect saved_prices().is_empty()
}

// The model of the board is a price for each month. This is written from the spec's words.
fn fits(edit model: Map<YearMonth, Int>, call: Call<Quote, Verdict>) -> Bool {
  quote = call.request
  if model.get(quote.month) is some(ticks) {
    return call.result is some(:refused(:already_published(entry))) and entry.ticks == ticks
  }

  var ticks = Int(quote.ticks)
  if quote.source.anchor() is some(anchor) {
    if not model.has(anchor) { return call.result == :refused(:anchor_not_final(anchor)) }
    ticks = model[anchor] - quote.ticks
  }

  if ticks < 1 { return call.result == :refused(:below_one_tick) }
  model[quote.month] = ticks
  call.result is some(:published(entry)) and entry.ticks == ticks
}

// There are few months and small prices, so that callers collide and prices fall below one tick.
table Month | value: YearMonth {
  first     | march
  second    | june
  third     | september
}

type FewTicks = Int where -2 <= it <= 4
data Step { month: Month, anchor: Month?, is_previous: Bool, ticks: FewTicks }

test "publishes at the same time match some sequential order" (callers: [[Step; 3]; 3]) {
  pace = Timing { gaps: [0s, 1ms, 5ms] }
  calls = concurrency_check.merge(while_serving(() => tasks.map(callers, steps => {
    steps.map(step => {
      quote = any_quote(step.month.value, step.anchor?.value, step.is_previous, step.ticks)
      concurrency_check.call(quote, pace, sent => publish(sent) catch e { panic("{e}") })
    })
  })))

  expect concurrency_check.find_violation(Map<YearMonth, Int>(), calls, fits) is none

  // The file has just the prices that were called published, once each.
  published =
    calls.filter_map(call => if call.result is some(:published(entry)) { entry } else { none })
  saved = saved_board().entries
  expect saved.size == published.size and published.all(entry => saved.has(entry))
}
