// The workers, which settle a chain's months in parallel.
import cores
import io
import tasks
import time { YearMonth }
import server/mailbox
import ./average { Fill }
import ./board { Board, Entry, Quote, Source }
import ./board_file
import ./chain { Chain, Link }
import ./prices { TickSize }
import ./publisher { Inbox }
import ./trades { Market, Trades }

pub type WorkerCount = Int where it >= 1

pub type Reason =
  | no_trades
  | too_much_volume
  | anchor_unsettled(YearMonth)
  | below_one_tick
  | too_large

pub type Outcome =
  | published(Entry)
  | kept(Entry)      // An earlier run published it, and this run agrees.
  | disputed(Entry)  // An earlier run published it, and this run's inputs don't give it.
  | refused(Reason)

// Whether other months may be derived from this one. A disputed price may be another day's.
pub fn Outcome.is_settled(self) -> Bool { self is :published(_) | :kept(_) }

const month_finished = tasks.Notify.new()

shared port Agenda = Progress { start_next, finish, outcome_of }

// Months are started in the chain's order. So a worker only ever waits for an anchor that another
// has started, and even one worker can't get stuck.
type Progress { chain: Chain, started: Size = 0, outcomes: Map<YearMonth, Outcome> = Map() }
  claim every method { @chain == old @chain and @started >= old @started }

fn Progress.start_next(edit self) -> Link? {
  claim result == @chain.links.get(old @started)
  claim @started == if result is none { old @started } else { old @started + 1 }

  // No month is started twice, or before its anchor.
  claim if result is some(link) {
    (every other in @chain.links[..old @started] { other.month != link.month })
      and (link.anchor is none
        or any other in @chain.links[..old @started] { link.anchor == other.month })
  }

  link = try @chain.links.get(@started)
  @started += 1
  link
}

fn Progress.finish(edit self, month: YearMonth, outcome: Outcome) {
  @outcomes[month] = outcome
  month_finished.wake_all()
}

fn Progress.outcome_of(self, month: YearMonth) -> Outcome? { @outcomes.get(month) }

// Settles each month onto the board in `folder`, and returns the outcomes in the chain's order.
// If this fails, the prices that it has published stay, and another run can finish the job.
pub fn run(
  folder: Path,
  chain: Chain,
  trades: Trades,
  tick: TickSize,
  workers: WorkerCount,
) -> List<(Link, Outcome)> {
  io.make_folders(folder)
  _lock = io.lock("{folder}/")
  earlier = board_file.load(folder, tick)

  // A run that was cut off may have left a file that can be read but isn't on the disk yet.
  board_file.save(folder, earlier)

  with Inbox = mailbox.new() {
    (_, outcomes) = tasks.all(
      () => publisher.serve(folder, earlier),
      () => run_workers(chain, trades, earlier, workers),
    )

    outcomes
  }
}

// Closes the inbox once every month has an outcome, which ends the board's task.
fn run_workers(
  chain: Chain,
  trades: Trades,
  earlier: Board,
  workers: WorkerCount,
) -> List<(Link, Outcome)> {
  with Agenda = Progress { chain } {
    tasks.each_index(min(workers, chain.links.size), _ => work(trades, earlier))
    Inbox.close()

    chain.links.map(link => {
      (link, Agenda.outcome_of(link.month) else panic("the workers finish every month"))
    })
  }
}

fn work(trades: Trades, earlier: Board) {
  // Each month is settled from its own fills, and is given its own outcome.
  claim before settle(link, fills, entry) {
    last Agenda.start_next returned some(link)
      and fills == trades.fills_for(Market { month: link.month, anchor: link.anchor })
      and entry == earlier.find(link.month)
  }

  claim before Agenda.finish(month, outcome) {
    last settle(link, _, _) returned outcome and link.month == month
  }

  while Agenda.start_next() is some(link) {
    outcome = settle(
      link,
      trades.fills_for(Market { month: link.month, anchor: link.anchor }),
      earlier.find(link.month),
    )
    Agenda.finish(link.month, outcome)
  }
}

fn settle(link: Link, fills: [Fill], earlier: Entry?) -> Outcome {
  // The board is only asked for the month's average, and only once its anchor is settled.
  claim before publisher.publish(quote) {
    is_quote_for(quote, link, fills) and (link.anchor is none or saw_anchor(link, is_settled: true))
  }

  // An earlier price is kept only if this run finds the same anchor and the same ticks.
  claim if succeeds {
    match result {
      :published(entry) => publisher.publish returned :published(entry)
      :kept(entry) => is_quote_for(entry.quote, link, fills)
        and publisher.publish returned :refused(:already_published(entry))
      :disputed(entry) => not is_quote_for(entry.quote, link, fills)
        or average.volume_of(fills) > Int.max_value()
        or saw_anchor(link, is_settled: false)
      :refused(reason) => is_reason(reason, link, fills)
    }
  }

  quote = prepare_quote(link, fills) catch Reason(reason) {
    return if earlier is some(entry) { :disputed(entry) } else { :refused(reason) }
  }

  match publisher.publish(quote) {
    :published(entry) => :published(entry)
    :refused(:already_published(entry)) if entry.quote == quote => :kept(entry)
    :refused(:already_published(entry)) => :disputed(entry)
    :refused(:below_one_tick) => :refused(:below_one_tick)
    :refused(:too_large) => :refused(:too_large)
    :refused(:anchor_not_final(_)) => panic("a worker waits for its anchor")
  }
}

spec fn is_quote_for(quote: Quote, link: Link, fills: [Fill]) -> Bool {
  quote.month == link.month
    and quote.source.anchor() == link.anchor
    and average.is_average(quote.ticks, fills)
}

// Whether this worker has seen the anchor's outcome, and found it to be settled or not.
spec fn saw_anchor(link: Link, is_settled: Bool) -> Bool {
  any wait_for_outcome(month) returned outcome {
    link.anchor == month and (outcome is :published(_) | :kept(_)) == is_settled
  }
}

// Whether the reason that the clerk is given is true.
spec fn is_reason(reason: Reason, link: Link, fills: [Fill]) -> Bool {
  match reason {
    :no_trades => fills.is_empty()
    :too_much_volume => average.volume_of(fills) > Int.max_value()
    :anchor_unsettled(anchor) => link.anchor == anchor and saw_anchor(link, is_settled: false)
    :below_one_tick => publisher.publish returned :refused(:below_one_tick)
    :too_large => publisher.publish returned :refused(:too_large)
  }
}

// Averages the trades on another core, which needn't wait for the anchor, and then waits for it.
fn prepare_quote(link: Link, fills: [Fill]) -> Quote {
  claim if succeeds { is_quote_for(result, link, fills) }
  claim if fails Reason.no_trades { fills.is_empty() }
  claim if fails Reason.too_much_volume { average.volume_of(fills) > Int.max_value() }

  ticks = cores.compute(() => average.of(fills)) catch e {
    fail match e {
      :no_trades => Reason.no_trades
      :too_much_volume => Reason.too_much_volume
    }
  }

  source: Source = if link.anchor is some(anchor) { :traded_spread(anchor) } else { :own_trades }
  quote = Quote { month: link.month, source, ticks: ticks else fail NoAnswer {} }
  if link.anchor is some(anchor) and not wait_for_outcome(anchor).is_settled() {
    fail Reason.anchor_unsettled(anchor)
  }

  quote
}

fn wait_for_outcome(month: YearMonth) -> Outcome {
  :ok(outcome) = month_finished.wait_for_item(() => Agenda.outcome_of(month)) else fail NoAnswer {}
  outcome
}
