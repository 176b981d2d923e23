// The workers, which settle a chain's months in parallel.
import cores
import tasks
import ./agenda { Agenda, Progress }
import ./average
import ./board { Board }
import ./chain { Chain, Link }
import ./day { Day }
import ./outcome { Outcome }
import ./pricing { hold_back, judge, publish_new }
import ./publisher { Inbox }
import ./sources
import ./trades { Market, Trades }

pub type WorkerCount = Int where it >= 1

// Closes the inbox once every month has an outcome, which ends the board's task.
// `loaded` is today's board, as it was when the run began.
pub fn run_workers(day: Day, loaded: Board, workers: WorkerCount) -> List<(Link, Outcome)> {
  // Only a new price is asked for, and only if these trades give every front month on the board.
  claim before publisher.publish(quote) {
    loaded.find(quote.month) is none and gives_front_months(day.trades, day.chain, loaded)
  }

  links = day.chain.links
  with Agenda = Progress(day.chain) {
    // This is known before any worker starts, so it doesn't matter which month is reached first.
    is_front_disputed = disputes_front_month(day, loaded)
    tasks.each_index(min(workers, links.size), _ => work(day, loaded, is_front_disputed))
    Inbox.close()

    links.map(link => {
      (link, Agenda.outcome_of(link.month) else panic("the workers finish every month"))
    })
  }
}

// A front month has no anchor to wait for, so it can be judged before there are any workers.
fn disputes_front_month(day: Day, loaded: Board) -> Bool {
  claim if succeeds and not result { gives_front_months(day.trades, day.chain, loaded) }

  for link in day.chain.links {
    if link.anchor is none and loaded.find(link.month) is some(entry) {
      offers = sources.offers_for(link, day.trades, day.previous)
      if judge(entry, offers) is :disputed(_) { return true }
    }
  }

  false
}

// Whether each of the chain's front months that's on the board is at the average of its own trades.
spec fn gives_front_months(trades: Trades, chain: Chain, board: Board) -> Bool {
  every link in chain.links {
    if link.anchor is none and board.find(link.month) is some(entry) {
      fills = trades.fills_for(Market { month: link.month, anchor: none })
      entry.quote.source is :own_trades
        and not fills.is_empty()
        and average.is_average(entry.ticks, fills)
    }
  }
}

fn work(day: Day, loaded: Board, is_front_disputed: Bool) {
  // Each month is worked out from its own sources.
  claim before judge(entry, offers) {
    last Agenda.start_next returned some(link)
      and offers == sources.offers_for(link, day.trades, day.previous)
      and loaded.find(link.month) == entry
  }

  claim before hold_back(month, offers) {
    last Agenda.start_next returned some(link)
      and link.month == month
      and offers == sources.offers_for(link, day.trades, day.previous)
  }

  claim before publish_new(month, offers) {
    last Agenda.start_next returned some(link)
      and link.month == month
      and offers == sources.offers_for(link, day.trades, day.previous)
  }

  // Each month is given its own outcome, and is only held back if it's new and there's a dispute.
  claim before Agenda.finish(month, outcome) {
    match loaded.find(month) {
      some(entry) => last judge(entry, _) returned outcome
      none if is_front_disputed => last hold_back(month, _) returned outcome
      none => last publish_new(month, _) returned outcome
    }
  }

  while Agenda.start_next() is some(link) {
    // The trades are averaged on another core, which needn't wait for any anchor.
    offers = cores.compute(() => sources.offers_for(link, day.trades, day.previous))
      else fail NoAnswer {}

    outcome = match loaded.find(link.month) {
      some(entry) => judge(entry, offers)
      none if is_front_disputed => hold_back(link.month, offers)
      none => publish_new(link.month, offers)
    }

    Agenda.finish(link.month, outcome)
  }
}
