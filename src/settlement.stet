// The workers, which settle a chain's months in parallel.
import cores
import io
import tasks
import time { YearMonth }
import server/mailbox
import ./average
import ./board { Board, Entry, Quote, Source }
import ./board_file
import ./chain { Chain, Link }
import ./day { Day }
import ./publisher { Inbox }
import ./sources { Offer }
import ./trades { Market, Trades }

pub type WorkerCount = Int where it >= 1

// Why a source was passed over: it has no price, or the month that it's against isn't settled.
pub type Gap = no_price(Source) | unsettled(YearMonth)

pub type Reason =
  | passed_over(List<Gap>)  // It has a gap for each of the month's sources, in order.
  | front_month_disputed    // The trades may be another day's, so nothing new is published.
  | too_much_volume
  | below_one_tick
  | too_large

pub type Outcome =
  | published(Entry)
  | kept(Entry)      // An earlier run published it, and this run agrees.
  | disputed(Entry)  // An earlier run published it, and this run's inputs don't give it.
  | refused(Reason)

// Whether other months may be derived from this one. A disputed price may be another day's.
pub fn Outcome.is_settled(self) -> Bool { self is :published(_) | :kept(_) }

const month_finished = tasks.Notify.new()

shared port Agenda = Progress { start_next, finish, outcome_of }

// Months are started in the chain's order. So a worker only ever waits for an anchor or a backup
// that another has started, and even one worker can't get stuck.
type Progress { chain: Chain, started: Size = 0, outcomes: Map<YearMonth, Outcome> = Map() }
  claim every method { @chain == old @chain and @started >= old @started }

fn Progress.start_next(edit self) -> Link? {
  claim result == @chain.links.get(old @started)
  claim @started == if result is none { old @started } else { old @started + 1 }

  // No month is started twice, or before its anchor or its backup.
  claim if result is some(link) {
    (every other in @chain.links[..old @started] { other.month != link.month })
      and (link.anchor is none
        or any other in @chain.links[..old @started] { link.anchor == other.month })
      and (link.backup is none
        or any other in @chain.links[..old @started] { link.backup == other.month })
  }

  link = try @chain.links.get(@started)
  @started += 1
  link
}

fn Progress.finish(edit self, month: YearMonth, outcome: Outcome) {
  @outcomes[month] = outcome
  month_finished.wake_all()
}

fn Progress.outcome_of(self, month: YearMonth) -> Outcome? { @outcomes.get(month) }

// Settles each month onto the board in `folder`, and returns the outcomes in the chain's order.
// If this fails, the prices that it has published stay, and another run can finish the job.
pub fn run(folder: io.Folder, day: Day, workers: WorkerCount) -> List<(Link, Outcome)> {
  _lock = folder.lock()
  loaded = board_file.load(folder, day.tick)

  // A run that was cut off may have left a file that can be read but isn't on the disk yet.
  board_file.save(folder, loaded)

  with Inbox = mailbox.new() {
    (_, outcomes) =
      tasks.all(() => publisher.serve(folder, loaded), () => run_workers(day, loaded, workers))

    outcomes
  }
}

// Closes the inbox once every month has an outcome, which ends the board's task.
// `loaded` is today's board, as it was when the run began.
fn run_workers(day: Day, loaded: Board, workers: WorkerCount) -> List<(Link, Outcome)> {
  // Only a new price is asked for, and only if these trades give every front month on the board.
  claim before publisher.publish(quote) {
    loaded.find(quote.month) is none and gives_front_months(day.trades, day.chain, loaded)
  }

  links = day.chain.links
  with Agenda = Progress { chain: day.chain } {
    // This is known before any worker starts, so it doesn't matter which month is reached first.
    is_front_disputed = disputes_front_month(day, loaded)
    tasks.each_index(min(workers, links.size), _ => work(day, loaded, is_front_disputed))
    Inbox.close()

    links.map(link => {
      (link, Agenda.outcome_of(link.month) else panic("the workers finish every month"))
    })
  }
}

// A front month has no anchor to wait for, so it can be judged before there are any workers.
fn disputes_front_month(day: Day, loaded: Board) -> Bool {
  claim if succeeds and not result { gives_front_months(day.trades, day.chain, loaded) }

  for link in day.chain.links {
    if link.anchor is none and loaded.find(link.month) is some(entry) {
      offers = sources.offers_for(link, day.trades, day.previous)
      if judge(entry, offers) is :disputed(_) { return true }
    }
  }

  false
}

// Whether each of the chain's front months that's on the board is at the average of its own trades.
spec fn gives_front_months(trades: Trades, chain: Chain, board: Board) -> Bool {
  every link in chain.links {
    if link.anchor is none and board.find(link.month) is some(entry) {
      fills = trades.fills_for(Market { month: link.month, anchor: none })
      entry.quote.source is :own_trades
        and not fills.is_empty()
        and average.is_average(entry.ticks, fills)
    }
  }
}

fn work(day: Day, loaded: Board, is_front_disputed: Bool) {
  // Each month is worked out from its own sources.
  claim before judge(entry, offers) {
    last Agenda.start_next returned some(link)
      and offers == sources.offers_for(link, day.trades, day.previous)
      and loaded.find(link.month) == entry
  }

  claim before hold_back(month, offers) {
    last Agenda.start_next returned some(link)
      and link.month == month
      and offers == sources.offers_for(link, day.trades, day.previous)
  }

  claim before publish_new(month, offers) {
    last Agenda.start_next returned some(link)
      and link.month == month
      and offers == sources.offers_for(link, day.trades, day.previous)
  }

  // Each month is given its own outcome, and is only held back if it's new and there's a dispute.
  claim before Agenda.finish(month, outcome) {
    match loaded.find(month) {
      some(entry) => last judge(entry, _) returned outcome
      none if is_front_disputed => last hold_back(month, _) returned outcome
      none => last publish_new(month, _) returned outcome
    }
  }

  while Agenda.start_next() is some(link) {
    // The trades are averaged on another core, which needn't wait for any anchor.
    offers = cores.compute(() => sources.offers_for(link, day.trades, day.previous))
      else fail NoAnswer {}

    outcome = match loaded.find(link.month) {
      some(entry) => judge(entry, offers)
      none if is_front_disputed => hold_back(link.month, offers)
      none => publish_new(link.month, offers)
    }

    Agenda.finish(link.month, outcome)
  }
}

// A published month is judged by the source that the board names, even if a better one has come.
fn judge(entry: Entry, offers: [Offer]) -> Outcome {
  // Its price is kept just when this run finds the same source and the same ticks.
  claim if succeeds {
    (result == :kept(entry) and is_borne_out(entry.quote, offers))
      or (result == :disputed(entry) and is_contradicted(entry.quote, offers))
  }

  claim never uses publisher.publish

  Quote { source, ticks, .. } = entry.quote
  still_holds = offers.has(Offer { source, finding: :ticks(ticks) })
    and (source.anchor() is not some(anchor) or wait_for_outcome(anchor).is_settled())

  if still_holds { :kept(entry) } else { :disputed(entry) }
}

// Publishes a month that isn't on the board, or says why it can't be.
fn publish_new(month: YearMonth, offers: [Offer]) -> Outcome {
  // The board is asked at most once, for the first source that can serve.
  claim before publisher.publish(quote) {
    publisher.publish never called and is_first_choice(quote, month, offers)
  }

  claim if succeeds {
    match result {
      :published(entry) => publisher.publish returned :published(entry)
      :refused(reason) => reason is not :front_month_disputed and is_reason(reason, offers)
      :kept(_) | :disputed(_) => false
    }
  }

  quote = choose_quote(month, offers) catch Reason(reason) { return :refused(reason) }
  match publisher.publish(quote) {
    :published(entry) => :published(entry)
    :refused(:below_one_tick) => :refused(:below_one_tick)
    :refused(:too_large) => :refused(:too_large)
    :refused(:already_published(_)) => panic("the board is locked, and a month has one worker")
    :refused(:anchor_not_final(_)) => panic("a worker waits for its anchor")
  }
}

// Refuses a month that isn't on the board, in a run that disputes a front month. One whose sources
// are all passed over keeps those reasons.
fn hold_back(month: YearMonth, offers: [Offer]) -> Outcome {
  claim if succeeds { result is :refused(reason) and is_reason(reason, offers) }
  claim never uses publisher.publish

  _ = choose_quote(month, offers) catch Reason(reason) {
    if reason is :passed_over(_) { return :refused(reason) }
  }

  :refused(:front_month_disputed)
}

// Takes the first offer that isn't passed over. It waits for each month that it needs to know
// about, so the choice doesn't depend on which worker is quickest.
fn choose_quote(month: YearMonth, offers: [Offer]) -> Quote {
  var gaps = List<Gap>()
  for i, Offer { source, finding } in offers {
    invariant gaps.size == i and every j in 0..i { is_gap(gaps[j], offers[j]) }

    if finding is :nothing {
      gaps.push(:no_price(source))
      continue
    }

    // With nothing to fall back on, the month's own fault is reported ahead of its anchor's.
    if finding is :too_much_volume and offers.size == 1 { fail Reason.too_much_volume }

    if source.anchor() is some(anchor) and not wait_for_outcome(anchor).is_settled() {
      gaps.push(:unsettled(anchor))
      continue
    }

    :ticks(ticks) = finding else fail Reason.too_much_volume
    return Quote { month, source, ticks }
  }

  fail Reason.passed_over(gaps)
}

// Whether `quote` is what an offer found, and every offer before that one is passed over.
spec fn is_first_choice(quote: Quote, month: YearMonth, offers: [Offer]) -> Bool {
  quote.month == month and any i, offer in offers {
    is_offered(quote, offer) and every j in 0..i { is_passed_over(offers[j]) }
  }
}

// Whether this offer bears out the quote, and is against a month that's settled, if any.
spec fn is_offered(quote: Quote, offer: Offer) -> Bool {
  offer.source == quote.source
    and offer.finding == :ticks(quote.ticks)
    and (offer.source is :own_trades or saw_anchor(offer, is_settled: true))
}

spec fn is_borne_out(quote: Quote, offers: [Offer]) -> Bool {
  any offer in offers { is_offered(quote, offer) }
}

// Whether the quote's source is no longer offered, is passed over, or doesn't give its ticks.
spec fn is_contradicted(quote: Quote, offers: [Offer]) -> Bool {
  (every offer in offers { offer.source != quote.source }) or any offer in offers {
    offer.source == quote.source and (is_passed_over(offer) or offer.finding != :ticks(quote.ticks))
  }
}

spec fn is_passed_over(offer: Offer) -> Bool {
  offer.finding is :nothing or saw_anchor(offer, is_settled: false)
}

// Whether this worker has seen the outcome of the month that the offer is against, and found it to
// be settled or not.
spec fn saw_anchor(offer: Offer, is_settled: Bool) -> Bool {
  any wait_for_outcome(month) returned outcome {
    offer.source.anchor() == month and (outcome is :published(_) | :kept(_)) == is_settled
  }
}

// Whether what the reason says of this month is true. That there's a dispute is `work`'s claim.
spec fn is_reason(reason: Reason, offers: [Offer]) -> Bool {
  match reason {
    :passed_over(gaps) => gaps.size == offers.size
      and every i, gap in gaps { is_gap(gap, offers[i]) }
    :front_month_disputed => any offer in offers { offer.finding is not :nothing }
    :too_much_volume => any i, offer in offers {
      offer.finding is :too_much_volume and every j in 0..i { is_passed_over(offers[j]) }
    }
    :below_one_tick => publisher.publish returned :refused(:below_one_tick)
    :too_large => publisher.publish returned :refused(:too_large)
  }
}

spec fn is_gap(gap: Gap, offer: Offer) -> Bool {
  match gap {
    :no_price(source) => offer.source == source and offer.finding is :nothing
    :unsettled(month) => offer.source.anchor() == month
      and offer.finding is not :nothing
      and saw_anchor(offer, is_settled: false)
  }
}

fn wait_for_outcome(month: YearMonth) -> Outcome {
  :ok(outcome) = month_finished.wait_for_item(() => Agenda.outcome_of(month)) else fail NoAnswer {}
  outcome
}
