// The day's trades, sorted by the month that each helps to settle.
import csv
import time { YearMonth }
import ./average { Fill, Quantity }
import ./chain as chains { Chain, Link }
import ./input { Problem, problem_at }
import ./prices { Price, TickSize }
import ./window { Time, Window }

// With `against`, it's a calendar spread, whose price is `month` minus `against`.
data Trade { month: YearMonth, against: YearMonth?, price: Price, quantity: Quantity }
Trade is csv.Csv

// With a window, a row's time is read first, and decides whether it's read as a Trade.
data Stamp { time: Time }
Stamp is csv.Csv

// What `--lots` needs from a row outside the window.
data Volume { quantity: Quantity }
Volume is csv.Csv

const needs_price = "a trade with no against needs a price above zero"

pub type LotCount = Int where it >= 0

// The trades that make one price for `month`: its own, or its spreads against `anchor`, which may
// be its backup.
pub data Market { month: YearMonth, anchor: YearMonth? }

pub type Trades {
  tick: TickSize,
  lots: i128,  // It's wide, since a total beyond 64 bits is only a mistake if it's checked.
  months: Set<YearMonth>,
  by_market: Map<Market, List<Fill>>,
  links: ProofOnly<List<Link>>,
  rows: ProofOnly<List<Trade>>,        // every trade that has been added
  skipped: ProofOnly<List<Quantity>>,  // the quantities that were counted outside the window
}
  claim every month: YearMonth {
    @months.has(month) == any link in @links { link.month == month }
  }
  claim every market: Market { @by_market.has(market) == is_used(market, @links) }
  claim chains.has_each_month_once(@links) and chains.has_anchors_and_backups_first(@links)
  // Each market has all the trades that settle it, with the right sign, and no others.
  claim every market, fills in @by_market { are_fills_of(market, fills, @rows, @tick) }
  claim @lots == lots_in(@rows, @skipped)
  // Only a spread can be at zero or below, even among the trades that no month settles from.
  claim every trade in @rows { trade.against is not none or trade.price > 0 }
  // A front month's average is never pulled down by a price at which no month could settle.
  claim every market, fills in @by_market {
    if market.anchor is none {
      every fill in fills { fill.ticks >= 1 }
    }
  }

// A front month settles from its own trades, and a deferred one from spreads against its anchor or
// its backup.
spec fn is_used(market: Market, links: [Link]) -> Bool {
  any link in links {
    link.month == market.month
      and (market.anchor == link.anchor
        or (link.backup is not none and market.anchor == link.backup))
  }
}

spec fn settles(trade: Trade, market: Market) -> Bool {
  match market.anchor {
    none => trade.month == market.month and trade.against is none
    some(anchor) => (trade.month == anchor and trade.against == market.month)
      or (trade.month == market.month and trade.against == anchor)
  }
}

// A spread counts as the anchor minus the month, so it's negated if the anchor is its second leg.
spec fn price_for(trade: Trade, market: Market) -> Int {
  if market.anchor is some(anchor) and trade.against == anchor {
    -trade.price.units
  } else {
    trade.price.units
  }
}

// Whether `fills` is exactly the price and quantity of each row that settles this market.
spec fn are_fills_of(market: Market, fills: [Fill], rows: [Trade], tick: TickSize) -> Bool {
  fills.map(fill => (fill.ticks * tick.units, fill.quantity))
    == rows
      .filter(trade => settles(trade, market))
      .map(trade => (price_for(trade, market), trade.quantity))
}

spec fn lots_in(rows: [Trade], skipped: [Quantity]) -> Int {
  rows.sum(trade => trade.quantity) + skipped.sum()
}

pub spec fn Trades.has_total(self, lots: Int) -> Bool { lots_in(@rows, @skipped) == lots }

fn Trades.new(chain: Chain, tick: TickSize) -> Trades {
  claim result.links == chain.links and result.tick == tick and result.rows.is_empty()
  claim result.skipped.is_empty()

  var by_market = Map<Market, List<Fill>>()
  for Link { month, anchor, backup } in chain.links {
    by_market[Market { month, anchor }] = []
    if backup is not none { by_market[Market { month, anchor: backup }] = [] }
  }

  Trades {
    tick,
    lots: 0,
    months: Set.of(chain.links.map(link => link.month)),
    by_market,
    links: proof_only(chain.links),
    rows: proof_only([]),
    skipped: proof_only([]),
  }
}

// Returns a front month's own trades, or a deferred month's spreads against its anchor or backup,
// each priced as that month minus the deferred one. The market has to be one of the chain's.
pub fn Trades.fills_for(self, market: Market) -> [Fill] {
  claim if is_used(market, @links) { are_fills_of(market, result, @rows, @tick) }

  @by_market[market]
}

// A trade is checked even if no month settles from it. A month that isn't in the chain is
// refused, since a mistyped one would otherwise drop its trade from a price that can't be changed.
fn Trades.add(edit self, trade: Trade, line: Int) fails Problem {
  claim succeeds == is_valid(trade, @links, @tick)
  claim @rows == if succeeds { old @rows + [trade] } else { old @rows }
  claim @links == old @links and @tick == old @tick and @skipped == old @skipped

  Trade { month, against, price, quantity } = trade
  if not @months.has(month) { fail problem_at(line, "{month} isn't in the chain") }
  if against is some(leg) {
    if not @months.has(leg) { fail problem_at(line, "{leg} isn't in the chain") }
    if leg == month { fail problem_at(line, "a spread needs two different months") }
  }

  ticks = prices.to_ticks(price, @tick)
    else fail problem_at(line, "the price isn't a whole number of ticks")

  // This is most likely a spread whose second month was left out.
  if against is none and ticks <= 0 { fail problem_at(line, needs_price) }

  if against is some(leg)
      and edit @by_market.get(Market { month: leg, anchor: month }) is some(fills) {
    fills.push(Fill { ticks, quantity })
  } else if edit @by_market.get(Market { month, anchor: against }) is some(fills) {
    fills.push(Fill { ticks: if against is none { ticks } else { -ticks }, quantity })
  }

  @lots += quantity
  @rows = proof_only(@rows + [trade])
}

spec fn is_valid(trade: Trade, links: [Link], tick: TickSize) -> Bool {
  (any link in links { link.month == trade.month })
    and (trade.against is none or any link in links { trade.against == link.month })
    and trade.against != trade.month
    and trade.price.units % tick.units == 0
    and (trade.against is not none or trade.price > 0)
}

// A trade with no `against` at zero or below is never dropped without a word, even outside the
// window. The price is read as a float, since one that's skipped needn't fit in a Price.
fn check_skipped(row: csv.Reader) fails Problem {
  (some(against), some(price)) =
    (row.get("against"), row.get("price")) else panic("the header has been checked")

  if against.is_blank() and price.trim().to_float() is some(number) and number <= 0 {
    fail problem_at(row.line, needs_price)
  }
}

// The day's volume is the whole file's, so that a cut shows wherever it falls.
fn Trades.count_skipped(edit self, quantity: Quantity) {
  @lots += quantity
  @skipped = proof_only(@skipped + [quantity])
}

// Refuses a file that may have been cut short. A cut between rows lowers the total, but one inside
// the last cell needn't, since that may be a price.
fn Trades.check_whole(self, text: Str, lots: LotCount) fails Problem {
  claim succeeds == (text.ends_with("\n") and @has_total(lots))

  if not text.ends_with("\n") {
    fail Problem { message: "it doesn't end with a line break, so it may be cut short" }
  }

  if @lots != lots {
    fail Problem { message: "its quantities total {@lots} lots, not {lots}" }
  }
}

// `lots` is the day's volume, and `window` has the trades to settle from, if the clerk gave them.
pub fn read(
  text: Str,
  chain: Chain,
  tick: TickSize,
  lots: LotCount? = none,
  window: Window? = none,
) -> Trades {
  claim if succeeds { result.links == chain.links and result.tick == tick }
  claim if succeeds and lots is some(total) { text.ends_with("\n") and result.has_total(total) }

  // No row that was read as a trade is dropped, changed or counted twice.
  claim if succeeds {
    csv.Reader.decode<Trade>.calls.map(call => call.result) == result.rows.map(trade => some(trade))
  }

  // With a window, a row is read as a trade only if its own time is inside, and each such row is.
  claim before csv.Reader.decode<Trade>(row, _) {
    if window is some(closing) {
      last csv.Reader.decode<Stamp>(row, _) returned stamp and is_inside(stamp, closing)
    }
  }

  claim if succeeds and window is some(closing) {
    result.rows.size == csv.Reader.decode<Stamp>.calls.count(call => {
      call.result is some(stamp) and is_inside(stamp, closing)
    })
  }

  // With a total too, each other row's quantity is counted once.
  claim if succeeds {
    csv.Reader.decode<Volume>.calls.map(call => call.result)
      == result.skipped.map(quantity => some(Volume { quantity }))
  }

  claim if succeeds and window is not none and lots is not none {
    result.rows.size + result.skipped.size == csv.Reader.decode<Stamp>.calls.size
  }

  // With no window, no time is read and no row is skipped.
  claim if window is none {
    csv.Reader.decode<Stamp> never called and check_skipped never called
  }

  var columns = csv.column_names<Trade>()
  if window is not none { columns.append(csv.column_names<Stamp>()) }

  var trades = Trades.new(chain, tick)
  input.each_raw_row(text, columns, row => {
    if window is some(closing) and not closing.has(input.decode<Stamp>(row).time) {
      check_skipped(row)
      if lots is not none { trades.count_skipped(input.decode<Volume>(row).quantity) }
    } else {
      trades.add(input.decode<Trade>(row), row.line)
    }
  })

  if lots is some(total) { trades.check_whole(text, total) }
  trades
}

spec fn is_inside(stamp: Stamp, window: Window) -> Bool {
  stamp.time.nanos >= window.start.nanos and stamp.time.nanos < window.end.nanos
}

// A file that has lost its last trades, in the window or not, never has the whole file's total.
pub proof fn lost_trades_lower_the_total(
  kept: [Trade],
  lost: [Trade],
  kept_outside: [Quantity],
  lost_outside: [Quantity],
) {
  require not lost.is_empty() or not lost_outside.is_empty()
  claim lots_in(kept, kept_outside) < lots_in(kept + lost, kept_outside + lost_outside)
}

// No trade is counted toward two months, or toward both an anchor's spread and a backup's.
pub proof fn a_trade_settles_at_most_one_market(trade: Trade, chain: Chain, a: Market, b: Market) {
  require is_used(a, chain.links) and is_used(b, chain.links)
  claim if settles(trade, a) and settles(trade, b) { a == b }
}

// If a month is settled from one spread, then whoever traded it sees their own price on the board,
// as their first leg's price minus their second's.
pub proof fn a_spread_is_settled_as_traded(trade: Trade, market: Market, anchor_price: Int) {
  require market.anchor is not none and market.anchor != market.month and settles(trade, market)

  spec price = anchor_price - price_for(trade, market)
  spec first_leg = if trade.month == market.month { price } else { anchor_price }
  spec second_leg = if trade.against == market.month { price } else { anchor_price }
  claim first_leg - second_leg == trade.price.units
}
