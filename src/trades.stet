// The day's trades, sorted by the month that each helps to settle.
import csv
import time { YearMonth }
import ./average { Fill, Quantity }
import ./chain as chains { Chain, Link }
import ./input { Problem, problem_at }
import ./prices { Price, TickSize }

// With `against`, it's a calendar spread, whose price is `month` minus `against`.
data Trade { month: YearMonth, against: YearMonth?, price: Price, quantity: Quantity }
Trade is csv.Csv

pub type LotCount = Int where it >= 0

pub type Trades {
  tick: TickSize,
  lots: i128,  // It's wide, since a total beyond 64 bits is only a mistake if it's checked.
  anchors: Map<YearMonth, YearMonth?>,
  by_month: Map<YearMonth, List<Fill>>,
  links: ProofOnly<List<Link>>,
  rows: ProofOnly<List<Trade>>,  // every trade that has been added
}
  claim every link in @links {
    @anchors.get(link.month) is some(anchor) and anchor == link.anchor
  }
  claim every month, anchor in @anchors {
    any link in @links { link.month == month and link.anchor == anchor }
  }
  claim chains.has_each_month_once(@links) and chains.has_anchors_first(@links)
  // Each month has all the trades that settle it, with the right sign, and no others.
  claim every link in @links {
    @by_month.get(link.month) is some(fills) and are_fills_of(link, fills, @rows, @tick)
  }
  claim @lots == lots_in(@rows)
  // Only a spread can be at zero or below, even among the trades that no month settles from.
  claim every trade in @rows { trade.against is not none or trade.price > 0 }
  // A front month's average is never pulled down by a price at which no month could settle.
  claim every link in @links {
    if link.anchor is none {
      @by_month.get(link.month) is some(fills) and every fill in fills { fill.ticks >= 1 }
    }
  }

// A front month settles from its own trades, and a deferred one from spreads against its anchor.
spec fn settles(trade: Trade, link: Link) -> Bool {
  match link.anchor {
    none => trade.month == link.month and trade.against is none
    some(anchor) => (trade.month == anchor and trade.against == link.month)
      or (trade.month == link.month and trade.against == anchor)
  }
}

// A spread counts as the anchor minus the month, so it's negated if the anchor is its second leg.
spec fn price_for(trade: Trade, link: Link) -> Int {
  if link.anchor is some(anchor) and trade.against == anchor {
    -trade.price.units
  } else {
    trade.price.units
  }
}

// Whether `fills` is exactly the price and quantity of each row that settles this month.
spec fn are_fills_of(link: Link, fills: [Fill], rows: [Trade], tick: TickSize) -> Bool {
  fills.map(fill => (fill.ticks * tick.units, fill.quantity))
    == rows
      .filter(trade => settles(trade, link))
      .map(trade => (price_for(trade, link), trade.quantity))
}

spec fn lots_in(rows: [Trade]) -> Int { rows.sum(trade => trade.quantity) }
pub spec fn Trades.has_total(self, lots: Int) -> Bool { lots_in(@rows) == lots }

fn Trades.new(chain: Chain, tick: TickSize) -> Trades {
  claim result.links == chain.links and result.tick == tick and result.rows.is_empty()

  Trades {
    tick,
    lots: 0,
    anchors: Map.of(chain.links, link => (link.month, link.anchor)),
    by_month: Map.of(chain.links, link => (link.month, List<Fill>())),
    links: proof_only(chain.links),
    rows: proof_only([]),
  }
}

// Returns a front month's own trades, or a deferred month's spreads against its anchor, each priced
// as the anchor minus the month. The month has to be in the chain.
pub fn Trades.fills_for(self, month: YearMonth) -> [Fill] {
  claim every link in @links {
    if link.month == month { are_fills_of(link, result, @rows, @tick) }
  }

  @by_month[month]
}

// Every row is checked, even one that no month settles from. A month that isn't in the chain is
// refused, since a mistyped one would otherwise drop its trade from a price that can't be changed.
fn Trades.add(edit self, trade: Trade, line: Int) fails Problem {
  claim succeeds == is_valid(trade, @links, @tick)
  claim @rows == if succeeds { old @rows + [trade] } else { old @rows }
  claim @links == old @links and @tick == old @tick

  Trade { month, against, price, quantity } = trade
  if not @anchors.has(month) { fail problem_at(line, "{month} isn't in the chain") }
  if against is some(leg) {
    if not @anchors.has(leg) { fail problem_at(line, "{leg} isn't in the chain") }
    if leg == month { fail problem_at(line, "a spread needs two different months") }
  }

  ticks = prices.to_ticks(price, @tick)
    else fail problem_at(line, "the price isn't a whole number of ticks")

  // This is most likely a spread whose second month was left out.
  if against is none and ticks <= 0 {
    fail problem_at(line, "a trade with no against needs a price above zero")
  }

  match against {
    none if @anchors[month] is none => @by_month[month].push(Fill { ticks, quantity })
    some(leg) if @anchors[leg] == month => @by_month[leg].push(Fill { ticks, quantity })
    some(leg) if @anchors[month] == leg => @by_month[month].push(Fill { ticks: -ticks, quantity })
    else => {}
  }

  @lots += quantity
  @rows = proof_only(@rows + [trade])
}

spec fn is_valid(trade: Trade, links: [Link], tick: TickSize) -> Bool {
  (any link in links { link.month == trade.month })
    and (trade.against is none or any link in links { trade.against == link.month })
    and trade.against != trade.month
    and trade.price.units % tick.units == 0
    and (trade.against is not none or trade.price > 0)
}

// Refuses a file that may have been cut short. A cut between rows lowers the total, but one inside
// the last cell needn't, since that may be a price.
fn Trades.check_whole(self, text: Str, lots: LotCount) fails Problem {
  claim succeeds == (text.ends_with("\n") and @has_total(lots))

  if not text.ends_with("\n") {
    fail Problem { message: "it doesn't end with a line break, so it may be cut short" }
  }

  if @lots != lots {
    fail Problem { message: "its quantities total {@lots} lots, not {lots}" }
  }
}

// `lots` is the day's volume, if the clerk gave it.
pub fn read(text: Str, chain: Chain, tick: TickSize, lots: LotCount? = none) -> Trades {
  claim if succeeds { result.links == chain.links and result.tick == tick }
  claim if succeeds and lots is some(total) { text.ends_with("\n") and result.has_total(total) }

  // No row that was parsed is dropped, changed or counted twice.
  claim if succeeds {
    csv.Reader.decode<Trade>.calls.map(call => call.result) == result.rows.map(trade => some(trade))
  }

  var trades = Trades.new(chain, tick)
  input.each_row<Trade>(text, (trade, line) => trades.add(trade, line))
  if lots is some(total) { trades.check_whole(text, total) }
  trades
}

// A file that has lost its last trades never has the whole file's total.
pub proof fn lost_trades_lower_the_total(kept: [Trade], lost: [Trade]) {
  require not lost.is_empty()
  claim lots_in(kept) < lots_in(kept + lost)
}

// No trade is counted toward two months.
pub proof fn a_trade_settles_at_most_one_month(trade: Trade, chain: Chain) {
  claim every a in chain.links {
    every b in chain.links {
      if settles(trade, a) and settles(trade, b) { a == b }
    }
  }
}

// If a month is settled from one spread, then whoever traded it sees their own price on the board,
// as their first leg's price minus their second's.
pub proof fn a_spread_is_settled_as_traded(trade: Trade, link: Link, anchor_price: Int) {
  require link.anchor is not none and link.anchor != link.month and settles(trade, link)

  spec price = anchor_price - price_for(trade, link)
  spec first_leg = if trade.month == link.month { price } else { anchor_price }
  spec second_leg = if trade.against == link.month { price } else { anchor_price }
  claim first_leg - second_leg == trade.price.units
}
