// The day's trades, sorted by the month that each helps to settle.
import csv
import time { YearMonth }
import ./average { Fill, Quantity }
import ./chain { Chain }
import ./input { problem_at }
import ./prices { Price, TickSize }

// With `against`, it's a calendar spread, whose price is `month` minus `against`.
data Trade { month: YearMonth, against: YearMonth?, price: Price, quantity: Quantity }
Trade is csv.Csv

pub type Trades { by_month: Map<YearMonth, List<Fill>> }

// Returns a front month's own trades, or a deferred month's spreads against its anchor, each priced
// as the anchor minus the month. The month has to be in the chain.
pub fn Trades.fills_for(self, month: YearMonth) -> [Fill] { @by_month[month] }

// Every row is checked, even one that no month settles from. A month that isn't in the chain is
// refused, since a mistyped one would otherwise drop its trade from a price that can't be changed.
pub fn read(text: Str, chain: Chain, tick: TickSize) -> Trades {
  anchors = Map.of(chain.links, link => (link.month, link.anchor))
  var by_month = Map.of(chain.links, link => (link.month, List<Fill>()))

  input.each_row<Trade>(text, (trade, line) => {
    Trade { month, against, price, quantity } = trade
    if not anchors.has(month) { fail problem_at(line, "{month} isn't in the chain") }
    if against is some(leg) {
      if not anchors.has(leg) { fail problem_at(line, "{leg} isn't in the chain") }
      if leg == month { fail problem_at(line, "a spread needs two different months") }
    }

    ticks = prices.to_ticks(price, tick)
      else fail problem_at(line, "the price isn't a whole number of ticks")

    match against {
      none if anchors[month] is none => by_month[month].push(Fill { ticks, quantity })
      some(leg) if anchors[leg] == month => by_month[leg].push(Fill { ticks, quantity })
      some(leg) if anchors[month] == leg => by_month[month].push(Fill { ticks: -ticks, quantity })
      else => {}
    }
  })

  Trades { by_month }
}
