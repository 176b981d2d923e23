// The sources that a month's price may come from, and what each has to offer.
import time { YearMonth }
import ./average { Fill }
import ./board { Board, Source }
import ./chain { Link }
import ./prices { Ticks }
import ./trades { Market, Trades }

// `ticks` is a front month's own price, or else a spread's.
pub type Finding = ticks(Ticks) | nothing | too_much_volume
pub data Offer { source: Source, finding: Finding }

// Returns an offer from each of the month's sources, in the order in which they're tried.
// `previous` is an earlier day's board, if the clerk gave one.
pub fn offers_for(link: Link, trades: Trades, previous: Board?) -> List<Offer> {
  claim result.map(offer => offer.source) == sources_of(link, previous is not none)
  claim every offer in result { is_true_offer(offer, link.month, trades, previous) }

  month = link.month
  anchor = link.anchor else return [from_trades(Market { month, anchor: none }, trades)]
  anchors: List<YearMonth> = if link.backup is some(backup) { [anchor, backup] } else { [anchor] }
  traded = anchors.map(against => from_trades(Market { month, anchor: against }, trades))
  board = previous else return traded
  traded + anchors.map(against => from_previous(month, against, board))
}

fn from_trades(market: Market, trades: Trades) -> Offer {
  source: Source = if market.anchor is some(month) { :traded_spread(month) } else { :own_trades }
  ticks = average.of(trades.fills_for(market)) catch e {
    return match e {
      :no_trades => Offer { source, finding: :nothing }
      :too_much_volume => Offer { source, finding: :too_much_volume }
    }
  }

  Offer { source, finding: :ticks(ticks) }
}

fn from_previous(month: YearMonth, anchor: YearMonth, previous: Board) -> Offer {
  source = Source.previous_spread(anchor)
  (some(first_leg), some(second_leg)) = (previous.find(anchor), previous.find(month))
    else return Offer { source, finding: :nothing }

  Offer { source, finding: :ticks(first_leg.ticks - second_leg.ticks) }
}

spec fn sources_of(link: Link, has_previous: Bool) -> [Source] {
  match (link.anchor, link.backup, has_previous) {
    (none, _, _) => [:own_trades]
    (some(anchor), none, false) => [:traded_spread(anchor)]
    (some(anchor), none, true) => [:traded_spread(anchor), :previous_spread(anchor)]
    (some(anchor), some(backup), false) => [:traded_spread(anchor), :traded_spread(backup)]
    (some(anchor), some(backup), true) => [
      :traded_spread(anchor),
      :traded_spread(backup),
      :previous_spread(anchor),
      :previous_spread(backup),
    ]
  }
}

// What's offered as today's comes only from today's trades, and a previous spread only from the
// earlier board.
spec fn is_true_offer(offer: Offer, month: YearMonth, trades: Trades, previous: Board?) -> Bool {
  if offer.source is :previous_spread(anchor) {
    return previous is some(board) and is_previous_spread(offer.finding, month, anchor, board)
  }

  fills = trades.fills_for(Market { month, anchor: offer.source.anchor() })
  match offer.finding {
    :ticks(ticks) => not fills.is_empty() and average.is_average(ticks, fills)
    :nothing => fills.is_empty()
    :too_much_volume => average.volume_of(fills) > Int.max_value()
  }
}

spec fn is_previous_spread(
  finding: Finding,
  month: YearMonth,
  anchor: YearMonth,
  board: Board,
) -> Bool {
  match finding {
    :ticks(ticks) => any first in board.entries {
      any second in board.entries {
        first.quote.month == anchor
          and second.quote.month == month
          and ticks == first.ticks - second.ticks
      }
    }
    :nothing => (every entry in board.entries { entry.quote.month != anchor })
      or (every entry in board.entries { entry.quote.month != month })
    :too_much_volume => false
  }
}
