// The sources that a month's price may come from, and what each has to offer.
import time { YearMonth }
import ./average { Fill }
import ./board { Source }
import ./chain { Link }
import ./prices { Ticks }
import ./trades { Market, Trades }

// `ticks` is a front month's own price, or else a spread's.
pub type Finding = ticks(Ticks) | nothing | too_much_volume
pub data Offer { source: Source, finding: Finding }

// Returns an offer from each of the month's sources, in the order in which they're tried.
pub fn offers_for(link: Link, trades: Trades) -> List<Offer> {
  claim result.map(offer => offer.source) == sources_of(link)
  claim every offer in result { is_true_offer(offer, link.month, trades) }

  month = link.month
  anchor = link.anchor else return [from_trades(Market { month, anchor: none }, trades)]
  anchors: List<YearMonth> = if link.backup is some(backup) { [anchor, backup] } else { [anchor] }
  anchors.map(against => from_trades(Market { month, anchor: against }, trades))
}

fn from_trades(market: Market, trades: Trades) -> Offer {
  source: Source = if market.anchor is some(month) { :traded_spread(month) } else { :own_trades }
  ticks = average.of(trades.fills_for(market)) catch e {
    return match e {
      :no_trades => Offer { source, finding: :nothing }
      :too_much_volume => Offer { source, finding: :too_much_volume }
    }
  }

  Offer { source, finding: :ticks(ticks) }
}

spec fn sources_of(link: Link) -> [Source] {
  match (link.anchor, link.backup) {
    (none, _) => [:own_trades]
    (some(anchor), none) => [:traded_spread(anchor)]
    (some(anchor), some(backup)) => [:traded_spread(anchor), :traded_spread(backup)]
  }
}

spec fn is_true_offer(offer: Offer, month: YearMonth, trades: Trades) -> Bool {
  fills = trades.fills_for(Market { month, anchor: offer.source.anchor() })
  match offer.finding {
    :ticks(ticks) => not fills.is_empty() and average.is_average(ticks, fills)
    :nothing => fills.is_empty()
    :too_much_volume => average.volume_of(fills) > Int.max_value()
  }
}
