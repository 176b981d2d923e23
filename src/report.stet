// What the clerk is told about each month.
import ./board { Entry }
import ./board_file
import ./chain { Link }
import ./outcome { Gap, Outcome, Reason }
import ./prices { TickSize }

pub fn line(link: Link, outcome: Outcome, tick: TickSize) -> Text {
  words = match outcome {
    :published(entry) => "published {describe(entry, tick)}"
    :kept(entry) => "already published {describe(entry, tick)}"
    :disputed(entry) =>
      "DISPUTED: already published {describe(entry, tick)}, which these inputs don't give"
    :refused(reason) => "REFUSED: {explain(reason, link)}"
  }

  "{link.month} {words}\n"
}

fn describe(entry: Entry, tick: TickSize) -> Text {
  quote = entry.quote
  source = "at {prices.format(entry.price, tick)} from {board_file.note(quote)}"
  if quote.source is :own_trades { return source }

  spread = prices.from_ticks(quote.ticks, tick) else panic("it's the gap between two prices")
  "{source} at {prices.format(spread, tick)}"
}

fn explain(reason: Reason, link: Link) -> Text {
  match reason {
    :passed_over(gaps) => Set.of(gaps).map(gap => explain_gap(gap, link)).join("; ")
    :front_month_disputed => "a front month is disputed"
    :too_much_volume => "its total quantity is too large to count"
    :below_one_tick => "its price would be below one tick"
    :too_large => "its price would be too large to write"
  }
}

fn explain_gap(gap: Gap, link: Link) -> Text {
  match gap {
    :no_price(:own_trades) => "it has no trades"
    :no_price(:traded_spread(month)) => "no spread traded against {month}"
    :no_price(:previous_spread(month)) => "no previous spread against {month}"
    :unsettled(month) if link.backup == month => "its backup {month} is refused or disputed"
    :unsettled(month) => "its anchor {month} is refused or disputed"
  }
}
