// The board of final prices, and the rules for adding to it.
import time { YearMonth }
import ./prices { Price, TickSize, Ticks }

// Where a month's price comes from. A spread holds the month that it's against.
pub type Source = own_trades | traded_spread(YearMonth) | previous_spread(YearMonth)

// The month that a price is derived from. The board calls it the anchor, even if it's a backup.
pub fn Source.anchor(self) -> YearMonth? {
  match self {
    :own_trades => none
    :traded_spread(month) | :previous_spread(month) => month
  }
}

// What a worker found for a month. With no anchor, `ticks` is the month's own price. With one, it's
// the price of the spread, which is the anchor minus the month.
pub data Quote { month: YearMonth, source: Source, ticks: Ticks }

// A final price, and the quote that fixed it.
pub data Entry { quote: Quote, ticks: Ticks, price: Price }

pub type Refusal =
  | already_published(Entry)
  | anchor_not_final(YearMonth)
  | below_one_tick
  | too_large

pub type Verdict = published(Entry) | refused(Refusal)

// The entries are in the order in which they were published.
pub type Board { pub readonly tick: TickSize, pub readonly entries: List<Entry> }
  // No month is there twice.
  claim every i, entry in @entries {
    every j in 0..i { @entries[j].quote.month != entry.quote.month }
  }
  // A derived price comes after its anchor's, and is that price minus the spread's.
  claim every i, entry in @entries {
    match entry.quote.source.anchor() {
      none => entry.ticks == entry.quote.ticks
      some(anchor) => any j in 0..i {
        @entries[j].quote.month == anchor and entry.ticks == @entries[j].ticks - entry.quote.ticks
      }
    }
  }
  // Every price is a whole number of ticks, and at least one.
  claim every entry in @entries {
    entry.ticks >= 1 and entry.price.units == entry.ticks * @tick.units
  }
  // What's published never changes or disappears.
  claim every method {
    @tick == old @tick
      and @entries.size >= old @entries.size
      and @entries[..old @entries.size] == old @entries
  }

pub fn Board.new(tick: TickSize) -> Board { Board { tick, entries: [] } }

pub fn Board.find(self, month: YearMonth) -> Entry? {
  claim match result {
    some(entry) => @entries.has(entry) and entry.quote.month == month
    none => every entry in @entries { entry.quote.month != month }
  }

  @entries.first_where(entry => entry.quote.month == month)
}

pub fn Board.publish(edit self, quote: Quote) -> Verdict {
  claim match result {
    :published(entry) => entry.quote == quote and @entries == old @entries + [entry]
    :refused(refusal) => @entries == old @entries and is_reason(self, quote, refusal)
  }

  if @find(quote.month) is some(entry) { return :refused(:already_published(entry)) }

  var exact = i128(quote.ticks)
  if quote.source.anchor() is some(month) {
    anchor = @find(month) else return :refused(:anchor_not_final(month))
    exact = i128(anchor.ticks) - quote.ticks
  }

  if exact < 1 { return :refused(:below_one_tick) }
  ticks = Ticks.of(exact) else return :refused(:too_large)
  price = prices.from_ticks(ticks, @tick) else return :refused(:too_large)

  entry = Entry { quote, ticks, price }
  @entries.push(entry)
  :published(entry)
}

// Whether `refusal` is true of this quote. It keeps `publish` from refusing a fair one.
spec fn is_reason(board: Board, quote: Quote, refusal: Refusal) -> Bool {
  match refusal {
    :already_published(entry) => board.entries.has(entry) and entry.quote.month == quote.month
    :anchor_not_final(anchor) => quote.source.anchor() == anchor
      and every entry in board.entries { entry.quote.month != anchor }
    :below_one_tick => ticks_for(board, quote) is some(ticks) and ticks < 1
    :too_large =>
      ticks_for(board, quote) is some(ticks) and not prices.is_in_range(ticks, board.tick)
  }
}

spec fn ticks_for(board: Board, quote: Quote) -> Int? {
  month = quote.source.anchor() else return quote.ticks
  anchor = try board.entries.first_where(entry => entry.quote.month == month)
  anchor.ticks - quote.ticks
}
