// Prices as people write them, and as whole numbers of ticks.

// Nine places hold ticks as fine as 1/512, and the range is what then fits in 64 bits.
pub type Amount = Decimal(9)
pub type Price = Amount where -9_000_000_000 <= it <= 9_000_000_000
pub type TickSize = Amount where 0 < it <= 9_000_000_000

// Any price, counted in ticks of any size.
pub type Ticks = Int where -9_000_000_000_000_000_000 <= it <= 9_000_000_000_000_000_000

// Returns none if the price falls between two ticks.
pub fn to_ticks(price: Price, tick: TickSize) -> Ticks? {
  claim (result is none) == (price.units % tick.units != 0)
  claim if result is some(ticks) { ticks * tick.units == price.units }

  if price.units % tick.units == 0 { price.units / tick.units } else { none }
}

// Returns none if the result is outside the range of a Price.
pub fn from_ticks(ticks: Int, tick: TickSize) -> Price? {
  claim (result is not none) == is_in_range(ticks, tick)
  claim if result is some(price) { price.units == ticks * tick.units }

  Price.of(Amount.units(try ticks.checked_mul(tick.units)))
}

pub spec fn is_in_range(ticks: Int, tick: TickSize) -> Bool {
  -9_000_000_000_000_000_000 <= ticks * tick.units <= 9_000_000_000_000_000_000
}

// Writes a price with as many decimal places as the tick size has, as in 4512.50 for 0.25.
pub fn format(price: Price, tick: TickSize) -> Text {
  require price.units % tick.units == 0

  (_, tick_fraction) = tick.text().without_trailing_zeros().cut('.')
  digits = price.text()
  (whole, some(fraction)) = digits.cut('.') else panic("a Decimal is written with all its places")
  if tick_fraction is some(places) { "{whole}.{fraction.first_bytes(places.size)}" } else { whole }
}
