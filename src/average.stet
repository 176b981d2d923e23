// Makes one price from several trades.
import ./prices { Ticks }

pub type Quantity = Int where it >= 1
pub data Fill { ticks: Ticks, quantity: Quantity }

pub type NoAverage = no_trades | too_much_volume

// Returns the average price, weighted by quantity, to the nearest tick. A tie goes away from zero,
// so that a spread rounds the same way whichever leg is named first.
pub fn of(fills: [Fill]) -> Ticks fails NoAverage {
  claim fails == (fills.is_empty() or volume_of(fills) > Int.max_value())
  claim (fails :no_trades) == fills.is_empty()
  claim if succeeds { is_average(result, fills) }

  // Nobody is settled at a price outside the range that traded.
  claim if succeeds {
    (any fill in fills { fill.ticks <= result }) and (any fill in fills { fill.ticks >= result })
  }

  if fills.is_empty() { fail NoAverage.no_trades }

  var volume = 0, value = i128(0)
  for fill in fills {
    volume = volume.checked_add(fill.quantity) else fail NoAverage.too_much_volume
    value += i128(fill.ticks) * fill.quantity
  }

  Int(value.div_round(volume, :half_up) else panic("there's at least one lot"))
}

pub spec fn is_average(ticks: Int, fills: [Fill]) -> Bool {
  is_nearest(ticks, value_of(fills), volume_of(fills))
}

pub spec fn volume_of(fills: [Fill]) -> Int { fills.sum(fill => fill.quantity) }
spec fn value_of(fills: [Fill]) -> Int { fills.sum(fill => fill.ticks * fill.quantity) }

spec fn is_nearest(ticks: Int, value: Int, volume: Int) -> Bool {
  twice_error = 2 * (ticks * volume - value)
  if value >= 0 { -volume < twice_error <= volume } else { -volume <= twice_error < volume }
}
