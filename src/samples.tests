// Values that the tests share.
import time { YearMonth }
import ./board { Quote }
import ./prices { Ticks }

pub const march = YearMonth { year: 2027, month: 3 }
pub const june = YearMonth { year: 2027, month: 6 }
pub const september = YearMonth { year: 2027, month: 9 }
pub const december = YearMonth { year: 2027, month: 12 }

pub const board_header = "month,price,ticks,anchor,spread_ticks,note\n"

// Generated tests number their months from 1, which is 2027-01. No month makes an empty cell.
pub fn month_cell(number: Int?) -> Text {
  after_first = (number else return "") - 1
  "{2027 + after_first / 12}-{(after_first % 12 + 1).zero_pad(2)}"
}

pub fn outright(month: YearMonth, ticks: Ticks) -> Quote {
  Quote { month, source: :own_trades, ticks }
}

pub fn spread(anchor: YearMonth, month: YearMonth, ticks: Ticks) -> Quote {
  Quote { month, source: :traded_spread(anchor), ticks }
}

pub fn previous_spread(anchor: YearMonth, month: YearMonth, ticks: Ticks) -> Quote {
  Quote { month, source: :previous_spread(anchor), ticks }
}

// With no anchor, it's the month's own price, whatever `is_previous` says.
pub fn any_quote(month: YearMonth, anchor: YearMonth?, is_previous: Bool, ticks: Ticks) -> Quote {
  against = anchor else return outright(month, ticks)
  if is_previous { previous_spread(against, month, ticks) } else { spread(against, month, ticks) }
}
