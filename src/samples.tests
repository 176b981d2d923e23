// Values that the tests share.
import time { YearMonth }
import ./board { Quote }
import ./prices { Ticks }

pub const march = YearMonth { year: 2027, month: 3 }
pub const june = YearMonth { year: 2027, month: 6 }
pub const september = YearMonth { year: 2027, month: 9 }
pub const december = YearMonth { year: 2027, month: 12 }

pub fn outright(month: YearMonth, ticks: Ticks) -> Quote { Quote { month, anchor: none, ticks } }

pub fn spread(anchor: YearMonth, month: YearMonth, ticks: Ticks) -> Quote {
  Quote { month, anchor, ticks }
}
