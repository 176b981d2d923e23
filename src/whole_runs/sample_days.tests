// Makes a day's inputs from generated values, for the model and the program to settle.

// Months are numbers here. There are few, and prices are small, so that trades often share a month
// and results often fall below one tick.
pub type MonthNumber = Int where 1 <= it <= 4
pub type FewTicks = Int where -6 <= it <= 12
pub type FewLots = Int where 1 <= it <= 3
pub data SampleTrade { month: MonthNumber, against: MonthNumber?, ticks: FewTicks, lots: FewLots }

// One run's inputs. Item i of `anchors`, `backups` and `previous` is about month i + 1.
pub data SampleDay {
  anchors: List<Int?>,
  trades: List<SampleTrade>,
  backups: List<Int?> = [none, none, none, none],
  previous: List<Int?>? = none,     // an earlier day's ticks
  times: List<SampleTime>? = none,  // each trade's, if the file has that column
  window: SampleWindow? = none,
}

// A time is a position in this list, whose spellings vary, and whose steps are as small as can be.
pub const sample_times: List<Text> = [
  "00:00:00",
  "14:59:29.999999999",
  "14:59:30.000",
  "14:59:30.000000001",
  "14:59:30.09",
  "14:59:30.1",
  "15:00:00",
  "23:59:59.999999999",
]

pub type SampleTime = Int where 0 <= it <= 7
pub data SampleWindow { start: SampleTime, end: SampleTime } where start < end

// Which months a trade names: its own alone, with its anchor as either leg, or with some other.
pub type Legs = own | anchor_first | anchor_second | other(MonthNumber)
pub type Sample = (MonthNumber, Legs, FewTicks, FewLots)

pub fn sample_day(anchor_choices: [u8; 4], samples: [Sample]) -> SampleDay {
  // Each month is a front month, or is anchored on a later one.
  var anchors = List<Int?>()
  for i, choice in anchor_choices {
    month = i + 1
    distance = Int(choice) % (4 - i)
    anchors.push(if distance == 0 { none } else { month + distance })
  }

  var trades = List<SampleTrade>()
  for (month, legs, ticks, lots) in samples {
    var trade = SampleTrade { month, against: none, ticks, lots }
    match (legs, anchors[month - 1]) {
      (:anchor_first, some(anchor)) => (trade.month, trade.against) = (anchor, month)
      (:anchor_second, some(anchor)) => trade.against = anchor
      (:other(leg), _) if leg != month => trade.against = leg
      else => {}
    }

    trades.push(trade)
  }

  SampleDay { anchors, trades }
}

pub type SmallPrice = Int where 1 <= it <= 12
pub type SmallSpread = Int where -3 <= it <= 3

// A month whose spreads trade only about half the time, so that each source is often needed.
pub data ThinMonth {
  anchor_choice: u8,
  backup_choice: u8,
  on_anchor: (Bool, SmallSpread),  // whether it traded, and at what price
  on_backup: (Bool, SmallSpread),
  is_first_leg: Bool,
  previous: SmallPrice?,
}

// Month 4 is the front month, and each other month's anchor and backup are later than it.
pub fn thin_day(front_price: SmallPrice, months: [ThinMonth; 4], has_previous: Bool) -> SampleDay {
  var day = SampleDay { anchors: [none, none, none, none], trades: [] }
  day.trades.push(SampleTrade { month: 4, against: none, ticks: front_price, lots: 1 })
  for month in 1..=3 {
    thin = months[month - 1]
    anchor = month + 1 + Int(thin.anchor_choice) % (4 - month)
    backup = month + 1 + Int(thin.backup_choice) % (4 - month)
    day.anchors[month - 1] = anchor
    if backup != anchor { day.backups[month - 1] = backup }

    for (leg, (has_traded, ticks)) in [(anchor, thin.on_anchor), (backup, thin.on_backup)] {
      (first, second) = if thin.is_first_leg { (month, leg) } else { (leg, month) }
      if has_traded {
        day.trades.push(SampleTrade { month: first, against: second, ticks, lots: 1 })
      }
    }
  }

  if has_previous {
    day.previous = months.map(thin => thin.previous.map(ticks => Int(ticks)))
  }

  day
}
