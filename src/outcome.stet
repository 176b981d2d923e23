// How a month's settlement can end.
import time { YearMonth }
import ./board { Entry, Source }

// Why a source was passed over: it has no price, or the month that it's against isn't settled.
pub type Gap = no_price(Source) | unsettled(YearMonth)

pub type Reason =
  | passed_over(List<Gap>)  // It has a gap for each of the month's sources, in order.
  | front_month_disputed    // The trades may be another day's, so nothing new is published.
  | too_much_volume
  | below_one_tick
  | too_large

pub type Outcome =
  | published(Entry)
  | kept(Entry)      // An earlier run published it, and this run agrees.
  | disputed(Entry)  // An earlier run published it, and this run's inputs don't give it.
  | refused(Reason)

// Whether other months may be derived from this one. A disputed price may be another day's.
pub fn Outcome.is_settled(self) -> Bool { self is :published(_) | :kept(_) }
