// Decides one month's outcome from what its sources offer.
import time { YearMonth }
import ./agenda { wait_for_outcome }
import ./board { Entry, Quote }
import ./outcome { Gap, Outcome, Reason }
import ./publisher
import ./sources { Offer }

// A published month is judged by the source that the board names, even if a better one has come.
pub fn judge(entry: Entry, offers: [Offer]) -> Outcome {
  // Its price is kept just when this run finds the same source and the same ticks.
  claim if succeeds {
    (result == :kept(entry) and is_borne_out(entry.quote, offers))
      or (result == :disputed(entry) and is_contradicted(entry.quote, offers))
  }

  claim never uses publisher.publish

  Quote { source, ticks, .. } = entry.quote
  still_holds = offers.has(Offer { source, finding: :ticks(ticks) })
    and (source.anchor() is not some(anchor) or wait_for_outcome(anchor).is_settled())

  if still_holds { :kept(entry) } else { :disputed(entry) }
}

// Publishes a month that isn't on the board, or says why it can't be.
pub fn publish_new(month: YearMonth, offers: [Offer]) -> Outcome {
  // The board is asked at most once, for the first source that can serve.
  claim before publisher.publish(quote) {
    publisher.publish never called and is_first_choice(quote, month, offers)
  }

  claim if succeeds {
    match result {
      :published(entry) => publisher.publish returned :published(entry)
      :refused(reason) => reason is not :front_month_disputed and is_reason(reason, offers)
      :kept(_) | :disputed(_) => false
    }
  }

  quote = choose_quote(month, offers) catch Reason(reason) { return :refused(reason) }
  match publisher.publish(quote) {
    :published(entry) => :published(entry)
    :refused(:below_one_tick) => :refused(:below_one_tick)
    :refused(:too_large) => :refused(:too_large)
    :refused(:already_published(_)) => panic("the board is locked, and a month has one worker")
    :refused(:anchor_not_final(_)) => panic("a worker waits for its anchor")
  }
}

// Refuses a month that isn't on the board, in a run that disputes a front month. One whose sources
// are all passed over keeps those reasons.
pub fn hold_back(month: YearMonth, offers: [Offer]) -> Outcome {
  claim if succeeds { result is :refused(reason) and is_reason(reason, offers) }
  claim never uses publisher.publish

  _ = choose_quote(month, offers) catch Reason(reason) {
    if reason is :passed_over(_) { return :refused(reason) }
  }

  :refused(:front_month_disputed)
}

// Takes the first offer that isn't passed over. It waits for each month that it needs to know
// about, so the choice doesn't depend on which worker is quickest.
fn choose_quote(month: YearMonth, offers: [Offer]) -> Quote {
  var gaps = List<Gap>()
  for i, Offer { source, finding } in offers {
    invariant gaps.size == i and every j in 0..i { is_gap(gaps[j], offers[j]) }

    if finding is :nothing {
      gaps.push(:no_price(source))
      continue
    }

    // With nothing to fall back on, the month's own fault is reported ahead of its anchor's.
    if finding is :too_much_volume and offers.size == 1 { fail Reason.too_much_volume }

    if source.anchor() is some(anchor) and not wait_for_outcome(anchor).is_settled() {
      gaps.push(:unsettled(anchor))
      continue
    }

    :ticks(ticks) = finding else fail Reason.too_much_volume
    return Quote { month, source, ticks }
  }

  fail Reason.passed_over(gaps)
}

// Whether `quote` is what an offer found, and every offer before that one is passed over.
spec fn is_first_choice(quote: Quote, month: YearMonth, offers: [Offer]) -> Bool {
  quote.month == month and any i, offer in offers {
    is_offered(quote, offer) and every j in 0..i { is_passed_over(offers[j]) }
  }
}

// Whether this offer bears out the quote, and is against a month that's settled, if any.
spec fn is_offered(quote: Quote, offer: Offer) -> Bool {
  offer.source == quote.source
    and offer.finding == :ticks(quote.ticks)
    and (offer.source is :own_trades or saw_anchor(offer, is_settled: true))
}

spec fn is_borne_out(quote: Quote, offers: [Offer]) -> Bool {
  any offer in offers { is_offered(quote, offer) }
}

// Whether the quote's source is no longer offered, is passed over, or doesn't give its ticks.
spec fn is_contradicted(quote: Quote, offers: [Offer]) -> Bool {
  (every offer in offers { offer.source != quote.source }) or any offer in offers {
    offer.source == quote.source and (is_passed_over(offer) or offer.finding != :ticks(quote.ticks))
  }
}

spec fn is_passed_over(offer: Offer) -> Bool {
  offer.finding is :nothing or saw_anchor(offer, is_settled: false)
}

// Whether this worker has seen the outcome of the month that the offer is against, and found it to
// be settled or not.
spec fn saw_anchor(offer: Offer, is_settled: Bool) -> Bool {
  any wait_for_outcome(month) returned outcome {
    offer.source.anchor() == month and (outcome is :published(_) | :kept(_)) == is_settled
  }
}

// Whether what the reason says of this month is true. `workers.work` has the claim that
// a month is only held back if there's a dispute.
spec fn is_reason(reason: Reason, offers: [Offer]) -> Bool {
  match reason {
    :passed_over(gaps) => gaps.size == offers.size
      and every i, gap in gaps { is_gap(gap, offers[i]) }
    :front_month_disputed => any offer in offers { offer.finding is not :nothing }
    :too_much_volume => any i, offer in offers {
      offer.finding is :too_much_volume and every j in 0..i { is_passed_over(offers[j]) }
    }
    :below_one_tick => publisher.publish returned :refused(:below_one_tick)
    :too_large => publisher.publish returned :refused(:too_large)
  }
}

spec fn is_gap(gap: Gap, offer: Offer) -> Bool {
  match gap {
    :no_price(source) => offer.source == source and offer.finding is :nothing
    :unsettled(month) => offer.source.anchor() == month
      and offer.finding is not :nothing
      and saw_anchor(offer, is_settled: false)
  }
}
