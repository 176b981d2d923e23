// A slow, plain model of a run, written from the words of SPEC.md, README.md and NOTES.md. It
// shares no code with the program, so that one slip can't change both.
import ../samples { month_cell }
import ./sample_days { SampleDay }

// Works out a month's own price, or its spread's against `anchor`.
fn model_mean(month: Int, anchor: Int?, day: SampleDay) -> Int? {
  var lots = List<Int>()
  for i, trade in day.trades {
    if (day.window, day.times) is (some(window), some(times))
        and (times[i] < window.start or times[i] >= window.end) {
      continue
    }

    for _ in 0..trade.lots {
      if anchor is none and trade.month == month and trade.against is none {
        lots.push(trade.ticks)
      }

      if anchor == trade.month and trade.against == month { lots.push(trade.ticks) }
      if anchor is some(leg) and trade.month == month and trade.against == leg {
        lots.push(-trade.ticks)
      }
    }
  }

  if lots.is_empty() { return none }
  (F64(lots.sum()) / F64(lots.size)).round().to_int()
}

// `ticks` is none if the source has no price, and `missing` is then the reason.
data ModelSource { against: Int?, ticks: Int?, note: Text, missing: Text }

fn model_sources(month: Int, day: SampleDay) -> List<ModelSource> {
  if day.anchors[month - 1] is none {
    ticks = model_mean(month, none, day)
    return [ModelSource { against: none, ticks, note: "own trades", missing: "it has no trades" }]
  }

  legs = [day.anchors[month - 1], day.backups[month - 1]].filter_map(leg => leg)
  var sources = legs.map(leg => ModelSource {
    against: leg,
    ticks: model_mean(month, leg, day),
    note: "spread {month_cell(leg)}/{month_cell(month)}",
    missing: "no spread traded against {month_cell(leg)}",
  })

  previous = day.previous else return sources
  for leg in legs {
    sources.push(ModelSource {
      against: leg,
      ticks: if (previous[leg - 1], previous[month - 1]) is (some(a), some(b)) {
        a - b
      } else {
        none
      },
      note: "previous spread {month_cell(leg)}/{month_cell(month)}",
      missing: "no previous spread against {month_cell(leg)}",
    })
  }

  sources
}

// The report's words for a month, its price if it's settled, and its row if this run adds one.
pub data ModelOutcome { words: Text, ticks: Int? = none, new_row: Text? = none }

// `loaded` has the rows that were on today's board when the run began.
pub fn model_outcome(month: Int, day: SampleDay, loaded: [Text]) -> ModelOutcome {
  shown = loaded.first_where(line => line.starts_with(month_cell(month)))
  var reasons = List<Text>()
  for source in model_sources(month, day) {
    var ticks = source.ticks else {
      reasons.push_unique(source.missing)
      continue
    }

    var spread_cell = ""
    if source.against is some(leg) {
      leg_ticks = model_outcome(leg, day, loaded).ticks else {
        role = if day.anchors[month - 1] == leg { "anchor" } else { "backup" }
        reasons.push_unique("its {role} {month_cell(leg)} is refused or disputed")
        continue
      }

      spread_cell = "{ticks}"
      ticks = leg_ticks - ticks
    }

    row = "{month_cell(month)},{price_cell(ticks)},{ticks},"
      + "{month_cell(source.against)},{spread_cell},{source.note}"
    if shown == row {
      return ModelOutcome { words: "already published {in_words(row)}", ticks }
    }

    if shown is not none { continue }
    if model_disputes_front_month(day, loaded) {
      return ModelOutcome { words: "REFUSED: a front month is disputed" }
    }

    if ticks < 1 {
      return ModelOutcome { words: "REFUSED: its price would be below one tick" }
    }

    return ModelOutcome { words: "published {in_words(row)}", ticks, new_row: row }
  }

  row = shown else return ModelOutcome { words: "REFUSED: {reasons.join("; ")}" }
  ModelOutcome {
    words: "DISPUTED: already published {in_words(row)}, which these inputs don't give",
  }
}

fn model_disputes_front_month(day: SampleDay, loaded: [Text]) -> Bool {
  [1, 2, 3, 4].any(month => {
    day.anchors[month - 1] is none
      and loaded.any(line => line.starts_with(month_cell(month)))
      and model_outcome(month, day, loaded).words.starts_with("DISPUTED")
  })
}

fn in_words(row: Str) -> Text {
  cells = row.split(',').list()
  spread = cells[4].to_int().map(ticks => " at {price_cell(ticks)}") else ""
  "at {cells[1]} from {cells[5]}{spread}"
}

pub fn price_cell(ticks: Int) -> Text { (F64(ticks) / 4).to_fixed(2) }
