// What one run settles its months from.
import ./board { Board }
import ./chain { Chain }
import ./prices { TickSize }
import ./trades { Trades }

pub data Day {
  chain: Chain,
  trades: Trades,
  previous: Board?,  // an earlier day's board, whose spreads are the last resort
  tick: TickSize,
}
