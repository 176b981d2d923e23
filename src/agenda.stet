// Hands the months out to the workers, and tells each how the others have ended.
import tasks
import time { YearMonth }
import ./chain { Chain, Link }
import ./outcome { Outcome }

const month_finished = tasks.Notify.new()

pub shared port Agenda = Progress { start_next, finish, outcome_of }

// Months are started in the chain's order. So a worker only ever waits for an anchor or a backup
// that another has started, and even one worker can't get stuck.
pub type Progress { chain: Chain, started: Size = 0, outcomes: Map<YearMonth, Outcome> = Map() }
  claim every method { @chain == old @chain and @started >= old @started }

pub fn Progress.new(take chain: Chain) -> Progress { Progress { chain } }

pub fn Progress.start_next(edit self) -> Link? {
  claim result == @chain.links.get(old @started)
  claim @started == if result is none { old @started } else { old @started + 1 }

  // No month is started twice, or before its anchor or its backup.
  claim if result is some(link) {
    (every other in @chain.links[..old @started] { other.month != link.month })
      and (link.anchor is none
        or any other in @chain.links[..old @started] { link.anchor == other.month })
      and (link.backup is none
        or any other in @chain.links[..old @started] { link.backup == other.month })
  }

  link = try @chain.links.get(@started)
  @started += 1
  link
}

pub fn Progress.finish(edit self, month: YearMonth, outcome: Outcome) {
  @outcomes[month] = outcome
  month_finished.wake_all()
}

pub fn Progress.outcome_of(self, month: YearMonth) -> Outcome? { @outcomes.get(month) }

pub fn wait_for_outcome(month: YearMonth) -> Outcome {
  :ok(outcome) = month_finished.wait_for_item(() => Agenda.outcome_of(month)) else fail NoAnswer {}
  outcome
}
