// What a lane is told, and why.
import json { Json }
import ./account { Entry, Scanned }
import ./events { Event }
import ./search
import ./timeline { Catalog, Happening, Timeline }
import ./tolerances { Policy }

pub type Decision = go_on | wait | call_attendant
pub Decision is Json { go_on as "continue" }

pub type Reason =
  | scale_unsettled
  | item_not_bagged
  | unexplained_addition
  | unexplained_removal
  | unknown_product

// The first event that no accepted account gets past, with its change in weight if it has one.
pub data Unexplained { event: Size, grams: Int? }

// If something is unexplained, `account` and `left_to_bag` are the best up to that event.
pub data Verdict {
  decision: Decision,
  reason: Reason?,
  account: List<Entry>,
  left_to_bag: List<Scanned>,
  unexplained: Unexplained?,
}

pub Verdict is Json { writes_null = true }

pub fn judge(events: [Event], policy: Policy, catalog: Catalog) -> Verdict {
  judge_timeline(timeline.of(events, policy, catalog), policy)
}

fn judge_timeline(line: Timeline, policy: Policy) -> Verdict {
  found = search.best_account(policy, line.steps, line.recent)
  stuck = line.steps.get(found.moves.size)
  recent = search.recent_after(line.steps, found.moves.size, line.recent)
  (decision, reason) = decide(line.is_settled, stuck?.what, found.scene.is_complete(recent))
  Verdict {
    decision,
    reason,
    account: account.entries(line.steps, found.moves),
    left_to_bag: account.left_to_bag(found.scene.unbagged, recent),
    unexplained: stuck.map(step => Unexplained { event: step.event, grams: step.what.change() }),
  }
}

fn decide(is_settled: Bool, unexplained: Happening?, is_complete: Bool) -> (Decision, Reason?) {
  if not is_settled { return (:wait, :scale_unsettled) }
  if unexplained is some(what) { return (:call_attendant, reason_to_call(what)) }
  if is_complete { (:go_on, none) } else { (:wait, :item_not_bagged) }
}

table reason_to_call(unexplained: Happening) -> Reason {
  :scan or :pay => :item_not_bagged
  :unknown_scan => :unknown_product
  :rise(_)      => :unexplained_addition
  :drop(_)      => :unexplained_removal
}
