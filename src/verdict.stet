// What a lane is told, and why.
import json { Json }
import ./account { Entry, Scanned }
import ./events { Event, is_moving }
import ./moves { Move, Scene }
import ./search
import ./timeline { Catalog, Happening, Timeline }
import ./tolerances { Policy }

pub type Decision = go_on | wait | call_attendant
pub Decision is Json { go_on as "continue" }

pub type Reason =
  | scale_unsettled
  | item_not_bagged
  | unexplained_addition
  | unexplained_removal
  | unknown_product

// The first event that no accepted account gets past, with its change in weight if it has one.
pub data Unexplained { event: Size, grams: Int? }

// If something is unexplained, `account` and `left_to_bag` are the best up to that event.
pub data Verdict {
  decision: Decision,
  reason: Reason?,
  account: List<Entry>,
  left_to_bag: List<Scanned>,
  unexplained: Unexplained?,
}

pub Verdict is Json { writes_null = true }

pub fn judge(events: [Event], policy: Policy, catalog: Catalog) -> Verdict {
  claim if is_moving(events) { result.decision is :wait }
  claim if not is_moving(events) {
    is_earned(result.decision, timeline.of(events, policy, catalog), policy)
  }

  judge_timeline(timeline.of(events, policy, catalog), policy)
}

// The shopper continues just when an accepted account explains every step and leaves nothing to
// bag. An attendant is called just when none explains every step.
spec fn is_earned(decision: Decision, line: Timeline, policy: Policy) -> Bool {
  can_explain = any tried: List<Move> { scene_at_end(line, policy, tried) is not none }
  can_finish = any tried: List<Move> {
    scene_at_end(line, policy, tried) is some(scene) and scene.is_complete(line.recent)
  }

  (decision is :go_on) == can_finish and (decision is :call_attendant) == not can_explain
}

spec fn scene_at_end(line: Timeline, policy: Policy, tried: [Move]) -> Scene? {
  if tried.size == line.steps.size { moves.scene_after(policy, line.steps, tried) } else { none }
}

fn judge_timeline(line: Timeline, policy: Policy) -> Verdict {
  claim if line.is_settled {
    is_earned(result.decision, line, policy)
  } else {
    result.decision is :wait
  }

  found = search.best_account(policy, line.steps, line.recent)
  stuck = line.steps.get(found.moves.size)
  recent = search.recent_after(line.steps, found.moves.size, line.recent)
  (decision, reason) = decide(line.is_settled, stuck?.what, found.scene.is_complete(recent))
  Verdict {
    decision,
    reason,
    account: account.entries(line.steps, found.moves),
    left_to_bag: account.left_to_bag(found.scene.unbagged, recent),
    unexplained: stuck.map(step => Unexplained { event: step.event, grams: step.what.change() }),
  }
}

fn decide(is_settled: Bool, unexplained: Happening?, is_complete: Bool) -> (Decision, Reason?) {
  if not is_settled { return (:wait, :scale_unsettled) }
  if unexplained is some(what) { return (:call_attendant, reason_to_call(what)) }
  if is_complete { (:go_on, none) } else { (:wait, :item_not_bagged) }
}

table reason_to_call(unexplained: Happening) -> Reason {
  :scan or :pay => :item_not_bagged
  :unknown_scan => :unknown_product
  :rise(_)      => :unexplained_addition
  :drop(_)      => :unexplained_removal
}
