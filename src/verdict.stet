// What a lane is told, and why.
import json { Json }
import ./accepted
import ./account { Entry, Scanned }
import ./events { Event, is_moving }
import ./harms
import ./moves { Scene }
import ./reported
import ./search
import ./timeline { Catalog, Happening, Item, Timeline }
import ./tolerances { Policy }
import ./whole_account

pub type Decision = go_on | wait | call_attendant
pub Decision is Json { go_on as "continue" }

pub type Reason =
  | scale_unsettled
  | item_not_bagged
  | unexplained_addition
  | unexplained_removal
  | unknown_product
  | item_not_removed
  | too_many_voids
  | too_many_skips

// The first event that no accepted account gets past, with its change in weight if it has one.
pub data Unexplained { event: Size, grams: Int? }

// If something is unexplained, `account` and `left_to_bag` are the best up to that event.
pub data Verdict {
  decision: Decision,
  reason: Reason?,
  account: List<Entry>,
  left_to_bag: List<Scanned>,
  unexplained: Unexplained?,
}

pub Verdict is Json { writes_null = true }

pub fn judge(events: [Event], policy: Policy, catalog: Catalog) -> Verdict {
  claim if is_moving(events) { result.decision is :wait }

  spec recent = reported.recent_scans(events, policy, catalog)

  // If the store accepts any account, no attendant is called. If one leaves nothing to remove or to
  // bag, and the scale has settled, the shopper continues.
  claim every tried: List<Entry> {
    if accepted.is_accepted(tried, events, policy, catalog) {
      result.unexplained is none
        and if accepted.is_complete(tried, events, policy, catalog) and not is_moving(events) {
          result.decision is :go_on
        }
    }
  }

  claim (result.decision is :call_attendant)
    == (result.unexplained is not none and not is_moving(events))

  // The shopper only continues with an account that the store accepts, and with nothing to do.
  claim if result.decision is :go_on {
    result.unexplained is none and accepted.is_complete(result.account, events, policy, catalog)
  }

  claim if result.decision is :go_on { harms.misses_no_weight(result.account, events, policy) }
  claim if result.decision is :go_on {
    harms.hides_no_goods(result.account, events, policy, catalog)
  }

  claim if result.decision is :wait and result.reason == :item_not_removed {
    harms.could_remove_voided_item(events, policy, catalog)
  }

  claim if result.unexplained is none {
    accepted.is_accepted(result.account, events, policy, catalog) and every listed: Scanned {
      result.left_to_bag.has(listed)
        == any item in recent { accepted.is_due(result.account, item) and listed.is_of(item) }
    }
  }

  // These are so of every account, even one that stops short at a call.
  claim accepted.explains_a_start(result.account, events, policy, catalog)
  claim harms.adds_no_item_twice(result.account)
  claim harms.adds_no_voided_item(result.account, events)
  claim harms.invents_no_item(result.account, events)
  claim harms.invents_no_bag(result.account)

  line = timeline.of(events, policy, catalog)
  found = search.best_account(policy, line.steps, line.recent)
  verdict = verdict_for(line, found)
  proof whole_account.from_moves(found.moves, verdict.account, line.steps, events, policy, catalog)
  proof whole_account.none_is_missed(line.steps, events, policy, catalog)
  proof harms.none_is_done(verdict.account, events, policy, catalog)
  proof harms.removal_is_possible(verdict.account, events, policy, catalog)
  proof if found.moves.size == line.steps.size {
    moves.when_complete(found.scene, verdict.account, events, policy, catalog)
  }

  verdict
}

// An item that explains an addition in any reply before an attendant's visit explains nothing after
// it but its own removal, once it's voided. That reply is the one to the first `count` events.
pub proof fn no_item_is_added_across_a_visit(
  events: [Event],
  count: Size,
  visit: Size,
  policy: Policy,
  catalog: Catalog,
) {
  require count <= visit, events.get(visit) is some(:cleared(_))

  claim if judge(events[..count], policy, catalog) returns earlier {
    if judge(events, policy, catalog) returns later {
      harms.reuses_no_item(earlier.account, later.account, visit, events)
    }
  }

  prove every earlier: List<Entry> {
    every later: List<Entry> {
      if accepted.explains_a_start(earlier, events[..count], policy, catalog)
          and accepted.explains_a_start(later, events, policy, catalog) {
        harms.reuses_no_item(earlier, later, visit, events)
      }
    }
  } by {
    harms.none_is_reused(earlier, later, count, visit, events, policy, catalog)
  }
}

fn verdict_for(line: Timeline, found: search.Found) -> Verdict {
  stuck = line.steps.get(found.moves.size)
  recent = search.recent_after(line.steps, found.moves.size, line.recent)
  (decision, reason) = decide(line.is_settled, stuck?.what, outstanding(found.scene, recent))
  Verdict {
    decision,
    reason,
    account: account.entries(line.steps, found.moves),
    left_to_bag: account.left_to_bag(found.scene.unbagged, recent),
    unexplained: stuck.map(step => Unexplained { event: step.event, grams: step.what.change() }),
  }
}

// What the shopper has to do before they can pay, starting with any voided item.
fn outstanding(scene: Scene, recent: [Item]) -> Reason? {
  if scene.removal is :due { return :item_not_removed }
  if scene.is_all_bagged(recent) { none } else { :item_not_bagged }
}

fn decide(is_settled: Bool, unexplained: Happening?, to_do: Reason?) -> (Decision, Reason?) {
  if not is_settled { return (:wait, :scale_unsettled) }
  if unexplained is some(what) { return (:call_attendant, reason_to_call(what, to_do)) }
  (if to_do is none { :go_on } else { :wait }, to_do)
}

fn reason_to_call(unexplained: Happening, to_do: Reason?) -> Reason {
  match unexplained {
    :pay if to_do == :item_not_removed => :item_not_removed
    :scan | :pay | :early_pay => :item_not_bagged
    :unknown_scan => :unknown_product
    :rise(_) | :my_bags(_) => :unexplained_addition
    :drop(_) => :unexplained_removal
    :void(void) if not void.is_allowed => :too_many_voids
    :void(void) if void.item is none => :unknown_product
    :void(_) => :item_not_removed
    :skip(_) => :too_many_skips
  }
}
