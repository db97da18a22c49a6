// Why the search's moves stand for just the accounts that src/accepted.stet accepts. Each direction
// goes through a session an event at a time. None of this is built.
import ./accepted
import ./account { Entry, tells_of_all }
import ./events { Event }
import ./moves { Addition, Ages, Move, scene_after }
import ./reported { but_last }
import ./timeline { Catalog, has_steps_of, own_step_at, Step, step_count }
import ./tolerances { Policy }

// The entries for moves that the search allows are accepted, as far as they go.
pub proof fn from_moves(
  path: [Move],
  account: [Entry],
  steps: [Step],
  events: [Event],
  policy: Policy,
  catalog: Catalog,
) {
  require has_steps_of(steps, events, policy, catalog)
  require path.size <= step_count(events, policy), scene_after(policy, steps, path) is not none
  require tells_of_all(account, steps, path)
  decreases events.size
  claim accepted.explains_a_start(account, events, policy, catalog)
  claim if path.size == step_count(events, policy) {
    accepted.is_accepted(account, events, policy, catalog)
      and scene_after(policy, steps, path) is some(scene)
      and scene.sums_up(account, events, policy, catalog)
  }

  if events.last() is none | some(:cleared(_)) { return }
  earlier = but_last(events)
  start = path[..min(path.size, step_count(earlier, policy))]
  at = own_step_at(events, policy)
  has_entry = reported.change(events, policy) != 0 and at < path.size
  before = if has_entry { but_last(account) } else { account }

  // An event has at most two steps.
  prove start == path or start == but_last(path) or start == but_last(but_last(path))
  prove tells_of_all(before, steps, start) by { unfold tells_of_all(account, steps, path) 2 }
  prove scene_after(policy, steps, start) is not none by {
    unfold scene_after(policy, steps, path) 2
  }

  from_moves(start, before, steps, earlier, policy, catalog)
  if start.size < path.size and scene_after(policy, steps, start) is some(scene) {
    unfold scene_after(policy, steps, path) 2
    unfold tells_of_all(account, steps, path) 2
    moves.when_complete(scene, before, earlier, policy, catalog)
    if events.last() is some(:scan(_)) {
      moves.one_scan(scene, steps[at], account, events, policy, catalog)
    } else if events.last() is some(:void(_)) {
      moves.one_void(scene, steps[at], account, events, policy, catalog)
    } else if reported.change(events, policy) == 0 {
      moves.no_change(scene, account, events, policy, catalog)
    } else if has_entry {
      prove moves.fits(policy, steps[at], path[at])
        and scene.after(policy, steps[at], path[at]) is not none
      moves.if_it_fits(policy, steps[at], path[at])
      prove steps[at].is_latest_first()
      moves.one_change(
        scene,
        steps[at],
        path[at],
        account[account.size - 1],
        account,
        events,
        policy,
        catalog,
      )
      if scene.after(policy, steps[at], path[at]) is some(next) {
        moves.when_complete(next, account, events, policy, catalog)
      }
    }
  }
}

// The search allows the moves for any account that's accepted.
pub proof fn none_is_missed(steps: [Step], events: [Event], policy: Policy, catalog: Catalog) {
  require has_steps_of(steps, events, policy, catalog)

  spec recent = reported.recent_scans(events, policy, catalog)
  claim every tried: List<Entry> {
    if accepted.is_accepted(tried, events, policy, catalog) {
      scene_after(policy, steps, moves_for(tried, events, policy, catalog)) is some(scene)
        and scene.is_complete(recent) == accepted.is_complete(tried, events, policy, catalog)
    }
  } by {
    to_moves(tried, steps, events, policy, catalog)
    if scene_after(policy, steps, moves_for(tried, events, policy, catalog)) is some(scene) {
      moves.when_complete(scene, tried, events, policy, catalog)
    }
  }
}

proof fn to_moves(
  account: [Entry],
  steps: [Step],
  events: [Event],
  policy: Policy,
  catalog: Catalog,
) {
  require has_steps_of(steps, events, policy, catalog)
  require accepted.is_accepted(account, events, policy, catalog)
  decreases events.size

  spec path = moves_for(account, events, policy, catalog)
  claim scene_after(policy, steps, path) is some(scene)
    and scene.sums_up(account, events, policy, catalog)

  if events.last() is none | some(:cleared(_)) { return }
  earlier = but_last(events)
  before = accepted.before_last_event(account, events, policy)
  start = moves_for(before, earlier, policy, catalog)
  at = own_step_at(events, policy)
  to_moves(before, steps, earlier, policy, catalog)
  prove start == path or start == but_last(path) or start == but_last(but_last(path))
  if scene_after(policy, steps, start) is some(scene) {
    unfold scene_after(policy, steps, path) 2
    moves.when_complete(scene, before, earlier, policy, catalog)
    if events.last() is some(:scan(_)) {
      moves.one_scan(scene, steps[at], account, events, policy, catalog)
    } else if events.last() is some(:void(_)) {
      moves.one_void(scene, steps[at], account, events, policy, catalog)
    } else if reported.change(events, policy) == 0 {
      moves.no_change(scene, account, events, policy, catalog)
    } else if account.last() is some(entry) {
      move = move_for(entry, events, policy, catalog)
      prove path[at] == move
      move_is_told(entry, before, steps[at], events, policy, catalog)
      moves.one_change(scene, steps[at], move, entry, account, events, policy, catalog)
      prove moves.fits(policy, steps[at], move) and scene.after(policy, steps[at], move) is not none
      prove scene_after(policy, steps, path[..at]) == scene
      if scene.after(policy, steps[at], move) is some(next) {
        moves.when_complete(next, account, events, policy, catalog)
        prove scene_after(policy, steps, path[..at + 1]) == next
        prove scene_after(policy, steps, path) == next
      }
    }
  }
}

pub spec fn moves_for(
  account: [Entry],
  events: [Event],
  policy: Policy,
  catalog: Catalog,
) -> [Move] {
  decreases events.size
  claim result.size == step_count(events, policy)

  if events.last() is none | some(:cleared(_)) { return [] }
  before = accepted.before_last_event(account, events, policy)
  start = moves_for(before, but_last(events), policy, catalog)
  payment: [Move] = if reported.pays_now(events) { [:pass] } else { [] }
  change = reported.change(events, policy)
  if timeline.names_a_product(events) { return start + [:pass] }
  if change == 0 { return start + payment }
  move = if account.last() is some(entry) {
    move_for(entry, events, policy, catalog)
  } else {
    Move.pass
  }

  if change < 0 { start + payment + [move] } else { start + [move] + payment }
}

spec fn move_for(entry: Entry, events: [Event], policy: Policy, catalog: Catalog) -> Move {
  opaque

  if accepted.is_removal(entry) { return :remove_voided }
  if reported.is_declared(events, policy) { return :add_my_bags }
  recent = reported.recent_scans(events, policy, catalog)
  items = ages_of(recent.map(item => accepted.names(entry, item.event)))
  if entry.grams <= 0 {
    return if items == 0 { :lift_bag } else { :take_out(items) }
  }

  drops = reported.recent_drops(events, policy)
  put_back = ages_of(drops.map(drop => entry.put_back.has(drop.event)))
  :add(Addition { items, has_own_bag: entry.own_bag, put_back })
}

spec fn ages_of(chosen: [Bool]) -> Ages {
  claim every age in 0..8 {
    moves.includes(result, age) == (age < chosen.size and chosen[age])
  }

  is_latest_chosen = chosen.first() else return 0
  (ages_of(chosen[1..]) <<% 1) | (if is_latest_chosen { 1 } else { 0 })
}

proof fn move_is_told(
  entry: Entry,
  before: [Entry],
  step: Step,
  events: [Event],
  policy: Policy,
  catalog: Catalog,
) {
  require step.is_for_last_of(events, policy, catalog)
  require entry.grams != 0, accepted.explains(entry, before, events, policy, catalog)

  spec move = move_for(entry, events, policy, catalog)
  claim moves.is_well_formed(step, move) and moves.tells_of(entry, step, move)

  unfold move_for(entry, events, policy, catalog)
}
