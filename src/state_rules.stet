// What each rule in `State.rules` means. Each function says whether one change keeps its rule.
part of state

fn tolerances_by_engineer(before: State, after: State, tx: Tx) -> Bool {
  is_engineer = tx.role >= access.engineer_role
  after.products.all_changes(before.products, (_, _, _) => is_engineer)
    and after.policies.all_changes(before.policies, (_, _, _) => is_engineer)
}

fn keys_by_engineer(before: State, after: State, tx: Tx) -> Bool {
  is_engineer = tx.role >= access.engineer_role
  after.lane_keys.all_changes(before.lane_keys, (_, _, _) => is_engineer)
}

fn labels_by_analyst(before: State, after: State, tx: Tx) -> Bool {
  is_analyst = tx.role >= access.analyst_role
  after.sessions.all_changes(before.sessions, (_, earlier, later) => {
    is_analyst or earlier?.label == later?.label
  })
}

fn drafts_by_analyst(before: State, after: State, tx: Tx) -> Bool {
  is_analyst = tx.role >= access.analyst_role
  after.drafts.all_changes(before.drafts, (_, _, _) => is_analyst)
}

fn submitted_by_own_lane(before: State, after: State, tx: Tx) -> Bool {
  after.sessions.all_changes(before.sessions, ((store_name, _), earlier, later) => {
    now = later else return true
    if earlier is some(was) and was.has_same_submission(now) { return true }
    access.is_lane(store_name, now.lane, tx.user_id, tx.role)
  })
}

fn events_only_grow(before: State, after: State) -> Bool {
  after.sessions.all_changes(before.sessions, (_, earlier, later) => {
    (some(was), some(now)) = (earlier, later) else return true
    history.begins_with(now.events, was.events)
  })
}

fn lanes_stay(before: State, after: State) -> Bool {
  after.sessions.all_changes(before.sessions, (_, earlier, later) => {
    (some(was), some(now)) = (earlier, later) else return true
    now.lane == was.lane
  })
}

fn submissions_dated(before: State, after: State, tx: Tx) -> Bool {
  after.sessions.all_new_values(before.sessions, each => each.submitted_at, at => at == tx.now)
}

fn unlabeling_dated(before: State, after: State, tx: Tx) -> Bool {
  after.sessions.all_changes(before.sessions, (_, earlier, later) => {
    (some(was), some(now)) = (earlier, later) else return true
    lost_label = was.label is not none and now.label is none
    now.unlabeled_at == if lost_label { some(tx.now) } else { was.unlabeled_at }
  })
}

// This relies on `submissions_dated` and `unlabeling_dated`. Without them, a change could
// backdate a session so that it had expired.
fn only_expired_removed(before: State, after: State, tx: Tx) -> Bool {
  after.sessions.all_changes(before.sessions, (_, earlier, later) => {
    (some(was), none) = (earlier, later) else return true
    was.has_expired(tx.now)
  })
}

// An engineer may change drafts too, so `tolerances_by_engineer` wouldn't stop one from
// going live.
fn live_only_by_adoption(before: State, after: State) -> Bool {
  is_live_same = after.products.all_changes(before.products, (_, _, _) => false)
    and after.policies.all_changes(before.policies, (_, _, _) => false)
  after.drafts.all_changes(before.drafts, ((store_name, _), earlier, later) => {
    (some(draft), none) = (earlier, later) else return is_live_same
    is_live_same or is_adoption(before, after, store_name, draft)
  })
}

// Whether all of the draft has gone live, and no other product or policy has changed.
fn is_adoption(before: State, after: State, store_name: Str, draft: Draft) -> Bool {
  policy = before.policies.get(store_name) else return false
  after.policies.get(store_name) == draft.policy_over(policy)
    and draft.products.all((code, named) => {
      after.products.get(code) == named.applied_to(before.products.get(code))
    })
    and after.policies.all_changes(before.policies, (changed, _, _) => changed == store_name)
    and after.products.all_changes(before.products, (code, _, _) => draft.products.has(code))
}
