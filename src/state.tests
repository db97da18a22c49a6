// These tests break each rule in `State.rules` on purpose. The routes never do, so nothing else
// would notice if a rule were weakened or removed.

import ./shop

// Returns whether the rules let a caller with this role make the edit. With role 0, that's a lane
// of the store bondi.
fn is_allowed(role: Int, before: State, make_edit: fn(edit State)) -> Bool {
  var after = copy before, tx = saved_state.fake_tx("lane:bondi/1", Moment.epoch(), role: role)
  make_edit(edit after)
  saved_state.run_rules(before, after, edit tx)
  tx.broken_rule is none
}

test "only an engineer changes a product" {
  role = each(0..=2)
  milk = Product { min_grams: 1020, max_grams: 1060 }
  expect is_allowed(role, State {}, state => state.products.put("milk", milk)) == (role == 2)
}

test "only an engineer changes a store's policy" {
  role = each(0..=2)
  policy = Policy { accepts: [] }
  expect is_allowed(role, State {}, state => state.policies.put("bondi", policy)) == (role == 2)
}

test "only an engineer gives a lane a key" {
  role = each(0..=2)
  key = LaneKey { hash: "00" }
  expect is_allowed(role, State {}, state => state.lane_keys.put(("bondi", "1"), key))
    == (role == 2)
}

fn put_session(edit state: State, store_name: Str, words: Str) {
  state.sessions.put((store_name, "a"), Session {
    lane: "1",
    events: shop.session(words),
    decision: :wait,
    submitted_at: Moment.epoch(),
  })
}

test "a session's events only grow" {
  var before = State {}
  put_session(edit before, "bondi", "milk 1040")
  expect is_allowed(0, before, state => put_session(edit state, "bondi", "milk 1040 pay"))
  for words in ["milk", "milk 1041 pay"] {
    expect not is_allowed(0, before, state => put_session(edit state, "bondi", words))
  }
}

test "only a store's own lane reports events" {
  (role, store_name) = (each(0..=2), each("bondi", "bond", "manly"))
  expect is_allowed(role, State {}, state => put_session(edit state, store_name, "milk"))
    == (role == 0 and store_name == "bondi")
}

test "only an analyst changes a label, or removes a labeled session" {
  role = each(0..=2)
  key: (Text, Text) = ("bondi", "a")
  var before = State {}
  put_session(edit before, "bondi", "milk")
  expect is_allowed(role, before, state => state.sessions.remove(key))

  _ = before.sessions.update(key, session => { session.label = :honest })
  expect is_allowed(role, before, state => state.sessions.remove(key)) == (role > 0)
  expect is_allowed(role, before, state => put_session(edit state, "bondi", "milk")) == (role > 0)
}

test "only an analyst changes a draft" {
  role = each(0..=2)
  expect is_allowed(role, State {}, state => state.drafts.put(("bondi", "a"), Draft {}))
    == (role > 0)
}
