// These tests break each rule in `State.rules` on purpose. The routes never do, so nothing else
// would notice if a rule were weakened or removed.

// Returns whether the rules let a caller with this role make the edit.
fn is_allowed(role: Int, before: State, make_edit: fn(edit State)) -> Bool {
  var after = copy before, tx = saved_state.fake_tx("someone", Moment.epoch(), role: role)
  make_edit(edit after)
  saved_state.run_rules(before, after, edit tx)
  tx.broken_rule is none
}

test "only an engineer changes a product" {
  role = each(0..=2)
  milk = Product { min_grams: 1020, max_grams: 1060 }
  expect is_allowed(role, State {}, state => state.products.put("milk", milk)) == (role == 2)
}

test "only an engineer changes a store's policy" {
  role = each(0..=2)
  policy = Policy { accepts: [] }
  expect is_allowed(role, State {}, state => state.policies.put("bondi", policy)) == (role == 2)
}

test "only an engineer gives a lane a key" {
  role = each(0..=2)
  key = LaneKey { hash: "00" }
  expect is_allowed(role, State {}, state => state.lane_keys.put(("bondi", "1"), key))
    == (role == 2)
}
