// These tests break each rule in `State.rules` on purpose. The routes never do, so nothing else
// would notice if a rule were weakened or removed.

import json
import ./shop

// Returns whether the rules let a caller with this role make the edit. With role 0, that's lane 1
// of the store bondi.
fn is_allowed(role: Int, before: State, make_edit: fn(edit State)) -> Bool {
  is_allowed_at(Moment.epoch(), role, before, make_edit)
}

fn is_allowed_at(now: Moment, role: Int, before: State, make_edit: fn(edit State)) -> Bool {
  var after = copy before, tx = saved_state.fake_tx("lane:bondi/1", now, role: role)
  make_edit(edit after)
  saved_state.run_rules(before, after, edit tx)
  tx.broken_rule is none
}

test "only an engineer changes a product" {
  role = each(0..=2)
  milk = Product { min_grams: 1020, max_grams: 1060 }
  expect is_allowed(role, State {}, state => state.products.put("milk", milk)) == (role == 2)
}

test "only an engineer changes a store's policy" {
  role = each(0..=2)
  policy = Policy { accepts: [] }
  expect is_allowed(role, State {}, state => state.policies.put("bondi", policy)) == (role == 2)
}

test "only an engineer gives a lane a key" {
  role = each(0..=2)
  key = LaneKey { hash: "00" }
  expect is_allowed(role, State {}, state => state.lane_keys.put(("bondi", "1"), key))
    == (role == 2)
}

fn put_session(edit state: State, store_name: Str, words: Str) {
  state.sessions.put((store_name, "a"), Session {
    lane: "1",
    events: shop.session(words),
    decision: :wait,
    submitted_at: Moment.epoch(),
  })
}

test "a session's events only grow" {
  var before = State {}
  put_session(edit before, "bondi", "milk 1040")
  expect is_allowed(0, before, state => put_session(edit state, "bondi", "milk 1040 pay"))
  for words in ["milk", "milk 1041 pay"] {
    expect not is_allowed(0, before, state => put_session(edit state, "bondi", words))
  }
}

test "only a store's own lane reports events" {
  (role, store_name) = (each(0..=2), each("bondi", "bond", "manly"))
  expect is_allowed(role, State {}, state => put_session(edit state, store_name, "milk"))
    == (role == 0 and store_name == "bondi")
}

const session_key: (Text, Text) = ("bondi", "a")

fn with_session(change: fn(edit Session)) -> State {
  var state = State {}
  put_session(edit state, "bondi", "milk")
  _ = state.sessions.update(session_key, change)
  state
}

fn may_change_session(role: Int, before: State, change: fn(edit Session)) -> Bool {
  is_allowed(role, before, state => { _ = state.sessions.update(session_key, change) })
}

test "a lane can't begin, add to or take over the session of another lane of its store" {
  owner = each("1", "2", "11", "")
  before = with_session(session => { session.lane = owner })
  is_own = owner == "1"
  expect may_change_session(0, before, session => session.events.push(:pay)) == is_own
  expect may_change_session(0, before, session => { session.decision = :go_on }) == is_own
  expect may_change_session(0, before, session => { session.lane = "1" }) == is_own
  expect is_own == is_allowed(0, State {}, state => {
    put_session(edit state, "bondi", "")
    _ = state.sessions.update(session_key, session => { session.lane = owner })
  })
}

test "nobody gives a session to another lane, or changes its date" {
  (role, before) = (each(0..=2), with_session(_ => {}))
  expect not may_change_session(role, before, session => { session.lane = "2" })
  expect not may_change_session(role, before, session => { session.submitted_at -= 1ms })
  expect not may_change_session(role, before, session => { session.submitted_at += 1ms })
}

test "a session can only be removed if it has no label and is 30 days old" {
  (role, age, has_label) = (each(0..=2), each(0s, 720h - 1ms, 720h, 9_000h), each(false, true))
  before = with_session(session => if has_label { session.label = :honest })
  expect is_allowed_at(Moment.epoch() + age, role, before, it => it.sessions.remove(session_key))
    == (age >= 720h and not has_label)
}

test "a session can't be removed within 30 days of losing its label" {
  (role, since, unlabeled_at) = (each(0..=2), each(0s, 720h - 1ms, 720h), Moment.epoch() + 960h)
  before = with_session(session => { session.unlabeled_at = unlabeled_at })
  expect is_allowed_at(unlabeled_at + since, role, before, it => it.sessions.remove(session_key))
    == (since >= 720h)
}

test "taking a label off has to be dated, and nothing else changes that date" {
  now = Moment.epoch()
  date: Moment? = each(none, some(now - 1ms), some(now), some(now + 1ms))
  labeled = with_session(session => { session.label = :honest })
  expect (date == now) == may_change_session(1, labeled, session => {
    session.label = none
    session.unlabeled_at = date
  })

  unlabeled = with_session(session => { session.unlabeled_at = now - 1h })
  expect not may_change_session(each(0..=2), unlabeled, session => { session.unlabeled_at = date })
}

test "only an analyst changes a label" {
  role = each(0..=2)
  expect may_change_session(role, with_session(_ => {}), session => { session.label = :honest })
    == (role > 0)

  labeled = with_session(session => { session.label = :honest })
  expect (role > 0) == may_change_session(role, labeled, session => {
    session.label = none
    session.unlabeled_at = Moment.epoch()
  })
}

test "only an analyst changes a draft" {
  role = each(0..=2)
  expect is_allowed(role, State {}, state => state.drafts.put(("bondi", "a"), Draft {}))
    == (role > 0)
}

test "not even an engineer changes a product or a policy along with a draft" {
  is_product = each(false, true)
  expect not is_allowed(2, State {}, state => {
    state.drafts.put(("bondi", "a"), Draft {})
    if is_product {
      state.products.put("milk", Product { min_grams: 1020, max_grams: 1060 })
    } else {
      state.policies.put("bondi", Policy { accepts: [] })
    }
  })
}

const draft_key: (Text, Text) = ("bondi", "a")
const noisier = Policy { accepts: [:rebagged], noise_grams: 9 }
const wider_card = Product { min_grams: 2, max_grams: 20, exempt: true }

fn with_draft() -> State {
  var state = State {}
  for code, product in shop.catalog { state.products.put(code, product) }
  for name in ["bondi", "manly"] { state.policies.put(name, Policy { accepts: [:rebagged] }) }
  draft = `{"policy":{"noise_grams":9},"products":{"card":{"min_grams":2,"max_grams":20}}}`
  state.drafts.put(draft_key, json.decode<Draft>(draft))
  state.drafts.put(("bondi", "other"), Draft {})
  state
}

// Whether this role may adopt that draft, and make a further edit in the same change.
fn may_adopt(role: Int, further_edit: fn(edit State)) -> Bool {
  is_allowed(role, with_draft(), state => {
    state.policies.put("bondi", noisier)
    state.products.put("card", wider_card)
    state.drafts.remove(draft_key)
    further_edit(edit state)
  })
}

test "only an engineer adopts a draft" {
  role = each(0..=2)
  expect may_adopt(role, _ => {}) == (role == 2)
}

test "a draft can't be adopted in part" {
  expect not may_adopt(2, state => state.policies.put("bondi", Policy { accepts: [:rebagged] }))
  expect not may_adopt(2, state => state.products.put("card", shop.catalog["card"]))
  expect not may_adopt(2, state => state.drafts.put(draft_key, Draft {}))
}

test "adopting a draft can't change what it leaves out" {
  expect not may_adopt(2, state => state.policies.put("bondi", Policy { ..noisier, accepts: [] }))
  expect not may_adopt(2, it => it.products.put("card", Product { ..wider_card, exempt: false }))
  expect not may_adopt(2, state => state.policies.put("manly", noisier))
  expect not may_adopt(2, state => state.products.remove("milk"))
  expect not may_adopt(2, state => state.drafts.remove(("bondi", "other")))
}
