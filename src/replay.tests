import json
import random
import ./model
import ./shoppers
import ./shop { catalog, session }

const strict = Policy { accepts: [] }

fn calls(words: Str) -> Int { interruptions(session(words), strict, catalog) }

test "each call is one interruption, however long it stands" {
  expect calls("milk 1040 pay") == 0
  expect calls("milk 3000 4000 5000") == 1
  expect calls("milk 3000 =3000 bread 3700 9000 =9000 pay") == 2
  expect calls("milk 1040 =1040") == 0
}

test "a call counts only if the scale was settled when it was due, or settled later" {
  expect calls("milk 3000 ~3000") == 1
  expect calls("~10 caviar") == 0
  expect calls("~10 caviar 0") == 1
}

fn honest(words: Str) -> Session {
  Session {
    lane: "1",
    events: session(words),
    decision: :call_attendant,
    submitted_at: Moment.epoch(),
    label: :honest,
  }
}

// Returns the interruptions as stored and under the draft.
fn counts(words: Str, draft: Str, policy: Policy = strict) -> (Int, Int) {
  compared = compare("a", honest(words), policy, catalog, json.decode<Draft>(draft))
    else panic("it has a label")
  (compared.live, compared.draft)
}

const lifting = `{"policy":{"accepts":["bag_lifted"]}}`

test "a draft may give a range to a product that has none, which isn't then exempt" {
  draft = `{"products":{"caviar":{"min_grams":50,"max_grams":50}}}`
  expect counts("milk 1040 caviar 1090", draft) == (1, 0)
  expect counts("caviar pay", draft) == (1, 1)
}

test "a draft's policy has the store's values for what it leaves out" {
  noisy = Policy { ..strict, noise_grams: 20 }
  expect counts("milk 1075 pay", lifting, noisy) == (0, 0)
  expect counts("milk 1075 pay", `{"policy":{"noise_grams":5}}`, noisy) == (0, 1)
}

test "a recorded visit starts the account again, even under a draft that wouldn't have called" {
  draft = json.decode<Draft>(lifting)
  expect compare("a", honest("milk 1040 0 1040 pay"), strict, catalog, draft)?.draft == 0
  expect compare("a", honest("milk 1040 0 =0 1040 =1040 pay"), strict, catalog, draft)
    == Comparison { id: "a", label: :honest, live: 2, draft: 1 }
}

test "a replay counts the calls that a lane would have been told of" (seed: u64, is_plain: Bool) {
  var rng = random.new(seed), count = 0, is_called = false
  trip = shoppers.any_trip(edit rng, if is_plain { :plain_basket } else { :odd_basket })
  policy = trip.policy
  events = trip.events + shoppers.any_basket(edit rng, policy, trip.catalog).first_items(6)
  for at, event in events {
    if event is :cleared(_) { is_called = false }
    if not is_called
        and model.answer(events[..at + 1], policy, trip.catalog).decision is :call_attendant {
      is_called = true
      count += 1
    }
  }

  expect interruptions(events, policy, trip.catalog) == count
}
