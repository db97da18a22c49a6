import json
import random
import ./draft_tolerances { DraftPolicy }
import ./model
import ./shoppers { Trip }
import ./shop { catalog, session }
import ./tolerances { Explanation }

const strict = Policy { accepts: [] }
const lifting = `{"policy":{"accepts":["bag_lifted"]}}`

fn compare_trip(trip: Trip, draft: Draft) -> Comparison {
  labeled = LabeledSession { id: "a", label: :honest, events: trip.events }
  compare(labeled, trip.policy, trip.catalog, draft)
}

// Returns the interruptions as stored and under the draft.
fn counts(words: Str, draft: Str, policy: Policy = strict) -> (Int, Int) {
  trip = Trip { events: session(words), policy, catalog }
  compared = compare_trip(trip, json.decode<Draft>(draft))
  (compared.live, compared.draft)
}

fn calls(words: Str) -> Int { counts(words, `{}`).0 }

test "each call is one interruption, however long it stands" {
  expect calls("milk 1040 pay") == 0
  expect calls("milk 3000 4000 5000") == 1
  expect calls("milk 3000 =3000 bread 3700 9000 =9000 pay") == 2
  expect calls("milk 1040 =1040") == 0
}

test "a call counts only if the scale was settled when it was due, or settled later" {
  expect calls("milk 3000 ~3000") == 1
  expect calls("~10 caviar") == 0
  expect calls("~10 caviar 0") == 1
}

test "a replay keeps an item that's still in hand at a visit" {
  expect counts("milk 300 =300 1340 pay", lifting) == (1, 1)
}

test "a draft may give a range to a product that has none, which isn't then exempt" {
  draft = `{"products":{"caviar":{"min_grams":50,"max_grams":50}}}`
  expect counts("milk 1040 caviar 1090", draft) == (1, 0)
  expect counts("caviar pay", draft) == (1, 1)
}

test "a draft's policy has the store's values for what it leaves out" {
  noisy = Policy { ..strict, noise_grams: 20 }
  expect counts("milk 1075 pay", lifting, noisy) == (0, 0)
  expect counts("milk 1075 pay", `{"policy":{"noise_grams":5}}`, noisy) == (0, 1)
}

test "a draft skips the visits that it would have saved" {
  expect counts("milk 1040 0 1040 pay", lifting) == (1, 0)
  expect counts("milk 1040 0 =0 1040 =1040 pay", lifting) == (2, 0)
  expect counts("milk 1040 0 =0 1040 =1040 pay", `{}`) == (2, 2)

  // Without the visit, nothing excuses the bread.
  expect counts("milk 1040 bread 0 =0 pay", lifting) == (1, 1)
}

test "a visit isn't skipped unless only the stored tolerances have called since the last one" {
  expect counts("milk =0 pay", lifting) == (0, 0)
  expect counts("milk 1040 0 =0 bread =0 pay", lifting) == (1, 0)
  expect counts("milk 3000 =3000 9000", lifting) == (2, 2)
  expect counts("milk 1065 =1065 9000", `{"policy":{"noise_grams":0}}`) == (1, 2)
}

test "a visit that changes the weight by more than the draft's noise isn't skipped" {
  expect counts("milk 1040 0 =1540 bread 2240 pay", lifting) == (1, 0)

  noisy = `{"policy":{"accepts":["bag_lifted"],"noise_grams":20}}`
  expect counts("milk 1040 bread 0 ={each(-20, 20)} pay", noisy) == (1, 1)
  expect counts("milk 1040 bread 0 ={each(-21, 21)} pay", noisy) == (1, 0)
}

test "a visit is compared with the latest settled reading or visit, or else with 0" {
  expect counts("milk 1040 0 ~900 =0 1040", lifting) == (2, 0)
  expect counts("milk 1040 bread 0 4 =-4 pay", lifting) == (1, 0)

  // Paying is a call just when the last visit is skipped.
  draft = `{"products":{"caviar":{"min_grams":50,"max_grams":50}}}`
  expect counts("{each("caviar =5", "=900 caviar =900")} pay", draft) == (1, 1)
  expect counts("{each("caviar =6", "=900 caviar =0")} pay", draft) == (1, 0)
}

test "a call that a skipped visit's own reading brings stands until the next visit" {
  expect counts("milk 1040 0 4 =8", lifting) == (1, 1)
  expect counts("milk 1040 bread 0 ~9 pay =0", lifting) == (1, 1)
  expect counts("milk 1040 0 4 =8 caviar =8 caviar", lifting) == (3, 2)
}

test "a skipped visit doesn't start the count of voids again" {
  two_voids = "milk void:milk milk void:milk"
  expect counts("{two_voids} milk 1040 0 =0 {two_voids}", lifting) == (1, 1)
}

test "a draft may try other limits on voids and declared bags" {
  expect counts("milk void:milk pay", `{"policy":{"limits":{"voids":0}}}`) == (0, 1)
  expect counts("my_bags 1200 =1200 pay", `{"policy":{"my_bags_grams":1200}}`) == (1, 0)
}

test "a replay counts the calls that a lane would have been told of" (seed: u64, is_plain: Bool) {
  var rng = random.new(seed)
  var trip = shoppers.any_trip(edit rng, if is_plain { :plain_basket } else { :odd_basket })
  trip.events += shoppers.any_basket(edit rng, trip.policy, trip.catalog).first_items(6)
  count = model.interruptions(trip.events, trip.policy, trip.catalog)
  expect compare_trip(trip, Draft {})
    == Comparison { id: "a", label: :honest, live: count, draft: count }
}

test "a draft of what's already stored changes no count" (seed: u64, kind: shoppers.Kind) {
  set_time_limit(120s)
  var rng = random.new(seed)
  var trip = shoppers.any_trip(edit rng, kind)
  trip.events = shoppers.with_visits(edit rng, trip.events, trip.policy.noise_grams)
  reordered = Policy { ..trip.policy, accepts: trip.policy.accepts.reversed() }
  same = json.object().put("policy", reordered).put("products", trip.catalog).finish()
  compared = compare_trip(trip, json.decode<Draft>(same))
  expect compared.live == compared.draft
}

test "a draft's count is the model's, once the visits that it saves are readings" {
  set_time_limit(120s)
  var rng = random.new(1), changed_by_skipping = 0
  has_presses = each(false, true)
  for _ in 0..2_000 {
    var trip = shoppers.any_trip(edit rng, :plain_basket)
    if has_presses { trip = shoppers.with_presses(edit rng, trip) }
    drafted = copy trip.policy
    trip.events = shoppers.with_visits(edit rng, trip.events, drafted.noise_grams)
    trip.policy.accepts = Explanation.all.filter(_ => rng.below(4) == 0)
    trip.policy.noise_grams = rng.below(3) * 4
    compared = compare_trip(trip, Draft {
      policy: DraftPolicy { accepts: drafted.accepts, noise_grams: drafted.noise_grams },
    })

    seen = model.without_saved_visits(trip.events, (trip.policy, catalog), (drafted, catalog))
    expect compared.live == model.interruptions(trip.events, trip.policy, catalog)
    expect compared.draft == model.interruptions(seen, drafted, catalog)
    if compared.draft != model.interruptions(trip.events, drafted, catalog) {
      changed_by_skipping += 1
    }
  }

  expect changed_by_skipping >= 20
}
