// Judges made-up sessions, and holds each verdict to the model or to a rule that must always hold.
import random
import ./events { Event, Reading, Scan }
import ./shoppers { Trip }
import ./timeline { Catalog }
import ./tolerances { Policy }
import ./verdict { judge, judge_as_in_model }

// Runs `check` on the same made-up sessions each time.
fn for_many_sessions(kind: shoppers.Kind, check: fn([Event], Policy, Catalog)) {
  var rng = random.new(1)
  for _ in 0..(if kind is :trolley { 200 } else { 3_000 }) {
    trip = shoppers.any_trip(edit rng, kind)
    check(trip.events, trip.policy, trip.catalog)
  }
}

// Expects that adding an unsettled reading anywhere brings no new call.
fn shake_at_every_point(events: [Event], policy: Policy, catalog: Catalog) {
  if judge(events, policy, catalog).decision is :call_attendant { return }
  for at in 0..=events.size {
    var shaken = copy events
    shaken.insert(at, :reading(Reading { grams: 9_999, settled: false }))
    expect judge(shaken, policy, catalog).decision is not :call_attendant
  }
}

test "a lane is told what the model says, with one of the best accounts" {
  set_time_limit(120s)
  var seen = Map<Text, Int>()
  for_many_sessions(each(:plain_basket, :odd_basket), (events, policy, catalog) => {
    verdict = judge_as_in_model(events, policy, catalog)
    if verdict.reason is some(reason) { seen.increment(reason.name) }
    seen.increment(verdict.decision.name)
    for entry in verdict.account {
      for explanation in entry.explanations { seen.increment(explanation.name) }
    }
  })

  // Each decision, reason and explanation came up often.
  expect seen.size == 12 and seen.all((_, count) => count >= 50)
}

test "the model agrees on whole trolleys, which reach the highest limits" {
  set_time_limit(120s)
  var seen = Map<Text, Int>()
  for_many_sessions(:trolley, (events, policy, catalog) => {
    verdict = judge_as_in_model(events, policy, catalog)
    entries = verdict.account
    if entries.size >= 100 { seen.increment("long, and {verdict.unexplained is none}") }
    if entries.count(entry => entry.own_bag) == 8 { seen.increment("eight own bags") }
    if entries.any(entry => entry.put_back.size == 2) { seen.increment("two bags back") }
    if entries.any(entry => entry.items.count(item => not catalog[item.product].exempt) == 6) {
      seen.increment("six together")
    }
  })

  expect seen.size == 5 and seen.all((_, count) => count >= 3)
}

test "the model agrees on a new basket at every event" (seed: u64) {
  var rng = random.new(seed)
  for kind in [shoppers.Kind.plain_basket, :odd_basket] {
    Trip { events, policy, catalog } = shoppers.any_trip(edit rng, kind)
    for count in 0..=events.size { _ = judge_as_in_model(events[..count], policy, catalog) }
  }
}

test "the model agrees on baskets with many visits, and no item is added on both sides of one" {
  set_time_limit(120s)
  var rng = random.new(2), kept_and_bagged = 0
  for_many_sessions(each(:plain_basket, :odd_basket), (basket, policy, catalog) => {
    events = shoppers.with_visits(edit rng, basket, policy.noise_grams)
    var last_visit = -1, added_after = Map<Int, Int>()
    for at, event in events {
      if event is :cleared(_) { last_visit = at }
      for entry in judge_as_in_model(events[..at + 1], policy, catalog).account {
        for item in entry.items {
          expect added_after.get_or_insert(item.event, last_visit) == last_visit
          if entry.event == at and item.event < last_visit { kept_and_bagged += 1 }
        }
      }
    }
  })

  expect kept_and_bagged >= 500
}

test "the model agrees on baskets with buttons pressed at any point" {
  set_time_limit(120s)
  var rng = random.new(3), seen = Map<Text, Int>()
  for _ in 0..6_000 {
    Trip { events, policy, catalog } = shoppers.basket_with_presses(edit rng)
    for at in 0..events.size {
      verdict = judge_as_in_model(events[..at + 1], policy, catalog)
      if verdict.reason is some(why) { seen.increment("{verdict.decision.name} {why.name}") }
      entry = verdict.account.last() else continue
      if entry.event == at and entry.grams < 0 and entry.explanations.is_empty() {
        seen.increment("came out, and exempt is {catalog[entry.items[0].product].exempt}")
      }
    }
  }

  // Three kinds of wait, seven of call and two of removal each came up often.
  expect seen.size == 12 and seen.all((_, count) => count >= 50)
}

test "the model agrees on a new trolley with buttons pressed" (seed: u64) {
  set_time_limit(120s)
  var rng = random.new(seed)
  honest = shoppers.honest_trip(edit rng)
  erratic = shoppers.any_trip(edit rng, :trolley)
  for trip in [honest, shoppers.with_presses(edit rng, erratic)] {
    _ = judge_as_in_model(trip.events.first_items(150), trip.policy, trip.catalog)
  }
}

test "the model agrees partway through a new trolley" (seed: u64) {
  set_time_limit(120s)
  var rng = random.new(seed)
  Trip { events, policy, catalog } = shoppers.any_trip(edit rng, :trolley)
  _ = judge_as_in_model(events[..rng.below(events.size)], policy, catalog)
}

// The claims and the model would both pass a rule that's too strict, and this wouldn't.
test "a shopper who only does what their store accepts gets to pay" (seed: u64) {
  set_time_limit(120s)
  var rng = random.new(seed)
  Trip { events, policy, catalog } = shoppers.honest_trip(edit rng)
  expect judge(events + [:pay], policy, catalog).decision is :go_on
}

// The proofs are only about calls that return, and a shopper never comes near these weights.
test "the model agrees at the ends of every range" (seed: u64) {
  var rng = random.new(seed)
  for _ in 0..20 {
    plain = shoppers.extreme_trip(edit rng)
    for trip in [plain, shoppers.with_presses(edit rng, plain)] {
      Trip { events, policy, catalog } = trip
      for count in 0..=events.size { _ = judge_as_in_model(events[..count], policy, catalog) }
    }
  }
}

test "an account never adds an item or a bag that's on the scale, and its weights add up" {
  set_time_limit(120s)
  for_many_sessions(each(shoppers.Kind.all), (events, policy, catalog) => {
    var on_scale = Set<Int>(), bags_out = Map<Int, Int>()
    for entry in judge(events, policy, catalog).account {
      expect entry.explanations.all(used => policy.accepts.has(used))
      if entry.grams < 0 and entry.items.is_empty() {
        bags_out[entry.event] = -entry.grams
        continue
      }

      var low = -policy.noise_grams, high = Int(policy.noise_grams)
      for item in entry.items {
        expect item.event < entry.event
          and events[item.event] == :scan(Scan { product: item.product })
        expect on_scale.has(item.event) == (entry.grams < 0)
        if entry.grams > 0 {
          _ = on_scale.add(item.event)
        } else {
          _ = on_scale.swap_remove(item.event)
        }

        low += catalog[item.product].min_grams
        high += catalog[item.product].max_grams
      }

      returned =
        entry.put_back.sum(lifted => bags_out.swap_remove(lifted) else panic("it isn't out"))
      if entry.own_bag {
        low += policy.own_bag.min_grams
        high += policy.own_bag.max_grams
      }

      expect low <= entry.grams.abs() - returned <= high
    }
  })
}

test "an unsettled reading, wherever it comes, makes no call that there wouldn't have been" {
  set_time_limit(120s)
  for_many_sessions(each(:plain_basket, :odd_basket), shake_at_every_point)
}

test "an unsettled reading makes no call in a session with buttons pressed" {
  set_time_limit(120s)
  var rng = random.new(4)
  for _ in 0..6_000 {
    Trip { events, policy, catalog } = shoppers.basket_with_presses(edit rng)
    shake_at_every_point(events, policy, catalog)
  }
}
