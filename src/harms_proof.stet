// Why an account whose entries are accepted does none of the harms. None of this is built.
part of harms

pub proof fn none_is_done(account: [Entry], events: [Event], policy: Policy, catalog: Catalog) {
  require accepted.explains_a_start(account, events, policy, catalog)
  decreases events.size
  claim adds_no_item_twice(account) and invents_no_bag(account)
  claim invents_no_item(account, events)
  claim if accepted.explains_all(account, events, policy, catalog) {
    misses_no_weight(account, events, policy) and hides_no_goods(account, events, policy, catalog)
  }

  if accepted.explains_all(account, events, policy, catalog) {
    if_explained(account, events, policy, catalog)
    weights_add_up(account, events, policy, catalog)
    same_shop(events, policy, catalog)
    level_is_covered(account, events, policy, catalog)
    items_stay(account)
    bags_stay(account)
  } else {
    none_is_done(account, but_last(events), policy, catalog)
  }
}

// The entries are in order, and each adds only what's off the scale.
spec fn is_possible(account: [Entry]) -> Bool {
  last = account.last() else return true
  before = but_last(account)
  is_possible(before)
    and last.grams != 0
    and (every entry in before { entry.event < last.event })
    and (every drop in last.put_back { accepted.is_out(before, drop) })
    and if last.grams > 0 {
      every item in last.items { not accepted.is_bagged(before, item.event) }
    }
}

proof fn if_explained(account: [Entry], events: [Event], policy: Policy, catalog: Catalog) {
  require accepted.explains_all(account, events, policy, catalog)
  decreases events.size
  claim is_possible(account)
  claim invents_no_item(account, events)
  claim every entry in account { entry.event < events.size }

  if events.last() is none | some(:cleared(_)) { return }
  if_explained(
    accepted.before_last_event(account, events, policy),
    but_last(events),
    policy,
    catalog,
  )
}

proof fn weights_add_up(account: [Entry], events: [Event], policy: Policy, catalog: Catalog) {
  require accepted.explains_all(account, events, policy, catalog)
  decreases events.size

  spec level = reported.level(events, policy)
  claim account.sum(entry => entry.grams) == level - left_by_attendant(events)
  claim (level - last_settled(events)).abs() <= policy.noise_grams

  if events.last() is none | some(:cleared(_)) { return }
  weights_add_up(
    accepted.before_last_event(account, events, policy),
    but_last(events),
    policy,
    catalog,
  )
}

proof fn same_shop(events: [Event], policy: Policy, catalog: Catalog) {
  decreases events.size
  claim reported.heaviest_load(events, policy, catalog)
    == left_by_attendant(events) + heaviest_shop(events, policy, catalog)

  if events.size > 0 { same_shop(but_last(events), policy, catalog) }
}

// Each change is held to this, and a scan only makes more room.
proof fn level_is_covered(account: [Entry], events: [Event], policy: Policy, catalog: Catalog) {
  require accepted.explains_all(account, events, policy, catalog)
  decreases events.size
  claim reported.level(events, policy)
    <= reported.heaviest_load(events, policy, catalog)
      + accepted.own_bags(account) * (policy.own_bag.max_grams + policy.noise_grams)
      + policy.noise_grams

  if events.last() is none | some(:cleared(_)) { return }
  if reported.change(events, policy) == 0 {
    level_is_covered(account, but_last(events), policy, catalog)
  } else {
    unfold accepted.is_heavy_enough(account, events, policy, catalog)
  }
}

// An item that has been added stays bagged until it's taken out.
proof fn items_stay(account: [Entry]) {
  require is_possible(account)
  claim adds_no_item_twice(account)
  claim every scan: Size {
    every first in 0..account.size {
      if adds(account, first, scan) and not accepted.is_bagged(account, scan) {
        any later in first + 1..account.size { takes_out(account, later, scan) }
      }
    }
  }

  if account.size > 0 { items_stay(but_last(account)) }
}

// A bag that has come back is never out again.
proof fn bags_stay(account: [Entry]) {
  require is_possible(account)
  claim invents_no_bag(account)
  claim every drop: Size {
    if accepted.is_out(account, drop) { is_still_out(account, account.size, drop) }
  }

  if account.size > 0 { bags_stay(but_last(account)) }
}
