// Why an account whose entries are accepted does none of the harms. None of this is built.
part of harms

pub proof fn none_is_done(account: [Entry], events: [Event], policy: Policy, catalog: Catalog) {
  require accepted.explains_a_start(account, events, policy, catalog)
  decreases events.size
  claim adds_no_item_twice(account) and invents_no_bag(account)
  claim invents_no_item(account, events)
  claim every entry in account { entry.event < events.size }
  claim if accepted.explains_all(account, events, policy, catalog) {
    misses_no_weight(account, events, policy) and hides_no_goods(account, events, policy, catalog)
  }

  if accepted.explains_all(account, events, policy, catalog) {
    if_explained(account, events, policy, catalog)
    weights_add_up(account, events, policy, catalog)
    same_shop(events, policy, catalog)
    level_is_covered(account, events, policy, catalog)
    items_stay(account)
    bags_stay(account)
  } else {
    none_is_done(account, but_last(events), policy, catalog)
  }
}

// The entries are in order, and each adds only what's off the scale.
spec fn is_possible(account: [Entry]) -> Bool {
  last = account.last() else return true
  before = but_last(account)
  is_possible(before)
    and last.grams != 0
    and (every entry in before { entry.event < last.event })
    and (every drop in last.put_back { accepted.is_out(before, drop) })
    and if last.grams > 0 {
      every item in last.items { not accepted.is_bagged(before, item.event) }
    }
}

proof fn if_explained(account: [Entry], events: [Event], policy: Policy, catalog: Catalog) {
  require accepted.explains_all(account, events, policy, catalog)
  decreases events.size
  claim is_possible(account)
  claim invents_no_item(account, events)
  claim every entry in account { entry.event < events.size }

  if events.last() is none | some(:cleared(_)) { return }
  if_explained(
    accepted.before_last_event(account, events, policy),
    but_last(events),
    policy,
    catalog,
  )
}

proof fn weights_add_up(account: [Entry], events: [Event], policy: Policy, catalog: Catalog) {
  require accepted.explains_all(account, events, policy, catalog)
  decreases events.size

  spec level = reported.level(events, policy)
  claim account.sum(entry => entry.grams) == level - left_by_attendant(events)
  claim (level - last_settled(events)).abs() <= policy.noise_grams

  if events.last() is none | some(:cleared(_)) { return }
  weights_add_up(
    accepted.before_last_event(account, events, policy),
    but_last(events),
    policy,
    catalog,
  )
}

proof fn same_shop(events: [Event], policy: Policy, catalog: Catalog) {
  decreases events.size
  claim reported.heaviest_load(events, policy, catalog)
    == left_by_attendant(events) + heaviest_shop(events, policy, catalog)

  if events.size > 0 { same_shop(but_last(events), policy, catalog) }
}

// Each change is held to this, and a scan only makes more room.
proof fn level_is_covered(account: [Entry], events: [Event], policy: Policy, catalog: Catalog) {
  require accepted.explains_all(account, events, policy, catalog)
  decreases events.size
  claim reported.level(events, policy)
    <= reported.heaviest_load(events, policy, catalog)
      + accepted.own_bags(account) * (policy.own_bag.max_grams + policy.noise_grams)
      + policy.noise_grams

  if events.last() is none | some(:cleared(_)) { return }
  if reported.change(events, policy) == 0 {
    level_is_covered(account, but_last(events), policy, catalog)
  }
}

// An item that has been added stays bagged until it's taken out.
proof fn items_stay(account: [Entry]) {
  require is_possible(account)
  claim adds_no_item_twice(account)
  claim every scan: Size {
    every first in 0..account.size {
      if adds(account, first, scan) and not accepted.is_bagged(account, scan) {
        any later in first + 1..account.size { takes_out(account, later, scan) }
      }
    }
  }

  if account.size > 0 { items_stay(but_last(account)) }
}

// A bag that has come back is never out again.
proof fn bags_stay(account: [Entry]) {
  require is_possible(account)
  claim invents_no_bag(account)
  claim every drop: Size {
    if accepted.is_out(account, drop) { is_still_out(account, account.size, drop) }
  }

  if account.size > 0 { bags_stay(but_last(account)) }
}

pub proof fn none_is_reused(
  earlier: [Entry],
  later: [Entry],
  count: Size,
  visit: Size,
  events: [Event],
  policy: Policy,
  catalog: Catalog,
) {
  require count <= visit, events.get(visit) is some(:cleared(_))
  require accepted.explains_a_start(earlier, events[..count], policy, catalog)
  require accepted.explains_a_start(later, events, policy, catalog)
  claim reuses_no_item(earlier, later, visit)

  prove every scan: Size {
    if is_added(earlier, scan) { not is_named_after(later, scan, visit) }
  } by {
    added_is_spent(earlier, scan, events[..count], policy, catalog)
    spent_is_not_named(later, scan, count, visit, events, policy, catalog)
  }
}

// The item has been scanned, and a visit wouldn't keep it.
spec fn is_spent(scan: Size, events: [Event], policy: Policy, catalog: Catalog) -> Bool {
  scan < events.size and every item in reported.recent_scans(events, policy, catalog) {
    if item.event == scan { not reported.is_in_hand(item, events, policy) }
  }
}

// Rises only add up, so the next visit forgets the item.
proof fn stays_spent(scan: Size, events: [Event], policy: Policy, catalog: Catalog) {
  require is_spent(scan, but_last(events), policy, catalog)
  claim is_spent(scan, events, policy, catalog)
  claim if events.last() is some(:cleared(_)) { is_forgotten(scan, events, policy, catalog) }
}

spec fn is_forgotten(scan: Size, events: [Event], policy: Policy, catalog: Catalog) -> Bool {
  every item in reported.recent_scans(events, policy, catalog) { item.event != scan }
}

// A rise that an item explains is enough by itself for the item not to be kept.
proof fn added_is_spent(
  account: [Entry],
  scan: Size,
  events: [Event],
  policy: Policy,
  catalog: Catalog,
) {
  require accepted.explains_a_start(account, events, policy, catalog), is_added(account, scan)
  decreases events.size
  claim is_spent(scan, events, policy, catalog)

  before = before_last_event(account, events, policy, catalog)
  if is_added(before, scan) {
    added_is_spent(before, scan, but_last(events), policy, catalog)
    stays_spent(scan, events, policy, catalog)
  } else if account.last() is some(entry) {
    recent = reported.recent_scans(events, policy, catalog)
    prove entry.grams > 0 and has_scan(entry, scan)
    prove accepted.explains(entry, before, events, policy, catalog)
    prove every item in recent {
      if item.event == scan {
        item.product.min_grams <= accepted.least_grams(entry, recent)
      }
    }
  }
}

// An account that stops short has no entry for the last event.
spec fn before_last_event(
  account: [Entry],
  events: [Event],
  policy: Policy,
  catalog: Catalog,
) -> [Entry] {
  if not accepted.explains_all(account, events, policy, catalog) { return account }
  accepted.before_last_event(account, events, policy)
}

proof fn spent_is_forgotten(
  scan: Size,
  count: Size,
  visit: Size,
  events: [Event],
  policy: Policy,
  catalog: Catalog,
) {
  require count <= min(visit, events.size), is_spent(scan, events[..count], policy, catalog)
  decreases events.size
  claim is_spent(scan, events, policy, catalog)
  claim if events.get(visit) is some(:cleared(_)) { is_forgotten(scan, events, policy, catalog) }

  if count < events.size {
    spent_is_forgotten(scan, count, visit, but_last(events), policy, catalog)

    // If the last event is the visit, this is where the item is forgotten.
    stays_spent(scan, events, policy, catalog)
  }
}

proof fn spent_is_not_named(
  account: [Entry],
  scan: Size,
  count: Size,
  visit: Size,
  events: [Event],
  policy: Policy,
  catalog: Catalog,
) {
  require count <= visit, events.get(visit) is some(:cleared(_))
  require is_spent(scan, events[..count], policy, catalog)
  require accepted.explains_a_start(account, events, policy, catalog)
  decreases events.size
  claim not is_named_after(account, scan, visit)

  if visit < events.size - 1 and account.size > 0 {
    before = before_last_event(account, events, policy, catalog)
    spent_is_not_named(before, scan, count, visit, but_last(events), policy, catalog)
    spent_is_forgotten(scan, count, visit, events, policy, catalog)
  } else {
    none_is_done(account, events, policy, catalog)
  }
}
