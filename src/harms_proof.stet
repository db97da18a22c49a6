// Why an account whose entries are accepted does none of the harms. None of this is built.
part of harms

pub proof fn none_is_done(account: [Entry], events: [Event], policy: Policy, catalog: Catalog) {
  require accepted.explains_a_start(account, events, policy, catalog)
  decreases events.size
  claim adds_no_item_twice(account) and invents_no_bag(account)
  claim invents_no_item(account, events) and adds_no_voided_item(account, events)
  claim every entry in account { entry.event < events.size }
  claim if accepted.explains_all(account, events, policy, catalog) {
    misses_no_weight(account, events, policy)
  }

  claim if has_nothing_to_remove(account, events, policy, catalog) {
    hides_no_goods(account, events, policy, catalog)
  }

  if accepted.explains_all(account, events, policy, catalog) {
    if_explained(account, events, policy, catalog)
    weights_add_up(account, events, policy, catalog)
    same_shop(events, policy, catalog)
    if has_nothing_to_remove(account, events, policy, catalog) {
      level_is_covered(account, events, policy, catalog)
    }

    voided_stay_off(account, events, policy, catalog)
    items_stay(account)
    bags_stay(account)
  } else {
    none_is_done(account, but_last(events), policy, catalog)
  }
}

spec fn has_nothing_to_remove(
  account: [Entry],
  events: [Event],
  policy: Policy,
  catalog: Catalog,
) -> Bool {
  accepted.is_accepted(account, events, policy, catalog)
    and not accepted.must_remove(account, events, policy, catalog)
}

// The scale held enough at the void, and there has been no change or visit since.
pub proof fn removal_is_possible(
  account: [Entry],
  events: [Event],
  policy: Policy,
  catalog: Catalog,
) {
  decreases events.size
  claim if accepted.must_remove(account, events, policy, catalog) {
    could_remove_voided_item(events, policy, catalog)
  }

  if events.size > 0 {
    removal_is_possible(account, but_last(events), policy, catalog)
  }
}

proof fn voided_stay_off(account: [Entry], events: [Event], policy: Policy, catalog: Catalog) {
  require accepted.explains_all(account, events, policy, catalog)
  decreases events.size
  claim adds_no_voided_item(account, events)

  if events.last() is none | some(:cleared(_)) { return }
  before = accepted.before_last_event(account, events, policy)
  voided_stay_off(before, but_last(events), policy, catalog)
  prove every entry in before { events[..entry.event] == but_last(events)[..entry.event] }
}

// The entries are in order, and each adds only what's off the scale.
spec fn is_possible(account: [Entry]) -> Bool {
  last = account.last() else return true
  before = but_last(account)
  is_possible(before)
    and last.grams != 0
    and (every entry in before { entry.event < last.event })
    and (every drop in last.put_back { accepted.is_out(before, drop) })
    and if last.grams > 0 {
      every item in last.items { not accepted.is_bagged(before, item.event) }
    }
}

proof fn if_explained(account: [Entry], events: [Event], policy: Policy, catalog: Catalog) {
  require accepted.explains_all(account, events, policy, catalog)
  decreases events.size
  claim is_possible(account)
  claim invents_no_item(account, events)
  claim every entry in account { entry.event < events.size }

  if events.last() is none | some(:cleared(_)) { return }
  if_explained(
    accepted.before_last_event(account, events, policy),
    but_last(events),
    policy,
    catalog,
  )
}

proof fn weights_add_up(account: [Entry], events: [Event], policy: Policy, catalog: Catalog) {
  require accepted.explains_all(account, events, policy, catalog)
  decreases events.size

  spec level = reported.level(events, policy)
  claim account.sum(entry => entry.grams) == level - left_by_attendant(events)
  claim (level - last_settled(events)).abs() <= policy.noise_grams

  if events.last() is none | some(:cleared(_)) { return }
  weights_add_up(
    accepted.before_last_event(account, events, policy),
    but_last(events),
    policy,
    catalog,
  )
}

proof fn same_shop(events: [Event], policy: Policy, catalog: Catalog) {
  decreases events.size
  claim reported.heaviest_load(events, policy, catalog)
    == left_by_attendant(events)
      + reported.declared_grams(events, policy)
      + heaviest_shop(events, reported.voided_scans(events), policy, catalog)

  earlier = but_last(events)
  if events.size > 0 { same_shop(earlier, policy, catalog) }
  if events.last() is some(:void(named)) and reported.named_scan(events) is some(scan) {
    shop_loses(scan, named.product, earlier, reported.voided_scans(earlier), policy, catalog)
  }

  if events.last() is some(:cleared(_)) {
    kept = reported.recent_scans(events, policy, catalog)
    prove heaviest_of(kept, reported.voided_scans(events), policy, catalog)
      == kept.sum(item => item.product.max_grams + policy.noise_grams)
  }
}

spec fn lost_by_voiding(code: Str, policy: Policy, catalog: Catalog) -> Int {
  heaviest_item(code, false, policy, catalog) - heaviest_item(code, true, policy, catalog)
}

// One more void takes off just its own item, if that was counted.
proof fn shop_loses(
  scan: Size,
  code: Str,
  events: [Event],
  voided: [Size],
  policy: Policy,
  catalog: Catalog,
) {
  require not voided.has(scan), scan >= events.size or reported.is_scan_of(code, events, scan)
  decreases events.size

  spec is_counted = reported.account_scans(events, policy, catalog).has(scan)
  claim if is_counted { scan < events.size }
  claim heaviest_shop(events, voided, policy, catalog)
      - heaviest_shop(events, voided + [scan], policy, catalog)
    == if is_counted { lost_by_voiding(code, policy, catalog) } else { 0 }

  if events.size == 0 { return }
  shop_loses(scan, code, but_last(events), voided, policy, catalog)
  items_lose(scan, code, reported.recent_scans(events, policy, catalog), voided, policy, catalog)
}

proof fn items_lose(
  scan: Size,
  code: Str,
  items: [Item],
  voided: [Size],
  policy: Policy,
  catalog: Catalog,
) {
  require not voided.has(scan), reported.are_latest_first(items)
  require every item in items {
    if item.event == scan { item.code == code }
  }

  decreases items.size

  spec is_counted = any item in items { item.event == scan }
  claim heaviest_of(items, voided, policy, catalog)
      - heaviest_of(items, voided + [scan], policy, catalog)
    == if is_counted { lost_by_voiding(code, policy, catalog) } else { 0 }

  if items.size > 0 {
    items_lose(scan, code, but_last(items), voided, policy, catalog)
  }
}

// Each change is held to this, as is a void of an item that's off. A scan only makes more room.
proof fn level_is_covered(account: [Entry], events: [Event], policy: Policy, catalog: Catalog) {
  require has_nothing_to_remove(account, events, policy, catalog)
  decreases events.size
  claim reported.level(events, policy)
    <= reported.heaviest_load(events, policy, catalog)
      + accepted.own_bags(account, events, policy) * (policy.own_bag.max_grams + policy.noise_grams)
      + policy.noise_grams

  if events.last() is none | some(:cleared(_)) { return }
  if reported.change(events, policy) == 0 {
    level_is_covered(account, but_last(events), policy, catalog)
  }
}

// An item that has been added stays bagged until it's taken out.
proof fn items_stay(account: [Entry]) {
  require is_possible(account)
  claim adds_no_item_twice(account)
  claim every scan: Size {
    every first in 0..account.size {
      if adds(account, first, scan) and not accepted.is_bagged(account, scan) {
        any later in first + 1..account.size { takes_out(account, later, scan) }
      }
    }
  }

  if account.size > 0 { items_stay(but_last(account)) }
}

// A bag that has come back is never out again.
proof fn bags_stay(account: [Entry]) {
  require is_possible(account)
  claim invents_no_bag(account)
  claim every drop: Size {
    if accepted.is_out(account, drop) { is_still_out(account, account.size, drop) }
  }

  if account.size > 0 { bags_stay(but_last(account)) }
}

pub proof fn none_is_reused(
  earlier: [Entry],
  later: [Entry],
  count: Size,
  visit: Size,
  events: [Event],
  policy: Policy,
  catalog: Catalog,
) {
  require count <= visit, events.get(visit) is some(:cleared(_))
  require accepted.explains_a_start(earlier, events[..count], policy, catalog)
  require accepted.explains_a_start(later, events, policy, catalog)
  claim reuses_no_item(earlier, later, visit, events)

  voided = reported.voided_scans(events)
  prove every scan: Size {
    if is_added(earlier, scan) { not is_used_after(later, scan, voided.has(scan), visit) }
  } by {
    added_is_spent(earlier, scan, events[..count], policy, catalog)
    spent_is_not_used(later, scan, voided.has(scan), count, visit, events, policy, catalog)
  }
}

// The item has been scanned, and a visit wouldn't keep it.
spec fn is_spent(scan: Size, events: [Event], policy: Policy, catalog: Catalog) -> Bool {
  scan < events.size and every item in reported.recent_scans(events, policy, catalog) {
    if item.event == scan { not reported.is_in_hand(item, events, policy) }
  }
}

// Rises only add up, so the next visit forgets the item.
proof fn stays_spent(scan: Size, events: [Event], policy: Policy, catalog: Catalog) {
  require is_spent(scan, but_last(events), policy, catalog)
  claim is_spent(scan, events, policy, catalog)
  claim if events.last() is some(:cleared(_)) { is_forgotten(scan, events, policy, catalog) }
}

spec fn is_forgotten(scan: Size, events: [Event], policy: Policy, catalog: Catalog) -> Bool {
  every item in reported.recent_scans(events, policy, catalog) { item.event != scan }
}

// A rise that an item explains is enough by itself for the item not to be kept.
proof fn added_is_spent(
  account: [Entry],
  scan: Size,
  events: [Event],
  policy: Policy,
  catalog: Catalog,
) {
  require accepted.explains_a_start(account, events, policy, catalog), is_added(account, scan)
  decreases events.size
  claim is_spent(scan, events, policy, catalog)

  before = before_last_event(account, events, policy, catalog)
  if is_added(before, scan) {
    added_is_spent(before, scan, but_last(events), policy, catalog)
    stays_spent(scan, events, policy, catalog)
  } else if account.last() is some(entry) {
    recent = reported.recent_scans(events, policy, catalog)
    prove entry.grams > 0 and has_scan(entry, scan)
    prove accepted.explains(entry, before, events, policy, catalog)
    prove every item in recent {
      if item.event == scan {
        item.product.min_grams <= accepted.least_grams(entry, recent)
      }
    }
  }
}

// An account that stops short has no entry for the last event.
spec fn before_last_event(
  account: [Entry],
  events: [Event],
  policy: Policy,
  catalog: Catalog,
) -> [Entry] {
  if not accepted.explains_all(account, events, policy, catalog) { return account }
  accepted.before_last_event(account, events, policy)
}

proof fn spent_is_forgotten(
  scan: Size,
  count: Size,
  visit: Size,
  events: [Event],
  policy: Policy,
  catalog: Catalog,
) {
  require count <= min(visit, events.size), is_spent(scan, events[..count], policy, catalog)
  decreases events.size
  claim is_spent(scan, events, policy, catalog)
  claim if events.get(visit) is some(:cleared(_)) { is_forgotten(scan, events, policy, catalog) }

  if count < events.size {
    spent_is_forgotten(scan, count, visit, but_last(events), policy, catalog)

    // If the last event is the visit, this is where the item is forgotten.
    stays_spent(scan, events, policy, catalog)
  }
}

proof fn spent_is_not_used(
  account: [Entry],
  scan: Size,
  is_voided: Bool,
  count: Size,
  visit: Size,
  events: [Event],
  policy: Policy,
  catalog: Catalog,
) {
  require count <= visit, events.get(visit) is some(:cleared(_))
  require is_spent(scan, events[..count], policy, catalog)
  require accepted.explains_a_start(account, events, policy, catalog)
  require if reported.voided_scans(events).has(scan) { is_voided }
  decreases events.size
  claim not is_used_after(account, scan, is_voided, visit)

  if visit < events.size - 1 and account.size > 0 {
    before = before_last_event(account, events, policy, catalog)
    spent_is_not_used(before, scan, is_voided, count, visit, but_last(events), policy, catalog)
    spent_is_forgotten(scan, count, visit, events, policy, catalog)
  } else {
    none_is_done(account, events, policy, catalog)
  }
}
