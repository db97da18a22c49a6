// What must never be so of the account in a reply, whatever a store accepts. These are worded
// without src/accepted.stet, so that a mistake there can't hide one. None of this is built.
part harms_proof

import ./accepted
import ./account { Entry }
import ./events { Event }
import ./reported { but_last }
import ./timeline { Catalog, Item }
import ./tolerances { Policy }

spec fn has_scan(entry: Entry, scan: Size) -> Bool {
  any item in entry.items { item.event == scan }
}

// One scan never explains two additions, unless an entry between them takes it out.
pub spec fn adds_no_item_twice(account: [Entry]) -> Bool {
  every scan: Size {
    every second in 0..account.size {
      every first in 0..second { is_out_between(account, scan, first, second) }
    }
  }
}

spec fn is_out_between(account: [Entry], scan: Size, first: Int, second: Int) -> Bool {
  if adds(account, first, scan) and adds(account, second, scan) {
    any between in first + 1..second { takes_out(account, between, scan) }
  }
}

spec fn adds(account: [Entry], at: Int, scan: Size) -> Bool {
  account.get(at) is some(entry) and entry.grams > 0 and has_scan(entry, scan)
}

spec fn takes_out(account: [Entry], at: Int, scan: Size) -> Bool {
  account.get(at) is some(entry) and entry.grams < 0 and has_scan(entry, scan)
}

// An item explains no addition after it's voided.
pub spec fn adds_no_voided_item(account: [Entry], events: [Event]) -> Bool {
  every entry in account {
    entry.event < events.size and every scan in reported.voided_scans(events[..entry.event]) {
      not (entry.grams > 0 and has_scan(entry, scan))
    }
  }
}

// A shopper can only take off what's there, so the scale holds enough for the item that they
// voided.
pub spec fn could_remove_voided_item(events: [Event], policy: Policy, catalog: Catalog) -> Bool {
  reported.latest_voided(events, policy, catalog) is some(item)
    and reported.held_grams(events, policy) + policy.noise_grams >= item.product.min_grams
}

// No scan explains both an addition in the earlier account and, in the later one, a change after
// the event `visit`. A voided item may still come out.
pub spec fn reuses_no_item(earlier: [Entry], later: [Entry], visit: Int, events: [Event]) -> Bool {
  every scan: Size {
    is_voided = reported.voided_scans(events).has(scan)
    not (is_added(earlier, scan) and is_used_after(later, scan, is_voided, visit))
  }
}

spec fn is_added(account: [Entry], scan: Size) -> Bool {
  any entry in account { entry.grams > 0 and has_scan(entry, scan) }
}

spec fn is_used_after(account: [Entry], scan: Size, is_voided: Bool, visit: Int) -> Bool {
  any entry in account {
    entry.event > visit and has_scan(entry, scan) and not (is_voided and entry.grams < 0)
  }
}

// Each item was scanned as that product, before the change that it explains.
pub spec fn invents_no_item(account: [Entry], events: [Event]) -> Bool {
  every entry in account {
    every item in entry.items {
      item.event < entry.event
        and events.get(item.event) is some(:scan(scan))
        and scan.product == item.product
    }
  }
}

// A bag only comes back after it was lifted, and only once.
pub spec fn invents_no_bag(account: [Entry]) -> Bool {
  every drop: Size {
    every at in 0..account.size {
      if puts_back(account, at, drop) { is_still_out(account, at, drop) }
    }
  }
}

spec fn is_still_out(account: [Entry], at: Int, drop: Size) -> Bool {
  (any earlier in 0..at { lifts(account, earlier, drop) })
    and every earlier in 0..at { not puts_back(account, earlier, drop) }
}

spec fn lifts(account: [Entry], at: Int, drop: Size) -> Bool {
  account.get(at) is some(entry)
    and entry.event == drop
    and entry.grams < 0
    and entry.items.size == 0
}

spec fn puts_back(account: [Entry], at: Int, drop: Size) -> Bool {
  account.get(at) is some(entry) and entry.put_back.has(drop)
}

// The entries add up to what the scale has gained, to within the noise. So no weight gets on
// unexplained, even a gram at a time or while the scale is moving.
pub spec fn misses_no_weight(account: [Entry], events: [Event], policy: Policy) -> Bool {
  gained = last_settled(events) - left_by_attendant(events)
  (account.sum(entry => entry.grams) - gained).abs() <= policy.noise_grams
}

// However things were moved about, the scale holds no more than the items that weren't voided could
// weigh, with the account's own bags, the declared ones and what an attendant left. Each item and
// own bag may be out by the noise, and so may the last change and the reading since.
pub spec fn hides_no_goods(
  account: [Entry],
  events: [Event],
  policy: Policy,
  catalog: Catalog,
) -> Bool {
  own_bags = account.count(entry => entry.own_bag) - reported.declared_count(events, policy)
  last_settled(events) - left_by_attendant(events)
    <= heaviest_shop(events, reported.voided_scans(events), policy, catalog)
      + min(reported.declared_grams(events, policy), policy.my_bags_grams)
      + own_bags * (policy.own_bag.max_grams + policy.noise_grams)
      + 2 * policy.noise_grams
}

// Of the items from before a visit, only those that it kept count.
spec fn heaviest_shop(events: [Event], voided: [Size], policy: Policy, catalog: Catalog) -> Int {
  at = Size.of(events.size - 1) else return 0
  earlier = heaviest_shop(but_last(events), voided, policy, catalog)
  match events[at] {
    :cleared(_) =>
      heaviest_of(reported.recent_scans(events, policy, catalog), voided, policy, catalog)
    :scan(scan) => earlier + heaviest_item(scan.product, voided.has(at), policy, catalog)
    else => earlier
  }
}

spec fn heaviest_of(items: [Item], voided: [Size], policy: Policy, catalog: Catalog) -> Int {
  items.sum(item => heaviest_item(item.code, voided.has(item.event), policy, catalog))
}

// A voided item only counts if its product is exempt.
spec fn heaviest_item(code: Str, is_voided: Bool, policy: Policy, catalog: Catalog) -> Int {
  product = catalog.get(code) else return 0
  if is_voided and not product.exempt { 0 } else { product.max_grams + policy.noise_grams }
}

spec fn last_settled(events: [Event]) -> Int {
  last = events.last() else return 0
  match last {
    :reading(reading) if reading.settled => reading.grams
    :cleared(cleared) => cleared.grams
    else => last_settled(but_last(events))
  }
}

spec fn left_by_attendant(events: [Event]) -> Int {
  last = events.last() else return 0
  if last is :cleared(cleared) { cleared.grams } else { left_by_attendant(but_last(events)) }
}
