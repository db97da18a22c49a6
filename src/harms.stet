// What must never be so of the account in a reply, whatever a store accepts. These are worded
// without src/accepted.stet, so that a mistake there can't hide one. None of this is built.
part harms_proof

import ./accepted
import ./account { Entry }
import ./events { Event }
import ./reported { but_last }
import ./timeline { Catalog }
import ./tolerances { Policy }

spec fn has_scan(entry: Entry, scan: Size) -> Bool {
  any item in entry.items { item.event == scan }
}

// One scan never explains two additions, unless an entry between them takes it out.
pub spec fn adds_no_item_twice(account: [Entry]) -> Bool {
  every scan: Size {
    every second in 0..account.size {
      every first in 0..second { is_out_between(account, scan, first, second) }
    }
  }
}

spec fn is_out_between(account: [Entry], scan: Size, first: Int, second: Int) -> Bool {
  if adds(account, first, scan) and adds(account, second, scan) {
    any between in first + 1..second { takes_out(account, between, scan) }
  }
}

spec fn adds(account: [Entry], at: Int, scan: Size) -> Bool {
  account.get(at) is some(entry) and entry.grams > 0 and has_scan(entry, scan)
}

spec fn takes_out(account: [Entry], at: Int, scan: Size) -> Bool {
  account.get(at) is some(entry) and entry.grams < 0 and has_scan(entry, scan)
}

// No scan explains both an addition in the earlier account and, in the later one, a change after
// the event `visit`.
pub spec fn reuses_no_item(earlier: [Entry], later: [Entry], visit: Int) -> Bool {
  every scan: Size {
    not (is_added(earlier, scan) and is_named_after(later, scan, visit))
  }
}

spec fn is_added(account: [Entry], scan: Size) -> Bool {
  any entry in account { entry.grams > 0 and has_scan(entry, scan) }
}

spec fn is_named_after(account: [Entry], scan: Size, visit: Int) -> Bool {
  any entry in account { entry.event > visit and has_scan(entry, scan) }
}

// Each item was scanned as that product, before the change that it explains.
pub spec fn invents_no_item(account: [Entry], events: [Event]) -> Bool {
  every entry in account {
    every item in entry.items {
      item.event < entry.event
        and events.get(item.event) is some(:scan(scan))
        and scan.product == item.product
    }
  }
}

// A bag only comes back after it was lifted, and only once.
pub spec fn invents_no_bag(account: [Entry]) -> Bool {
  every drop: Size {
    every at in 0..account.size {
      if puts_back(account, at, drop) { is_still_out(account, at, drop) }
    }
  }
}

spec fn is_still_out(account: [Entry], at: Int, drop: Size) -> Bool {
  (any earlier in 0..at { lifts(account, earlier, drop) })
    and every earlier in 0..at { not puts_back(account, earlier, drop) }
}

spec fn lifts(account: [Entry], at: Int, drop: Size) -> Bool {
  account.get(at) is some(entry)
    and entry.event == drop
    and entry.grams < 0
    and entry.items.size == 0
}

spec fn puts_back(account: [Entry], at: Int, drop: Size) -> Bool {
  account.get(at) is some(entry) and entry.put_back.has(drop)
}

// The entries add up to what the scale has gained, to within the noise. So no weight gets on
// unexplained, even a gram at a time or while the scale is moving.
pub spec fn misses_no_weight(account: [Entry], events: [Event], policy: Policy) -> Bool {
  gained = last_settled(events) - left_by_attendant(events)
  (account.sum(entry => entry.grams) - gained).abs() <= policy.noise_grams
}

// However things were moved about, the scale holds no more than everything that was scanned could
// weigh, with the account's own bags and what an attendant left. Each of those things may be out by
// the noise, and so may the last change and the reading since.
pub spec fn hides_no_goods(
  account: [Entry],
  events: [Event],
  policy: Policy,
  catalog: Catalog,
) -> Bool {
  own_bags = account.count(entry => entry.own_bag)
  last_settled(events) - left_by_attendant(events)
    <= heaviest_shop(events, policy, catalog)
      + own_bags * (policy.own_bag.max_grams + policy.noise_grams)
      + 2 * policy.noise_grams
}

// Of the items from before a visit, only those that it kept count.
spec fn heaviest_shop(events: [Event], policy: Policy, catalog: Catalog) -> Int {
  if events.last() is none | some(:cleared(_)) {
    kept = reported.recent_scans(events, policy, catalog)
    return kept.sum(item => item.product.max_grams + policy.noise_grams)
  }

  earlier = heaviest_shop(but_last(events), policy, catalog)
  if events.last() is some(:scan(scan)) and catalog.get(scan.product) is some(product) {
    earlier + product.max_grams + policy.noise_grams
  } else {
    earlier
  }
}

spec fn last_settled(events: [Event]) -> Int {
  last = events.last() else return 0
  match last {
    :reading(reading) if reading.settled => reading.grams
    :cleared(cleared) => cleared.grams
    else => last_settled(but_last(events))
  }
}

spec fn left_by_attendant(events: [Event]) -> Int {
  last = events.last() else return 0
  if last is :cleared(cleared) { cleared.grams } else { left_by_attendant(but_last(events)) }
}
