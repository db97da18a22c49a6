// Which accounts a store accepts, in the words of README.md. It's about a lane's events and the
// entries of a reply, and uses none of the code that judges them. None of this is built.
import ./account { Entry }
import ./events { Event }
import ./reported { but_last }
import ./timeline { Catalog, EarlierDrop, Item }
import ./tolerances { Explanation, Policy }

pub spec fn is_accepted(
  account: [Entry],
  events: [Event],
  policy: Policy,
  catalog: Catalog,
) -> Bool {
  explains_all(account, events, policy, catalog) and is_in_time(account, events, policy, catalog)
}

// There's one entry for each change since an attendant's visit, and it explains that change.
pub spec fn explains_all(
  account: [Entry],
  events: [Event],
  policy: Policy,
  catalog: Catalog,
) -> Bool {
  decreases events.size

  if events.last() is none | some(:cleared(_)) { return account.size == 0 }
  explains_all(before_last_event(account, events, policy), but_last(events), policy, catalog)
    and if reported.change(events, policy) != 0 {
      account.last() is some(entry)
        and explains(entry, but_last(account), events, policy, catalog)
        and is_heavy_enough(account, events, policy, catalog)
    }
}

// The scale shows no more than the account's things could weigh, without those that are still to be
// bagged. Each item and own bag may be out by the noise, and so may the whole.
pub spec fn is_heavy_enough(
  account: [Entry],
  events: [Event],
  policy: Policy,
  catalog: Catalog,
) -> Bool {
  opaque

  noise = policy.noise_grams
  to_bag = most_still_due(account, reported.recent_scans(events, policy, catalog), policy)
  reported.level(events, policy)
    <= reported.heaviest_load(events, policy, catalog)
      - to_bag
      + own_bags(account) * (policy.own_bag.max_grams + noise)
      + noise
}

pub spec fn most_still_due(account: [Entry], recent: [Item], policy: Policy) -> Int {
  recent.sum(item => if is_due(account, item) {
    item.product.max_grams + policy.noise_grams
  } else {
    0
  })
}

// The same, up to some point of the session, as in the account that comes with a call.
pub spec fn explains_a_start(
  account: [Entry],
  events: [Event],
  policy: Policy,
  catalog: Catalog,
) -> Bool {
  explains_all(account, events, policy, catalog)
    or (events.size > 0 and explains_a_start(account, but_last(events), policy, catalog))
}

// The account gets past every scan and payment since an attendant's visit.
pub spec fn is_in_time(
  account: [Entry],
  events: [Event],
  policy: Policy,
  catalog: Catalog,
) -> Bool {
  decreases events.size

  if events.last() is none | some(:cleared(_)) { return true }
  is_in_time(before_last_event(account, events, policy), but_last(events), policy, catalog)
    and may_scan_or_pay(account, events, policy, catalog)
}

pub spec fn before_last_event(account: [Entry], events: [Event], policy: Policy) -> [Entry] {
  if reported.change(events, policy) == 0 { account } else { but_last(account) }
}

// A scanned product has to be known. An item has to be bagged before it stops being one of the
// latest, and before the shopper pays. A drop doesn't count against a payment that was waiting.
pub spec fn may_scan_or_pay(
  account: [Entry],
  events: [Event],
  policy: Policy,
  catalog: Catalog,
) -> Bool {
  recent = reported.recent_scans(but_last(events), policy, catalog)
  if events.last() is some(:scan(scan)) {
    oldest = recent.get(policy.limits.recent_scans - 1)
    return catalog.has(scan.product) and not (oldest is some(item) and is_due(account, item))
  }

  is_drop = reported.change(events, policy) < 0
  if reported.pays_now(events) {
    is_all_bagged(if is_drop { but_last(account) } else { account }, recent)
  }
}

// Whether the entry explains the last event, after the entries `before`.
pub spec fn explains(
  entry: Entry,
  before: [Entry],
  events: [Event],
  policy: Policy,
  catalog: Catalog,
) -> Bool {
  recent = reported.recent_scans(events, policy, catalog)
  entry.event == events.size - 1
    and entry.grams == reported.change(events, policy)
    and lists_some_items(entry, recent)
    and (every used in entry.explanations { policy.accepts.has(used) })
    and if entry.grams > 0 {
      drops = reported.recent_drops(events, policy)
      lists_some_drops(entry, drops)
        and matches_rise(entry, recent, drops, reported.has_begun(events), policy)
        and can_go_on(entry, before, policy)
    } else {
      matches_drop(entry, recent, policy)
        and (every item in entry.items { is_bagged(before, item.event) })
        and reported.adds_up(events, policy, catalog, own_bags(before))
    }
}

// The entry's items are among these, and each is listed once.
pub spec fn lists_some_items(entry: Entry, recent: [Item]) -> Bool {
  every at, listed in entry.items {
    (any item in recent { listed.is_of(item) })
      and every earlier in 0..at { entry.items[earlier].event < listed.event }
  }
}

pub spec fn lists_some_drops(entry: Entry, drops: [EarlierDrop]) -> Bool {
  every at, listed in entry.put_back {
    (any drop in drops { drop.event == listed })
      and every earlier in 0..at { entry.put_back[earlier] < listed }
  }
}

// A rise is within the ranges of what went on, added up, and lists the explanations that it needs.
pub spec fn matches_rise(
  entry: Entry,
  recent: [Item],
  drops: [EarlierDrop],
  is_late: Bool,
  policy: Policy,
) -> Bool {
  returned = grams_put_back(entry, drops)
  low = least_grams(entry, recent)
    + returned
    + if entry.own_bag { policy.own_bag.min_grams } else { 0 }
  high = most_grams(entry, recent)
    + returned
    + if entry.own_bag { policy.own_bag.max_grams } else { 0 }
  together = count_not_exempt(entry, recent)
  low - policy.noise_grams <= entry.grams <= high + policy.noise_grams
    and together <= policy.limits.items_together
    and entry.explanations.has(:bagged_together) == (together > 1)
    and entry.explanations.has(:bag_lifted) == (entry.put_back.size > 0)
    and entry.explanations.has(:late_own_bag) == (entry.own_bag and is_late)
    and not entry.explanations.has(:rebagged)
}

// Only what's off the scale can go on it.
pub spec fn can_go_on(entry: Entry, before: [Entry], policy: Policy) -> Bool {
  (every item in entry.items { not is_bagged(before, item.event) })
    and (every drop in entry.put_back { is_out(before, drop) })
    and if entry.own_bag { own_bags(before) < policy.limits.own_bags }
}

// A drop is one item that's within its range, or else a lifted bag.
pub spec fn matches_drop(entry: Entry, recent: [Item], policy: Policy) -> Bool {
  needed: Explanation = if entry.items.size == 0 { :bag_lifted } else { :rebagged }
  noise = policy.noise_grams
  not entry.own_bag
    and entry.put_back.size == 0
    and (every each: Explanation { entry.explanations.has(each) == (each == needed) })
    and if entry.items.size > 0 {
      entry.items.size == 1
        and least_grams(entry, recent) - noise <= -entry.grams <= most_grams(entry, recent) + noise
    }
}

// Whether the entry has the item that was scanned at this event.
pub spec fn names(entry: Entry, scan: Int) -> Bool {
  any item in entry.items { item.event == scan }
}

pub spec fn least_grams(entry: Entry, recent: [Item]) -> Int {
  recent.sum(item => if names(entry, item.event) { item.product.min_grams } else { 0 })
}

pub spec fn most_grams(entry: Entry, recent: [Item]) -> Int {
  recent.sum(item => if names(entry, item.event) { item.product.max_grams } else { 0 })
}

pub spec fn count_not_exempt(entry: Entry, recent: [Item]) -> Int {
  recent.count(item => names(entry, item.event) and not item.product.exempt)
}

pub spec fn grams_put_back(entry: Entry, drops: [EarlierDrop]) -> Int {
  drops.sum(drop => if entry.put_back.has(drop.event) { drop.grams } else { 0 })
}

// Whether the item that was scanned at this event went in, and hasn't been taken out since.
pub spec fn is_bagged(account: [Entry], scan: Int) -> Bool {
  last = account.last() else return false
  if names(last, scan) { last.grams > 0 } else { is_bagged(but_last(account), scan) }
}

// Whether a bag was lifted at this event, and hasn't been put back.
pub spec fn is_out(account: [Entry], drop: Size) -> Bool {
  last = account.last() else return false
  if last.event == drop { return last.grams < 0 and last.items.size == 0 }
  not last.put_back.has(drop) and is_out(but_last(account), drop)
}

pub spec fn own_bags(account: [Entry]) -> Int { account.count(entry => entry.own_bag) }

pub spec fn is_due(account: [Entry], item: Item) -> Bool {
  not item.product.exempt and not is_bagged(account, item.event)
}

pub spec fn is_all_bagged(account: [Entry], items: [Item]) -> Bool {
  every item in items { not is_due(account, item) }
}
