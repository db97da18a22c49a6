// Which accounts a store accepts, in the words of README.md. It's about a lane's events and the
// entries of a reply, and uses none of the code that judges them. None of this is built.
import ./account { Entry }
import ./events { Event }
import ./reported { but_last }
import ./timeline { Catalog, EarlierDrop, Item }
import ./tolerances { Explanation, Policy }

pub spec fn is_accepted(
  account: [Entry],
  events: [Event],
  policy: Policy,
  catalog: Catalog,
) -> Bool {
  explains_all(account, events, policy, catalog) and is_in_time(account, events, policy, catalog)
}

// There's one entry for each change since an attendant's visit, and it explains that change.
pub spec fn explains_all(
  account: [Entry],
  events: [Event],
  policy: Policy,
  catalog: Catalog,
) -> Bool {
  decreases events.size

  if events.last() is none | some(:cleared(_)) { return account.size == 0 }
  explains_all(before_last_event(account, events, policy), but_last(events), policy, catalog)
    and if reported.change(events, policy) != 0 {
      account.last() is some(entry)
        and explains(entry, but_last(account), events, policy, catalog)
        and is_heavy_enough(account, events, policy, catalog)
    }
}

// The scale shows no more than the account's things could weigh, without those that are still to be
// bagged. Each item and own bag may be out by the noise, and so may the whole.
pub spec fn is_heavy_enough(
  account: [Entry],
  events: [Event],
  policy: Policy,
  catalog: Catalog,
) -> Bool {
  opaque

  noise = policy.noise_grams
  to_bag = most_still_due(account, reported.recent_scans(events, policy, catalog), policy)
  reported.level(events, policy)
    <= reported.heaviest_load(events, policy, catalog)
      - to_bag
      + own_bags(account, events, policy) * (policy.own_bag.max_grams + noise)
      + noise
}

pub spec fn most_still_due(account: [Entry], recent: [Item], policy: Policy) -> Int {
  recent.sum(item => if is_due(account, item) {
    item.product.max_grams + policy.noise_grams
  } else {
    0
  })
}

// The same, up to some point of the session, as in the account that comes with a call.
pub spec fn explains_a_start(
  account: [Entry],
  events: [Event],
  policy: Policy,
  catalog: Catalog,
) -> Bool {
  explains_all(account, events, policy, catalog)
    or (events.size > 0 and explains_a_start(account, but_last(events), policy, catalog))
}

// The account gets past every scan, void, skip and payment since an attendant's visit.
pub spec fn is_in_time(
  account: [Entry],
  events: [Event],
  policy: Policy,
  catalog: Catalog,
) -> Bool {
  decreases events.size

  if events.last() is none | some(:cleared(_)) { return true }
  is_in_time(before_last_event(account, events, policy), but_last(events), policy, catalog)
    and match events.last() {
      some(:void(_)) => may_void(account, events, policy, catalog)
      some(:skip(_)) => reported.skip_count(events) <= policy.limits.skips
      else => may_scan_or_pay(account, events, policy, catalog)
    }
}

pub spec fn before_last_event(account: [Entry], events: [Event], policy: Policy) -> [Entry] {
  if reported.change(events, policy) == 0 { account } else { but_last(account) }
}

// A scanned product has to be known. An item has to be bagged before it stops being one of the
// latest, and before the shopper pays. A drop doesn't count against a payment that was waiting. A
// voided item has to come out before the shopper pays, unless that's early.
pub spec fn may_scan_or_pay(
  account: [Entry],
  events: [Event],
  policy: Policy,
  catalog: Catalog,
) -> Bool {
  recent = reported.recent_scans(but_last(events), policy, catalog)
  if events.last() is some(:scan(scan)) {
    oldest = recent.get(policy.limits.recent_scans - 1)
    return catalog.has(scan.product) and not (oldest is some(item) and is_due(account, item))
  }

  is_drop = reported.change(events, policy) < 0
  if reported.pays_now(events) {
    is_all_bagged(if is_drop { but_last(account) } else { account }, recent)
      and (reported.pays_early(events, policy) or not must_remove(account, events, policy, catalog))
  }
}

// Voided items come out one at a time. If this one is off already, the whole scale has to fit
// without it.
pub spec fn may_void(account: [Entry], events: [Event], policy: Policy, catalog: Catalog) -> Bool {
  reported.void_count(events) <= policy.limits.voids
    and reported.voided_item(events, catalog) is not none
    and not must_remove(account, but_last(events), policy, catalog)
    and (place_at_void(account, events, policy, catalog) == :on_scale
      or is_heavy_enough(account, events, policy, catalog))
}

pub spec type Place = off_scale | lifted | missing | on_scale

// Where the account has the item that the last event voids.
pub spec fn place_at_void(
  account: [Entry],
  events: [Event],
  policy: Policy,
  catalog: Catalog,
) -> Place? {
  item = try reported.voided_item(events, catalog)
  if is_off_scale(item, account, events, policy, catalog) { return :off_scale }
  if latest_drop_fitting(item, events, policy) is some(drop)
      and can_come_back(account, voided_drops(account, but_last(events), policy, catalog), drop) {
    :lifted
  } else if is_missing(item, events, policy) {
    :missing
  } else {
    :on_scale
  }
}

pub spec fn is_off_scale(
  item: Item,
  account: [Entry],
  events: [Event],
  policy: Policy,
  catalog: Catalog,
) -> Bool {
  (any each in reported.recent_scans(events, policy, catalog) { each.event == item.event })
    and not is_bagged(account, item.event)
}

// Whether the scale holds too little for the item to be on it.
spec fn is_missing(item: Item, events: [Event], policy: Policy) -> Bool {
  not item.product.exempt and not could_hold(item, reported.held_grams(events, policy), policy)
}

spec fn could_hold(item: Item, grams: Int, policy: Policy) -> Bool {
  grams >= item.product.min_grams - policy.noise_grams
}

// The events of those of these drops that the item may have been in.
spec fn drops_holding(item: Item, drops: [EarlierDrop], policy: Policy) -> [Size] {
  claim every event: Size {
    result.has(event)
      == any drop in drops { drop.event == event and could_hold(item, drop.grams, policy) }
  }

  drops.filter(drop => could_hold(item, drop.grams, policy)).map(drop => drop.event)
}

spec fn latest_drop_fitting(item: Item, events: [Event], policy: Policy) -> Size? {
  drop = try reported.recent_drops(events, policy).first()
  if could_be(item, drop.grams, policy) { drop.event } else { none }
}

spec fn could_be(item: Item, grams: Int, policy: Policy) -> Bool {
  noise = policy.noise_grams
  item.product.min_grams - noise <= grams <= item.product.max_grams + noise
}

// If any of these drops was a lifted bag that was still out, it turned out to be a voided item,
// or may have one in it.
pub spec fn voided_drops(
  account: [Entry],
  events: [Event],
  policy: Policy,
  catalog: Catalog,
) -> [Size] {
  decreases events.size
  claim every drop in result { drop < events.size }

  if events.last() is none | some(:cleared(_)) { return [] }
  before = before_last_event(account, events, policy)
  earlier = voided_drops(before, but_last(events), policy, catalog)
  item = reported.voided_item(events, catalog) else return earlier
  if is_off_scale(item, account, events, policy, catalog) { return earlier }
  if latest_drop_fitting(item, events, policy) is some(drop)
      and can_come_back(account, earlier, drop) {
    return earlier + [drop]
  }

  if not is_missing(item, events, policy) { return earlier }
  earlier + drops_holding(item, reported.recent_drops(events, policy), policy)
}

// The voided item that counts as on the scale, which the next change may take out.
pub spec fn removable(
  account: [Entry],
  events: [Event],
  policy: Policy,
  catalog: Catalog,
) -> Item? {
  decreases events.size
  claim if result is not none { result == reported.latest_voided(events, policy, catalog) }

  if events.last() is none | some(:cleared(_)) or reported.change(events, policy) != 0 {
    return none
  }

  if events.last() is not some(:void(_)) {
    return removable(account, but_last(events), policy, catalog)
  }

  if place_at_void(account, events, policy, catalog) != :on_scale { return none }
  reported.voided_item(events, catalog)
}

pub spec fn must_remove(
  account: [Entry],
  events: [Event],
  policy: Policy,
  catalog: Catalog,
) -> Bool {
  removable(account, events, policy, catalog) is some(item) and not item.product.exempt
}

// The account leaves nothing to remove or to bag.
pub spec fn is_complete(
  account: [Entry],
  events: [Event],
  policy: Policy,
  catalog: Catalog,
) -> Bool {
  not must_remove(account, events, policy, catalog)
    and is_all_bagged(account, reported.recent_scans(events, policy, catalog))
}

// Whether the entry explains the last event, after the entries `before`.
pub spec fn explains(
  entry: Entry,
  before: [Entry],
  events: [Event],
  policy: Policy,
  catalog: Catalog,
) -> Bool {
  earlier = but_last(events)
  entry.event == events.size - 1
    and entry.grams == reported.change(events, policy)
    and (every used in entry.explanations { policy.accepts.has(used) })
    and (if entry.grams < 0 {
      reported.adds_up(events, policy, catalog, own_bags(before, earlier, policy))
    })
    and if is_removal(entry) {
      removable(before, earlier, policy, catalog) is some(item)
        and matches_removal(entry, item, policy)
    } else if must_remove(before, earlier, policy, catalog) {
      false
    } else if reported.is_declared(events, policy) {
      matches_my_bags(entry, reported.has_begun(events))
    } else {
      moves_things(entry, before, events, policy, catalog)
    }
}

// The only drop that needs no explanation is a voided item coming out.
pub spec fn is_removal(entry: Entry) -> Bool { entry.grams < 0 and entry.explanations.size == 0 }

pub spec fn matches_removal(entry: Entry, item: Item, policy: Policy) -> Bool {
  names_only(entry, item)
    and could_be(item, -entry.grams, policy)
    and not entry.own_bag
    and entry.put_back.size == 0
}

pub spec fn names_only(entry: Entry, item: Item) -> Bool {
  entry.items.size == 1 and entry.items[0].is_of(item)
}

pub spec fn matches_my_bags(entry: Entry, is_late: Bool) -> Bool {
  entry.own_bag and entry.items.size == 0 and entry.put_back.size == 0 and every each: Explanation {
    entry.explanations.has(each) == (each == :late_own_bag and is_late)
  }
}

// Any other change is made up of own bags, lifted bags and the latest items that aren't voided.
pub spec fn moves_things(
  entry: Entry,
  before: [Entry],
  events: [Event],
  policy: Policy,
  catalog: Catalog,
) -> Bool {
  earlier = but_last(events)
  recent = reported.recent_scans(events, policy, catalog)
  lists_some_items(entry, recent)
    and names_none_voided(entry, recent)
    and if entry.grams > 0 {
      drops = reported.recent_drops(events, policy)
      voided = voided_drops(before, earlier, policy, catalog)
      lists_some_drops(entry, drops)
        and matches_rise(entry, recent, drops, reported.has_begun(events), policy)
        and can_go_on(entry, before, voided, own_bags(before, earlier, policy), policy)
    } else {
      matches_drop(entry, recent, policy)
        and every item in entry.items { is_bagged(before, item.event) }
    }
}

pub spec fn names_none_voided(entry: Entry, recent: [Item]) -> Bool {
  every item in recent { not (item.status is :voided and names(entry, item.event)) }
}

// The entry's items are among these, and each is listed once.
pub spec fn lists_some_items(entry: Entry, recent: [Item]) -> Bool {
  every at, listed in entry.items {
    (any item in recent { listed.is_of(item) })
      and every earlier in 0..at { entry.items[earlier].event < listed.event }
  }
}

pub spec fn lists_some_drops(entry: Entry, drops: [EarlierDrop]) -> Bool {
  every at, listed in entry.put_back {
    (any drop in drops { drop.event == listed })
      and every earlier in 0..at { entry.put_back[earlier] < listed }
  }
}

// A rise is within the ranges of what went on, added up, and lists the explanations that it needs.
pub spec fn matches_rise(
  entry: Entry,
  recent: [Item],
  drops: [EarlierDrop],
  is_late: Bool,
  policy: Policy,
) -> Bool {
  returned = grams_put_back(entry, drops)
  low = least_grams(entry, recent)
    + returned
    + if entry.own_bag { policy.own_bag.min_grams } else { 0 }
  high = most_grams(entry, recent)
    + returned
    + if entry.own_bag { policy.own_bag.max_grams } else { 0 }
  together = count_together(entry, recent)
  low - policy.noise_grams <= entry.grams <= high + policy.noise_grams
    and together <= policy.limits.items_together
    and entry.explanations.has(:bagged_together) == (together > 1)
    and entry.explanations.has(:bag_lifted) == (entry.put_back.size > 0)
    and entry.explanations.has(:late_own_bag) == (entry.own_bag and is_late)
    and not entry.explanations.has(:rebagged)
}

// Only what's off the scale can go on it. `bags` counts the own bags so far.
pub spec fn can_go_on(
  entry: Entry,
  before: [Entry],
  voided: [Size],
  bags: Int,
  policy: Policy,
) -> Bool {
  (every item in entry.items { not is_bagged(before, item.event) })
    and (every drop in entry.put_back { can_come_back(before, voided, drop) })
    and if entry.own_bag { bags < policy.limits.own_bags }
}

// A drop is one item that's within its range, or else a lifted bag.
pub spec fn matches_drop(entry: Entry, recent: [Item], policy: Policy) -> Bool {
  needed: Explanation = if entry.items.size == 0 { :bag_lifted } else { :rebagged }
  noise = policy.noise_grams
  not entry.own_bag
    and entry.put_back.size == 0
    and (every each: Explanation { entry.explanations.has(each) == (each == needed) })
    and if entry.items.size > 0 {
      entry.items.size == 1
        and least_grams(entry, recent) - noise <= -entry.grams <= most_grams(entry, recent) + noise
    }
}

// Whether the entry has the item that was scanned at this event.
pub spec fn names(entry: Entry, scan: Int) -> Bool {
  any item in entry.items { item.event == scan }
}

pub spec fn least_grams(entry: Entry, recent: [Item]) -> Int {
  recent.sum(item => if names(entry, item.event) { item.product.min_grams } else { 0 })
}

pub spec fn most_grams(entry: Entry, recent: [Item]) -> Int {
  recent.sum(item => if names(entry, item.event) { item.product.max_grams } else { 0 })
}

pub spec fn count_together(entry: Entry, recent: [Item]) -> Int {
  recent.count(item => names(entry, item.event) and has_to_be_bagged(item))
}

pub spec fn grams_put_back(entry: Entry, drops: [EarlierDrop]) -> Int {
  drops.sum(drop => if entry.put_back.has(drop.event) { drop.grams } else { 0 })
}

// Whether the item that was scanned at this event went in, and hasn't been taken out since.
pub spec fn is_bagged(account: [Entry], scan: Int) -> Bool {
  last = account.last() else return false
  if names(last, scan) { last.grams > 0 } else { is_bagged(but_last(account), scan) }
}

// Whether a bag was lifted at this event, and hasn't been put back.
pub spec fn is_out(account: [Entry], drop: Size) -> Bool {
  last = account.last() else return false
  if last.event == drop { return last.grams < 0 and last.items.size == 0 }
  not last.put_back.has(drop) and is_out(but_last(account), drop)
}

pub spec fn can_come_back(account: [Entry], voided: [Size], drop: Size) -> Bool {
  is_out(account, drop) and not voided.has(drop)
}

// Declared bags aren't counted.
pub spec fn own_bags(account: [Entry], events: [Event], policy: Policy) -> Int {
  account.count(entry => entry.own_bag) - reported.declared_count(events, policy)
}

pub spec fn has_to_be_bagged(item: Item) -> Bool {
  not (item.product.exempt or item.status is :skipped | :kept | :voided)
}

pub spec fn is_due(account: [Entry], item: Item) -> Bool {
  has_to_be_bagged(item) and not is_bagged(account, item.event)
}

pub spec fn is_all_bagged(account: [Entry], items: [Item]) -> Bool {
  every item in items { not is_due(account, item) }
}
