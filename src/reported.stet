// What a lane's events say, for claims to use. Each answer is read straight from the events, and
// is about the time just after the last of them. None of this is built.
import ./events { Event, is_moving }
import ./timeline { Catalog, EarlierDrop, Item, Status }
import ./tolerances { heaviest, Policy }
import ./weights { Range }

pub spec fn but_last<T: Exact>(all: [T]) -> [T] { all[..max(all.size - 1, 0)] }

// The weight after the last change, or else what an attendant left, or else 0.
pub spec fn level(events: [Event], policy: Policy) -> Int {
  claim -heaviest <= result <= heaviest

  last = events.last() else return 0
  was = level(but_last(events), policy)
  match last {
    :cleared(cleared) => cleared.grams
    :reading(reading) if reading.settled and (reading.grams - was).abs() > policy.noise_grams =>
      reading.grams
    else => was
  }
}

// What an empty scale is taken to show: 0, or the lowest that any visit has left if that's lower.
pub spec fn empty_level(events: [Event]) -> Int {
  last = events.last() else return 0
  was = empty_level(but_last(events))
  if last is :cleared(cleared) { min(cleared.grams, was) } else { was }
}

pub spec fn held_grams(events: [Event], policy: Policy) -> Int {
  level(events, policy) - empty_level(events)
}

// How far the last event raised the weight, which is 0 if it wasn't a change.
pub spec fn change(events: [Event], policy: Policy) -> Int {
  if events.last() is some(:reading(_)) {
    level(events, policy) - level(but_last(events), policy)
  } else {
    0
  }
}

// Whether an own bag would be late by now.
pub spec fn has_begun(events: [Event]) -> Bool {
  last = events.last() else return false
  last is :scan(_) | :cleared(_) or has_begun(but_last(events))
}

// Whether the shopper has asked to pay, and that hadn't been dealt with before the last event.
pub spec fn wants_to_pay(events: [Event]) -> Bool {
  last = events.last() else return false
  match last {
    :pay => true
    :scan(_) | :cleared(_) => false
    :reading(_) | :my_bags | :skip(_) | :void(_) =>
      is_moving(but_last(events)) and wants_to_pay(but_last(events))
  }
}

// Paying waits for the scale to settle.
pub spec fn pays_now(events: [Event]) -> Bool { wants_to_pay(events) and not is_moving(events) }

// Whether a payment now may leave a voided item on the scale. That's if it was waiting for this
// drop, or was asked for before the void.
pub spec fn pays_early(events: [Event], policy: Policy) -> Bool {
  change(events, policy) < 0 or has_voided_since_pay(events)
}

pub spec fn has_voided_since_pay(events: [Event]) -> Bool {
  if events.last() is none | some(:cleared(_) | :pay) { return false }
  events.last() is some(:void(_)) or has_voided_since_pay(but_last(events))
}

// Whether the shopper has pressed `my_bags`, with no scan, visit or change since.
pub spec fn expects_bags(events: [Event], policy: Policy) -> Bool {
  if events.last() is none | some(:cleared(_) | :scan(_)) { return false }
  events.last() is some(:my_bags)
    or (change(events, policy) == 0 and expects_bags(but_last(events), policy))
}

// Whether the last event is a rise that's taken for declared bags.
pub spec fn is_declared(events: [Event], policy: Policy) -> Bool {
  is_declared_after(declared_grams(but_last(events), policy), events, policy)
}

spec fn is_declared_after(earlier_grams: Int, events: [Event], policy: Policy) -> Bool {
  expects_bags(but_last(events), policy)
    and 0 < change(events, policy) <= policy.my_bags_grams - earlier_grams
    and if has_begun(events) { policy.accepts.has(:late_own_bag) }
}

// Those rises since an attendant's visit, added up.
pub spec fn declared_grams(events: [Event], policy: Policy) -> Int {
  claim 0 <= result <= policy.my_bags_grams

  if events.last() is none | some(:cleared(_)) { return 0 }
  was = declared_grams(but_last(events), policy)
  if is_declared_after(was, events, policy) { was + change(events, policy) } else { was }
}

pub spec fn declared_count(events: [Event], policy: Policy) -> Int {
  if events.last() is none | some(:cleared(_)) { return 0 }
  declared_count(but_last(events), policy) + if is_declared(events, policy) { 1 } else { 0 }
}

pub spec fn void_count(events: [Event]) -> Int {
  if events.last() is none | some(:cleared(_)) { return 0 }
  void_count(but_last(events)) + if events.last() is some(:void(_)) { 1 } else { 0 }
}

pub spec fn skip_count(events: [Event]) -> Int {
  if events.last() is none | some(:cleared(_)) { return 0 }
  skip_count(but_last(events)) + if events.last() is some(:skip(_)) { 1 } else { 0 }
}

pub spec fn is_scan_of(code: Str, events: [Event], at: Int) -> Bool {
  events.get(at) is some(:scan(scan)) and scan.product == code
}

// The position of the product's latest scan in the whole session, other than these.
pub spec fn latest_scan(code: Str, events: [Event], others: [Size]) -> Size? {
  claim if result is some(at) { is_scan_of(code, events, at) and not others.has(at) }
  claim every at: Size {
    if is_scan_of(code, events, at) and not others.has(at) {
      result is some(latest) and at <= latest
    }
  }

  if events.size == 0 { return none }
  if Size.of(events.size - 1) is some(last)
      and is_scan_of(code, events, last)
      and not others.has(last) {
    return last
  }

  latest_scan(code, but_last(events), others)
}

pub spec fn voided_scans(events: [Event]) -> [Size] {
  claim every scan in result { scan < events.size }

  last = events.last() else return []
  earlier = voided_scans(but_last(events))
  :void(named) = last else return earlier
  scan = latest_scan(named.product, events, earlier) else return earlier
  earlier + [scan]
}

pub spec fn skipped_scans(events: [Event]) -> [Size] {
  claim every scan in result { scan < events.size }

  last = events.last() else return []
  earlier = skipped_scans(but_last(events))
  :skip(named) = last else return earlier
  scan = latest_scan(named.product, events, voided_scans(events) + earlier) else return earlier
  earlier + [scan]
}

// The scan that the last event voids or skips.
pub spec fn named_scan(events: [Event]) -> Size? {
  earlier = but_last(events)
  match events.last() {
    some(:void(named)) => latest_scan(named.product, events, voided_scans(earlier))
    some(:skip(named)) =>
      latest_scan(named.product, events, voided_scans(events) + skipped_scans(earlier))
    else => none
  }
}

// The item that the last event voids.
pub spec fn voided_item(events: [Event], catalog: Catalog) -> Item? {
  some(:void(named)) = events.last() else return none
  scan = try named_scan(events)
  product = try catalog.get(named.product)
  Item { event: scan, code: named.product, product, status: :voided }
}

// The item of the latest void, if there has been no change or visit since.
pub spec fn latest_voided(events: [Event], policy: Policy, catalog: Catalog) -> Item? {
  claim if result is some(item) {
    is_scan_of(item.code, events, item.event) and voided_scans(events).has(item.event)
  }

  if events.last() is none | some(:cleared(_)) or change(events, policy) != 0 { return none }
  if events.last() is some(:void(_)) { return voided_item(events, catalog) }
  latest_voided(but_last(events), policy, catalog)
}

// The position of an attendant's last visit, or -1 if there hasn't been one.
pub spec fn last_visit(events: [Event]) -> Int {
  claim -1 <= result < events.size

  if events.last() is none | some(:cleared(_)) { return events.size - 1 }
  last_visit(but_last(events))
}

// Every rise after this scan, added up. A visit's grams make one just as a settled reading does.
pub spec fn risen_since(scan: Size, events: [Event], policy: Policy) -> Int {
  claim result >= 0

  if events.size <= scan + 1 { return 0 }
  gain = level(events, policy) - level(but_last(events), policy)
  risen_since(scan, but_last(events), policy) + if gain > policy.noise_grams { gain } else { 0 }
}

// Those of these items that the last event, a visit, keeps.
pub spec fn kept(items: [Item], events: [Event], policy: Policy) -> [Item] {
  claim result.size <= items.size
  claim every item in result {
    any was in items { item == as_kept(was) and is_in_hand(was, events, policy) }
  }

  claim if are_latest_first(items) { are_latest_first(result) }

  item = items.last() else return []
  others = kept(but_last(items), events, policy)
  if is_in_hand(item, events, policy) { others + [as_kept(item)] } else { others }
}

pub spec fn is_in_hand(item: Item, events: [Event], policy: Policy) -> Bool {
  item.status is not :voided
    and risen_since(item.event, events, policy) < item.product.min_grams - policy.noise_grams
}

spec fn as_kept(item: Item) -> Item { Item { ..item, status: :kept } }

// These items, once the one of this scan has this status.
spec fn marking(items: [Item], scan: Size?, status: Status) -> [Item] {
  items.map(item => if scan == item.event { Item { ..item, status } } else { item })
}

pub spec fn are_latest_first(items: [Item]) -> Bool {
  every older in 0..items.size {
    every newer in 0..older { items[older].event < items[newer].event }
  }
}

spec fn is_excused(scan: Size, events: [Event]) -> Bool {
  scan < last_visit(events) or voided_scans(events).has(scan) or skipped_scans(events).has(scan)
}

// The latest of the items that an attendant's visit kept and those scanned since, latest first.
pub spec fn recent_scans(events: [Event], policy: Policy, catalog: Catalog) -> [Item] {
  claim result.size <= policy.limits.recent_scans
  claim every item in result {
    events.get(item.event) is some(:scan(scan))
      and scan.product == item.code
      and catalog.get(item.code) == item.product
      and (item.status is not :scanned) == is_excused(item.event, events)
  }

  claim every item in result {
    (item.status is :voided) == voided_scans(events).has(item.event)
  }

  claim are_latest_first(result)

  at = Size.of(events.size - 1) else return []
  earlier = recent_scans(but_last(events), policy, catalog)
  match events[at] {
    :cleared(_) => kept(earlier, events, policy)
    :scan(scan) if catalog.get(scan.product) is some(product) => [
      Item { event: at, code: scan.product, product },
    ] + earlier[..min(earlier.size, policy.limits.recent_scans - 1)]
    :void(_) => marking(earlier, named_scan(events), :voided)
    :skip(_) => marking(earlier, named_scan(events), :skipped)
    else => earlier
  }
}

// The latest drops since an attendant's visit, latest first.
pub spec fn recent_drops(events: [Event], policy: Policy) -> [EarlierDrop] {
  claim result.size <= policy.limits.recent_drops
  claim every drop in result { drop.event < events.size }
  claim every older in 0..result.size {
    every newer in 0..older { result[older].event < result[newer].event }
  }

  at = Size.of(events.size - 1) else return []
  if events[at] is :cleared(_) or policy.limits.recent_drops == 0 { return [] }
  earlier = recent_drops(but_last(events), policy)
  if change(events, policy) >= 0 { return earlier }
  [EarlierDrop { event: at, grams: -change(events, policy) }]
    + earlier[..min(earlier.size, policy.limits.recent_drops - 1)]
}

// Whether some of the scanned items, and part of what an attendant left or the shopper declared,
// could weigh this much. Each item may be out by the noise.
pub spec fn could_weigh(events: [Event], policy: Policy, catalog: Catalog, range: Range) -> Bool {
  last = events.last() else return range.low <= 0 <= range.high
  earlier = but_last(events)
  match last {
    :cleared(left) =>
      could_start_with(recent_scans(events, policy, catalog), left.grams, policy, range)
    :scan(scan) if catalog.get(scan.product) is some(item) => {
      rest = range.without(item.min_grams - policy.noise_grams, item.max_grams + policy.noise_grams)
      could_weigh(earlier, policy, catalog, range) or could_weigh(earlier, policy, catalog, rest)
    }
    :reading(_) if is_declared(events, policy) => {
      rest = range.without(0, change(events, policy))
      could_weigh(earlier, policy, catalog, range) or could_weigh(earlier, policy, catalog, rest)
    }
    else => could_weigh(earlier, policy, catalog, range)
  }
}

// The same at a visit that keeps these items, and leaves this weight.
pub spec fn could_start_with(items: [Item], left: Int, policy: Policy, range: Range) -> Bool {
  item = items.last()?.product else return range.low <= max(left, 0) and min(left, 0) <= range.high
  rest = range.without(item.min_grams - policy.noise_grams, item.max_grams + policy.noise_grams)
  could_start_with(but_last(items), left, policy, range)
    or could_start_with(but_last(items), left, policy, rest)
}

// The scans of all the items that an attendant's visit kept, and of those scanned since.
pub spec fn account_scans(events: [Event], policy: Policy, catalog: Catalog) -> [Size] {
  at = Size.of(events.size - 1) else return []
  earlier = account_scans(but_last(events), policy, catalog)
  match events[at] {
    :cleared(_) => recent_scans(events, policy, catalog).map(item => item.event)
    :scan(scan) if catalog.has(scan.product) => earlier + [at]
    else => earlier
  }
}

// What an attendant left and the shopper declared, with each of those items at its heaviest and out
// by the noise. A voided one is left out, unless its product is exempt.
pub spec fn heaviest_load(events: [Event], policy: Policy, catalog: Catalog) -> Int {
  last = events.last() else return 0
  was = heaviest_load(but_last(events), policy, catalog)
  match last {
    :cleared(left) => left.grams + recent_scans(events, policy, catalog)
      .sum(item => item.product.max_grams + policy.noise_grams)
    :scan(scan) if catalog.get(scan.product) is some(item) =>
      was + item.max_grams + policy.noise_grams
    :reading(_) if is_declared(events, policy) => was + change(events, policy)
    :void(_)
      if voided_item(events, catalog) is some(item)
        and not item.product.exempt
        and account_scans(but_last(events), policy, catalog).has(item.event) =>
          was - item.product.max_grams - policy.noise_grams
    else => was
  }
}

// What goods may weigh, if with this many own bags they show as `grams`. Each bag may be out by the
// noise, and so may the whole.
pub spec fn less_bags(grams: Int, bags: Int, policy: Policy) -> Range {
  noise = policy.noise_grams
  Range {
    low: grams - noise - bags * (policy.own_bag.max_grams + noise),
    high: grams + noise - bags * (policy.own_bag.min_grams - noise),
  }
}

// Whether what the last event took off the scale, and what it left, both add up from scanned items
// and at most this many own bags between them.
pub spec fn adds_up(events: [Event], policy: Policy, catalog: Catalog, own_bags: Int) -> Bool {
  any lifted in 0..=own_bags {
    any left in 0..=own_bags - lifted {
      could_weigh(events, policy, catalog, less_bags(-change(events, policy), lifted, policy))
        and could_weigh(events, policy, catalog, less_bags(level(events, policy), left, policy))
    }
  }
}
