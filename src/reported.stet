// What a lane's events say, for claims to use. Each answer is read straight from the events, and
// is about the time just after the last of them. None of this is built.
import ./events { Event, is_moving }
import ./timeline { Catalog, EarlierDrop, Item }
import ./tolerances { heaviest, Policy, Product }
import ./weights { Range }

pub spec fn but_last<T: Exact>(all: [T]) -> [T] { all[..max(all.size - 1, 0)] }

// The weight after the last change, or else what an attendant left, or else 0.
pub spec fn level(events: [Event], policy: Policy) -> Int {
  claim -heaviest <= result <= heaviest

  last = events.last() else return 0
  was = level(but_last(events), policy)
  match last {
    :cleared(cleared) => cleared.grams
    :reading(reading) if reading.settled and (reading.grams - was).abs() > policy.noise_grams =>
      reading.grams
    else => was
  }
}

// How far the last event raised the weight, which is 0 if it wasn't a change.
pub spec fn change(events: [Event], policy: Policy) -> Int {
  if events.last() is some(:reading(_)) {
    level(events, policy) - level(but_last(events), policy)
  } else {
    0
  }
}

// Whether an own bag would be late by now.
pub spec fn has_begun(events: [Event]) -> Bool {
  last = events.last() else return false
  last is :scan(_) | :cleared(_) or has_begun(but_last(events))
}

// Whether the shopper has asked to pay, and that hadn't been dealt with before the last event.
pub spec fn wants_to_pay(events: [Event]) -> Bool {
  last = events.last() else return false
  match last {
    :pay => true
    :scan(_) | :cleared(_) => false
    :reading(_) | :my_bags | :skip(_) | :void(_) =>
      is_moving(but_last(events)) and wants_to_pay(but_last(events))
  }
}

// Paying waits for the scale to settle.
pub spec fn pays_now(events: [Event]) -> Bool { wants_to_pay(events) and not is_moving(events) }

// The position of an attendant's last visit, or -1 if there hasn't been one.
pub spec fn last_visit(events: [Event]) -> Int {
  claim -1 <= result < events.size

  if events.last() is none | some(:cleared(_)) { return events.size - 1 }
  last_visit(but_last(events))
}

// Every rise after this scan, added up. A visit's grams make one just as a settled reading does.
pub spec fn risen_since(scan: Size, events: [Event], policy: Policy) -> Int {
  claim result >= 0

  if events.size <= scan + 1 { return 0 }
  gain = level(events, policy) - level(but_last(events), policy)
  risen_since(scan, but_last(events), policy) + if gain > policy.noise_grams { gain } else { 0 }
}

// Those of these items that the last event, a visit, keeps. Each is then exempt.
pub spec fn kept(items: [Item], events: [Event], policy: Policy) -> [Item] {
  claim result.size <= items.size
  claim every item in result {
    any was in items { item == as_exempt(was) and is_in_hand(was, events, policy) }
  }

  claim if are_latest_first(items) { are_latest_first(result) }

  item = items.last() else return []
  others = kept(but_last(items), events, policy)
  if is_in_hand(item, events, policy) { others + [as_exempt(item)] } else { others }
}

pub spec fn is_in_hand(item: Item, events: [Event], policy: Policy) -> Bool {
  risen_since(item.event, events, policy) < item.product.min_grams - policy.noise_grams
}

spec fn as_exempt(item: Item) -> Item {
  Item { ..item, product: Product { ..item.product, exempt: true } }
}

spec fn are_latest_first(items: [Item]) -> Bool {
  every older in 0..items.size {
    every newer in 0..older { items[older].event < items[newer].event }
  }
}

// The latest of the items that an attendant's visit kept and those scanned since, latest first.
pub spec fn recent_scans(events: [Event], policy: Policy, catalog: Catalog) -> [Item] {
  claim result.size <= policy.limits.recent_scans
  claim every item in result {
    events.get(item.event) is some(:scan(scan))
      and scan.product == item.code
      and catalog.get(item.code) is some(stored)
      and item.product
        == Product { ..stored, exempt: stored.exempt or item.event < last_visit(events) }
  }

  claim are_latest_first(result)

  at = Size.of(events.size - 1) else return []
  earlier = recent_scans(but_last(events), policy, catalog)
  match events[at] {
    :cleared(_) => kept(earlier, events, policy)
    :scan(scan) if catalog.get(scan.product) is some(product) => [
      Item { event: at, code: scan.product, product },
    ] + earlier[..min(earlier.size, policy.limits.recent_scans - 1)]
    else => earlier
  }
}

// The latest drops since an attendant's visit, latest first.
pub spec fn recent_drops(events: [Event], policy: Policy) -> [EarlierDrop] {
  claim result.size <= policy.limits.recent_drops
  claim every drop in result { drop.event < events.size }
  claim every older in 0..result.size {
    every newer in 0..older { result[older].event < result[newer].event }
  }

  at = Size.of(events.size - 1) else return []
  if events[at] is :cleared(_) or policy.limits.recent_drops == 0 { return [] }
  earlier = recent_drops(but_last(events), policy)
  if change(events, policy) >= 0 { return earlier }
  [EarlierDrop { event: at, grams: -change(events, policy) }]
    + earlier[..min(earlier.size, policy.limits.recent_drops - 1)]
}

// Whether some of the scanned items, and part of what an attendant left, could weigh this much.
// Each item may be out by the noise.
pub spec fn could_weigh(events: [Event], policy: Policy, catalog: Catalog, range: Range) -> Bool {
  last = events.last() else return range.low <= 0 <= range.high
  earlier = but_last(events)
  match last {
    :cleared(left) =>
      could_start_with(recent_scans(events, policy, catalog), left.grams, policy, range)
    :scan(scan) if catalog.get(scan.product) is some(item) => {
      rest = range.without(item.min_grams - policy.noise_grams, item.max_grams + policy.noise_grams)
      could_weigh(earlier, policy, catalog, range) or could_weigh(earlier, policy, catalog, rest)
    }
    else => could_weigh(earlier, policy, catalog, range)
  }
}

// The same at a visit that keeps these items, and leaves this weight.
pub spec fn could_start_with(items: [Item], left: Int, policy: Policy, range: Range) -> Bool {
  item = items.last()?.product else return range.low <= max(left, 0) and min(left, 0) <= range.high
  rest = range.without(item.min_grams - policy.noise_grams, item.max_grams + policy.noise_grams)
  could_start_with(but_last(items), left, policy, range)
    or could_start_with(but_last(items), left, policy, rest)
}

// What an attendant left, with every item kept or scanned since at its heaviest and out by the
// noise.
pub spec fn heaviest_load(events: [Event], policy: Policy, catalog: Catalog) -> Int {
  last = events.last() else return 0
  was = heaviest_load(but_last(events), policy, catalog)
  match last {
    :cleared(left) => left.grams + recent_scans(events, policy, catalog)
      .sum(item => item.product.max_grams + policy.noise_grams)
    :scan(scan) if catalog.get(scan.product) is some(item) =>
      was + item.max_grams + policy.noise_grams
    else => was
  }
}

// What goods may weigh, if with this many own bags they show as `grams`. Each bag may be out by the
// noise, and so may the whole.
pub spec fn less_bags(grams: Int, bags: Int, policy: Policy) -> Range {
  noise = policy.noise_grams
  Range {
    low: grams - noise - bags * (policy.own_bag.max_grams + noise),
    high: grams + noise - bags * (policy.own_bag.min_grams - noise),
  }
}

// Whether what the last event took off the scale, and what it left, both add up from scanned items
// and at most this many own bags between them.
pub spec fn adds_up(events: [Event], policy: Policy, catalog: Catalog, own_bags: Int) -> Bool {
  any lifted in 0..=own_bags {
    any left in 0..=own_bags - lifted {
      could_weigh(events, policy, catalog, less_bags(-change(events, policy), lifted, policy))
        and could_weigh(events, policy, catalog, less_bags(level(events, policy), left, policy))
    }
  }
}
