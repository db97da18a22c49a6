// A slow, plain model of what a lane is told, written from the words of README.md. It shares only
// data types with the code, keeps real sets of items, and tries every account.
import ./account { Entry, Scanned }
import ./events { Event, Reading }
import ./timeline { Catalog, Item }
import ./tolerances { Policy, Product }
import ./verdict { Decision, Reason, Unexplained }

// One way that the session may have gone so far. Items and drops are known by their events.
data World {
  off_scale: List<Int> = [],
  bags_out: List<Int> = [],
  own_bags: Int = 0,
  coming_out: Item? = none,  // A voided item that the next change may be.
  gone: List<Int> = [],      // The voided items that no longer count in the whole scale.
}

fn World.must_remove(self) -> Bool { @coming_out is some(item) and not item.product.exempt }

fn World.without(self, item: Item) -> World {
  gone = if item.product.exempt { @gone } else { @gone + [item.event] }
  World { ..self, coming_out: none, gone }
}

// An account's count of explanations, and then its half grams from the middles of the ranges.
type Score = (Int, Int)

// One way to explain a change in weight, and the world that it leads to.
data Guess { entry: Entry, next: World, half_grams_off: Int = 0 }

// What's the same in every world, since the last visit by an attendant.
data Facts {
  scans: List<Item> = [],
  subset_weights: List<(Int, Int)> = [(0, 0)],
  drops: List<(Int, Int)> = [],
  level: Int = 0,
  left_by_attendant: Int? = none,
  lowest_left: Int = 0,  // by any visit, or else 0
  declared_bags: List<Int> = [],
  voided: List<Int> = [],
  skips: Int = 0,
}

// Each world has the best score of the accounts that lead to it. Once a call is due, the worlds and
// the facts stay as they were just before it.
data Lane {
  worlds: Map<World, Score> = Map.of_pairs([(World {}, (0, 0))]),
  facts: Facts = Facts {},
  is_settled: Bool = true,
  asked_to_pay: Int? = none,
  latest_void: Int = -1,
  pressed_my_bags: Bool = false,
  call: (Reason, Unexplained)? = none,
}

// Accounts may tie, and this is what all the best ones have in common.
pub data Answer {
  decision: Decision,
  reason: Reason?,
  unexplained: Unexplained?,
  is_all_bagged: Bool,
  score: Score,
}

pub fn answer(events: [Event], policy: Policy, catalog: Catalog) -> Answer {
  play(events, policy, catalog, _ => true).answer()
}

// Tries just this account, and also returns what it leaves to bag.
pub fn follow(
  account: [Entry],
  events: [Event],
  policy: Policy,
  catalog: Catalog,
) -> (Answer, List<Scanned>) {
  lane = play(events, policy, catalog, entry => account.has(entry))
  (lane.answer(), named(still_due(lane.worlds.keys()[0], lane.facts.scans)))
}

// How many calls a lane that asks after every event is told of. One stands until the next visit.
pub fn interruptions(events: [Event], policy: Policy, catalog: Catalog) -> Int {
  var count = 0, is_called = false
  for at, event in events {
    if event is :cleared(_) { is_called = false }
    if not is_called and answer(events[..at + 1], policy, catalog).decision is :call_attendant {
      is_called = true
      count += 1
    }
  }

  count
}

// The events that a draft is judged by, in which each visit that it would have saved is a reading.
pub fn without_saved_visits(
  events: [Event],
  stored: (Policy, Catalog),
  draft: (Policy, Catalog),
) -> List<Event> {
  var seen = copy events, previous_visit = 0, latest_grams = 0
  for at, event in events {
    if event is :reading(reading) and reading.settled { latest_grams = reading.grams }
    :cleared(visit) = event else continue
    if has_call_from(previous_visit, events[..at], stored.0, stored.1)
        and not has_call_from(previous_visit, seen[..at], draft.0, draft.1)
        and (visit.grams - latest_grams).abs() <= draft.0.noise_grams {
      seen[at] = :reading(Reading { grams: visit.grams, settled: true })
    }

    (previous_visit, latest_grams) = (at, visit.grams)
  }

  seen
}

fn has_call_from(first: Int, events: [Event], policy: Policy, catalog: Catalog) -> Bool {
  for at in first..events.size {
    if answer(events[..at + 1], policy, catalog).decision is :call_attendant { return true }
  }

  false
}

fn play(events: [Event], policy: Policy, catalog: Catalog, may_try: fn(Entry) -> Bool) -> Lane {
  var lane = Lane {}
  scan_for = scans_named(events)
  for at, event in events {
    match event {
      :cleared(cleared) => {
        lowest_left = min(lane.facts.lowest_left, cleared.grams)
        lane = after_visit(cleared.grams, kept_items(events[..at + 1], policy, catalog), policy)
        lane.facts.lowest_left = lowest_left
      }
      :pay => lane.asked_to_pay = at
      :void(it) => lane.void(at, scan_for[at], it.product, policy, catalog)
      :skip(_) => lane.skip(at, scan_for[at], policy)
      :my_bags => lane.pressed_my_bags = true
      :scan(scan) => lane.scan(at, scan.product, policy, catalog)
      :reading(reading) => lane.weigh(at, reading, policy, may_try)
    }

    if lane.is_settled { lane.pay_if_asked() }
  }

  lane
}

// The scan that each void or skip is for, by their positions. One that has none is left out.
pub fn scans_named(events: [Event]) -> Map<Int, Int> {
  var scan_for = Map<Int, Int>(), voided = Set<Int>(), skipped = Set<Int>()
  for at, event in events {
    :void(pressed) | :skip(pressed) = event else continue
    for scan in reverse 0..at {
      if events[scan] != :scan(pressed) or voided.has(scan) { continue }
      if event is :skip(_) and skipped.has(scan) { continue }
      scan_for[at] = scan
      if event is :skip(_) { skipped.add(scan) } else { voided.add(scan) }
      break
    }
  }

  scan_for
}

fn after_visit(grams: Int, kept: [Item], policy: Policy) -> Lane {
  var facts = Facts { level: grams, left_by_attendant: grams }
  for item in kept {
    facts.scans.push(Item { ..item, status: :kept })
    facts.subset_weights = with_one_more(facts.subset_weights, item.product, policy)
  }

  world = World { off_scale: kept.map(it => Int(it.event)) }
  Lane { worlds: Map.of_pairs([(world, (0, 0))]), facts }
}

// The last event is a visit. Scans and rises count here even if they came after a call.
fn kept_items(events: [Event], policy: Policy, catalog: Catalog) -> List<Item> {
  var items = List<Item>(), rises = List.filled(events.size, 0), level = 0
  var voided = List<Int>()
  scan_for = scans_named(events)
  for at, event in events {
    match event {
      :scan(scan) => if catalog.get(scan.product) is some(product) {
        items.push(Item { event: at, code: scan.product, product })
      }
      :reading(reading)
          if reading.settled and (reading.grams - level).abs() > policy.noise_grams => {
        rises[at] = max(reading.grams - level, 0)
        level = reading.grams
      }
      :void(_) => voided.push(scan_for[at])
      :cleared(visit) => {
        if visit.grams > level + policy.noise_grams { rises[at] = visit.grams - level }
        level = visit.grams
        items = items.last_items(policy.limits.recent_scans)
          .filter(it => not voided.has(it.event))
          .filter(it => rises[it.event..].sum() < it.product.min_grams - policy.noise_grams)
      }
      else => {}
    }
  }

  items
}

fn Lane.answer(self) -> Answer {
  ranks = @worlds.map(
    (world, score) => (world.must_remove(), not still_due(world, @facts.scans).is_empty(), score)
  )
  (must_remove, has_more_to_bag, score) = ranks.min() else panic("there's always a world")
  var decision = Decision.go_on, reason: Reason? = none
  if has_more_to_bag { (decision, reason) = (:wait, :item_not_bagged) }
  if must_remove { (decision, reason) = (:wait, :item_not_removed) }
  if @call is some((why, _)) { (decision, reason) = (:call_attendant, why) }
  if not @is_settled { (decision, reason) = (:wait, :scale_unsettled) }
  unexplained = @call.map(((_, where_at)) => where_at)
  Answer { decision, reason, unexplained, is_all_bagged: not has_more_to_bag, score }
}

fn Lane.scan(edit self, event: Int, code: Str, policy: Policy, catalog: Catalog) {
  @asked_to_pay = none
  @pressed_my_bags = false
  if @call is not none { return }
  product = catalog.get(code) else return @call_for(:unknown_product, event)
  scans = @facts.scans + [Item { event, code, product }]
  @demand_bagged(event, scans[..max(scans.size - policy.limits.recent_scans, 0)])
  if @call is not none { return }
  @facts.scans = scans
  @facts.subset_weights = with_one_more(@facts.subset_weights, product, policy)

  // Worlds would double all through a trolley, if they didn't forget what's out of reach.
  recent = scans.last_items(policy.limits.recent_scans).map(it => Int(it.event))
  recent_drops = @facts.drops.last_items(policy.limits.recent_drops).map(((at, _)) => at)
  for world, score in replace(edit @worlds, Map()) {
    off_scale = (world.off_scale + [event]).filter(at => recent.has(at))
    bags_out = world.bags_out.filter(at => recent_drops.has(at))
    keep_best(edit @worlds, World { ..world, off_scale, bags_out }, score)
  }
}

fn Lane.void(edit self, event: Int, scan: Int, code: Str, policy: Policy, catalog: Catalog) {
  if @call is not none { return }
  if @facts.voided.size == policy.limits.voids { return @call_for(:too_many_voids, event) }
  product = catalog.get(code) else return @call_for(:unknown_product, event)
  item = Item { event: scan, code, product, status: :voided }
  is_recent = @facts.scans.last_items(policy.limits.recent_scans).any(it => it.event == scan)
  latest_drop = @facts.drops.last_items(policy.limits.recent_drops).last()
  least = product.min_grams - policy.noise_grams

  var reached = Map<World, Score>()
  for world, score in @worlds {
    if world.must_remove() { continue }
    var next = world.without(item)
    if is_recent and world.off_scale.has(scan) {
      next.off_scale.retain(at => at != scan)
    } else if latest_drop is some((lifted, grams))
        and world.bags_out.has(lifted)
        and could_be(item, grams, policy) {
      next.bags_out.retain(at => at != lifted)
    } else if not product.exempt and @facts.level - @facts.lowest_left < least {
      for (dropped, weight) in @facts.drops {
        if weight >= least { next.bags_out.retain(at => at != dropped) }
      }
    } else {
      next = World { ..world, coming_out: item }
    }

    if @facts.level <= most_on_scale(next, @facts, policy) { keep_best(edit reached, next, score) }
  }

  if reached.is_empty() { return @call_for(:item_not_removed, event) }
  @worlds = reached
  @facts.voided.push(scan)
  @latest_void = event
}

fn could_be(item: Item, grams: Int, policy: Policy) -> Bool {
  item.product.min_grams - policy.noise_grams
    <= grams
    <= item.product.max_grams + policy.noise_grams
}

fn Lane.skip(edit self, event: Int, scan: Int, policy: Policy) {
  if @call is not none { return }
  if @facts.skips == policy.limits.skips { return @call_for(:too_many_skips, event) }
  @facts.skips += 1
  for at, edit item in @facts.scans {
    if item.event == scan and at >= @facts.scans.size - policy.limits.recent_scans {
      item.status = :skipped
    }
  }
}

fn Lane.call_for(edit self, reason: Reason, event: Int) {
  @call = (reason, Unexplained { event, grams: none })
}

fn Lane.pay_if_asked(edit self, is_before_drop: Bool = false) {
  event = @asked_to_pay.take() else return
  if @call is not none { return }
  if not is_before_drop and @latest_void < event {
    if @worlds.all((world, _) => world.must_remove()) { return @call_for(:item_not_removed, event) }
    @worlds.retain((world, _) => not world.must_remove())
  }

  @demand_bagged(event, @facts.scans)
}

fn Lane.demand_bagged(edit self, event: Int, items: [Item]) {
  if @worlds.any((world, _) => still_due(world, items).is_empty()) {
    @worlds.retain((world, _) => still_due(world, items).is_empty())
  } else {
    @call_for(:item_not_bagged, event)
  }
}

fn Lane.weigh(edit self, event: Int, reading: Reading, policy: Policy, may_try: fn(Entry) -> Bool) {
  @is_settled = reading.settled
  grams = reading.grams - @facts.level
  if not reading.settled or grams.abs() <= policy.noise_grams { return }
  if grams < 0 { @pay_if_asked(is_before_drop: true) }
  if @call is not none { return }

  is_my_bags = replace(edit @pressed_my_bags, false)
    and grams > 0
    and @facts.declared_bags.sum() + grams <= policy.my_bags_grams
    and (policy.accepts.has(:late_own_bag) or not @facts.is_late())
  var after = Facts { ..@facts, level: reading.grams }
  if is_my_bags { after.declared_bags.push(grams) }
  if grams < 0 { after.drops.push((event, -grams)) }

  blank = Entry { event, grams, explanations: [] }
  var reached = Map<World, Score>()
  for world, (explanations, off) in @worlds {
    var guesses: List<Guess> = if world.must_remove() {
      []
    } else if is_my_bags {
      for_my_bags(blank, world, @facts)
    } else if grams > 0 {
      for_rise(blank, world, @facts, policy)
    } else {
      for_drop(blank, world, @facts, policy)
    }

    if grams < 0 { guesses += for_voided_item(blank, world, @facts, policy) }
    for guess in guesses {
      used = guess.entry.explanations
      if reading.grams > most_on_scale(guess.next, after, policy) { continue }
      if used.all(it => policy.accepts.has(it)) and may_try(guess.entry) {
        next = World { ..guess.next, coming_out: none }
        keep_best(edit reached, next, (explanations + used.size, off + guess.half_grams_off))
      }
    }
  }

  if reached.is_empty() {
    reason: Reason = if grams > 0 { :unexplained_addition } else { :unexplained_removal }
    @call = (reason, Unexplained { event, grams })
    return
  }

  @worlds = reached
  @facts = after
}

fn Facts.is_late(self) -> Bool { not @scans.is_empty() or @left_by_attendant is not none }

// Everything but what's gone or still to be bagged, with each thing and the whole out by the noise.
fn most_on_scale(world: World, facts: Facts, policy: Policy) -> Int {
  items = facts.scans
    .filter(it => may_go_unnoticed(it) or not world.off_scale.has(it.event))
    .filter(it => not world.gone.has(it.event))
  (facts.left_by_attendant else 0)
    + facts.declared_bags.sum()
    + items.sum(it => it.product.max_grams)
    + world.own_bags * policy.own_bag.max_grams
    + (items.size + world.own_bags + 1) * policy.noise_grams
}

fn keep_best(edit worlds: Map<World, Score>, world: World, score: Score) {
  if worlds.get(world) is some(known) and known <= score { return }
  worlds[world] = score
}

fn may_go_unnoticed(item: Item) -> Bool { item.product.exempt or item.status is :skipped | :kept }

fn still_due(world: World, items: [Item]) -> List<Item> {
  items.filter(it => not may_go_unnoticed(it) and world.off_scale.has(it.event))
}

fn named(items: [Item]) -> List<Scanned> {
  items.map(it => Scanned { event: it.event, product: it.code })
}

fn subsets<T: Copy>(things: [T]) -> List<List<T>> {
  var all: List<List<T>> = [[]]
  for thing in things { all = all + all.map(some_of => some_of + [thing]) }
  all
}

fn for_my_bags(blank: Entry, world: World, facts: Facts) -> List<Guess> {
  var entry = Entry { ..blank, own_bag: true }
  if facts.is_late() { entry.explanations.push(:late_own_bag) }
  [Guess { entry, next: world }]
}

fn for_rise(blank: Entry, world: World, facts: Facts, policy: Policy) -> List<Guess> {
  off = facts.scans.last_items(policy.limits.recent_scans)
    .filter(it => world.off_scale.has(it.event))
  out = facts.drops.last_items(policy.limits.recent_drops)
    .filter(((at, _)) => world.bags_out.has(at))
  grams = blank.grams
  var guesses = List<Guess>()
  for items in subsets(off) {
    for back in subsets(out) {
      for bags in 0..=min(1, policy.limits.own_bags - world.own_bags) {
        returned = back.sum(((_, weight)) => weight)
        low = items.sum(it => it.product.min_grams) + returned + bags * policy.own_bag.min_grams
        high = items.sum(it => it.product.max_grams) + returned + bags * policy.own_bag.max_grams
        heavy = items.count(it => not may_go_unnoticed(it))
        if grams < low - policy.noise_grams or grams > high + policy.noise_grams { continue }
        if heavy > policy.limits.items_together { continue }

        var entry = Entry { ..blank, items: named(items), own_bag: bags > 0 }
        for (at, _) in back { entry.put_back.push(at) }
        if heavy > 1 { entry.explanations.push(:bagged_together) }
        if not back.is_empty() { entry.explanations.push(:bag_lifted) }
        if bags > 0 and facts.is_late() { entry.explanations.push(:late_own_bag) }
        next = World {
          ..world,
          off_scale: world.off_scale.filter(at => items.all(it => it.event != at)),
          bags_out: world.bags_out.filter(lifted => back.all(((at, _)) => at != lifted)),
          own_bags: world.own_bags + bags,
        }

        guesses.push(Guess { entry, next, half_grams_off: (2 * grams - low - high).abs() })
      }
    }
  }

  guesses
}

fn drop_adds_up(grams: Int, world: World, facts: Facts, policy: Policy) -> Bool {
  var adds_up = false
  for taken in 0..=world.own_bags {
    for left in 0..=world.own_bags - taken {
      adds_up = adds_up
        or (could_weigh(facts, taken, grams, policy)
          and could_weigh(facts, left, facts.level - grams, policy))
    }
  }

  adds_up
}

fn for_voided_item(blank: Entry, world: World, facts: Facts, policy: Policy) -> List<Guess> {
  grams = -blank.grams
  item = world.coming_out else return []
  if not could_be(item, grams, policy) or not drop_adds_up(grams, world, facts, policy) {
    return []
  }

  half_grams_off = (2 * grams - item.product.min_grams - item.product.max_grams).abs()
  entry = Entry { ..blank, items: named([item]) }
  [Guess { entry, next: world.without(item), half_grams_off }]
}

fn for_drop(blank: Entry, world: World, facts: Facts, policy: Policy) -> List<Guess> {
  grams = -blank.grams
  if not drop_adds_up(grams, world, facts, policy) { return [] }
  var guesses: List<Guess> = [
    Guess {
      entry: Entry { ..blank, explanations: [:bag_lifted] },
      next: World { ..world, bags_out: world.bags_out + [blank.event] },
    },
  ]

  for item in facts.scans.last_items(policy.limits.recent_scans) {
    (low, high) = (item.product.min_grams, item.product.max_grams)
    is_in_play = not world.off_scale.has(item.event) and not facts.voided.has(item.event)
    if is_in_play and could_be(item, grams, policy) {
      guesses.push(Guess {
        entry: Entry { ..blank, items: named([item]), explanations: [:rebagged] },
        next: World { ..world, off_scale: (world.off_scale + [item.event]).sorted() },
        half_grams_off: (2 * grams - low - high).abs(),
      })
    }
  }

  guesses
}

// Whether some scanned items, this many own bags and part of what an attendant left or the shopper
// declared weigh `grams`.
fn could_weigh(facts: Facts, bags: Int, grams: Int, policy: Policy) -> Bool {
  left = facts.left_by_attendant else 0
  facts.subset_weights.any(((least, most)) => {
    slack = (bags + 1) * policy.noise_grams
    low = least + bags * policy.own_bag.min_grams + min(left, 0)
    high = most + bags * policy.own_bag.max_grams + max(left, 0) + facts.declared_bags.sum()
    low - slack <= grams <= high + slack
  })
}

// The range of each subset, with and without one more item. A trolley has too many subsets to list,
// so past 256, ranges that overlap are joined.
fn with_one_more(ranges: [(Int, Int)], item: Product, policy: Policy) -> List<(Int, Int)> {
  noise = policy.noise_grams
  all = ranges
    + ranges.map(((low, high)) => (low + item.min_grams - noise, high + item.max_grams + noise))
  if all.size <= 256 { return all }

  var joined = List<(Int, Int)>()
  for (low, high) in all.sorted() {
    if edit joined.last() is some(last) and low <= last.1 {
      last.1 = max(last.1, high)
    } else {
      joined.push((low, high))
    }
  }

  joined
}
