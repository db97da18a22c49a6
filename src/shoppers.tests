// Makes up sessions that come close to being explained, which random events seldom do.
import random
import ./events { Cleared, Event, Reading, Scan }
import ./model
import ./shop
import ./timeline { Catalog }
import ./tolerances { Explanation, heaviest, OwnBag, Policy, Product, SearchLimits }

// A session, with the tolerances that it's judged by.
pub data Trip { events: List<Event>, policy: Policy, catalog: Catalog }

// A basket is short, and its shopper is erratic. The first kind has the shop's staples, and
// the others have any products and any limits.
pub type Kind = plain_basket | odd_basket | trolley

pub fn any_trip(edit rng: random.Rng, kind: Kind) -> Trip {
  (policy, catalog) = if kind is :plain_basket {
    (plain_policy(edit rng), shop.staples)
  } else {
    (any_policy(edit rng), any_catalog(edit rng))
  }

  events = if kind is :trolley {
    any_trolley(edit rng, policy, catalog, is_honest: false)
  } else {
    any_basket(edit rng, policy, catalog)
  }

  Trip { events, policy, catalog }
}

// A shopper who only does what their store accepts, with things that are heavy enough to register.
// A bag that comes back is judged by four readings, so each is out by up to a quarter of the noise.
pub fn honest_trip(edit rng: random.Rng) -> Trip {
  var policy = any_policy(edit rng), catalog = Catalog()
  (more, error) = (2 * policy.noise_grams + 1, policy.noise_grams / 4)
  bag = policy.own_bag
  policy.own_bag = OwnBag { min_grams: bag.min_grams + more, max_grams: bag.max_grams + more }
  for code, it in any_catalog(edit rng) {
    catalog[code] = Product { ..it, min_grams: it.min_grams + more, max_grams: it.max_grams + more }
  }

  var events = any_trolley(edit rng, policy, catalog, is_honest: true)
  for edit event in events {
    if edit event is :reading(reading) { reading.grams += between(edit rng, -error, error) }
  }

  Trip { events, policy, catalog }
}

// Every weight is at or near the least, the middle or the most that the service takes.
pub fn extreme_trip(edit rng: random.Rng) -> Trip {
  var policy = any_policy(edit rng), catalog = Catalog(), events = List<Event>()
  policy.noise_grams = extreme(edit rng)
  bag = [extreme(edit rng), extreme(edit rng)].sorted()
  policy.own_bag = OwnBag { min_grams: bag[0], max_grams: bag[1] }
  for number in 0..3 {
    ends = [extreme(edit rng), extreme(edit rng)].sorted()
    catalog["p{number}"] = Product {
      min_grams: ends[0],
      max_grams: ends[1],
      exempt: rng.below(2) == 0,
    }
  }

  for _ in 0..12 {
    grams = extreme(edit rng) * one_of(edit rng, [1, 1, -1])
    events.push(match rng.below(12) {
      0..=4 => :scan(Scan { product: "p{rng.below(3)}" })
      5..=9 => :reading(Reading { grams, settled: rng.below(4) > 0 })
      10 => :pay
      else => :cleared(Cleared { grams })
    })
  }

  Trip { events, policy, catalog }
}

fn extreme(edit rng: random.Rng) -> Int { one_of(edit rng, [0, 1, 2, 100_000, 199_999, 200_000]) }
fn between(edit rng: random.Rng, low: Int, high: Int) -> Int { low + rng.below(high - low + 1) }
fn one_of(edit rng: random.Rng, choices: [Int]) -> Int { choices[rng.below(choices.size)] }

// Ranges may be exact, wide or the same as each other. A light product needn't be exempt, and a
// heavy one may be.
fn any_catalog(edit rng: random.Rng) -> Catalog {
  var catalog = Catalog()
  for number in 0..between(edit rng, 1, 12) {
    min_grams = one_of(edit rng, [rng.below(2) * 4, 100, 500, rng.below(300), rng.below(3_000)])
    max_grams = min_grams + one_of(edit rng, [0, 1, 8, 40, 600])
    exempt = (min_grams < 30) != (rng.below(10) == 0)
    catalog["p{number}"] = Product { min_grams, max_grams, exempt }
  }

  catalog
}

fn any_policy(edit rng: random.Rng) -> Policy {
  min_grams = one_of(edit rng, [0, 20, 100, rng.below(900)])
  Policy {
    accepts: Explanation.all.filter(_ => rng.below(4) > 0),
    noise_grams: one_of(edit rng, [0, 1, 5, 5, 25]),
    own_bag: OwnBag { min_grams, max_grams: min_grams + one_of(edit rng, [0, 30, 130, 500]) },
    limits: SearchLimits {
      recent_scans: min(between(edit rng, 1, 8), 6),
      items_together: min(between(edit rng, 2, 7), 6),
      recent_drops: between(edit rng, 0, 2),
      own_bags: between(edit rng, 0, 8),
    },
  }
}

fn plain_policy(edit rng: random.Rng) -> Policy {
  Policy {
    accepts: Explanation.all.filter(_ => rng.below(4) > 0),
    noise_grams: rng.below(3) * 4,
    limits: SearchLimits {
      recent_scans: 1 + rng.below(6),
      items_together: 2 + rng.below(2),
      recent_drops: rng.below(3),
      own_bags: rng.below(3),
    },
  }
}

// A shopper moves real things on and off the scale, and now and then one that they didn't scan.
pub fn any_basket(edit rng: random.Rng, policy: Policy, catalog: Catalog) -> List<Event> {
  var events = List<Event>(), in_hand = List<Int>(), on_scale = List<Int>()
  codes = catalog.keys()
  for _ in 0..rng.below(18) {
    match rng.below(40) {
      0..=11 => {
        code = codes[rng.below(codes.size)]
        product = catalog[code]
        events.push(:scan(Scan { product: code }))
        in_hand.push(product.min_grams + rng.below(product.max_grams - product.min_grams + 1))
      }
      12..=31 => {
        if rng.below(4) > 0 {
          shift(edit rng, edit in_hand, edit on_scale)
        } else {
          shift(edit rng, edit on_scale, edit in_hand)
        }

        events.push(:reading(Reading { grams: on_scale.sum() + rng.below(3) - 1, settled: true }))
      }
      32 | 33 =>
        in_hand.push(between(edit rng, policy.own_bag.min_grams, policy.own_bag.max_grams + 9))
      34 => in_hand.push(on_scale.last() else 300)
      35 | 36 => events.push(:reading(Reading { grams: rng.below(5_000), settled: false }))
      37 => events.push(:pay)
      38 => events.push(:cleared(Cleared { grams: on_scale.sum() }))
      else => if rng.below(4) == 0 { events.push(:scan(Scan { product: "caviar" })) }
    }
  }

  events
}

// The same session with many more visits. Most leave the weight as it was, and others change it by
// about the noise.
pub fn with_visits(edit rng: random.Rng, events: [Event], noise: Int) -> List<Event> {
  var visited = List<Event>(), grams = 0
  for event in events {
    visited.push(event)
    if event is :reading(reading) and reading.settled { grams = reading.grams }
    if rng.below(3) == 0 {
      change = one_of(edit rng, [0, 0, 0, 0, noise, -noise, noise + 1, -noise - 1])
      visited.push(:cleared(Cleared { grams: grams + change }))
    }
  }

  visited
}

// The same session, with buttons pressed at any point.
pub fn with_presses(edit rng: random.Rng, take trip: Trip) -> Trip {
  trip.policy.my_bags_grams = one_of(edit rng, [0, 150, 1_000, 5_000])
  trip.policy.limits.voids = one_of(edit rng, [0, 1, 3, 3, 20, 20])
  trip.policy.limits.skips = one_of(edit rng, [0, 1, 3, 3, 20, 20])
  var presser = Presser {}
  odds = max(trip.events.size / 8, 4)
  for event in trip.events {
    if rng.below(2 * odds) == 0 { presser.events.push(:my_bags) }
    presser.add(event)
    while rng.below(odds) == 0 { presser.void_or_skip(edit rng, trip.catalog) }
  }

  Trip { ..trip, events: presser.events }
}

// A basket with presses, and sometimes with many visits.
pub fn basket_with_presses(edit rng: random.Rng) -> Trip {
  kind: Kind = if rng.below(2) == 0 { :plain_basket } else { :odd_basket }
  var trip = any_trip(edit rng, kind)
  trip = with_presses(edit rng, trip)
  if rng.below(4) == 0 {
    trip.events = with_visits(edit rng, trip.events, trip.policy.noise_grams)
  }

  trip
}

// Copies a session's events, with each weight less by what has been voided and taken out.
data Presser { events: List<Event> = [], scans: List<Scan> = [], grams: Int = 0, removed: Int = 0 }

fn Presser.add(edit self, take event: Event) {
  match edit event {
    :scan(scan) => @scans.push(scan)
    :reading(reading) => reading.grams = max(reading.grams - @removed, -heaviest)
    :cleared(visit) => visit.grams = max(visit.grams - @removed, -heaviest)
    else => {}
  }

  @grams = event.settled_grams() else @grams
  @events.push(event)
}

// A voided item's weight often comes off, just before the void or just after it.
fn Presser.void_or_skip(edit self, edit rng: random.Rng, catalog: Catalog) {
  reach = one_of(edit rng, [1, 3, 200])
  scan = rng.choice(@scans.last_items(reach)) else return
  press: Event = if rng.below(3) == 0 { :skip(scan) } else { :void(scan) }
  if not model.scans_named(@events + [press]).has(@events.size) { return }
  @events.push(press)
  if press is :skip(_) or rng.below(3) == 0 { return }

  product = catalog.get(scan.product) else return
  grams = between(edit rng, product.min_grams, product.max_grams)
  if grams > @grams + 3 { return }
  (@grams, @removed) = (@grams - grams, @removed + grams)
  at = @events.size - one_of(edit rng, [0, 0, 1])
  @events.insert(at, :reading(Reading { grams: @grams, settled: true }))
}

// Moves one thing, and often more.
fn shift(edit rng: random.Rng, edit from: List<Int>, edit to: List<Int>) {
  while not from.is_empty() {
    to.push(from.remove(rng.below(from.size)))
    if rng.below(2) == 0 { return }
  }
}

// A shopper with up to 200 items mostly keeps to what the store accepts, or they'd never get far.
fn any_trolley(
  edit rng: random.Rng,
  policy: Policy,
  catalog: Catalog,
  is_honest: Bool,
) -> List<Event> {
  var checkout = Checkout { is_honest }
  size = between(edit rng, 20, 200)
  while checkout.scans < size and checkout.on_scale.sum() < 150_000 {
    match rng.below(400) {
      0..=19 if is_honest => checkout.press(edit rng, policy, catalog)
      0..=239 => checkout.scan_and_bag(edit rng, policy, catalog)
      240..=319 => if checkout.dares(edit rng, policy.accepts.has(:bag_lifted)) {
        checkout.lift(edit rng)
      }
      320..=379 => {
        is_late = checkout.events.any(event => event is :scan(_) | :cleared(_))
        is_welcome = not is_late or policy.accepts.has(:late_own_bag)
        if checkout.dares(edit rng, is_welcome and checkout.own_bags < policy.limits.own_bags) {
          checkout.own_bags += 1
          checkout.put([between(edit rng, policy.own_bag.min_grams, policy.own_bag.max_grams)])
        }
      }
      380..=397 => checkout.events.push(:pay)
      398 => if not is_honest { checkout.put([rng.below(2_000)]) }
      else => {
        checkout.events.push(:cleared(Cleared { grams: checkout.on_scale.sum() }))
        if is_honest { checkout.drops.clear() }
      }
    }
  }

  checkout.events
}

// `drops` has what's still out from each drop, latest first.
data Checkout {
  is_honest: Bool,
  events: List<Event> = [],
  on_scale: List<Int> = [],
  drops: List<List<Int>> = [],
  scans: Int = 0,
  own_bags: Int = 0,
}

fn Checkout.dares(self, edit rng: random.Rng, is_allowed: Bool) -> Bool {
  is_allowed or (not @is_honest and rng.below(100) == 0)
}

fn Checkout.put(edit self, things: [Int]) {
  @on_scale.extend(things)
  @events.push(:reading(Reading { grams: @on_scale.sum(), settled: true }))
}

// Declares a bag, skips an item, or voids one and takes it out if it went in.
fn Checkout.press(edit self, edit rng: random.Rng, policy: Policy, catalog: Catalog) {
  since_visit = copy @events[(@events.find_last_where(it => it is :cleared(_)) else 0)..]
  scan = Scan { product: catalog.keys()[rng.below(catalog.size)] }
  product = catalog[scan.product]
  match rng.below(3) {
    0 => if policy.accepts.has(:late_own_bag) and not since_visit.has(:my_bags) {
      @events.push(:my_bags)
      @put([between(edit rng, 100, 900)])
    }
    1 => if since_visit.count(it => it is :skip(_)) < policy.limits.skips {
      @events += [:scan(scan), :skip(scan)]
    }
    else => if since_visit.count(it => it is :void(_)) < policy.limits.voids {
      @events.push(:scan(scan))
      if rng.below(3) == 0 { return @events.push(:void(scan)) }
      @put([between(edit rng, product.min_grams, product.max_grams)])
      place = @on_scale.size - 1
      if rng.below(2) == 0 { @scan_and_bag(edit rng, policy, catalog) }
      @events.push(:void(scan))
      _ = @on_scale.remove(place)
      @drops.insert(0, [])
      @put([])
    }
  }
}

fn Checkout.lift(edit self, edit rng: random.Rng) {
  var bag = List<Int>()
  for _ in 0..=rng.below(5) { shift(edit rng, edit @on_scale, edit bag) }
  @drops.insert(0, bag)
  @put([])
}

// Scans a handful, and bags it in groups. One may go in with a bag that was lifted, and the last
// item may be taken out and bagged again.
fn Checkout.scan_and_bag(edit self, edit rng: random.Rng, policy: Policy, catalog: Catalog) {
  (codes, limits) = (catalog.keys(), policy.limits)
  over = if @dares(edit rng, false) { 1 } else { 0 }
  var in_hand = List<Int>()
  for _ in 0..between(edit rng, 1, limits.recent_scans) + over {
    code = codes[rng.below(codes.size)]
    @events.push(:scan(Scan { product: code }))
    @scans += 1
    in_hand.push(between(edit rng, catalog[code].min_grams, catalog[code].max_grams))
  }

  rng.shuffle(edit in_hand)
  most = if policy.accepts.has(:bagged_together) { Int(limits.items_together) } else { 1 }
  while not in_hand.is_empty() {
    if rng.below(4) == 0 {
      @events.push(:reading(Reading { grams: rng.below(9_000), settled: false }))
    }

    group = in_hand.split_off(max(in_hand.size - between(edit rng, 1, most) - over, 0))
    age = rng.below(4)
    is_in_reach = age < min(@drops.size, limits.recent_drops + over)
    @put(if is_in_reach { replace(edit @drops[age], []) + group } else { group })
  }

  if rng.below(4) == 0 and @dares(edit rng, policy.accepts.has(:rebagged)) {
    item = @on_scale.pop() else panic("one was just bagged")
    @drops.insert(0, [])
    @put([])
    @put([item])
  }
}
