// Turns a lane's events into the steps that an account has to explain.
part timeline_proof

import ./events { Event, is_moving, Reading, ScaleGrams }
import ./load { Load }
import ./receipt { Receipt }
import ./reported { but_last }
import ./scale { Scale }
import ./tolerances { heaviest, Policy, Product }

// The products that a session scans, by code. One that has no stored range is left out.
pub type Catalog = Map<Text, Product>

// One scanned item, which is known by the position of its scan among the session's events. Its
// product is always as it's stored.
pub data Item { event: Size, code: Text, product: Product, status: Status = :scanned }

// The latest thing that happened to an item at the till. An attendant's visit makes it `kept`.
pub type Status = scanned | skipped | kept | voided

// Whether the scale has to notice the item going in.
pub fn Item.must_register(self) -> Bool { not @product.exempt and @status is :scanned }

// These are as long as the search limits allow, at most.
pub type RecentItems = List<Item> where it.size <= 6
pub type EarlierDrops = List<EarlierDrop> where it.size <= 2

// How far apart two readings are.
pub type Difference = Int where 1 <= it <= 2 * heaviest

// `is_late_for_bags` says that a bag of the shopper's own would be a `late_own_bag` here, as it is
// after any scan or visit. `drops` are the recent ones, latest first, which this may be undoing.
// After a rise or a drop, the scale shows `spare_grams` less than it would with every scanned item
// on it at its heaviest, and no own bag.
pub data Rise { grams: Difference, is_late_for_bags: Bool, drops: EarlierDrops, spare_grams: Int }
pub data EarlierDrop { event: Size, grams: Difference }

// Both what was taken off the scale and what's left on it are made up of scanned items and own
// bags. `own_bags_needed` is the fewest own bags for which that adds up, or none if it can't.
// `voided` is the item of the latest void since the last change.
pub data Drop { grams: Difference, own_bags_needed: Int?, spare_grams: Int, voided: Item? }

// `item` is none if its product is unknown. `recent` and `spare_grams` are as they'll be once it's
// voided and off the scale. `held_grams` is what the scale holds.
pub data Void {
  is_allowed: Bool,
  item: Item?,
  drops: EarlierDrops,
  recent: RecentItems,
  spare_grams: Int,
  held_grams: Int,
}

// `my_bags` is a rise that can only be the bags that the shopper declared. At `early_pay`, a voided
// item may still be on the scale.
pub type Happening =
  | scan
  | unknown_scan
  | rise(Rise)
  | my_bags(Rise)
  | drop(Drop)
  | pay
  | early_pay
  | void(Void)
  | skip(is_allowed: Bool)

// How far the weight went up, if this is a change in weight.
pub fn Happening.change(self) -> Int? {
  match self {
    :rise(rise) | :my_bags(rise) => rise.grams
    :drop(drop) => -drop.grams
    :scan | :unknown_scan | :pay | :early_pay | :void(_) | :skip(_) => none
  }
}

// `recent` has the items that were scanned just before this step, latest first. An item's position
// there is called its age.
pub data Step { event: Size, what: Happening, recent: RecentItems }

// A request to pay that's waiting for the scale to settle.
data Payment { event: Size, is_before_void: Bool = false }

// `latest` is the item of the latest void since the last change.
data Voids { count: Int = 0, latest: Item? = none }

// Bags are expected from `my_bags` until the next scan or change. `grams` is all that have come.
data DeclaredBags { are_expected: Bool = false, grams: Int = 0 }

fn DeclaredBags.explain_rise(self, grams: Difference, is_late: Bool, policy: Policy) -> Bool {
  @are_expected
    and @grams + grams <= policy.my_bags_grams
    and (not is_late or policy.accepts.has(:late_own_bag))
}

// The part of a session since an attendant's last visit, or all of it if there hasn't been one.
pub type Timeline {
  pub readonly steps: List<Step> = [],
  pub readonly recent: RecentItems = [],  // As in a Step, but after the last one.
  pub readonly is_settled: Bool = true,
  is_late_for_bags: Bool = false,  // As in a Rise.
  drops: EarlierDrops = [],
  payment: Payment? = none,
  voids: Voids = Voids {},
  skips: Int = 0,
  bags: DeclaredBags = DeclaredBags {},
  load: Load = Load(),

  // The scale and the receipt go on through every visit.
  scale: Scale = Scale(),
  receipt: Receipt = Receipt(),
}

// Whether it has a step for each scan, void, skip, change and payment, in order, and no others.
pub spec fn Timeline.is_of(self, events: [Event], policy: Policy, catalog: Catalog) -> Bool {
  @steps.size == step_count(events, policy)
    and has_steps_of(@steps, events, policy, catalog)
    and @recent == reported.recent_scans(events, policy, catalog)
}

pub fn Timeline.new() -> Timeline { Timeline {} }

// The timeline that the shopper is in now.
pub fn of(events: [Event], policy: Policy, catalog: Catalog) -> Timeline {
  claim result.is_settled == not is_moving(events)
  claim result.is_of(events, policy, catalog)

  var timeline = Timeline()
  for at, event in events {
    invariant timeline.receipt.is_of(events[..at])
    invariant timeline.is_settled == not is_moving(events[..at])
    invariant timeline.scale.is_of(events[..at], policy)
    invariant timeline.is_late_for_bags == reported.has_begun(events[..at])
    invariant timeline.recent == reported.recent_scans(events[..at], policy, catalog)
    invariant timeline.drops == reported.recent_drops(events[..at], policy)
    invariant is_payment_of(timeline.payment, events[..at])
    invariant timeline.voids.latest == reported.latest_voided(events[..at], policy, catalog)
    invariant timeline.voids.count == reported.void_count(events[..at])
    invariant timeline.bags.are_expected == reported.expects_bags(events[..at], policy)
    invariant timeline.bags.grams == reported.declared_grams(events[..at], policy)
    invariant timeline.skips == reported.skip_count(events[..at])
    invariant timeline.load.is_of(events[..at], policy, catalog)
    invariant timeline.scale.has_rises_of(timeline.recent, events[..at], policy)
    invariant timeline.steps.size == step_count(events[..at], policy)
    invariant has_steps_of(timeline.steps, events[..at], policy, catalog)

    spec earlier_steps = timeline.steps
    timeline.add(at, event, policy, catalog)
    prove but_last(events[..at + 1]) == events[..at]
    proof if event is not :cleared(_) {
      steps_stay(earlier_steps, timeline.steps, events[..at], policy, catalog)
    }
  }

  timeline
}

// Adds the session's next event, whose position is `at`.
pub fn Timeline.add(edit self, at: Size, event: Event, policy: Policy, catalog: Catalog) {
  named_scan = @receipt.add(event)
  match event {
    :scan(scan) => @scan(at, scan.product, policy, catalog)
    :reading(reading) => @weigh(at, reading, policy)
    :pay => @payment = Payment { event: at }
    :cleared(cleared) => @start_again(cleared.grams, policy)
    :my_bags => @bags.are_expected = true
    :void(voided) => {
      scan = named_scan else panic("a void with no scan is refused")
      code = voided.product
      item = catalog.get(code).map(product => Item { event: scan, code, product, status: :voided })
      @void(at, item, policy)
    }
    :skip(_) => @skip(at, named_scan else panic("a skip with no scan is refused"), policy)
  }

  // The last item may still be landing when the shopper asks to pay. That wait mustn't bring a call
  // for an item that they've voided since.
  if @is_settled { @add_payment(is_before_drop: false) }
}

fn Timeline.start_again(edit self, grams: ScaleGrams, policy: Policy) {
  @scale.add_visit(grams, policy)
  kept = @scale.still_in_hand(@recent, policy)
  self = Timeline {
    recent: kept,
    is_late_for_bags: true,
    load: load.after_visit(grams, kept, policy),
    scale: replace(edit @scale, Scale()),
    receipt: replace(edit @receipt, Receipt()),
  }
}

fn Timeline.add_step(edit self, event: Size, take what: Happening) {
  @steps.push(Step { event, what, recent: @recent })
}

fn Timeline.add_payment(edit self, is_before_drop: Bool) {
  asked = @payment.take() else return
  @add_step(asked.event, if is_before_drop or asked.is_before_void { :early_pay } else { :pay })
}

fn Timeline.scan(edit self, event: Size, code: Str, policy: Policy, catalog: Catalog) {
  @is_late_for_bags = true
  @payment = none
  @bags.are_expected = false
  product = catalog.get(code) else return @add_step(event, :unknown_scan)
  @add_step(event, :scan)
  item = Item { event, code, product }
  @load.add_item(item, policy)
  @scale.add_scan(event)
  @recent = with_latest(item, @recent, policy.limits.recent_scans)
}

fn Timeline.void(edit self, event: Size, item: Item?, policy: Policy) {
  if item is some(voided) { @load.void(voided, policy) }
  recent = @recent.map(each => if item?.event == each.event {
    Item { ..each, status: :voided }
  } else {
    each
  })

  @voids.count += 1
  @add_step(event, :void(Void {
    is_allowed: @voids.count <= policy.limits.voids,
    item,
    drops: @drops,
    recent,
    spare_grams: @spare_grams(),
    held_grams: @scale.held_grams(),
  }))

  @recent = recent
  @voids.latest = item
  if edit @payment is some(asked) { asked.is_before_void = true }
}

fn Timeline.skip(edit self, event: Size, scan: Size, policy: Policy) {
  @skips += 1
  @add_step(event, :skip(@skips <= policy.limits.skips))
  @recent =
    @recent.map(item => if item.event == scan { Item { ..item, status: :skipped } } else { item })
}

fn Timeline.weigh(edit self, event: Size, reading: Reading, policy: Policy) {
  claim @is_settled == reading.settled

  // An unsettled reading's weight is forgotten, so no later call can come from it.
  claim if not reading.settled { identical(self, Timeline { ..old self, is_settled: false }) }

  @is_settled = reading.settled
  if not reading.settled { return }

  change = @scale.settle_at(reading.grams, policy)
  if change == 0 { return }

  if change > 0 { @add_rise(event, change, policy) } else { @add_drop(event, -change, policy) }
  @bags.are_expected = false
  @voids.latest = none
}

fn Timeline.add_rise(edit self, event: Size, grams: Difference, policy: Policy) {
  is_declared = @bags.explain_rise(grams, @is_late_for_bags, policy)
  if is_declared {
    @bags.grams += grams
    @load.add_declared_bags(grams)
  }

  rise = Rise {
    grams,
    is_late_for_bags: @is_late_for_bags,
    drops: @drops,
    spare_grams: @spare_grams(),
  }

  @add_step(event, if is_declared { :my_bags(rise) } else { :rise(rise) })
}

fn Timeline.add_drop(edit self, event: Size, grams: Difference, policy: Policy) {
  // Waiting for the scale mustn't count against a shopper who had bagged everything. The drop may
  // also be a voided item, which was coming out as they asked to pay.
  @add_payment(is_before_drop: true)
  @add_step(event, :drop(Drop {
    grams,
    own_bags_needed: @load.own_bags_needed(grams, @scale.level, policy),
    spare_grams: @spare_grams(),
    voided: @voids.latest,
  }))

  @drops = with_latest(EarlierDrop { event, grams }, @drops, policy.limits.recent_drops)
}

fn Timeline.spare_grams(self) -> Int { @load.heaviest_grams - @scale.level }

inline fn with_latest<T: Copy>(take latest: T, earlier: [T], limit: Size) -> List<T> {
  var all = copy earlier
  all.insert(0, latest)
  all.truncate(limit)
  all
}
