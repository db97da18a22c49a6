// The rules of an account. An account has one move for each step, which says what the shopper did.
// A move has to fit its step, and be possible after the moves before it.
part moves_proof

import ./accepted
import ./account { Entry }
import ./events { Event }
import ./reported { but_last }
import ./timeline { Catalog, Drop, EarlierDrop, EarlierDrops, Item, RecentItems, Rise, Step, Void }
import ./tolerances { Explanation, Policy }
import ./weights { Span }

// A set of recent items or recent drops, with a bit for each age.
pub type Ages = u8

pub fn includes(ages: Ages, age: Int) -> Bool { 0 <= age < 8 and (ages >> age) & 1 == 1 }

// `put_back` are the drops whose lifted bags return.
pub data Addition { items: Ages, has_own_bag: Bool, put_back: Ages }

// `pass` is the move for a step that isn't a change in weight. An item that's taken out has to be
// bagged again. A lifted bag may stay out, and is known only by its weight, so it comes back whole.
pub type Move = pass | add(Addition) | add_my_bags | take_out(Ages) | lift_bag | remove_voided

// Whether the next change has to be the latest voided item coming out, or may be.
pub type Removal = ruled_out | optional | due

// All that later moves need to know about earlier ones. `unbagged` are the items that are off the
// scale, and `lifted` are the drops whose bags are still out. Every age starts off the scale, as
// the items that were kept at a visit do. An age that has no item plays no part.
pub data Scene {
  unbagged: Ages = 0xFF,
  lifted: Ages = 0,
  own_bags: u8 = 0,
  removal: Removal = :ruled_out,
}

fn is_within(span: Span, grams: Int, policy: Policy) -> Bool {
  span.low - policy.noise_grams <= grams <= span.high + policy.noise_grams
}

fn range_of(item: Item) -> Span {
  Span { low: item.product.min_grams, high: item.product.max_grams }
}

fn span_of(ages: Ages, recent: RecentItems) -> Span {
  var span = Span {}
  for age, item in recent {
    if includes(ages, age) {
      span = span.plus(item.product.min_grams, item.product.max_grams)
    }
  }

  span
}

fn Addition.span(self, policy: Policy, recent: RecentItems, rise: Rise) -> Span {
  var span = span_of(@items, recent)
  for age, drop in rise.drops {
    if includes(@put_back, age) { span = span.plus(drop.grams, drop.grams) }
  }

  if @has_own_bag {
    span.plus(policy.own_bag.min_grams, policy.own_bag.max_grams)
  } else {
    span
  }
}

// How many of these items the scale has to notice.
fn count_due(ages: Ages, recent: [Item]) -> Int {
  claim result
    == range_list(0, recent.size).count(age => includes(ages, age) and recent[age].must_register())

  var count = 0
  for age, item in recent {
    if includes(ages, age) and item.must_register() { count += 1 }
  }

  count
}

fn has_voided(ages: Ages, recent: [Item]) -> Bool {
  for age, item in recent {
    if item.status is :voided and includes(ages, age) { return true }
  }

  false
}

pub fn Scene.is_all_bagged(self, recent: [Item]) -> Bool { count_due(@unbagged, recent) == 0 }

// Whether the shopper has nothing left to remove or to bag.
pub fn Scene.is_complete(self, recent: [Item]) -> Bool {
  @removal is not :due and @is_all_bagged(recent)
}

pub fn relies_on(step: Step, move: Move, explanation: Explanation) -> Bool {
  match explanation {
    :bagged_together => move is :add(addition) and count_due(addition.items, step.recent) > 1
    :rebagged => move is :take_out(_)
    :bag_lifted => move is :lift_bag or (move is :add(addition) and addition.put_back != 0)
    :late_own_bag => match (step.what, move) {
      (:rise(rise), :add(addition)) => addition.has_own_bag and rise.is_late_for_bags
      (:my_bags(rise), _) => rise.is_late_for_bags
      else => false
    }
  }
}

// Whether the move matches the step's weight, within the store's limits, and relies only on
// explanations that the store accepts.
pub fn fits(policy: Policy, step: Step, move: Move) -> Bool {
  claim never panics

  is_match = match (step.what, move) {
    (:scan | :pay | :early_pay, :pass) => true
    (:void(void), :pass) => void.is_allowed
    (:skip(is_allowed), :pass) => is_allowed
    (:rise(rise), :add(addition)) => addition_fits(policy, step.recent, rise, addition)
    (:drop(drop), :take_out(item)) => is_one_of(item, step.recent)
      and is_within(span_of(item, step.recent), drop.grams, policy)
      and not has_voided(item, step.recent)
    (:drop(drop), :remove_voided) =>
      drop.voided is some(item) and is_within(range_of(item), drop.grams, policy)
    (:my_bags(_), :add_my_bags) | (:drop(_), :lift_bag) => true
    else => false
  }

  is_match
    and Explanation.all.all(
      needed => policy.accepts.has(needed) or not relies_on(step, move, needed)
    )
}

fn addition_fits(policy: Policy, recent: RecentItems, rise: Rise, addition: Addition) -> Bool {
  addition.items <= all_ages(recent.size)
    and addition.put_back <= all_ages(rise.drops.size)
    and is_within(addition.span(policy, recent, rise), rise.grams, policy)
    and count_due(addition.items, recent) <= policy.limits.items_together
    and not has_voided(addition.items, recent)
}

fn is_one_of(ages: Ages, recent: RecentItems) -> Bool {
  ages.count_ones() == 1 and ages <= all_ages(recent.size)
}

// The set of the `count` latest ages.
fn all_ages(count: Int) -> Ages {
  require 0 <= count <= 8

  u8((1 << count) - 1)
}

// The scene that an account of the first steps leads to, or none if the store wouldn't accept it.
pub spec fn scene_after(policy: Policy, steps: [Step], account: [Move]) -> Scene? {
  if account.size == 0 { return Scene {} }
  if account.size > steps.size { return none }
  last = account.size - 1
  before = try scene_after(policy, steps, account[..last])
  if not fits(policy, steps[last], account[last]) { return none }
  before.after(policy, steps[last], account[last])
}

// Every move that fits the step. Those with newer items come first. The search settles a tie from
// the last move backward, so like items are bagged in the order of their scans.
pub fn fitting(policy: Policy, step: Step) -> List<Move> {
  claim every move: Move { result.has(move) == fits(policy, step, move) }

  candidates = match step.what {
    :rise(rise) => additions(all_ages(step.recent.size), all_ages(rise.drops.size))
    :my_bags(_) => [:add_my_bags]
    :drop(_) => removals(all_ages(step.recent.size))
    else => [:pass]
  }

  candidates.filter(move => fits(policy, step, move))
}

// Every addition of some of these items and some of these lifted bags.
fn additions(all_items: Ages, all_drops: Ages) -> List<Move> {
  claim every addition: Addition {
    if addition.items <= all_items and addition.put_back <= all_drops { result.has(:add(addition)) }
  }

  var moves = List<Move>()
  for items in 0..Int(all_items) + 1 {
    for put_back in 0..Int(all_drops) + 1 {
      bagged = Addition { items: u8(items), has_own_bag: false, put_back: u8(put_back) }
      moves.push(:add(bagged))
      moves.push(:add(Addition { ..bagged, has_own_bag: true }))
    }
  }

  moves
}

fn removals(all_items: Ages) -> List<Move> {
  claim result.has(:lift_bag) and result.has(:remove_voided)
  claim every move: Move {
    if move is :take_out(items) and items <= all_items { result.has(move) }
  }

  var moves: List<Move> = [:remove_voided, :lift_bag]
  for items in 0..Int(all_items) + 1 { moves.push(:take_out(u8(items))) }

  moves
}

// Returns the scene after a move that fits the step, or none if the move isn't possible here.
pub fn Scene.after(self, policy: Policy, step: Step, move: Move) -> Scene? {
  claim never panics

  match (step.what, move) {
    (:rise(rise), :add(addition)) =>
      (try @after_addition(policy, addition)).if_heavy_enough(policy, step.recent, rise.spare_grams)
    (:my_bags(rise), :add_my_bags) if @removal is not :due =>
      Scene { ..self, removal: :ruled_out }.if_heavy_enough(policy, step.recent, rise.spare_grams)
    (:drop(drop), _) if @adds_up(drop) =>
      (try @after_removal(policy, move)).if_heavy_enough(policy, step.recent, drop.spare_grams)
    (_, :pass) => @after_pass(policy, step)
    else => none
  }
}

fn Scene.after_pass(self, policy: Policy, step: Step) -> Scene? {
  match step.what {
    :scan => @after_scan(policy, step.recent)
    :pay if @is_complete(step.recent) => self
    :early_pay if @is_all_bagged(step.recent) => self
    :void(void) => @after_void(policy, void)
    :skip(_) => self
    else => none
  }
}

// The item was off the scale, or was the bag that was just lifted, or is too heavy to be on the
// scale, or else has yet to come out.
fn Scene.after_void(self, policy: Policy, void: Void) -> Scene? {
  item = try void.item
  if @removal is :due { return none }

  var next = Scene { ..self, removal: :ruled_out }
  if not @has_off_scale(item, void.recent) {
    was_lifted = includes(@lifted, 0)
      and void.drops.first() is some(drop)
      and is_within(range_of(item), drop.grams, policy)
    least_grams = item.product.min_grams - policy.noise_grams
    if was_lifted {
      next.lifted &= ~1
    } else if not item.product.exempt and void.held_grams < least_grams {
      // It may be in any bag that's heavy enough, so none of those can come back.
      next.lifted &= ~drops_of_at_least(least_grams, void.drops)
    } else {
      return Scene { ..self, removal: if item.product.exempt { :optional } else { :due } }
    }
  }

  next.if_heavy_enough(policy, void.recent, void.spare_grams)
}

fn drops_of_at_least(grams: Int, drops: EarlierDrops) -> Ages {
  claim every age, drop in drops { includes(result, age) == (drop.grams >= grams) }

  var ages: Ages = 0
  for age, drop in drops {
    if drop.grams >= grams { ages |= 1 << age }
  }

  ages
}

fn Scene.has_off_scale(self, item: Item, recent: [Item]) -> Bool {
  recent.find_where(each => each.event == item.event) is some(age) and includes(@unbagged, age)
}

// A change is only held to its ranges, so moving the same things again and again could add up to
// any weight. The scale can't show more than the things that a scene has on it could weigh.
fn Scene.if_heavy_enough(self, policy: Policy, recent: RecentItems, spare_grams: Int) -> Scene? {
  noise = policy.noise_grams
  own_bags = Int(@own_bags) * (policy.own_bag.max_grams + noise)
  if most_due(@unbagged, recent, policy) - own_bags - noise <= spare_grams { self } else { none }
}

// The most that the scale could show for these items. One that needn't register may be on it
// unnoticed, so it's left out.
fn most_due(ages: Ages, recent: RecentItems, policy: Policy) -> Int {
  var grams = 0
  for age, item in recent {
    // This is the search's innermost loop, and it's faster with the item tested first.
    if item.must_register() and includes(ages, age) {
      grams += item.product.max_grams + policy.noise_grams
    }
  }

  grams
}

// Taking out an item has to add up too, or it could be one that has already left in a bag.
fn Scene.adds_up(self, drop: Drop) -> Bool {
  drop.own_bags_needed is some(needed) and needed <= @own_bags
}

// Only what's off the scale can be added to it.
fn Scene.after_addition(self, policy: Policy, addition: Addition) -> Scene? {
  if addition.items & ~@unbagged != 0 or addition.put_back & ~@lifted != 0 { return none }
  if addition.has_own_bag and @own_bags >= policy.limits.own_bags { return none }
  if @removal is :due { return none }
  Scene {
    unbagged: @unbagged & ~addition.items,
    lifted: @lifted & ~addition.put_back,
    own_bags: if addition.has_own_bag { @own_bags + 1 } else { @own_bags },
    removal: :ruled_out,
  }
}

// Only what's on the scale can be taken out.
fn Scene.after_removal(self, policy: Policy, move: Move) -> Scene? {
  next = Scene { ..self, lifted: @lifted_after_drop(policy, 0), removal: :ruled_out }
  match move {
    :remove_voided if @removal is not :ruled_out => next
    _ if @removal is :due => none
    :take_out(item) if item & @unbagged == 0 => Scene { ..next, unbagged: @unbagged | item }
    :lift_bag => Scene { ..next, lifted: @lifted_after_drop(policy, 1) }
    else => none
  }
}

// Every drop gets older, and the oldest one's bag stays out for good. `latest` is the new one's
// bit.
fn Scene.lifted_after_drop(self, policy: Policy, latest: Ages) -> Ages {
  ((@lifted <<% 1) | latest) & all_ages(policy.limits.recent_drops)
}

// Every item gets older, and the oldest passes out of reach, so it can't be left to bag.
fn Scene.after_scan(self, policy: Policy, recent: [Item]) -> Scene? {
  staying = all_ages(policy.limits.recent_scans - 1)
  if count_due(@unbagged & ~staying, recent) > 0 { return none }
  Scene { ..self, unbagged: ((@unbagged & staying) << 1) | 1 }
}

// More than all the grams by which a session's moves could be off, added up.
const cost_of_explanation = 1 << 40

// How poorly a move that fits matches its step. The best account has the fewest explanations, and
// then the weights that are closest to the middles of their ranges.
pub fn cost(policy: Policy, step: Step, move: Move) -> Int {
  half_grams_off = match (step.what, move) {
    (:rise(rise), :add(addition)) =>
      half_grams_from_middle(addition.span(policy, step.recent, rise), rise.grams)
    (:drop(drop), :take_out(item)) => half_grams_from_middle(span_of(item, step.recent), drop.grams)
    (:drop(drop), :remove_voided) if drop.voided is some(item) =>
      half_grams_from_middle(range_of(item), drop.grams)
    else => 0
  }

  Explanation.all.count(needed => relies_on(step, move, needed)) * cost_of_explanation
    + half_grams_off
}

fn half_grams_from_middle(span: Span, grams: Int) -> Int {
  (span.low + span.high - 2 * grams).abs()
}
