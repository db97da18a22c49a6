// The things that may be on the scale, other than undeclared own bags, and what they could weigh.
// They're what an attendant last left, the items kept then or scanned since, and the declared bags.
import ./events { Event, ScaleGrams }
import ./reported
import ./timeline { Catalog, Difference, Item }
import ./tolerances { Policy }
import ./weights { Range, Span, Weights }

pub type Load {
  scans: List<Size> = [],                // The position of each item's scan.
  goods: Weights = Weights(),            // What some of the things could weigh, voided or not.
  pub readonly heaviest_grams: Int = 0,  // The most that the scale could show for all of them.
}

pub spec fn Load.is_of(self, events: [Event], policy: Policy, catalog: Catalog) -> Bool {
  @scans == reported.account_scans(events, policy, catalog)
    and @heaviest_grams == reported.heaviest_load(events, policy, catalog)
    and every range: Range {
      if range.is_weighable() {
        @goods.has_one_in(range) == reported.could_weigh(events, policy, catalog, range)
      }
    }
}

pub fn Load.new() -> Load { Load {} }

// The load after a visit that leaves this weight, and keeps these items.
pub fn after_visit(left: ScaleGrams, kept: [Item], policy: Policy) -> Load {
  Load {
    scans: kept.map(item => item.event),
    goods: goods_after_visit(left, kept, policy),
    heaviest_grams: left + kept.sum(item => item.product.max_grams + policy.noise_grams),
  }
}

// Nothing is known of what an attendant leaves on the scale, so any part of it may be lifted out.
fn goods_after_visit(left: ScaleGrams, kept: [Item], policy: Policy) -> Weights {
  claim are_goods_at_visit(result, kept, left, policy)

  var goods = Weights()
  goods.include(Span { low: min(left, 0), high: max(left, 0) })
  for item in kept {
    goods.include(as_weighed(item.product.min_grams, item.product.max_grams, policy))
  }

  goods
}

spec fn are_goods_at_visit(goods: Weights, kept: [Item], left: Int, policy: Policy) -> Bool {
  every range: Range {
    if range.is_weighable() {
      goods.has_one_in(range) == reported.could_start_with(kept, left, policy, range)
    }
  }
}

pub fn Load.add_item(edit self, item: Item, policy: Policy) {
  weighed = as_weighed(item.product.min_grams, item.product.max_grams, policy)
  @scans.push(item.event)
  @goods.include(weighed)
  @heaviest_grams += weighed.high
}

// As with what an attendant leaves, any part of the bags may be lifted out.
pub fn Load.add_declared_bags(edit self, grams: Difference) {
  @goods.include(Span { low: 0, high: grams })
  @heaviest_grams += grams
}

// An exempt item needn't come out, and one that a visit didn't keep has no weight of its own here.
pub fn Load.void(edit self, item: Item, policy: Policy) {
  if not item.product.exempt and @scans.has(item.event) {
    @heaviest_grams -= item.product.max_grams + policy.noise_grams
  }
}

// The fewest own bags for which both what a drop lifted and what it left add up.
pub fn Load.own_bags_needed(self, lifted: Int, left: Int, policy: Policy) -> Int? {
  in_lifted = try @own_bags_in(lifted, policy)
  in_left = try @own_bags_in(left, policy)
  in_lifted + in_left
}

// The fewest own bags that make up this weight, along with any of the things.
fn Load.own_bags_in(self, grams: Int, policy: Policy) -> Int? {
  claim if result is some(count) {
    0 <= count <= policy.limits.own_bags
      and @goods.has_one_in(reported.less_bags(grams, count, policy))
  }

  claim every count in 0..=policy.limits.own_bags {
    if @goods.has_one_in(reported.less_bags(grams, count, policy)) {
      result is some(fewest) and fewest <= count
    }
  }

  bag = as_weighed(policy.own_bag.min_grams, policy.own_bag.max_grams, policy)
  whole = as_weighed(grams, grams, policy)
  for count in 0..=policy.limits.own_bags {
    if @goods.meets(whole.plus(-count * bag.high, -count * bag.low)) { return count }
  }

  none
}

// What the scale may show for a thing that weighs this much.
fn as_weighed(low: Int, high: Int, policy: Policy) -> Span {
  Span { low, high }.plus(-policy.noise_grams, policy.noise_grams)
}
