// Follows the weight on the scale, through all of a session's visits.
import ./events { Event, ScaleGrams }
import ./reported
import ./timeline { Item, RecentItems }
import ./tolerances { Policy }

pub type Scale {
  pub readonly level: ScaleGrams = 0,     // The weight after the last change or visit.
  empty_level: ScaleGrams = 0,            // The lowest that any visit has left, if that's below 0.
  risen: Int = 0,                         // Every rise so far, added up.
  risen_at_scan: Map<Size, Int> = Map(),  // What that was at each item's scan.
}

pub spec fn Scale.is_of(self, events: [Event], policy: Policy) -> Bool {
  @level == reported.level(events, policy) and @empty_level == reported.empty_level(events)
}

pub spec fn Scale.has_rises_of(self, items: [Item], events: [Event], policy: Policy) -> Bool {
  every item in items {
    @risen_at_scan.get(item.event) is some(before)
      and @risen - before == reported.risen_since(item.event, events, policy)
  }
}

pub fn Scale.new() -> Scale { Scale {} }

pub fn Scale.held_grams(self) -> Int { @level - @empty_level }

pub fn Scale.add_scan(edit self, event: Size) { @risen_at_scan[event] = @risen }

// Takes a settled reading, and returns how far the weight went up, which is 0 if it's no change.
pub fn Scale.settle_at(edit self, grams: ScaleGrams, policy: Policy) -> Int {
  // Noise leaves the level where it was, so that a slow creep adds up to a rise.
  change = grams - @level
  if change.abs() <= policy.noise_grams { return 0 }

  @level = grams
  if change > 0 { @risen += change }
  change
}

// A visit's grams make a rise as a settled reading would, but become the level even if they don't.
pub fn Scale.add_visit(edit self, grams: ScaleGrams, policy: Policy) {
  _ = @settle_at(grams, policy)
  @level = grams
  @empty_level = min(@empty_level, grams)
}

// Returns the items for which the scale has risen too little since their scans. It's only a guess
// that they're in hand, so they become `kept`, and the shopper isn't made to bag them.
pub fn Scale.still_in_hand(self, items: RecentItems, policy: Policy) -> RecentItems {
  claim every events: [Event] {
    if @has_rises_of(items, events, policy) { result == reported.kept(items, events, policy) }
  }

  var kept = List<Item>()
  for item in items {
    if item.status is :voided { continue }
    if @risen - @risen_at_scan[item.event] < item.product.min_grams - policy.noise_grams {
      kept.push(Item { ..item, status: :kept })
    }
  }

  kept
}
