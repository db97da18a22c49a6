// A slow, plain model of what a lane is told, written from the words of README.md. It shares only
// data types with the code, keeps real sets of items, and tries every account.
import ./events { Event }
import ./timeline { Catalog }
import ./tolerances { Explanation, Policy, Product }

// One way that the session may have gone so far. Items and drops are known by their events.
data World {
  on_scale: List<Int> = [],
  bags_out: List<Int> = [],
  own_bags: Int = 0,
  explanations: Int = 0,
}

// What's the same in every world, since the last visit by an attendant.
data Facts {
  scans: List<(Int, Product)> = [],
  drops: List<(Int, Int)> = [],
  level: Int = 0,
  left_by_attendant: Int? = none,
}

// `explanations` is the fewest of any account that lets the shopper continue.
pub type Answer = go_on(explanations: Int) | wait | call

pub fn answer(events: [Event], policy: Policy, catalog: Catalog) -> Answer {
  var worlds: List<World> = [World {}], facts = Facts {}, is_settled = true, is_paying = false
  for at, event in events {
    match event {
      :cleared(cleared) => {
        worlds = [World {}]
        facts = Facts { level: cleared.grams, left_by_attendant: cleared.grams }
        is_settled = true
        is_paying = false
      }
      :pay => is_paying = true
      :scan(scan) => {
        is_paying = false
        if catalog.get(scan.product) is some(product) {
          facts.scans.push((at, product))
        } else {
          worlds.clear()
        }

        too_old = facts.scans[..max(facts.scans.size - policy.limits.recent_scans, 0)]
        worlds.retain(world => has_bagged(world, too_old))
      }
      :reading(reading) => {
        is_settled = reading.settled
        change = reading.grams - facts.level
        if is_settled and change.abs() > policy.noise_grams {
          if change < 0 and is_paying {
            worlds.retain(world => has_bagged(world, facts.scans))
            is_paying = false
          }

          facts.level = reading.grams
          worlds = Set.of(worlds.flat_map(world => {
            if change > 0 {
              after_rise(world, facts, change, policy)
            } else {
              after_drop(world, facts, at, -change, policy)
            }
          })).keys()

          if change < 0 { facts.drops.push((at, -change)) }
        }
      }
    }

    if is_paying and is_settled {
      worlds.retain(world => has_bagged(world, facts.scans))
      is_paying = false
    }
  }

  if not is_settled { return :wait }
  if worlds.is_empty() { return :call }
  finished = worlds.filter(world => has_bagged(world, facts.scans))
  :go_on(finished.map(world => world.explanations).min() else return :wait)
}

fn has_bagged(world: World, scans: [(Int, Product)]) -> Bool {
  scans.all(((at, product)) => product.exempt or world.on_scale.has(at))
}

fn subsets<T: Copy>(things: [T]) -> List<List<T>> {
  var all: List<List<T>> = [[]]
  for thing in things { all = all + all.map(some_of => some_of + [thing]) }
  all
}

fn after_rise(world: World, facts: Facts, grams: Int, policy: Policy) -> List<World> {
  off = facts.scans.last_items(policy.limits.recent_scans)
    .filter(((at, _)) => not world.on_scale.has(at))
  out = facts.drops.last_items(policy.limits.recent_drops)
    .filter(((at, _)) => world.bags_out.has(at))
  is_late = not facts.scans.is_empty() or facts.left_by_attendant is not none
  var worlds = List<World>()
  for items in subsets(off) {
    for back in subsets(out) {
      for bags in 0..=min(1, policy.limits.own_bags - world.own_bags) {
        returned = back.sum(((_, weight)) => weight)
        low = items.sum(((_, it)) => it.min_grams) + returned + bags * policy.own_bag.min_grams
        high = items.sum(((_, it)) => it.max_grams) + returned + bags * policy.own_bag.max_grams
        heavy = items.count(((_, it)) => not it.exempt)
        var used = List<Explanation>()
        if heavy > 1 { used.push(:bagged_together) }
        if not back.is_empty() { used.push(:bag_lifted) }
        if bags > 0 and is_late { used.push(:late_own_bag) }
        if grams < low - policy.noise_grams or grams > high + policy.noise_grams { continue }
        if heavy > policy.limits.items_together or used.any(it => not policy.accepts.has(it)) {
          continue
        }

        worlds.push(World {
          on_scale: (world.on_scale + items.map(((at, _)) => at)).sorted(),
          bags_out: world.bags_out.filter(lifted => back.all(((at, _)) => at != lifted)),
          own_bags: world.own_bags + bags,
          explanations: world.explanations + used.size,
        })
      }
    }
  }

  worlds
}

fn after_drop(world: World, facts: Facts, event: Int, grams: Int, policy: Policy) -> List<World> {
  var worlds = List<World>(), adds_up = false
  for taken in 0..=world.own_bags {
    for left in 0..=world.own_bags - taken {
      if could_weigh(facts, taken, grams, policy)
          and could_weigh(facts, left, facts.level, policy) {
        adds_up = true
      }
    }
  }

  if not adds_up { return worlds }
  next = World { ..world, explanations: world.explanations + 1 }
  if policy.accepts.has(:bag_lifted) {
    worlds.push(World { ..next, bags_out: world.bags_out + [event] })
  }

  for (at, item) in facts.scans.last_items(policy.limits.recent_scans) {
    is_match = item.min_grams - policy.noise_grams <= grams <= item.max_grams + policy.noise_grams
    if is_match and world.on_scale.has(at) and policy.accepts.has(:rebagged) {
      worlds.push(World { ..next, on_scale: world.on_scale.filter(other => other != at) })
    }
  }

  worlds
}

// Whether some scanned items, this many own bags and part of what an attendant left weigh `grams`.
fn could_weigh(facts: Facts, bags: Int, grams: Int, policy: Policy) -> Bool {
  left = facts.left_by_attendant else 0
  subsets(facts.scans).any(items => {
    slack = (items.size + bags + 1) * policy.noise_grams
    low = items.sum(((_, it)) => it.min_grams) + bags * policy.own_bag.min_grams + min(left, 0)
    high = items.sum(((_, it)) => it.max_grams) + bags * policy.own_bag.max_grams + max(left, 0)
    low - slack <= grams <= high + slack
  })
}
