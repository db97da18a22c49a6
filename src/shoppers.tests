// Makes up sessions that come close to being explained, which random events seldom do.
import random
import ./events { Cleared, Event, Reading, Scan }
import ./shop { catalog }
import ./tolerances { Explanation, Policy, SearchLimits }

pub fn any_policy(edit rng: random.Rng) -> Policy {
  Policy {
    accepts: Explanation.all.filter(_ => rng.below(4) > 0),
    noise_grams: rng.below(3) * 4,
    limits: SearchLimits {
      recent_scans: 1 + rng.below(6),
      items_together: 2 + rng.below(2),
      recent_drops: rng.below(3),
      own_bags: rng.below(3),
    },
  }
}

// A shopper moves real things on and off the scale, and now and then one that they didn't scan.
pub fn any_session(edit rng: random.Rng) -> List<Event> {
  var events = List<Event>(), in_hand = List<Int>(), on_scale = List<Int>()
  codes = catalog.keys()
  for _ in 0..rng.below(18) {
    match rng.below(40) {
      0..=11 => {
        code = codes[rng.below(codes.size)]
        product = catalog[code]
        events.push(:scan(Scan { product: code }))
        in_hand.push(product.min_grams + rng.below(product.max_grams - product.min_grams + 1))
      }
      12..=31 => {
        if rng.below(4) > 0 {
          shift(edit rng, edit in_hand, edit on_scale)
        } else {
          shift(edit rng, edit on_scale, edit in_hand)
        }

        events.push(:reading(Reading { grams: on_scale.sum() + rng.below(3) - 1, settled: true }))
      }
      32 | 33 => in_hand.push(20 + rng.below(140))
      34 => in_hand.push(on_scale.last() else 300)
      35 | 36 => events.push(:reading(Reading { grams: rng.below(5_000), settled: false }))
      37 => events.push(:pay)
      38 => events.push(:cleared(Cleared { grams: on_scale.sum() }))
      else => if rng.below(4) == 0 { events.push(:scan(Scan { product: "caviar" })) }
    }
  }

  events
}

// Moves one thing, and often more.
fn shift(edit rng: random.Rng, edit from: List<Int>, edit to: List<Int>) {
  while not from.is_empty() {
    to.push(from.remove(rng.below(from.size)))
    if rng.below(2) == 0 { return }
  }
}
