// Analysts' drafts: what one may name, its version, and how it's laid over the stored tolerances.
part draft_spec, draft_v1

import codec
import json { Json }
import sha256
import server/store
import ./tolerances {
  Explanation, Grams, ItemsTogether, MyBagsGrams, Name, OwnBag, OwnBags, Policy, Presses, Product,
  RecentDrops, RecentScans, SearchLimits,
}

// Changes to try on one store. Whatever a draft leaves out stays as it's stored.
pub data Draft { policy: DraftPolicy? = none, products: Map<Name, DraftProduct> = Map() }
pub Draft is Json

pub data DraftPolicy {
  accepts: List<Explanation>? = none,
  noise_grams: Grams? = none,
  own_bag: DraftOwnBag? = none,
  limits: DraftLimits? = none,
  my_bags_grams: MyBagsGrams? = none,
}

pub DraftPolicy is Json { null_is_none = false }

// A range needs both ends, since one alone could cross the other end that's stored at a replay.
pub data DraftOwnBag { min_grams: Grams, max_grams: Grams }
  where min_grams <= max_grams, "min_grams can't be more than max_grams"

pub data DraftLimits {
  recent_scans: RecentScans? = none,
  items_together: ItemsTogether? = none,
  recent_drops: RecentDrops? = none,
  own_bags: OwnBags? = none,
  voids: Presses? = none,
  skips: Presses? = none,
}

pub DraftLimits is Json { null_is_none = false }

pub data DraftProduct { min_grams: Grams, max_grams: Grams, exempt: Bool? = none }
  where min_grams <= max_grams, "min_grams can't be more than max_grams"

pub DraftProduct is Json { null_is_none = false }

// Stands for the draft's values. It's a whole SHA-256, so that nobody can craft another draft with
// the same one.
pub fn Draft.version(self) -> Text { codec.base64_url(sha256.sha256(json.encode(@normalized()))) }

// The same values in a standard order, with no repeats, and no part that names nothing.
fn Draft.normalized(self) -> Draft {
  var policy = @policy else DraftPolicy {}
  policy.accepts = policy.accepts.map(listed => Explanation.all.filter(each => listed.has(each)))
  if policy.limits == (DraftLimits {}) { policy.limits = none }
  Draft {
    ..self,
    policy: if policy == (DraftPolicy {}) { none } else { policy },
    products: Map.of(@products.keys().sorted(), code => (code, @products[code])),
  }
}

// The policy that a replay tries, and that adopting the draft stores.
pub fn Draft.policy_over(self, stored: Policy) -> Policy { @policy?.applied_to(stored) else stored }

fn DraftPolicy.applied_to(self, stored: Policy) -> Policy {
  own_bag = @own_bag.map(bag => OwnBag { min_grams: bag.min_grams, max_grams: bag.max_grams })
  Policy {
    accepts: @accepts else stored.accepts,
    noise_grams: @noise_grams else stored.noise_grams,
    own_bag: own_bag else stored.own_bag,
    limits: SearchLimits {
      recent_scans: @limits?.recent_scans else stored.limits.recent_scans,
      items_together: @limits?.items_together else stored.limits.items_together,
      recent_drops: @limits?.recent_drops else stored.limits.recent_drops,
      own_bags: @limits?.own_bags else stored.limits.own_bags,
      voids: @limits?.voids else stored.limits.voids,
      skips: @limits?.skips else stored.limits.skips,
    },
    my_bags_grams: @my_bags_grams else stored.my_bags_grams,
  }
}

pub fn DraftProduct.applied_to(self, stored: Product?) -> Product {
  exempt = @exempt else stored?.exempt else false
  Product { min_grams: @min_grams, max_grams: @max_grams, exempt }
}
