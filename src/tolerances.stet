// What engineers maintain: how much products weigh, and what each store accepts.
import codec
import json { Json }
import sha256
import server/store

// More than any bagging scale holds.
pub const heaviest = 200_000

pub type Grams = Int where 0 <= it <= heaviest

// A product's code, or the name of a store, a lane, a session or a draft.
pub type Name = Text
  where 1 <= it.size <= 64 and it.bytes.all(b => b.is_letter() or b.is_digit() or b is '-' | '_'),
    "must be 1 to 64 letters, digits, hyphens or underscores"

// An exempt product is a light one, which may be bagged without the scale noticing. If the scale
// does notice it, it has to weigh what its range says.
pub data Product { min_grams: Grams, max_grams: Grams, exempt: Bool = false }
  where min_grams <= max_grams, "min_grams can't be more than max_grams"

pub Product is Json

// The ordinary reasons why the scale doesn't just rise by one scanned item at a time.
pub type Explanation = bagged_together | rebagged | bag_lifted | late_own_bag

// What an empty bag of the shopper's own weighs.
pub data OwnBag { min_grams: Grams = 20, max_grams: Grams = 150 }
  where min_grams <= max_grams, "min_grams can't be more than max_grams"

// The search tries every account within the limits, and its work grows about threefold with each
// scan or drop that it may look back on. So measure it before raising these ceilings.
pub type RecentScans = Int where 1 <= it <= 6
pub type RecentDrops = Int where 0 <= it <= 2
pub type ItemsTogether = Int where 2 <= it <= 6
pub type OwnBags = Int where 0 <= it <= 8

// How often a shopper may void or skip, and what their declared bags may weigh in all. Both start
// again at an attendant's visit.
pub type Presses = Int where 0 <= it <= 20
pub type MyBagsGrams = Int where 0 <= it <= 5_000

pub data SearchLimits {
  recent_scans: RecentScans = 6,      // Only this many of the latest scans can go in or come out.
  items_together: ItemsTogether = 3,  // The most in one addition, not counting exempt ones.
  recent_drops: RecentDrops = 2,      // A bag can be put back until this many more drops have come.
  own_bags: OwnBags = 4,
  voids: Presses = 3,
  skips: Presses = 3,
}

// One store's tolerances. A change in weight may be out by `noise_grams` either way.
pub data Policy {
  accepts: List<Explanation>,
  noise_grams: Grams = 5,
  own_bag: OwnBag = OwnBag {},
  limits: SearchLimits = SearchLimits {},
  my_bags_grams: MyBagsGrams = 1_000,
}

pub Policy is Json

// Changes to try on one store. Whatever a draft leaves out stays as it's stored.
pub data Draft { policy: DraftPolicy? = none, products: Map<Name, DraftProduct> = Map() }
pub Draft is Json

pub data DraftPolicy {
  accepts: List<Explanation>? = none,
  noise_grams: Grams? = none,
  own_bag: DraftOwnBag? = none,
  limits: DraftLimits? = none,
  my_bags_grams: MyBagsGrams? = none,
}

pub DraftPolicy is Json { null_is_none = false }

// A range needs both ends, since one alone could cross the other end that's stored at a replay.
pub data DraftOwnBag { min_grams: Grams, max_grams: Grams }
  where min_grams <= max_grams, "min_grams can't be more than max_grams"

pub data DraftLimits {
  recent_scans: RecentScans? = none,
  items_together: ItemsTogether? = none,
  recent_drops: RecentDrops? = none,
  own_bags: OwnBags? = none,
  voids: Presses? = none,
  skips: Presses? = none,
}

pub DraftLimits is Json { null_is_none = false }

pub data DraftProduct { min_grams: Grams, max_grams: Grams, exempt: Bool? = none }
  where min_grams <= max_grams, "min_grams can't be more than max_grams"

pub DraftProduct is Json { null_is_none = false }

// Stands for the draft's values. It's a whole SHA-256, so that nobody can craft another draft with
// the same one.
pub fn Draft.version(self) -> Text { codec.base64_url(sha256.sha256(json.encode(@normalized()))) }

// The same values in a standard order, with no repeats, and no part that names nothing.
fn Draft.normalized(self) -> Draft {
  var policy = @policy else DraftPolicy {}
  policy.accepts = policy.accepts.map(listed => Explanation.all.filter(each => listed.has(each)))
  if policy.limits == (DraftLimits {}) { policy.limits = none }
  Draft {
    ..self,
    policy: if policy == (DraftPolicy {}) { none } else { policy },
    products: Map.of(@products.keys().sorted(), code => (code, @products[code])),
  }
}

// The policy that a replay tries, and that adopting the draft stores.
pub fn Draft.policy_over(self, stored: Policy) -> Policy { @policy?.applied_to(stored) else stored }

fn DraftPolicy.applied_to(self, stored: Policy) -> Policy {
  own_bag = @own_bag.map(bag => OwnBag { min_grams: bag.min_grams, max_grams: bag.max_grams })
  Policy {
    accepts: @accepts else stored.accepts,
    noise_grams: @noise_grams else stored.noise_grams,
    own_bag: own_bag else stored.own_bag,
    limits: SearchLimits {
      recent_scans: @limits?.recent_scans else stored.limits.recent_scans,
      items_together: @limits?.items_together else stored.limits.items_together,
      recent_drops: @limits?.recent_drops else stored.limits.recent_drops,
      own_bags: @limits?.own_bags else stored.limits.own_bags,
      voids: @limits?.voids else stored.limits.voids,
      skips: @limits?.skips else stored.limits.skips,
    },
    my_bags_grams: @my_bags_grams else stored.my_bags_grams,
  }
}

pub fn DraftProduct.applied_to(self, stored: Product?) -> Product {
  exempt = @exempt else stored?.exempt else false
  Product { min_grams: @min_grams, max_grams: @max_grams, exempt }
}

// Whether every value that it names is already stored.
pub spec fn DraftPolicy.agrees_with(self, stored: Policy) -> Bool {
  is_none_or(@accepts, stored.accepts)
    and is_none_or(@noise_grams, stored.noise_grams)
    and is_none_or(@own_bag?.min_grams, stored.own_bag.min_grams)
    and is_none_or(@own_bag?.max_grams, stored.own_bag.max_grams)
    and is_none_or(@limits?.recent_scans, stored.limits.recent_scans)
    and is_none_or(@limits?.items_together, stored.limits.items_together)
    and is_none_or(@limits?.recent_drops, stored.limits.recent_drops)
    and is_none_or(@limits?.own_bags, stored.limits.own_bags)
    and is_none_or(@limits?.voids, stored.limits.voids)
    and is_none_or(@limits?.skips, stored.limits.skips)
    and is_none_or(@my_bags_grams, stored.my_bags_grams)
}

pub spec fn DraftProduct.agrees_with(self, stored: Product) -> Bool {
  @min_grams == stored.min_grams
    and @max_grams == stored.max_grams
    and is_none_or(@exempt, stored.exempt)
}

spec fn is_none_or<T: Exact>(named: T?, stored: T) -> Bool {
  if named is some(value) { identical(value, stored) }
}

// Whether `drafted` has each value that the draft names, and the stored one wherever it names none.
pub spec fn Draft.gives_policy(self, stored: Policy, drafted: Policy) -> Bool {
  // A new field won't compile until it's listed here.
  Policy { accepts, noise_grams, own_bag, limits, my_bags_grams } = drafted
  SearchLimits { recent_scans, items_together, recent_drops, own_bags, voids, skips } = limits
  accepts == (@policy?.accepts else stored.accepts)
    and noise_grams == (@policy?.noise_grams else stored.noise_grams)
    and own_bag.min_grams == (@policy?.own_bag?.min_grams else stored.own_bag.min_grams)
    and own_bag.max_grams == (@policy?.own_bag?.max_grams else stored.own_bag.max_grams)
    and recent_scans == (@policy?.limits?.recent_scans else stored.limits.recent_scans)
    and items_together == (@policy?.limits?.items_together else stored.limits.items_together)
    and recent_drops == (@policy?.limits?.recent_drops else stored.limits.recent_drops)
    and own_bags == (@policy?.limits?.own_bags else stored.limits.own_bags)
    and voids == (@policy?.limits?.voids else stored.limits.voids)
    and skips == (@policy?.limits?.skips else stored.limits.skips)
    and my_bags_grams == (@policy?.my_bags_grams else stored.my_bags_grams)
}

// The same for the product with this code.
pub spec fn Draft.gives_product(self, code: Str, stored: Product?, drafted: Product?) -> Bool {
  named = @products.get(code) else return drafted == stored
  Product { min_grams, max_grams, exempt } = drafted else return false
  min_grams == named.min_grams
    and max_grams == named.max_grams
    and exempt == (named.exempt else (stored?.exempt == true))
}

// A draft used to hold a whole policy and whole products, with the defaults filled in. Nothing says
// which values its analyst wrote, so it goes on naming all of them.
data DraftV1 { policy: Policy? = none, products: Map<Name, Product> = Map() }
pub DraftV1 is store.Row

pub Draft is store.Row {
  version = 2
  fn upgrade(take old: DraftV1) -> Draft { old.upgraded() }
}

fn DraftV1.upgraded(self) -> Draft {
  var products = Map<Name, DraftProduct>()
  for code, product in @products {
    Product { min_grams, max_grams, exempt } = product
    products[code] = DraftProduct { min_grams, max_grams, exempt }
  }

  Draft { policy: @policy.map(policy => naming_all_of(policy)), products }
}

// The fields that a policy has gained since then are left out.
fn naming_all_of(policy: Policy) -> DraftPolicy {
  OwnBag { min_grams, max_grams } = policy.own_bag
  SearchLimits { recent_scans, items_together, recent_drops, own_bags, .. } = policy.limits
  DraftPolicy {
    accepts: policy.accepts,
    noise_grams: policy.noise_grams,
    own_bag: DraftOwnBag { min_grams, max_grams },
    limits: DraftLimits { recent_scans, items_together, recent_drops, own_bags },
  }
}
