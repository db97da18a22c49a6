// Reads the drafts that the first release saved.
part of draft_tolerances

// A draft used to hold a whole policy and whole products, with the defaults filled in. Nothing says
// which values its analyst wrote, so it goes on naming all of them.
data DraftV1 { policy: Policy? = none, products: Map<Name, Product> = Map() }
pub DraftV1 is store.Row

pub Draft is store.Row {
  version = 2
  fn upgrade(take old: DraftV1) -> Draft { old.upgraded() }
}

fn DraftV1.upgraded(self) -> Draft {
  var products = Map<Name, DraftProduct>()
  for code, product in @products {
    Product { min_grams, max_grams, exempt } = product
    products[code] = DraftProduct { min_grams, max_grams, exempt }
  }

  Draft { policy: @policy.map(policy => naming_all_of(policy)), products }
}

// The fields that a policy has gained since then are left out.
fn naming_all_of(policy: Policy) -> DraftPolicy {
  OwnBag { min_grams, max_grams } = policy.own_bag
  SearchLimits { recent_scans, items_together, recent_drops, own_bags, .. } = policy.limits
  DraftPolicy {
    accepts: policy.accepts,
    noise_grams: policy.noise_grams,
    own_bag: DraftOwnBag { min_grams, max_grams },
    limits: DraftLimits { recent_scans, items_together, recent_drops, own_bags },
  }
}
