// What a draft means, for claims to use. It restates the code on purpose, and calls none of it.
part of draft_tolerances

// Whether every value that it names is already stored.
pub spec fn DraftPolicy.agrees_with(self, stored: Policy) -> Bool {
  is_none_or(@accepts, stored.accepts)
    and is_none_or(@noise_grams, stored.noise_grams)
    and is_none_or(@own_bag?.min_grams, stored.own_bag.min_grams)
    and is_none_or(@own_bag?.max_grams, stored.own_bag.max_grams)
    and is_none_or(@limits?.recent_scans, stored.limits.recent_scans)
    and is_none_or(@limits?.items_together, stored.limits.items_together)
    and is_none_or(@limits?.recent_drops, stored.limits.recent_drops)
    and is_none_or(@limits?.own_bags, stored.limits.own_bags)
    and is_none_or(@limits?.voids, stored.limits.voids)
    and is_none_or(@limits?.skips, stored.limits.skips)
    and is_none_or(@my_bags_grams, stored.my_bags_grams)
}

pub spec fn DraftProduct.agrees_with(self, stored: Product) -> Bool {
  @min_grams == stored.min_grams
    and @max_grams == stored.max_grams
    and is_none_or(@exempt, stored.exempt)
}

spec fn is_none_or<T: Exact>(named: T?, stored: T) -> Bool {
  if named is some(value) { identical(value, stored) }
}

// Whether `drafted` has each value that the draft names, and the stored one wherever it names none.
pub spec fn Draft.gives_policy(self, stored: Policy, drafted: Policy) -> Bool {
  // A new field won't compile until it's listed here.
  Policy { accepts, noise_grams, own_bag, limits, my_bags_grams } = drafted
  SearchLimits { recent_scans, items_together, recent_drops, own_bags, voids, skips } = limits
  accepts == (@policy?.accepts else stored.accepts)
    and noise_grams == (@policy?.noise_grams else stored.noise_grams)
    and own_bag.min_grams == (@policy?.own_bag?.min_grams else stored.own_bag.min_grams)
    and own_bag.max_grams == (@policy?.own_bag?.max_grams else stored.own_bag.max_grams)
    and recent_scans == (@policy?.limits?.recent_scans else stored.limits.recent_scans)
    and items_together == (@policy?.limits?.items_together else stored.limits.items_together)
    and recent_drops == (@policy?.limits?.recent_drops else stored.limits.recent_drops)
    and own_bags == (@policy?.limits?.own_bags else stored.limits.own_bags)
    and voids == (@policy?.limits?.voids else stored.limits.voids)
    and skips == (@policy?.limits?.skips else stored.limits.skips)
    and my_bags_grams == (@policy?.my_bags_grams else stored.my_bags_grams)
}

// The same for the product with this code.
pub spec fn Draft.gives_product(self, code: Str, stored: Product?, drafted: Product?) -> Bool {
  named = @products.get(code) else return drafted == stored
  Product { min_grams, max_grams, exempt } = drafted else return false
  min_grams == named.min_grams
    and max_grams == named.max_grams
    and exempt == (named.exempt else (stored?.exempt == true))
}
