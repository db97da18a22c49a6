// What engineers maintain: how much products weigh, and what each store accepts.
import json { Json }

// More than any bagging scale holds.
pub const heaviest = 200_000

pub type Grams = Int where 0 <= it <= heaviest

// A product's code, or the name of a store, a lane, a session or a draft.
pub type Name = Text
  where 1 <= it.size <= 64 and it.bytes.all(b => b.is_letter() or b.is_digit() or b is '-' | '_'),
    "must be 1 to 64 letters, digits, hyphens or underscores"

// An exempt product is a light one, which may be bagged without the scale noticing. If the scale
// does notice it, it has to weigh what its range says.
pub data Product { min_grams: Grams, max_grams: Grams, exempt: Bool = false }
  where min_grams <= max_grams, "min_grams can't be more than max_grams"

pub Product is Json

// The ordinary reasons why the scale doesn't just rise by one scanned item at a time.
pub type Explanation = bagged_together | rebagged | bag_lifted | late_own_bag

// What an empty bag of the shopper's own weighs.
pub data OwnBag { min_grams: Grams = 20, max_grams: Grams = 150 }
  where min_grams <= max_grams, "min_grams can't be more than max_grams"

// The search tries every account within the limits, and its work grows about threefold with each
// scan or drop that it may look back on. So measure it before raising these ceilings.
pub type RecentScans = Int where 1 <= it <= 6
pub type RecentDrops = Int where 0 <= it <= 2
pub type ItemsTogether = Int where 2 <= it <= 6
pub type OwnBags = Int where 0 <= it <= 8

// How often a shopper may void or skip, and what their declared bags may weigh in all. Both start
// again at an attendant's visit.
pub type Presses = Int where 0 <= it <= 20
pub type MyBagsGrams = Int where 0 <= it <= 5_000

pub data SearchLimits {
  recent_scans: RecentScans = 6,      // Only this many of the latest scans can go in or come out.
  items_together: ItemsTogether = 3,  // The most in one addition, not counting exempt ones.
  recent_drops: RecentDrops = 2,      // A bag can be put back until this many more drops have come.
  own_bags: OwnBags = 4,
  voids: Presses = 3,
  skips: Presses = 3,
}

// One store's tolerances. A change in weight may be out by `noise_grams` either way.
pub data Policy {
  accepts: List<Explanation>,
  noise_grams: Grams = 5,
  own_bag: OwnBag = OwnBag {},
  limits: SearchLimits = SearchLimits {},
  my_bags_grams: MyBagsGrams = 1_000,
}

pub Policy is Json
