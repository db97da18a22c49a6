// What engineers maintain: how much products weigh, and what each store accepts.
import json { Json }

// More than any bagging scale holds.
pub const heaviest = 200_000

pub type Grams = Int where 0 <= it <= heaviest

// A product's code, or the name of a store, a lane, a session or a draft.
pub type Name = Text
  where 1 <= it.size <= 64 and it.bytes.all(b => b.is_letter() or b.is_digit() or b is '-' | '_'),
    "must be 1 to 64 letters, digits, hyphens or underscores"

// An exempt product is a light one, which may be bagged without the scale noticing. If the scale
// does notice it, it has to weigh what its range says.
pub data Product { min_grams: Grams, max_grams: Grams, exempt: Bool = false }
  where min_grams <= max_grams, "min_grams can't be more than max_grams"

pub Product is Json
