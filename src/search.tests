import ./shop { catalog, session }
import ./timeline

// Returns the ages that each addition is explained by, and how many steps are left unexplained.
fn additions(words: Str, policy: Policy) -> (List<u8>, Int) {
  line = timeline.of(session(words), policy, catalog)
  found = best_account(policy, line.steps, line.recent)
  added = found.moves.filter_map(move => if move is :add(addition) { addition.items } else { none })
  (added, line.steps.size - found.moves.size)
}

const strict = Policy { accepts: [] }
const together = Policy { accepts: [:bagged_together] }

test "items may be bagged in any order" {
  expect additions("milk bread 1040 1740", strict) == ([0b10, 0b01], 0)
  expect additions("milk bread 700 1740", strict) == ([0b01, 0b10], 0)
}

test "two at once is explained only where it's accepted" {
  expect additions("milk bread 1740", together) == ([0b11], 0)
  expect additions("milk bread 1740", strict) == ([], 1)
}

test "one item doesn't explain two additions" {
  expect additions("milk 1040 2080", together) == ([0b1], 1)
}

test "a later weight overturns the closest guess" {
  expect additions("beans soup 495", strict) == ([0b10], 0)
  expect additions("beans soup 495 975", strict) == ([0b01, 0b10], 0)
}

test "like items are bagged in the order of their scans" {
  expect additions("milk milk 1040", strict) == ([0b10], 0)
  expect additions("milk milk 1040 2080", strict) == ([0b10, 0b01], 0)
}
