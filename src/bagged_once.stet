// Why one scanned item never explains two additions, unless it was taken out in between. The
// rule follows an item through an account, without looking at scenes. None of this is built.
import ./moves { Ages, Move, Scene }
import ./timeline { Step }
import ./tolerances { Policy }

pub spec fn holds(steps: [Step], account: [Move]) -> Bool {
  every item: Int {
    every second in 0..account.size {
      every first in 0..second { is_out_between(steps, account, item, first, second) }
    }
  }
}

// If both of these moves add the item, one between them takes it out.
spec fn is_out_between(steps: [Step], account: [Move], item: Int, first: Int, second: Int) -> Bool {
  if adds(steps, account, first, item) and adds(steps, account, second, item) {
    any between in first + 1..second { takes_out(steps, account, between, item) }
  }
}

// An item is known here by its number, which is 1 for the first scan.
spec fn scans_before(steps: [Step], at: Int) -> Int {
  if 0 < at <= steps.size {
    scans_before(steps, at - 1) + if steps[at - 1].what is :scan { 1 } else { 0 }
  } else {
    0
  }
}

spec fn has_item(ages: Ages, steps: [Step], at: Int, item: Int) -> Bool {
  age = scans_before(steps, at) - item
  0 <= age < 8 and moves.includes(ages, age)
}

spec fn adds(steps: [Step], account: [Move], at: Int, item: Int) -> Bool {
  0 <= at < account.size
    and account[at] is :add(addition)
    and has_item(addition.items, steps, at, item)
}

spec fn takes_out(steps: [Step], account: [Move], at: Int, item: Int) -> Bool {
  0 <= at < account.size and account[at] is :take_out(ages) and has_item(ages, steps, at, item)
}

pub proof fn if_accepted(policy: Policy, steps: [Step], account: [Move]) {
  require moves.scene_after(policy, steps, account) is not none
  claim holds(steps, account)

  prove every item: Int {
    every second in 0..account.size {
      every first in 0..second { is_out_between(steps, account, item, first, second) }
    }
  } by {
    stays_bagged(policy, steps, account, first, second, item)
    one_move(policy, steps, account, second, item)
  }
}

// Every start of an accepted account is accepted too.
proof fn start_is_accepted(policy: Policy, steps: [Step], account: [Move], count: Int) {
  require moves.scene_after(policy, steps, account) is not none, 0 <= count <= account.size
  claim moves.scene_after(policy, steps, account[..count]) is not none

  if count < account.size {
    start_is_accepted(policy, steps, account[..account.size - 1], count)
  }
}

spec fn is_off_scale(policy: Policy, steps: [Step], account: [Move], at: Int, item: Int) -> Bool {
  0 <= at <= account.size
    and moves.scene_after(policy, steps, account[..at]) is some(scene)
    and has_item(scene.unbagged, steps, at, item)
}

// Only an item that's off the scale is added, and only taking it out gets it off again.
proof fn one_move(policy: Policy, steps: [Step], account: [Move], at: Int, item: Int) {
  require moves.scene_after(policy, steps, account) is not none, 0 <= at < account.size

  spec was_off = is_off_scale(policy, steps, account, at, item)
  spec is_off = is_off_scale(policy, steps, account, at + 1, item)
  claim if adds(steps, account, at, item) { was_off and not is_off }
  claim if is_off and item <= scans_before(steps, at) {
    was_off or takes_out(steps, account, at, item)
  }

  start_is_accepted(policy, steps, account, at + 1)
  if moves.scene_after(policy, steps, account[..at]) is some(before)
      and 0 <= scans_before(steps, at) - item < 8 {
    one_age(policy, steps[at], account[at], before, scans_before(steps, at) - item)
  }
}

// The same, for the item of one age in one scene.
proof fn one_age(policy: Policy, step: Step, move: Move, before: Scene, age: Int) {
  require 0 <= age < 8

  spec after = before.after(policy, step, move)
  spec next_age = if step.what is :scan { age + 1 } else { age }
  spec was_off = moves.includes(before.unbagged, age)
  spec is_off = after is some(scene) and moves.includes(scene.unbagged, next_age)
  claim if after is not none and move is :add(addition) and moves.includes(addition.items, age) {
    was_off and not is_off
  } by {
    cases age
  }

  claim if is_off {
    was_off or (move is :take_out(ages) and moves.includes(ages, age))
  } by {
    cases age
  }
}

// An item that has been added stays on the scale until it's taken out.
proof fn stays_bagged(
  policy: Policy,
  steps: [Step],
  account: [Move],
  first: Int,
  until: Int,
  item: Int,
) {
  require moves.scene_after(policy, steps, account) is not none, 0 <= first < until <= account.size
  claim if adds(steps, account, first, item) { item <= scans_before(steps, until) }
  claim if adds(steps, account, first, item) and is_off_scale(policy, steps, account, until, item) {
    any between in first + 1..until { takes_out(steps, account, between, item) }
  }

  one_move(policy, steps, account, until - 1, item)
  if first + 1 < until { stays_bagged(policy, steps, account, first, until - 1, item) }
}
