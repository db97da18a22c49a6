// An account as people read it, with an entry for each change in weight.
import json { Json }
import ./accepted
import ./moves { Ages, Move }
import ./reported { but_last }
import ./timeline { Item, Step }
import ./tolerances { Explanation }

// `event` is the position of the item's scan in the session.
pub data Scanned { event: Size, product: Text }
pub Scanned is Json

pub spec fn Scanned.is_of(self, item: Item) -> Bool {
  @event == item.event and @product == item.code
}

// `grams` is negative for a drop. `event` is the position of the reading that showed the change,
// and `put_back` has the events at which the bags that return were lifted.
pub data Entry {
  event: Size,
  grams: Int,
  items: List<Scanned> = [],
  own_bag: Bool = false,
  put_back: List<Size> = [],
  explanations: List<Explanation>,
}

pub Entry is Json

// `account` has a move for each of the first steps.
pub fn entries(steps: [Step], account: [Move]) -> List<Entry> {
  require account.size <= steps.size
  claim tells_of_all(result, steps, account)

  var listed = List<Entry>()
  for at, move in account {
    if steps[at].what.change() is some(grams) { listed.push(entry(steps[at], move, grams)) }
  }

  listed
}

// There's an entry for each move that's for a change in weight, in order.
pub spec fn tells_of_all(listed: [Entry], steps: [Step], account: [Move]) -> Bool {
  decreases account.size

  move = account.last() else return listed.size == 0
  step = steps.get(account.size - 1) else return false
  if step.what.change() is none { return tells_of_all(listed, steps, but_last(account)) }
  listed.last() is some(last)
    and is_entry_for(last, step, move)
    and tells_of_all(but_last(listed), steps, but_last(account))
}

spec fn is_entry_for(told: Entry, step: Step, move: Move) -> Bool {
  if step.is_latest_first() and moves.is_well_formed(step, move) {
    moves.tells_of(told, step, move) and moves.has_explanations_of(told, step, move)
  }
}

fn entry(step: Step, move: Move, grams: Int) -> Entry {
  claim if step.what.change() == grams { is_entry_for(result, step, move) }

  explanations = Explanation.all.filter(each => moves.relies_on(step, move, each))
  plain = Entry { event: step.event, grams, explanations }
  match (step.what, move) {
    (:rise(rise), :add(addition)) => Entry {
      ..plain,
      items: named(select(addition.items, step.recent)),
      own_bag: addition.has_own_bag,
      put_back: select(addition.put_back, rise.drops).map(drop => drop.event),
    }
    (_, :add_my_bags) => Entry { ..plain, own_bag: true }
    (:drop(drop), :remove_voided) if drop.voided is some(item) => Entry {
      ..plain,
      items: named([item]),
    }
    (_, :take_out(item)) => Entry { ..plain, items: named(select(item, step.recent)) }
    else => plain
  }
}

// The items that the shopper still has to bag.
pub fn left_to_bag(unbagged: Ages, recent: [Item]) -> List<Scanned> {
  claim every listed: Scanned {
    result.has(listed) == any age, item in recent {
      moves.includes(unbagged, age) and accepted.has_to_be_bagged(item) and listed.is_of(item)
    }
  }

  named(select(unbagged, recent).filter(item => item.must_register()))
}

// Returns those of these ages, oldest first.
fn select<T: Copy>(ages: Ages, recent: [T]) -> List<T> {
  spec chosen = oldest_first(ages, 0, recent.size)
  claim result.size == chosen.size
  claim every at, age in chosen { identical(result[at], recent[age]) }

  var selected = List<T>()
  for age, each in reverse recent {
    invariant selected.size == oldest_first(ages, age, recent.size).size
    invariant every at, older in oldest_first(ages, age, recent.size) {
      identical(selected[at], recent[older])
    }

    if moves.includes(ages, age) { selected.push(each) }
  }

  selected
}

// Those of these ages that are in `from..to`.
spec fn oldest_first(ages: Ages, from: Int, to: Int) -> [Int] {
  decreases to - from
  claim every age in result {
    from <= age < to and age < 8 and age >= 0 and moves.includes(ages, age)
  }

  claim every age in 0..8 {
    if from <= age < to and moves.includes(ages, age) { result.has(age) }
  }

  claim every later in 0..result.size {
    every earlier in 0..later { result[earlier] > result[later] }
  }

  if from >= to { return [] }
  older = oldest_first(ages, from + 1, to)
  if 0 <= from < 8 and moves.includes(ages, from) { older + [from] } else { older }
}

fn named(items: [Item]) -> List<Scanned> {
  items.map(item => Scanned { event: item.event, product: item.code })
}
