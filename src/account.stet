// An account as people read it, with an entry for each change in weight.
import json { Json }
import ./moves { Ages, Move }
import ./timeline { Item, Step }
import ./tolerances { Explanation }

// `event` is the position of the item's scan in the session.
pub data Scanned { event: Size, product: Text }
pub Scanned is Json

// `grams` is negative for a drop. `event` is the position of the reading that showed the change,
// and `put_back` has the events at which the bags that return were lifted.
pub data Entry {
  event: Size,
  grams: Int,
  items: List<Scanned> = [],
  own_bag: Bool = false,
  put_back: List<Size> = [],
  explanations: List<Explanation>,
}

pub Entry is Json

// `account` has a move for each of the first steps.
pub fn entries(steps: [Step], account: [Move]) -> List<Entry> {
  require account.size <= steps.size

  var listed = List<Entry>()
  for at, move in account {
    if steps[at].what.change() is some(grams) { listed.push(entry(steps[at], move, grams)) }
  }

  listed
}

fn entry(step: Step, move: Move, grams: Int) -> Entry {
  explanations = Explanation.all.filter(each => moves.relies_on(step, move, each))
  plain = Entry { event: step.event, grams, explanations }
  match (step.what, move) {
    (:rise(rise), :add(addition)) => Entry {
      ..plain,
      items: named(select(addition.items, step.recent)),
      own_bag: addition.has_own_bag,
      put_back: select(addition.put_back, rise.drops).map(drop => drop.event),
    }
    (_, :take_out(item)) => Entry { ..plain, items: named(select(item, step.recent)) }
    else => plain
  }
}

// The items that the shopper still has to bag.
pub fn left_to_bag(unbagged: Ages, recent: [Item]) -> List<Scanned> {
  named(select(unbagged, recent).filter(item => not item.product.exempt))
}

// Returns those of these ages, oldest first.
fn select<T: Copy>(ages: Ages, recent: [T]) -> List<T> {
  var selected = List<T>()
  for age, each in reverse recent {
    if moves.includes(ages, age) { selected.push(each) }
  }

  selected
}

fn named(items: [Item]) -> List<Scanned> {
  items.map(item => Scanned { event: item.event, product: item.code })
}
