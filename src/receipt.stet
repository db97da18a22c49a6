// Finds the scan that a void or a skip is for, which may be from before an attendant's visit.
import ./events { Event }

data Line { product: Text, is_skipped: Bool = false }

// It has a place for each event, with a line at each scan that isn't voided.
pub type Receipt { lines: List<Line?> = [] }

pub fn Receipt.new() -> Receipt { Receipt {} }

// Adds the session's next event. For a void or a skip, it returns the position of the scan, if
// there is one.
pub fn Receipt.add(edit self, event: Event) -> Size? {
  @lines.push(if event is :scan(scan) { Line { product: scan.product } } else { none })
  match event {
    :void(named) => @void(named.product)
    :skip(named) => @skip(named.product)
    :scan(_) | :reading(_) | :pay | :cleared(_) | :my_bags => none
  }
}

fn Receipt.void(edit self, product: Str) -> Size? {
  at = try @lines.find_last_where(each => each is some(line) and line.product == product)
  @lines[at] = none
  at
}

fn Receipt.skip(edit self, product: Str) -> Size? {
  at = try @lines.find_last_where(
    each => each is some(line) and line.product == product and not line.is_skipped
  )

  @lines[at] = Line { product, is_skipped: true }
  at
}

// Whether every void and skip has a scan to go with it.
pub fn has_every_scan(events: [Event]) -> Bool {
  var receipt = Receipt()
  for event in events {
    if receipt.add(event) is none and event is :void(_) | :skip(_) { return false }
  }

  true
}
