// Finds the scan that a void or a skip is for, which may be from before an attendant's visit.
import ./events { Event }
import ./reported { but_last }

data Line { product: Text, is_skipped: Bool = false }

// It has a place for each event, with a line at each scan that isn't voided.
pub type Receipt { lines: List<Line?> = [] }

pub spec fn Receipt.is_of(self, events: [Event]) -> Bool {
  @lines.size == events.size and every at, line in @lines { line == line_at(at, events) }
}

spec fn line_at(at: Size, events: [Event]) -> Line? {
  some(:scan(scan)) = events.get(at) else return none
  if reported.voided_scans(events).has(at) { return none }
  Line { product: scan.product, is_skipped: reported.skipped_scans(events).has(at) }
}

pub fn Receipt.new() -> Receipt { Receipt {} }

// Adds the session's next event. For a void or a skip, it returns the position of the scan, if
// there is one.
pub fn Receipt.add(edit self, event: Event) -> Size? {
  claim every events: [Event] {
    if events.last() == event and (old self).is_of(but_last(events)) {
      @is_of(events) and result == reported.named_scan(events)
    }
  }

  @lines.push(if event is :scan(scan) { Line { product: scan.product } } else { none })
  match event {
    :void(named) => @void(named.product)
    :skip(named) => @skip(named.product)
    :scan(_) | :reading(_) | :pay | :cleared(_) | :my_bags => none
  }
}

fn Receipt.void(edit self, product: Str) -> Size? {
  at = try @lines.find_last_where(each => each is some(line) and line.product == product)
  @lines[at] = none
  at
}

fn Receipt.skip(edit self, product: Str) -> Size? {
  at = try @lines.find_last_where(
    each => each is some(line) and line.product == product and not line.is_skipped
  )

  @lines[at] = Line { product, is_skipped: true }
  at
}

// Whether every void and skip has a scan to go with it.
pub fn has_every_scan(events: [Event]) -> Bool {
  var receipt = Receipt()
  for event in events {
    if receipt.add(event) is none and event is :void(_) | :skip(_) { return false }
  }

  true
}
