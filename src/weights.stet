// Every weight that some of a group of things could have together. A lifted bag may hold any of the
// session's items, which are too many to try in every combination.
import ./tolerances { heaviest }

// The weights from `low` to `high`.
pub data Span { low: Int = 0, high: Int = 0 }

pub fn Span.plus(self, low: Int, high: Int) -> Span { Span { low: @low + low, high: @high + high } }

// The spans are in order, with gaps between them. Those that no scale could show are left out.
pub type Weights { spans: List<Span> }

pub fn Weights.new() -> Weights { Weights { spans: [Span {}] } }

// Adds a thing to the group.
pub fn Weights.include(edit self, thing: Span) {
  with_thing = @spans.map(span => span.plus(thing.low, thing.high))
  var all = @spans + with_thing.filter(span => span.low <= 2 * heaviest)
  all.sort_by_int(span => span.low)
  @spans.clear()
  for span in all {
    if edit @spans.last() is some(last) and span.low <= last.high + 1 {
      last.high = max(last.high, span.high)
    } else {
      @spans.push(span)
    }
  }
}

// Whether some of the things, or none of them, could have a weight in this span.
pub fn Weights.meets(self, wanted: Span) -> Bool {
  first = @spans.partition_point(span => span.high < wanted.low)
  @spans.get(first) is some(span) and span.low <= wanted.high
}
