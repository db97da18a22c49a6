// Every weight that some of a group of things could have together. A lifted bag may hold any of the
// session's items, which are too many to try in every combination.
import ./tolerances { heaviest }

// The weights from `low` to `high`.
pub data Span { low: Int = 0, high: Int = 0 }

pub fn Span.plus(self, low: Int, high: Int) -> Span { Span { low: @low + low, high: @high + high } }

// The spans are in order, with gaps between them. Those that no scale could show are left out.
pub type Weights { spans: List<Span> }

pub fn Weights.new() -> Weights { Weights { spans: [Span {}] } }

// Adds a thing to the group, by merging the spans that have it with those that don't.
pub fn Weights.include(edit self, thing: Span) {
  without = replace(edit @spans, [])
  var next = 0
  for span in without {
    with_thing = span.plus(thing.low, thing.high)
    while next < without.size and without[next].low <= with_thing.low {
      @append(without[next])
      next += 1
    }

    if with_thing.low <= 2 * heaviest { @append(with_thing) }
  }

  for span in without[next..] { @append(span) }
}

// No span that's already there may begin after this one does.
fn Weights.append(edit self, span: Span) {
  if edit @spans.last() is some(last) and span.low <= last.high + 1 {
    last.high = max(last.high, span.high)
  } else {
    @spans.push(span)
  }
}

// Whether some of the things, or none of them, could have a weight in this span.
pub fn Weights.meets(self, wanted: Span) -> Bool {
  first = @spans.partition_point(span => span.high < wanted.low)
  @spans.get(first) is some(span) and span.low <= wanted.high
}
