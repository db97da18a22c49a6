// Every weight that some of a group of things could have together. A lifted bag may hold any of the
// session's items, which are too many to try in every combination.
import ./tolerances { heaviest }

// The weights from `low` to `high`.
pub data Span { low: Int = 0, high: Int = 0 }

pub fn Span.plus(self, low: Int, high: Int) -> Span { Span { low: @low + low, high: @high + high } }

// A span for proofs, whose numbers have no limit.
pub spec data Range { low: Int, high: Int }

spec fn overlaps(spans: [Span], range: Range) -> Bool {
  any span in spans { span.low <= range.high and range.low <= span.high }
}

// The spans are in order, with gaps between them. Those that no scale could show are left out.
pub type Weights { spans: List<Span> }
  claim every span in @spans { span.low <= span.high }
  claim every later in 0..@spans.size {
    every earlier in 0..later { @spans[earlier].high < @spans[later].low }
  }

pub spec fn Weights.has_one_in(self, range: Range) -> Bool { overlaps(@spans, range) }

// Whether it begins at a weight that two readings could differ by.
pub spec fn Range.is_weighable(self) -> Bool { @low <= min(@high, 2 * heaviest) }

// What the rest of a group would have to weigh, for it to be in this range with one more thing.
pub spec fn Range.without(self, low: Int, high: Int) -> Range {
  Range { low: @low - high, high: min(@high, 2 * heaviest) - low }
}

pub fn Weights.new() -> Weights {
  claim every range: Range { result.has_one_in(range) == (range.low <= 0 <= range.high) }

  Weights { spans: [Span {}] }
}

// Adds a thing to the group, by merging the spans that have it with those that don't.
pub fn Weights.include(edit self, thing: Span) {
  proved require thing.low <= thing.high
  claim every range: Range {
    if range.is_weighable() {
      @has_one_in(range)
        == ((old self).has_one_in(range)
          or (old self).has_one_in(range.without(thing.low, thing.high)))
    }
  }

  without = replace(edit @spans, [])
  var next = 0
  for at, span in without {
    invariant if at < without.size { @begins_by(without[at].low + thing.low) }

    // So far it has the first `next` spans as they were, and the first `at` with the thing added.
    invariant @is_merge_of(without[..next], without[..at], thing)

    with_thing = span.plus(thing.low, thing.high)
    while next < without.size and without[next].low <= with_thing.low {
      invariant if next < without.size { @begins_by(without[next].low) }
      invariant @is_merge_of(without[..next], without[..at], thing)

      @append(without[next])
      next += 1
    }

    if with_thing.low <= 2 * heaviest { @append(with_thing) }
  }

  for done, span in without[next..] {
    invariant if next + done < without.size { @begins_by(without[next + done].low) }
    invariant @is_merge_of(without[..next + done], without, thing)

    @append(span)
  }
}

spec fn Weights.begins_by(self, low: Int) -> Bool {
  every span in @spans { span.low <= low }
}

spec fn Weights.is_merge_of(self, plain: [Span], with_thing: [Span], thing: Span) -> Bool {
  every range: Range {
    if range.is_weighable() {
      @has_one_in(range)
        == (overlaps(plain, range) or overlaps(with_thing, range.without(thing.low, thing.high)))
    }
  }
}

fn Weights.append(edit self, span: Span) {
  proved require span.low <= span.high and @begins_by(span.low)
  claim @begins_by(span.low)
  claim every range: Range {
    if range.low <= range.high {
      @has_one_in(range)
        == ((old self).has_one_in(range) or (span.low <= range.high and range.low <= span.high))
    }
  }

  if edit @spans.last() is some(last) and span.low <= last.high + 1 {
    last.high = max(last.high, span.high)
  } else {
    @spans.push(span)
  }
}

// Whether some of the things, or none of them, could have a weight in this span.
pub fn Weights.meets(self, wanted: Span) -> Bool {
  claim result == @has_one_in(Range { low: wanted.low, high: wanted.high })

  first = @spans.partition_point(span => span.high < wanted.low)
  @spans.get(first) is some(span) and span.low <= wanted.high
}
