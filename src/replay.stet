// Compares how often labeled sessions are interrupted under the stored tolerances and a draft.
import json { Json }
import ./draft_tolerances { Draft }
import ./events { Event, Reading }
import ./history { Label }
import ./search
import ./timeline { Catalog, Timeline }
import ./tolerances { Policy }

// A lane that asks for a verdict after every event. A call stands until the next visit, so there's
// at most one between two visits.
data Lane {
  policy: Policy,
  catalog: Catalog,
  line: Timeline = Timeline(),
  progress: search.Progress = search.Progress(),
  cleared_calls: Int = 0,
}

fn Lane.is_calling(self) -> Bool { @progress.is_stuck() }

fn Lane.calls(self) -> Int {
  @cleared_calls + if @is_calling() { 1 } else { 0 }
}

fn Lane.add(edit self, at: Size, event: Event) {
  if event is :cleared(_) {
    @cleared_calls = @calls()
    @progress = search.Progress()
  }

  @line.add(at, event, @policy, @catalog)
  if @line.is_settled { @progress.catch_up(@policy, @line.steps) }
}

// How many times an attendant would be called at each of two new lanes. The draft's lane skips the
// visits that it would have saved, unless the attendant changed the weight.
fn interruptions(events: [Event], take live: Lane, take draft: Lane) -> (Int, Int) {
  spec are_alike = identical(old live, old draft)
  claim if are_alike { result.0 == result.1 }

  var settled_grams = 0
  for at, event in events {
    invariant if are_alike { identical(live, draft) }

    if event is :cleared(visit)
        and live.is_calling()
        and not draft.is_calling()
        and (visit.grams - settled_grams).abs() <= draft.policy.noise_grams {
      draft.add(at, :reading(Reading { grams: visit.grams, settled: true }))
    } else {
      draft.add(at, event)
    }

    live.add(at, event)
    settled_grams = event.settled_grams() else settled_grams
  }

  (live.calls(), draft.calls())
}

// All that a replay needs of a session.
pub data LabeledSession { id: Text, label: Label, events: List<Event> }

// `live` and `draft` are the session's interruptions under each.
pub data Comparison { id: Text, label: Label, live: Int, draft: Int }

// `policy` and `catalog` are the stored ones.
pub fn compare(
  session: LabeledSession,
  policy: Policy,
  catalog: Catalog,
  draft: Draft,
) -> Comparison {
  claim if names_nothing_new(draft, session.events, policy, catalog) { result.live == result.draft }

  // It tries what `State.adopt` would store.
  claim before interruptions(events, _, tried) {
    draft.gives_policy(policy, tried.policy)
      and gives_scanned_products(draft, events, catalog, tried.catalog)
  }

  (live, drafted) = interruptions(
    session.events,
    Lane { policy, catalog },
    Lane {
      policy: draft.policy_over(policy),
      catalog: catalog_under(draft, session.events, catalog),
    },
  )

  Comparison { id: session.id, label: session.label, live, draft: drafted }
}

spec fn names_nothing_new(draft: Draft, events: [Event], policy: Policy, catalog: Catalog) -> Bool {
  has_no_new_product(draft, events, catalog)
    and if draft.policy is some(named) { named.agrees_with(policy) }
}

// A session's catalog has just the products that it scans, so only those are compared.
spec fn has_no_new_product(draft: Draft, events: [Event], catalog: Catalog) -> Bool {
  every event in events {
    if event is :scan(scan) and draft.products.get(scan.product) is some(named) {
      catalog.get(scan.product) is some(stored) and named.agrees_with(stored)
    }
  }
}

spec fn gives_scanned_products(
  draft: Draft,
  events: [Event],
  stored: Catalog,
  drafted: Catalog,
) -> Bool {
  every event in events {
    if event is :scan(scan) {
      draft.gives_product(scan.product, stored.get(scan.product), drafted.get(scan.product))
    }
  }
}

fn catalog_under(draft: Draft, events: [Event], stored: Catalog) -> Catalog {
  claim gives_scanned_products(draft, events, stored, result)
  claim if has_no_new_product(draft, events, stored) { identical(result, stored) }

  proof maps_go_by_entries()
  var drafted = copy stored
  for at, event in events {
    invariant gives_scanned_products(draft, events[..at], stored, drafted)
    invariant every code: Text {
      draft.products.has(code) or drafted.get(code) == stored.get(code)
    }

    if event is :scan(scan) and draft.products.get(scan.product) is some(product) {
      drafted[scan.product] = product.applied_to(stored.get(scan.product))
    }
  }

  drafted
}

// The last two count sessions: the honest ones that were interrupted, and those that needed an
// attendant and weren't.
pub data Tally { interruptions: Int, honest_interrupted: Int, missed: Int }

// `changed` has the sessions in which the draft makes a difference.
pub data Report { sessions: Int, live: Tally, draft: Tally, changed: List<Comparison> }
pub Report is Json

pub fn report(compared: [Comparison]) -> Report {
  claim if compared.all(each => each.live == each.draft) {
    result.live == result.draft and result.changed.is_empty()
  }

  Report {
    sessions: compared.size,
    live: tally(compared, each => each.live),
    draft: tally(compared, each => each.draft),
    changed: compared.filter(each => each.live != each.draft),
  }
}

fn tally(compared: [Comparison], calls: fn(Comparison) -> Int) -> Tally {
  Tally {
    interruptions: compared.sum(each => calls(each)),
    honest_interrupted: compared.count(each => each.label is :honest and calls(each) > 0),
    missed: compared.count(each => each.label is :needed_attendant and calls(each) == 0),
  }
}
