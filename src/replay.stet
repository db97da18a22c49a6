// Compares how often labeled sessions are interrupted under the stored tolerances and a draft.
import json { Json }
import ./events { Event }
import ./history { Label, Session }
import ./search
import ./timeline { Catalog, Timeline }
import ./tolerances { Draft, Policy }

// A lane that asks for a verdict after every event. A call stands until the next visit, so there's
// at most one between two visits.
data Lane {
  policy: Policy,
  catalog: Catalog,
  line: Timeline = Timeline(),
  progress: search.Progress = search.Progress(),
  cleared_calls: Int = 0,
}

fn Lane.is_calling(self) -> Bool { @progress.is_stuck() }

fn Lane.calls(self) -> Int {
  @cleared_calls + if @is_calling() { 1 } else { 0 }
}

fn Lane.add(edit self, at: Size, event: Event) {
  if event is :cleared(_) {
    @cleared_calls = @calls()
    @progress = search.Progress()
  }

  @line.add(at, event, @policy, @catalog)
  if @line.is_settled { @progress.catch_up(@policy, @line.steps) }
}

// How many times an attendant would be called.
fn interruptions(events: [Event], policy: Policy, catalog: Catalog) -> Int {
  var lane = Lane { policy, catalog }
  for at, event in events { lane.add(at, event) }
  lane.calls()
}

// `live` and `draft` are the session's interruptions under each.
pub data Comparison { id: Text, label: Label, live: Int, draft: Int }

// `policy` and `catalog` are the stored ones. Returns none for a session with no label.
pub fn compare(
  id: Str,
  session: Session,
  policy: Policy,
  catalog: Catalog,
  draft: Draft,
) -> Comparison? {
  label = try session.label
  var drafted = copy catalog
  for event in session.events {
    if event is :scan(scan) and draft.products.get(scan.product) is some(product) {
      drafted[scan.product] = product.applied_to(catalog.get(scan.product))
    }
  }

  Comparison {
    id,
    label,
    live: interruptions(session.events, policy, catalog),
    draft: interruptions(session.events, draft.policy?.applied_to(policy) else policy, drafted),
  }
}

// The last two count sessions: the honest ones that were interrupted, and those that needed an
// attendant and weren't.
pub data Tally { interruptions: Int, honest_interrupted: Int, missed: Int }

// `changed` has the sessions in which the draft makes a difference.
pub data Report { sessions: Int, live: Tally, draft: Tally, changed: List<Comparison> }
pub Report is Json

pub fn report(compared: [Comparison]) -> Report {
  Report {
    sessions: compared.size,
    live: tally(compared, each => each.live),
    draft: tally(compared, each => each.draft),
    changed: compared.filter(each => each.live != each.draft),
  }
}

fn tally(compared: [Comparison], calls: fn(Comparison) -> Int) -> Tally {
  Tally {
    interruptions: compared.sum(each => calls(each)),
    honest_interrupted: compared.count(each => each.label is :honest and calls(each) > 0),
    missed: compared.count(each => each.label is :needed_attendant and calls(each) == 0),
  }
}
