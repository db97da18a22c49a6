// The data for one page of a replay, as it was at one moment.
//
// A page's events may not fit in memory, and the store doesn't keep an old state's files for as
// long as a replay can take. So they're fetched later, from newer states. That's safe because a
// session's events only grow, and it outlasts its label by 30 days (rule 6 in NOTES.md).
//
// A compaction can end even a short read. Unlike `database.read`, `store.read_state` then fails
// without ending the request, so it can be tried again.
import backoff
import error
import server/store
import ./draft_tolerances { Draft }
import ./history { Label }
import ./replay { LabeledSession }
import ./state { database, State }
import ./tolerances { Policy, Product }

// A labeled session whose events are yet to be fetched.
pub type Listed { id: Text, label: Label, event_count: Size }

// `products` is in memory, so it can be read for as long as the replay takes.
pub data Snapshot {
  policy: Policy,
  products: store.Table<Text, Product>,
  draft: Draft,
  labeled: store.Page<Listed>,
}

// Fails with 404 if there's no such store or draft.
pub fn of_page(store_name: Str, draft_name: Str, from: Str, limit: Int) -> Snapshot {
  backoff.retry(() => {
    state = database.state()
    policy = state.policy_of(store_name)
    draft = error.found(state.drafts.get((store_name, draft_name)))
    labeled = store.read_state(copy state, saved => list_labeled(saved, store_name, from, limit))
    Snapshot { policy, products: copy state.products, draft, labeled }
  })
}

fn list_labeled(state: State, store_name: Str, from: Str, limit: Int) -> store.Page<Listed> {
  rows = state.sessions.all_with_key(it => it.labeled, store_name)
  rows.page(from, limit, ((_, id), session) => {
    label = session.label else panic("the index only has labeled sessions")
    Listed { id, label, event_count: session.events.size }
  })
}

// Returns each session with the label and events that it had when it was listed.
pub fn fetch(store_name: Str, batch: [Listed]) -> List<LabeledSession> {
  backoff.retry(() => store.read_state(database.state(), later => {
    batch.map(listed => listed.with_events_from(later, store_name))
  }))
}

fn Listed.with_events_from(self, later: State, store_name: Str) -> LabeledSession {
  var stored = later.sessions.get((store_name, @id)) else panic("a session outlasts its label")
  stored.events.truncate(@event_count)
  LabeledSession { id: @id, label: @label, events: stored.events }
}
