// The data for one page of a replay, as it was at one moment.
//
// A page's events may not fit in memory, and the store doesn't keep an old state's files for as
// long as a replay can take. So they're fetched later, from newer states. That's safe because a
// session's events only grow, and it outlasts its label by 30 days (rules 6 and 13 in NOTES.md).
//
// A compaction can end even a short read. Unlike `database.read`, `store.read_state` then fails
// without ending the request, so it can be tried again.
import backoff
import error
import server/store
import ./draft_tolerances { Draft }
import ./history { Label, Session }
import ./state { database, State }
import ./tolerances { Policy }

pub type Listed { id: Text, label: Label?, event_count: Size }

// Only the tables that `state` has in memory can still be read.
pub data Snapshot {
  policy: Policy,
  draft: Draft,
  state: Frozen<State>,
  labeled: store.Page<Listed>,
}

// Fails with 404 if there's no such store or draft.
pub fn of_page(store_name: Str, draft_name: Str, from: Str, limit: Int) -> Snapshot {
  backoff.retry(() => {
    state = database.state()
    policy = state.policy_of(store_name)
    draft = error.found(state.drafts.get((store_name, draft_name)))
    labeled = store.read_state(copy state, saved => {
      rows = saved.sessions.all_with_key(it => it.labeled, store_name)
      rows.page(from, limit, ((_, id), session) => {
        Listed { id, label: session.label, event_count: session.events.size }
      })
    })

    Snapshot { policy, draft, state, labeled }
  })
}

// Returns each session's id, and the session with the label and events that it had when listed.
pub fn fetch(store_name: Str, batch: [Listed]) -> List<(Text, Session)> {
  backoff.retry(() => store.read_state(database.state(), saved => {
    batch.map(listed => (listed.id, listed.session_in(saved, store_name)))
  }))
}

fn Listed.session_in(self, later: State, store_name: Str) -> Session {
  var session = later.sessions.get((store_name, @id)) else panic("a session outlasts its label")
  session.events.truncate(@event_count)
  Session { ..session, label: @label }
}
