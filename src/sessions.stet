// The routes by which lanes get their answers, and analysts label what they sent.
import error
import format
import json { Json }
import server/http { Request, Response }
import server/jobs
import server/saved_state { Tx }
import server/verbs { Verbs }
import ./access { Analyst, Lane }
import ./events { Event }
import ./history { Label, Session }
import ./paging
import ./receipt
import ./state { database, State }
import ./tolerances { Name }
import ./verdict { Decision, Verdict }

pub fn add_routes(edit router: http.Router<Text>) {
  router.write("PUT /stores/:store/sessions/:id", submit)
  router.read("GET /stores/:store/sessions", list)
  router.read("GET /stores/:store/sessions/:id", show)
  router.write("PUT /stores/:store/sessions/:id/label", put_label)
  router.write("DELETE /stores/:store/sessions/:id/label", delete_label)
  router.background(() => jobs.when_due(database, s => s.sessions.times(it => it.expires), expire))
}

// A trolley of 200 items takes about 600.
type Events = List<Event> where it.size <= 2_000, "can have at most 2,000 events"

// A lane sends the whole session each time, so it can repeat a request that got no reply.
data Submission is Json { events: Events }
  where receipt.has_every_scan(events), "a void or a skip has no scan to go with it"

fn submit(lane: Lane, request: Request, id: Name, submission: Submission) -> Response {
  // The only verdict that's sent is the one on these events, at the lane's own store.
  claim before http.json_of<Verdict>(_, sent) {
    any State.verdict_on(_, store, judged) returned verdict {
      store == lane.store and judged == submission.events and sent == verdict
    }
  }

  // No verdict is sent until these very events have been recorded, as this lane's.
  claim before http.json_of<Verdict>(_, sent) {
    any record(_, key, submitted) returned _ {
      key == (lane.store, id)
        and submitted.lane == lane.name()
        and submitted.events == submission.events
        and submitted.decision == sent.decision
    }
  }

  answer = database.read(request, state => state.verdict_on(lane.store, submission.events))
  database.write(request, lane.caller, (state, tx) => {
    access.confirm_lane(tx, lane.store, lane.name())
    record(edit state, (lane.store, id), Session {
      lane: lane.name(),
      events: submission.events,
      decision: answer.decision,
      submitted_at: tx.now,
    })

    http.json_of(200, answer)
  })
}

fn record(edit state: State, key: (Text, Text), take submitted: Session) {
  spec earlier = (old state).sessions.row(key)
  spec sent = (old submitted).events

  // A lane is only refused if the session is another's, or its events contradict the stored ones.
  claim succeeds
    == if earlier is some(was) {
      was.lane == (old submitted).lane
        and (was.events.is_prefix_of(sent) or sent.is_prefix_of(was.events))
    }

  // What's stored then begins with all that it sent, and with all that was there.
  claim if succeeds {
    state.sessions.row(key) is some(now)
      and sent.is_prefix_of(now.events)
      and if earlier is some(was) { was.events.is_prefix_of(now.events) }
  }

  saved = state.sessions.get(key) else return state.sessions.insert(key, submitted)
  if saved.lane != submitted.lane {
    fail error.conflict("another lane has a session with this id", code: "session_taken")
  }

  if history.begins_with(submitted.events, saved.events) {
    return state.sessions.put(key, Session {
      ..submitted,
      label: saved.label,
      unlabeled_at: saved.unlabeled_at,
    })
  }

  // A request that was overtaken by a later one is answered, and changes nothing.
  if not history.begins_with(saved.events, submitted.events) {
    fail error.conflict("the session's earlier events were different", code: "events_changed")
  }
}

data Summary { id: Text, lane: Text, decision: Decision, submitted_at: Moment, label: Label? }
data Sessions is Json { sessions: List<Summary>, next: Text? }
data Detail is Json { summary: format.Flat<Summary>, events: List<Event> }

fn summary(id: Str, session: Session) -> Summary {
  Summary {
    id,
    lane: session.lane,
    decision: session.decision,
    submitted_at: session.submitted_at,
    label: session.label,
  }
}

fn list(_: Analyst, request: Request, store: Name, wanted: paging.Wanted) -> Sessions {
  database.read(request, state => {
    _ = state.policy_of(store)
    rows = state.sessions.all().under(store)
    page = rows.page(wanted.from, wanted.limit, ((_, id), session) => summary(id, session))
    Sessions { sessions: page.items, next: page.next }
  })
}

fn show(_: Analyst, request: Request, store: Name, id: Name) -> Detail {
  database.read(request, state => {
    session = error.found(state.sessions.get((store, id)))
    Detail { summary: format.Flat(summary(id, session)), events: session.events }
  })
}

data NewLabel is Json { label: Label }

fn put_label(analyst: Analyst, request: Request, store: Name, id: Name, new: NewLabel) -> Response {
  set_label(analyst, request, (store, id), new.label)
}

fn delete_label(analyst: Analyst, request: Request, store: Name, id: Name) -> Response {
  set_label(analyst, request, (store, id), none)
}

fn set_label(analyst: Analyst, request: Request, key: (Text, Text), label: Label?) -> Response {
  database.write(request, analyst.caller, (state, tx) => {
    access.confirm_analyst(tx)
    if not state.sessions.update(key, session => session.set_label(label, tx.now)) {
      fail error.not_found()
    }

    http.empty(204)
  })
}

fn expire(edit state: State, edit tx: Tx, key: (Text, Text)) {
  if state.sessions.get(key) is some(session) and session.has_expired(tx.now) {
    state.sessions.remove(key)
  }
}
