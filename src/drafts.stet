// The routes by which analysts try other tolerances, and engineers adopt them.
import error
import format
import json { Json }
import server/http { Request, Response }
import server/verbs { Verbs }
import ./access { Analyst, Engineer }
import ./draft_tolerances { Draft }
import ./paging
import ./replay { Comparison, Report }
import ./snapshot { Snapshot }
import ./state { catalog_for, database }
import ./tolerances { Name }

pub fn add_routes(edit router: http.Router<Text>) {
  router.read("GET /stores/:store/drafts", list)
  router.read("GET /stores/:store/drafts/:name", show)

  // allow(mass-assignment): an analyst sets every field of a draft
  router.write("PUT /stores/:store/drafts/:name", put)
  router.write("DELETE /stores/:store/drafts/:name", delete)
  router.write("POST /stores/:store/drafts/:name/adopt", adopt)
  router.with(http.Options { time_limit: 10m }, group => {
    group.read("GET /stores/:store/drafts/:name/replay", replay_sessions)
  })
}

data Drafts is Json { drafts: List<Text>, next: Text? }

fn list(_: Analyst, request: Request, store: Name, wanted: paging.Wanted) -> Drafts {
  database.read(request, state => {
    _ = state.policy_of(store)
    rows = state.drafts.all().under(store)
    page = rows.page<Text>(wanted.from, wanted.limit, ((_, name), _) => name)
    Drafts { drafts: page.items, next: page.next }
  })
}

fn show(_: Analyst, store: Name, name: Name) -> Draft {
  error.found(database.state().drafts.get((store, name)))
}

fn put(analyst: Analyst, request: Request, store: Name, name: Name, draft: Draft) -> Response {
  database.write(request, analyst.caller, (state, tx) => {
    access.confirm_analyst(tx)
    _ = state.policy_of(store)
    state.drafts.put((store, name), draft)
    http.json_of(200, draft)
  })
}

fn delete(analyst: Analyst, request: Request, store: Name, name: Name) -> Response {
  database.write(request, analyst.caller, (state, tx) => {
    access.confirm_analyst(tx)
    if not state.drafts.has((store, name)) { fail error.not_found() }
    state.drafts.remove((store, name))
    http.empty(204)
  })
}

// The engineer names the version that their replay gave.
type Version = Text where not it.is_empty(), "can't be empty"
data Seen is http.Query { version: Version }

// This changes what lanes are told, so an analyst may not.
fn adopt(engineer: Engineer, request: Request, store: Name, name: Name, seen: Seen) -> Response {
  database.write(request, engineer.caller, (state, tx) => {
    access.confirm_engineer(tx)
    http.json_of(200, state.adopt(store, name, seen.version))
  })
}

// A page is large, so that most replays take one. The counts of several pages add up.
type ReplaySize = Int where 1 <= it <= 10_000
data ReplayPage is http.Query { from: Text = "", limit: ReplaySize = 10_000 }
data Replayed is Json { report: format.Flat<Report>, version: Text, next: Text? }

// This many of the largest sessions take about 40 MB.
const sessions_at_once = 64

fn replay_sessions(
  _: Analyst,
  request: Request,
  store: Name,
  name: Name,
  wanted: ReplayPage,
) -> Replayed {
  Snapshot { policy, products, draft, labeled } =
    snapshot.of_page(store, name, wanted.from, wanted.limit)

  var compared = List<Comparison>()
  for batch in labeled.items.chunks(sessions_at_once) {
    sessions = snapshot.fetch(store, batch)
    compared += request.compute(() => sessions.map(session => {
      replay.compare(session, policy, catalog_for(products, session.events), draft)
    }))
  }

  Replayed {
    report: format.Flat(replay.report(compared)),
    version: draft.version(),
    next: labeled.next,
  }
}
