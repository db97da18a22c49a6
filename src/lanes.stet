// The routes by which engineers give each lane a key, and take it away.
import codec
import error
import json { Json }
import server/auth
import server/http { Request, Response }
import server/verbs { Verbs }
import ./access { Engineer, Lane }
import ./paging
import ./state { database, LaneKey }
import ./tolerances { Name }

pub fn add_routes(edit router: http.Router<Text>) {
  router.read("GET /stores/:store/lanes", list)
  router.write("POST /stores/:store/lanes/:lane/key", issue_key)
  router.write("DELETE /stores/:store/lanes/:lane/key", revoke_key)
  router.read("GET /stores/:store/whoami", who_am_i)
}

data Lanes is Json { lanes: List<Text>, next: Text? }

fn list(_: Engineer, request: Request, store: Name, wanted: paging.Wanted) -> Lanes {
  database.read(request, state => {
    _ = state.policy_of(store)
    rows = state.lane_keys.all().under(store)
    page = rows.page<Text>(wanted.from, wanted.limit, ((_, lane), _) => lane)
    Lanes { lanes: page.items, next: page.next }
  })
}

// The key is shown only here. An old one has to be revoked first, so that a mistyped name can't
// stop a lane that's working.
fn issue_key(engineer: Engineer, request: Request, store: Name, lane: Name) -> Response {
  token = auth.new_token()
  database.write(request, engineer.caller, (state, tx) => {
    access.confirm_engineer(tx)
    _ = state.policy_of(store)
    if state.lane_keys.has((store, lane)) {
      fail error.conflict("the lane has a key", code: "has_key")
    }

    state.lane_keys.insert((store, lane), LaneKey { hash: codec.hex(token.hash) })
    http.json(201, json.object().put("lane", lane).finish()).with_token("key", token)
  })
}

fn revoke_key(engineer: Engineer, request: Request, store: Name, lane: Name) -> Response {
  database.write(request, engineer.caller, (state, tx) => {
    access.confirm_engineer(tx)
    if not state.lane_keys.has((store, lane)) { fail error.not_found() }
    state.lane_keys.remove((store, lane))
    http.empty(204)
  })
}

data Identity is Json { store: Text, lane: Text }

// Lets a lane try its key without starting a session.
fn who_am_i(lane: Lane) -> Identity { Identity { store: lane.store, lane: lane.name() } }
