// The routes for each store's policy. A store exists once it has one.
import json { Json }
import server/http { Request, Response }
import server/verbs { Verbs }
import ./access { Analyst, Engineer }
import ./paging
import ./state { database }
import ./tolerances { Name, Policy }

pub fn add_routes(edit router: http.Router<Text>) {
  router.read("GET /stores", list)
  router.read("GET /stores/:store", show)

  // allow(mass-assignment): an engineer sets every field of a policy
  router.write("PUT /stores/:store", put)
}

data Stores is Json { stores: List<Text>, next: Text? }

fn list(_: Analyst, request: Request, wanted: paging.Wanted) -> Stores {
  database.read(request, state => {
    page = state.policies.all().page<Text>(wanted.from, wanted.limit, (store, _) => store)
    Stores { stores: page.items, next: page.next }
  })
}

fn show(_: Analyst, store: Name) -> Policy { database.state().policy_of(store) }

fn put(engineer: Engineer, request: Request, store: Name, policy: Policy) -> Response {
  database.write(request, engineer.caller, (state, tx) => {
    access.confirm_engineer(tx)
    state.policies.put(store, policy)
    http.json_of(200, policy)
  })
}
