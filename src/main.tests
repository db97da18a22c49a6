// Runs the real server on a simulated network, disk and clock. The tests here cover every route at
// once, and src/scenes has those of each feature.
import server/access_test { Customer }
import server/request_search
import server/scenarios
import ./scenes/helpers {
  add_labeled, adopt, analyst, engineer, heavier_milk, new_lane, open_store, save_draft,
}

const staff_settings = [
  "ENGINEER_TOKENS=erin:[REDACTED]",
  "ANALYST_TOKENS=anna:[REDACTED]",
]

pub fn with_server(scene: fn()) { scenarios.run(main, settings: staff_settings, scene) }

// A customer here is a store, whose only people are its lanes. The next two tests find each route
// by themselves. If one of them can't make a request work, send that route one here.
fn set_up_store(name: Str) -> Customer {
  (lane, spare) = (open_store(name), new_lane(name, "2"))
  add_labeled(lane, "{name}-first", "milk 3000 =3000 bread 3700 pay", store: name)
  for draft in ["heavier", "adopted"] { save_draft(draft, heavier_milk, name) }
  version = analyst().get("/stores/{name}/drafts/adopted/replay").text_at("version")
  expect adopt("adopted", version, name).status() == 200
  Customer {
    people: [lane],
    staff: [engineer(), analyst()],
    staff_only: [
      "/products/*",
      "/stores",
      "/stores/:store",
      "/stores/:store/lanes/*",
      "/stores/:store/drafts/*",
      "/stores/:store/sessions",
      "GET /stores/:store/sessions/:id",
      "/stores/:store/sessions/:id/label",
    ],
    refused: [
      (analyst(), "PUT DELETE /products/*"),
      (analyst(), "PUT /stores/:store"),
      (analyst(), "/stores/:store/lanes/*"),
      (analyst(), "POST /stores/:store/drafts/:name/adopt"),
    ],
    leavers: [(spare, engineer().new_request("DELETE", "/stores/{name}/lanes/2/key", ""))],
  }
}

test "each route keeps stores apart, and lanes out of the staff's routes" with scenarios {
  set_time_limit(5m)
  access_test.run(with_server, set_up_store)
}

test "no sequence of requests breaks a rule" (seed: request_search.Seed) with scenarios {
  request_search.run(with_server, seed, set_up_store)
}
