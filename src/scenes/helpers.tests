// The callers and steps that the server's scenes share. A step is at bondi unless it's told where.
import json
import server/scenarios { Reply, TestClient, as_user }
import /src/shop

pub const milk = `{"min_grams":1020,"max_grams":1060,"exempt":false}`
pub const heavier_milk = `{"products":{"milk":{"min_grams":1020,"max_grams":1100,"exempt":false}}}`

pub fn engineer() -> TestClient {
  as_user("erin").with_header("authorization", "Bearer [REDACTED]")
}

pub fn analyst() -> TestClient {
  as_user("anna").with_header("authorization", "Bearer [REDACTED]")
}

pub fn new_lane(store: Str, name: Str) -> TestClient {
  issued = engineer().post("/stores/{store}/lanes/{name}/key", "")
  as_user("{store}-{name}").with_login(issued, token_at: "key")
}

fn put_products(codes: [Text]) {
  for code in codes {
    expect engineer().put("/products/{code}", json.encode(shop.catalog[code])).status() == 200
  }
}

// Stores the shop's staples and a store that accepts only `bagged_together`, and returns a lane.
pub fn open_store(store: Str) -> TestClient {
  put_products(shop.staples.keys())
  expect engineer().put("/stores/{store}", `{"accepts":["bagged_together"]}`).status() == 200
  new_lane(store, "1")
}

// Opens bondi with every explanation and just three products, and returns a lane.
pub fn open_lenient_store() -> TestClient {
  put_products(["milk", "bread", "chocolate"])
  policy = `{"accepts":["bagged_together","rebagged","bag_lifted","late_own_bag"]}`
  expect engineer().put("/stores/bondi", policy).status() == 200
  new_lane("bondi", "1")
}

// Opens bondi and manly, which accept no explanation, and returns a lane of each.
pub fn open_strict_stores() -> (TestClient, TestClient) {
  both = (open_store("bondi"), open_store("manly"))
  policy = `{"accepts":[],"noise_grams":8,"limits":{"own_bags":2}}`
  expect engineer().put("/stores/bondi", policy).status() == 200
  expect engineer().put("/stores/manly", `{"accepts":[]}`).status() == 200
  both
}

pub fn shown(path: Str) -> Text {
  reply = analyst().get(path)
  expect reply.status() == 200
  reply.body
}

pub fn events_body(words: Str) -> Text { json.object().put("events", shop.session(words)).finish() }

pub fn submit(lane: TestClient, id: Str, words: Str, store: Str = "bondi") -> Reply {
  lane.put("/stores/{store}/sessions/{id}", events_body(words))
}

pub fn saved_session(id: Str) -> Reply { analyst().get("/stores/bondi/sessions/{id}") }

pub fn label(id: Str, name: Str, store: Str = "bondi") -> Reply {
  analyst().put("/stores/{store}/sessions/{id}/label", json.object().put("label", name).finish())
}

pub fn unlabel(id: Str) {
  expect analyst().delete("/stores/bondi/sessions/{id}/label").status() == 204
}

// Submits a session and labels it, so that replays count it.
pub fn add_labeled(
  lane: TestClient,
  id: Str,
  words: Str,
  name: Str = "honest",
  store: Str = "bondi",
) {
  expect submit(lane, id, words, store).status() == 200
  expect label(id, name, store).status() == 204
}

pub fn save_draft(name: Str, body: Str, store: Str = "bondi") {
  expect analyst().put("/stores/{store}/drafts/{name}", body).status() == 200
}

// Returns the interruptions as stored and under the draft.
pub fn replay_counts(draft: Str) -> (Int, Int) {
  replayed = analyst().get("/stores/bondi/drafts/{draft}/replay")
  (replayed.int_at("live.interruptions"), replayed.int_at("draft.interruptions"))
}

pub fn replayed_version(name: Str, store: Str = "bondi") -> Text {
  engineer().get("/stores/{store}/drafts/{name}/replay").text_at("version")
}

pub fn adopt(name: Str, version: Str, store: Str = "bondi") -> Reply {
  engineer().post("/stores/{store}/drafts/{name}/adopt?version={version}", "")
}
