// Runs the built server, for what a simulation can't show: real sockets and files, and whether the
// largest search fits in a request's time and memory.
import exec
import json
import settings
import web
import ./built_server { put, submission }

// With these, nearly every move fits every change, so the search has every scene to keep.
const loosest_policy = `{"accepts":["bagged_together","rebagged","bag_lifted","late_own_bag"],`
  + `"noise_grams":0,"own_bag":{"min_grams":0,"max_grams":1000},`
  + `"limits":{"recent_scans":6,"items_together":6,"recent_drops":2,"own_bags":8}}`

const loosest_product = `{"min_grams":0,"max_grams":1000,"exempt":true}`

// How many events each session has. The most that a lane may send need the optimized build of
// `--thorough`. Without that, run `EVENTS=200 stet test --scripts --script-env EVENTS`.
fn session_size() -> Int { settings.int("EVENTS", 10, 2_000) else 2_000 }

// Six scans, and then rises and drops by turns.
fn longest_session() -> Text {
  events = List.filled_by(session_size(), at => {
    if at < 6 {
      json.object().put("type", "scan").put("product", "any").finish()
    } else {
      grams = if at % 2 == 0 { 10 } else { 0 }
      json.object().put("type", "reading").put("grams", grams).put("settled", true).finish()
    }
  })

  submission(events)
}

// Products of exactly 2, 4, 8 and so on grams give a lifted bag the most weights that it can have.
// Those have to be kept all through one long shop, but not for each of many that an attendant ends.
fn try_most_weights(engineer: web.Client, lane: web.Client) {
  for power in 1..=17 {
    range = json.object().put("min_grams", 1 << power).put("max_grams", 1 << power)
    _ = put(engineer, "/products/p{power}", range.put("exempt", true).finish())
  }

  for visit_every in [20, 2_000] {
    events = List.filled_by(session_size(), at => {
      if at % visit_every == 0 {
        json.object().put("type", "cleared").put("grams", 0).finish()
      } else {
        json.object().put("type", "scan").put("product", "p{at % 17 + 1}").finish()
      }
    })

    reply = put(lane, "/stores/bondi/sessions/every-{visit_every}", submission(events))
    if json.parse(reply.body).at("decision").text() != "continue" {
      panic("a shopper with only exempt items was stopped")
    }
  }
}

// A strict store calls before each of many visits, and the loosest draft skips them all. That has
// to take one search, and not one for each visit.
fn try_most_skipped_visits(engineer: web.Client, lane: web.Client) {
  events = List.filled_by(session_size(), at => {
    if at < 6 {
      json.object().put("type", "scan").put("product", "any").finish()
    } else if at % 3 == 2 {
      json.object().put("type", "cleared").put("grams", 0).finish()
    } else {
      grams = if at % 3 == 0 { 10 } else { 0 }
      json.object().put("type", "reading").put("grams", grams).put("settled", true).finish()
    }
  })

  _ = put(engineer, "/stores/bondi", `{"accepts":[]}`)
  _ = engineer.request("/stores/bondi/sessions/a/label", web.Request { method: "DELETE" })
  _ = put(lane, "/stores/bondi/sessions/visited", submission(events))
  _ = put(engineer, "/stores/bondi/sessions/visited/label", `{"label":"honest"}`)
  _ = put(engineer, "/stores/bondi/drafts/loosest", "\{\"policy\":{loosest_policy}}")
  report = json.parse(engineer.get("/stores/bondi/drafts/loosest/replay").body)
  if report.at("live").at("interruptions").int() != (events.size - 6).ceil_div(3)
      or report.at("draft").at("interruptions").int() != 0 {
    panic("the draft didn't skip every visit")
  }
}

// Each void and skip looks further back for its scan, and the last ones reach the first events.
fn try_most_presses(engineer: web.Client, lane: web.Client) {
  _ = put(engineer, "/stores/bondi", `{"accepts":[],"limits":{"voids":20,"skips":20}}`)
  events = List.filled_by(session_size(), at => {
    if at < session_size() / 3 + 1 {
      json.object().put("type", "scan").put("product", "any").finish()
    } else if at % 40 == 0 {
      json.object().put("type", "cleared").put("grams", 0).finish()
    } else {
      press = if at % 2 == 0 { "skip" } else { "void" }
      json.object().put("type", press).put("product", "any").finish()
    }
  })

  reply = put(lane, "/stores/bondi/sessions/pressed", submission(events))
  if json.parse(reply.body).at("decision").text() != "continue" {
    panic("a shopper within the limits on voids and skips was stopped")
  }
}

// This is about as many products as fit in a body, and one change has to store them all.
fn try_largest_adoption(engineer: web.Client) {
  named =
    List.filled_by(14_500, at => "\"{at.to_radix(36, 3)}\":" + `{"min_grams":1,"max_grams":2}`)
  _ = put(engineer, "/stores/bondi/drafts/largest", `{"products":{` + named.join(",") + "}}")
  replayed = json.parse(engineer.get("/stores/bondi/drafts/largest/replay").body)
  reply = engineer.request(
    "/stores/bondi/drafts/largest/adopt?version={replayed.at("version").text()}",
    web.Request { method: "POST" },
  )
  if json.parse(reply.body).at("products").entries().count() != named.size {
    panic("the largest draft wasn't adopted whole")
  }
}

fn main() {
  var server = built_server.start()
  engineer = built_server.as_engineer()
  _ = put(engineer, "/products/any", loosest_product)
  _ = put(engineer, "/stores/bondi", loosest_policy)

  lane = built_server.new_lane(engineer)
  answer = json.parse(put(lane, "/stores/bondi/sessions/a", longest_session()).body)
  if answer.at("decision").text() != "continue" { panic("the longest session wasn't explained") }
  _ = put(engineer, "/stores/bondi/sessions/a/label", `{"label":"honest"}`)
  _ = put(engineer, "/stores/bondi/drafts/strict", `{"policy":{"accepts":[]}}`)
  try_most_weights(engineer, lane)

  // All of that is really on the disk.
  _ = exec.stop(server, :kill, 0s)
  server = built_server.start()
  report = json.parse(engineer.get("/stores/bondi/drafts/strict/replay").body)
  if report.at("live").at("interruptions").int() != 0
      or report.at("draft").at("interruptions").int() != 1 {
    panic("the replay is wrong")
  }

  try_most_skipped_visits(engineer, lane)
  try_most_presses(engineer, lane)
  try_largest_adoption(engineer)
  built_server.stop(server)
}
