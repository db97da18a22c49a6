// Replays 10,000 trolleys while the store compacts its files, which it does a minute after a start.
// A simulation can't show that, since its computing takes no time. README.md says how to run this.
import json
import tasks
import web
import /test/built_server { put, submission }

const session_count = 10_000

// 200 items, each bagged as it's scanned, and then these events.
fn trolley(more: [Text]) -> Text {
  events = List.filled_by(400, at => if at % 2 == 0 {
    json.object().put("type", "scan").put("product", "beans").finish()
  } else {
    json.object().put("type", "reading").put("grams", 245 * (at + 1)).put("settled", true).finish()
  })

  submission(events + more)
}

fn replayed(engineer: web.Client) -> List<u8> {
  engineer.request("/stores/bondi/drafts/a/replay", web.Request { timeout: 10m }).body
}

// Several analysts start a few seconds apart, so that some replay spans the whole compaction.
fn replay_back_to_back(engineer: web.Client, expected: [u8], until: MonotonicTime) {
  _ = tasks.map_index(6, analyst => {
    _ = tasks.sleep(2s * analyst)
    while Clock.monotonic() < until {
      if replayed(engineer) != expected { panic("a replay's counts changed") }
    }
  })
}

// Each of these would change the reply. s9998 and s9999 are the last sessions to be replayed.
fn change_everything(engineer: web.Client, lane: web.Client) {
  asked = Clock.monotonic()
  _ = put(lane, "/stores/bondi/sessions/s9999", trolley([`{"type":"scan","product":"caviar"}`]))
  if Clock.monotonic() - asked > 1s { panic("a replay held up a lane") }

  _ = engineer.request("/stores/bondi/sessions/s9999/label", web.Request { method: "DELETE" })
  _ = put(engineer, "/stores/bondi/sessions/s9998/label", `{"label":"needed_attendant"}`)
  _ = put(engineer, "/products/beans", `{"min_grams":1,"max_grams":2}`)
  _ = put(engineer, "/stores/bondi", `{"accepts":[],"noise_grams":0}`)
  _ = put(engineer, "/stores/bondi/drafts/a", `{}`)
}

fn main() {
  var server = built_server.start(shows_log: false)
  engineer = built_server.as_engineer()
  _ = put(engineer, "/products/beans", `{"min_grams":492,"max_grams":500}`)
  _ = put(engineer, "/stores/bondi", `{"accepts":["bagged_together","rebagged","bag_lifted"]}`)
  _ = put(engineer, "/stores/bondi/drafts/a", `{"policy":{"noise_grams":8}}`)
  lane = built_server.new_lane(engineer)
  body = trolley([])
  _ = tasks.map_index(session_count, max_tasks: 8, at => {
    _ = put(lane, "/stores/bondi/sessions/s{at}", body)
    _ = put(engineer, "/stores/bondi/sessions/s{at}/label", `{"label":"honest"}`)
  })

  built_server.stop(server)
  server = built_server.start(shows_log: false)
  until = Clock.monotonic() + 150s
  _ = put(lane, "/stores/bondi/sessions/one-more", body)
  expected = replayed(engineer)
  if json.parse(expected).at("sessions").int() != session_count { panic("sessions are missing") }
  replay_back_to_back(engineer, expected, until)

  (during, _) = tasks.all(
    () => replayed(engineer),
    () => {
      _ = tasks.sleep(1s)
      change_everything(engineer, lane)
    },
  )

  if during != expected { panic("a replay counted a change that came after its start") }
  built_server.stop(server)
}
