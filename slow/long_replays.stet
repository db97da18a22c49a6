// Replays 10,000 trolleys while the store compacts its files, which it does a minute after a start.
// A simulation can't show that, since its computing takes no time. README.md says how to run this.
import exec
import json { Json }
import settings
import tasks
import web

const engineer_token = "token-of-erin-the-engineer"
const session_count = 10_000

data Issued is Json { key: Text }

// Starts the server, and waits until it says that it's ready.
fn start() -> exec.Child {
  program = settings.program("PROGRAM") else panic("PROGRAM isn't set")
  options = exec.Start {
    output: :pipe,
    overrides: exec.any_environment(),
    settings: [
      exec.EnvVar { name: "ENGINEER_TOKENS", value: "erin:token-of-erin-the-engineer" },
      exec.EnvVar { name: "ANALYST_TOKENS", value: "anna:token-of-anna-the-analyst" },
    ],
  }

  :started(server) = exec.start(program, options) else panic("the server didn't start")
  if Exec.stream(server, :output)?.next() is none { panic("the server didn't start") }
  server
}

fn put(client: web.Client, path: Url, body: Str) {
  _ = client.request(path, web.Request { method: "PUT", body: :json(body) })
}

// 200 items, each bagged as it's scanned, and then these events.
fn trolley(more: [Text]) -> Text {
  events = List.filled_by(400, at => if at % 2 == 0 {
    json.object().put("type", "scan").put("product", "beans").finish()
  } else {
    json.object().put("type", "reading").put("grams", 245 * (at + 1)).put("settled", true).finish()
  })

  "\{\"events\":[{(events + more).join(",")}]}"
}

fn replayed(engineer: web.Client) -> List<u8> {
  engineer.request("/stores/bondi/drafts/a/replay", web.Request { timeout: 10m }).body
}

// Several analysts start a few seconds apart, so that some replay spans the whole compaction.
fn replay_back_to_back(engineer: web.Client, expected: [u8], until: MonotonicTime) {
  _ = tasks.map_index(6, analyst => {
    _ = tasks.sleep(2s * analyst)
    while Clock.monotonic() < until {
      if replayed(engineer) != expected { panic("a replay's counts changed") }
    }
  })
}

// Each of these would change the reply. s9998 and s9999 are the last sessions to be replayed.
fn change_everything(engineer: web.Client, lane: web.Client) {
  asked = Clock.monotonic()
  put(lane, "/stores/bondi/sessions/s9999", trolley([`{"type":"scan","product":"caviar"}`]))
  if Clock.monotonic() - asked > 1s { panic("a replay held up a lane") }

  _ = engineer.request("/stores/bondi/sessions/s9999/label", web.Request { method: "DELETE" })
  put(engineer, "/stores/bondi/sessions/s9998/label", `{"label":"needed_attendant"}`)
  put(engineer, "/products/beans", `{"min_grams":1,"max_grams":2}`)
  put(engineer, "/stores/bondi", `{"accepts":[],"noise_grams":0}`)
  put(engineer, "/stores/bondi/drafts/a", `{}`)
}

fn main() {
  url = settings.url("URL") else panic("URL isn't set")
  var server = start()
  engineer = web.Client { site: web.site(url), auth: web.bearer_from_secret(engineer_token, url) }
  put(engineer, "/products/beans", `{"min_grams":492,"max_grams":500}`)
  put(engineer, "/stores/bondi", `{"accepts":["bagged_together","rebagged","bag_lifted"]}`)
  put(engineer, "/stores/bondi/drafts/a", `{"policy":{"noise_grams":8}}`)
  key = engineer.post_json<Issued>("/stores/bondi/lanes/1/key", `{}`).key
  lane = web.Client { site: web.site(url), auth: web.bearer_from_secret(copy key, url) }
  body = trolley([])
  _ = tasks.map_index(session_count, max_tasks: 8, at => {
    put(lane, "/stores/bondi/sessions/s{at}", body)
    put(engineer, "/stores/bondi/sessions/s{at}/label", `{"label":"honest"}`)
  })

  _ = exec.stop(server, :term, 10s)
  server = start()
  until = Clock.monotonic() + 150s
  put(lane, "/stores/bondi/sessions/one-more", body)
  expected = replayed(engineer)
  if json.parse(expected).at("sessions").int() != session_count { panic("sessions are missing") }
  replay_back_to_back(engineer, expected, until)

  (during, _) = tasks.all(
    () => replayed(engineer),
    () => {
      _ = tasks.sleep(1s)
      change_everything(engineer, lane)
    },
  )

  if during != expected { panic("a replay counted a change that came after its start") }
  if exec.stop(server, :term, 10s) is not :exited(0) { panic("the server didn't stop cleanly") }
}
