// Starts and calls the built server, for the scripts in test/ and slow/.
import exec
import json { Json }
import settings
import web

const engineer_token = "token-of-erin-the-engineer"

// Starts the server, and waits until it says that it's ready.
pub fn start(shows_log: Bool = true) -> exec.Child {
  program = settings.program("PROGRAM") else panic("PROGRAM isn't set")
  options = exec.Start {
    output: :pipe,
    error: if shows_log { :inherit } else { :discard },
    overrides: exec.any_environment(),
    settings: [
      exec.EnvVar { name: "ENGINEER_TOKENS", value: "erin:token-of-erin-the-engineer" },
      exec.EnvVar { name: "ANALYST_TOKENS", value: "anna:token-of-anna-the-analyst" },
    ],
  }

  :started(server) = exec.start(program, options) else panic("the server didn't start")
  if Exec.stream(server, :output)?.next() is none { panic("the server didn't start") }
  server
}

pub fn stop(take server: exec.Child) {
  if exec.stop(server, :term, 10s) is not :exited(0) { panic("the server didn't stop cleanly") }
}

pub fn as_engineer() -> web.Client { client(engineer_token) }

data Issued is Json { key: Text }

// Gives bondi's first lane a key, and returns a client that has it.
pub fn new_lane(engineer: web.Client) -> web.Client {
  client(engineer.post_json<Issued>("/stores/bondi/lanes/1/key", `{}`).key)
}

fn client(take token: Text) -> web.Client {
  url = settings.url("URL") else panic("URL isn't set")
  web.Client { site: web.site(url), auth: web.bearer_from_secret(token, url) }
}

pub fn put(caller: web.Client, path: Url, body: Str) -> web.Response {
  caller.request(path, web.Request { method: "PUT", body: :json(body) })
}

// The body for these events, each of which is JSON.
pub fn submission(events: [Text]) -> Text { "\{\"events\":[{events.join(",")}]}" }
