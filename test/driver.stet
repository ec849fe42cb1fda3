// What the scripts share: starting the built server, and calling it.
import exec
import json { Json }
import settings
import time
import web

const password = "a long password"

data Session is Json { token: Text }

pub fn start() -> exec.Child {
  program = settings.program("PROGRAM") else panic("PROGRAM isn't set")
  options = exec.Start {
    output: :pipe,
    error: :inherit,
    env: [
      exec.Variable { name: "ADMIN_NAME", value: "admin" },
      exec.Variable { name: "ADMIN_PASSWORD", value: password },
    ],
    overrides: exec.any_environment(),
  }

  :started(server) = exec.start(program, options) else panic("the server didn't start")
  if Exec.stream(server, :output)?.next() is none { panic("the server didn't start") }
  server
}

pub fn enter(path: Url, name: Str) -> web.Client {
  url = settings.url("URL") else panic("URL isn't set")
  var api = web.Client { site: web.site(url) }
  login = json.object().put("name", name).put("password", password).finish()
  token = api.post_json<Session>(path, login).token
  api.auth = web.bearer_from_secret(copy token, url)
  api
}

pub fn put(api: web.Client, path: Url, body: Str) {
  _ = api.request(path, web.Request {
    method: "PUT",
    body: :bytes("application/json", copy body.bytes),
  })
}

pub fn appoint(admin: web.Client, name: Str, role: Str) -> web.Client {
  api = enter("/join", name)
  put(admin, "/roles/{name}", json.object().put("role", role).finish())
  api
}

// The date that's this many days from today.
pub fn on(offset: Int) -> Text { "{time.date(Clock.now() + 24h * offset)}" }

pub data Step {
  document: Text,
  requires: List<Text>,
  processing_days: Int,
  validity_days: Int,
  needed_at_departure: Bool = true,
  reusable: Bool,
}

pub data Destination is Json { steps: List<Step> }

pub data Expiry { document: Text, valid_through: Text }

pub data Task is Json {
  file: Text,
  task: Text,
  document: Text?,
  apply_on: Text?,
  runs_out: List<Expiry> = [],
}

pub data Worklist is Json { items: List<Task>, next: Text? }
