// What the scripts in this folder share. Each starts in an empty folder, with the built program's
// path in PROGRAM and its address in URL. This file has no main, so it isn't run as one.
import exec
import io
import json { Json }
import settings
import web

// Every account in these scripts has this one.
const password: Text = "a long password"

data Login is Json { name: Text, password: Text }
data Joined is Json { token: Text }
data Confirmation is Json { password: Text }

pub fn ensure(holds: Bool, what: Str) {
  if not holds { panic("expected that {what}") }
}

// Returns once the server is listening.
pub fn start() -> exec.Child {
  program = settings.program("PROGRAM") else panic("PROGRAM isn't set")
  options = exec.Start { output: :pipe, overrides: exec.any_environment() }
  :started(server) = exec.start(program, options) else panic("the server didn't start")
  if Exec.stream(server, :output)?.next() is none { panic("the server didn't start") }
  server
}

// Starts it on the files that an earlier build saved.
pub fn start_on(old_data: [(Str, [u8])]) -> exec.Child {
  io.make_folders("data")
  for (name, contents) in old_data { io.save("data/{name}", contents) }
  start()
}

pub fn join(name: Str) -> web.Client { sign_in("/join", name) }

pub fn log_in(name: Str) -> web.Client { sign_in("/login", name) }

fn sign_in(route: Url, name: Str) -> web.Client {
  url = settings.url("URL") else panic("URL isn't set")
  var api = web.Client { site: web.site(url) }
  token = api.post_json<Joined>(route, json.encode(Login { name, password })).token
  api.auth = web.bearer_from_secret(copy token, url)
  api
}

// Deletes the player's account.
pub fn leave(player: web.Client) {
  body = json.encode(Confirmation { password })
  _ = player.request("/me", web.Request { method: "DELETE", body: :json(body) })
}
