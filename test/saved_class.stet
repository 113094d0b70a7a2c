// Starts the built server on before_withdrawals/, which is the data of the last build in which a
// withdrawn seat kept nothing. Tia trains three classes there:
// - January is closed. Dee played 12 idle weeks, Eve drilled H2 and played 12, and Cy played a week
//   and deleted his account.
// - February is closed. Eve played 11 idle weeks, and had no rank.
// - March is open. Dee drilled H2 and played a week.
import exec
import io
import json { Json }
import settings
import web

const old_data = embed "before_withdrawals/"

const january = "ec46bfa2c8ea6e38681a0d0a2f83b8b8"
const february = "339e3bb30a5c5cb9a218348f929f20bf"
const march = "bdce32ccbc327f25b5a098ba4fb538a8"

data Login is Json { name: Text, password: Text = "a long password" }
data Joined is Json { token: Text }

data Seat {
  name: Text,
  status: Text,
  weeks_played: Int?,
  profit: Int?,
  ships_on_grade: Int?,
  open_plots: Int?,
  restored_plots: Int?,
  boreholes_drilled: Int?,
  rank: Int?,
}

data Class is Json { seats: List<Seat> }

fn Seat.row(self) -> Text {
  numbers = [
    @weeks_played,
    @profit,
    @ships_on_grade,
    @open_plots,
    @restored_plots,
    @boreholes_drilled,
    @rank,
  ]
  shown = numbers.map(number => if number is some(known) { "{known}" } else { "null" })
  "{@name} {@status} {shown.join(" ")}"
}

fn check_rows(trainer: web.Client, class: Str, expected: [Text]) {
  rows = trainer.get_json<Class>("/classes/{class}").seats.map(seat => seat.row())
  if rows[..] != expected { panic("expected {expected}, but got {rows}") }
}

fn start() -> exec.Child {
  program = settings.program("PROGRAM") else panic("PROGRAM isn't set")
  options = exec.Start { output: :pipe, overrides: exec.any_environment() }
  :started(server) = exec.start(program, options) else panic("the server didn't start")
  if Exec.stream(server, :output)?.next() is none { panic("the server didn't start") }
  server
}

fn log_in(name: Str) -> web.Client {
  url = settings.url("URL") else panic("URL isn't set")
  var api = web.Client { site: web.site(url) }
  token = api.post_json<Joined>("/login", json.encode(Login { name })).token
  api.auth = web.bearer_from_secret(copy token, url)
  api
}

// `dees_statuses` are those of her seats in January and in March.
fn check_classes(tia: web.Client, dees_statuses: (Str, Str)) {
  check_rows(tia, january, [
    "Dee {dees_statuses.0} 12 -1080000 0 0 0 0 1",
    "Eve finished 12 -1100000 0 0 0 1 2",
    "Cy withdrawn null null null null null null null",
  ])
  check_rows(tia, february, ["Eve finished 11 -1080000 0 0 0 0 1"])
  check_rows(tia, march, ["Dee {dees_statuses.1} 1 -20000 0 0 0 1 null"])
}

fn main() {
  io.make_folders("data")
  for (name, contents) in old_data { io.save("data/{name}", contents) }

  var server = start()
  tia = log_in("tia")
  check_classes(tia, ("finished", "playing"))

  leave = web.Request { method: "DELETE", body: :json(`{"password":"a long password"}`) }
  _ = log_in("dee").request("/me", leave)
  check_classes(tia, ("withdrawn", "withdrawn"))

  _ = exec.stop(server, :kill, 0s)
  server = start()
  check_classes(tia, ("withdrawn", "withdrawn"))
  _ = exec.stop(server, :term, 10s)
}
