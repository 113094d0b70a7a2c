// Starts the built server on before_withdrawals/, which is the data of the last build in which a
// withdrawn seat kept nothing. Tia trains three classes there:
// - January is closed. Dee played 12 idle weeks, Eve drilled H2 and played 12, and Cy played a week
//   and deleted his account.
// - February is closed. Eve played 11 idle weeks, and had no rank.
// - March is open. Dee drilled H2 and played a week.
import exec
import json { Json }
import web
import ./built_server { leave, log_in, start, start_on }

const old_data = embed "before_withdrawals/"

const january = "ec46bfa2c8ea6e38681a0d0a2f83b8b8"
const february = "339e3bb30a5c5cb9a218348f929f20bf"
const march = "bdce32ccbc327f25b5a098ba4fb538a8"

data Seat {
  name: Text,
  status: Text,
  weeks_played: Int?,
  profit: Int?,
  ships_on_grade: Int?,
  open_plots: Int?,
  restored_plots: Int?,
  boreholes_drilled: Int?,
  rank: Int?,
}

data Class is Json { seats: List<Seat> }

fn Seat.row(self) -> Text {
  numbers = [
    @weeks_played,
    @profit,
    @ships_on_grade,
    @open_plots,
    @restored_plots,
    @boreholes_drilled,
    @rank,
  ]
  shown = numbers.map(number => if number is some(known) { "{known}" } else { "null" })
  "{@name} {@status} {shown.join(" ")}"
}

fn check_rows(trainer: web.Client, class: Str, expected: [Text]) {
  rows = trainer.get_json<Class>("/classes/{class}").seats.map(seat => seat.row())
  if rows[..] != expected { panic("expected {expected}, but got {rows}") }
}

// `dees_statuses` are those of her seats in January and in March.
fn check_classes(tia: web.Client, dees_statuses: (Str, Str)) {
  check_rows(tia, january, [
    "Dee {dees_statuses.0} 12 -1080000 0 0 0 0 1",
    "Eve finished 12 -1100000 0 0 0 1 2",
    "Cy withdrawn null null null null null null null",
  ])
  check_rows(tia, february, ["Eve finished 11 -1080000 0 0 0 0 1"])
  check_rows(tia, march, ["Dee {dees_statuses.1} 1 -20000 0 0 0 1 null"])
}

fn main() {
  var server = start_on(old_data)
  tia = log_in("tia")
  check_classes(tia, ("finished", "playing"))

  leave(log_in("dee"))
  check_classes(tia, ("withdrawn", "withdrawn"))

  _ = exec.stop(server, :kill, 0s)
  server = start()
  check_classes(tia, ("withdrawn", "withdrawn"))
  _ = exec.stop(server, :term, 10s)
}
