// Writes that are sent again under an idempotency key.
import server/scenarios { Reply, TestClient, anonymous, served_routes, stored_rows }
import ../grid { Plot }
import ./class_helpers { empty_class }
import ./helpers {
  bookings, cancel, drill, drill_all, game_count, kill_and_restart, play, schedule, sign_up,
  start_game, take_seat, with_game, with_server,
}

with scenarios

test "a game is started once for each idempotency key, even across a crash" {
  with_server(() => {
    ann = sign_up("ann").with_header("idempotency-key", "k")
    first = ann.post("/games", "")
    expect first.status() == 201

    kill_and_restart()
    expect ann.post("/games", "").text_at("id") == first.text_at("id")
    expect anonymous().post("/games", "").status() == 401
  })
}

test "a class is started, and a seat taken, once for each idempotency key" {
  with_server(() => {
    tia = sign_up("tia").with_header("idempotency-key", "k")
    ann = sign_up("ann").with_header("idempotency-key", "k")
    class = empty_class(tia)
    seated = take_seat(ann, class.codes[0])

    kill_and_restart()
    expect empty_class(tia) == class and take_seat(ann, class.codes[0]).body == seated.body
    expect tia.get("/classes").int_at("classes.size") == 1 and game_count(ann) == 1
  })
}

test "a repeat under its key doesn't cancel a plot that's been ordered again" {
  with_game((ann, game) => {
    keyed = ann.with_header("idempotency-key", "k")
    drill_all(ann, game, "H2 C6")
    first = cancel(keyed, game, "H2")
    drill_all(ann, game, "H2")

    kill_and_restart()
    expect cancel(keyed, game, "H2").body == first.body
    expect bookings(ann.get("{game}/boreholes")) == "C6 1-4, H2 2-5"
  })
}

test "a write that was refused is tried afresh under its key, until it's saved" {
  with_game((ann, game) => {
    keyed = ann.with_header("idempotency-key", "k")
    expect cancel(keyed, game, "A1").status() == 404

    drill_all(ann, game, "A1")
    saved = cancel(keyed, game, "A1")
    expect saved.status() == 200 and bookings(ann.get("{game}/boreholes")) == ""

    drill_all(ann, game, "A1")
    again = cancel(keyed, game, "A1")
    expect again.status() == 200 and again.body == saved.body
    expect bookings(ann.get("{game}/boreholes")) == "A1 1-4"
  })
}

fn strip_to_dump(plot: Str) -> Text {
  `{"do":"dig","plot":"C6","level":0,"to":"dump"}`.replace("C6", plot)
}

const haul_a_ton = `{"do":"haul","from":"dump","to":"stockpile:1","tons":1}`

// A week that strips a plot and then has as many orders as it may, which makes for a long schedule.
fn busy_week(plot: Str) -> Text { strip_to_dump(plot) + ",{haul_a_ton}".repeat(99) }

// The size of one table's saved rows, or of every table's, including the server library's.
fn stored_size(table: Str = "") -> Int {
  stored_rows(table).sum(row => row.key.size + row.value.size)
}

test "a schedule isn't stored again for each idempotency key" {
  with_game((ann, game) => {
    full = schedule(ann, game, [(1, busy_week("A1")), (2, busy_week("B1"))])
    before = stored_size()
    for key in 0..10 {
      expect schedule(ann.with_header("idempotency-key", "{key}"), game, []).body == full.body
    }

    expect stored_size() - before < full.body.size
  })
}

type OrderCount = Int where 0 <= it <= 50

// `plan` fills the next week with that many plots to strip, and that many hauls.
type Write =
  | start
  | drill(Plot)
  | cancel(Plot)
  | plan(strips: OrderCount, hauls: OrderCount)
  | play
  | delete

type Writes = List<Write> where it.size <= 12

fn send_write(player: TestClient, game: Str, week: Int, write: Write) -> Reply {
  match write {
    :start => player.post("/games", "")
    :drill(plot) => drill(player, game, "{plot}")
    :cancel(plot) => cancel(player, game, "{plot}")
    :plan(strips, hauls) => {
      plots = grid.all_plots()[..strips]
      orders = plots.map(plot => strip_to_dump("{plot}")) + List.filled_by(hauls, _ => haul_a_ton)
      schedule(player, game, [(week, orders.join(","))])
    }
    :play => play(player, game, week)
    :delete => player.delete(game)
  }
}

// The limit of 100 games doesn't cover what's saved beside them, such as the replies for repeats.
fn size_beside_games() -> Int { stored_size() - stored_size("games") }

test "any write stores little beside its game, and isn't done again under its key" (
  writes: Writes,
) {
  with_server(() => {
    ann = sign_up("ann")
    var game = start_game(ann)
    for key, write in writes {
      (keyed, week) =
        (ann.with_header("idempotency-key", "{key}"), ann.get(game).int_at("next_week"))
      before = size_beside_games()
      first = send_write(keyed, game, week, write)
      expect size_beside_games() - before <= 4_000  // as JSON, with its escapes

      games = stored_rows("games")
      again = send_write(keyed, game, week, write)
      expect stored_rows("games") == games
      if first.body.size <= 2_000 {
        expect again.status() == first.status() and again.body == first.body
      } else {
        expect again.status() == 409 and again.text_at("error") == "already_done"
      }

      if write is :delete { game = start_game(ann) }
    }

    // A new route that writes needs a case in `Write`.
    expect served_routes().count(((method, path)) => method != "GET" and path.starts_with("/games"))
      == 6
  })
}
