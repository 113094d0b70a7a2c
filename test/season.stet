// Plays the built server: one season that's won outright, and a season and a class that are as
// large as the limits allow. A trainee with as many seats as they allow also leaves. All have to be
// there after a kill.
import exec
import json { Json }
import unix
import web
import ./built_server { ensure, join, leave, start }

data Borehole is Json { plot: Text }

data Dig { plot: Text, level: Int, to: Text }
data Haul { from: Text, to: Text, tons: Int }
data Replant { plot: Text }
type Order = dig(Dig) | haul(Haul) | replant(Replant)
Order is Json { tag = :member("do") }

data Plan { week: Int, orders: List<Order> }
data Schedule is Json { weeks: List<Plan> }

data Ship { number: Int, week: Int, tons: Int }
data Briefing is Json { truck_tons_per_week: Int, ships: List<Ship> }
data Land { open_plots: Int, restored_plots: Int }
data Game is Json { id: Text, profit: Int, land: Land }
data Games is Json { games: List<Game> }
data Sailing { is_on_grade: Bool }
data Outcome { sailing: Sailing? }
data Report is Json { outcome: Outcome }
data Pit { plot: Text, blocks_dug: Int, backfill_needed: Int, is_restored: Bool }
data Holding { place: Text, tons: Int }
data Mine is Json { plots: List<Pit>, places: List<Holding> }
data Ledger is Json { moves: List<Haul> }
data Estimates is Json { samples: Int }

data NewClass is Json { name: Text, trainees: List<Text> }
data Code is Json { code: Text }
data Seat { code: Text, game: Text?, boreholes_drilled: Int?, rank: Int? }
data Class is Json { id: Text, seats: List<Seat> }
data Heading { id: Text }
data Headings is Json { classes: List<Heading> }
data RealPlot { plot: Text }
data Plateau is Json { plots: List<RealPlot> }

// A solution, which spoils the game: each plot to mine, and how many blocks of waste lie on its
// three of ore.
const solution: List<(Text, Int)> = [
  ("H3", 1),
  ("C7", 1),
  ("I2", 1),
  ("B5", 1),
  ("I3", 1),
  ("C6", 1),
  ("I4", 1),
  ("B6", 1),
  ("H7", 2),
  ("I7", 2),
  ("H8", 2),
  ("I8", 2),
]

// Returns its id.
fn new_game(api: web.Client) -> Text { api.post_json<Game>("/games", `{}`).id }

fn drill(api: web.Client, game: Str, plot: Str) {
  _ = api.post_json<Borehole>("/games/{game}/boreholes", json.encode(Borehole { plot }))
}

fn schedule(api: web.Client, game: Str, take weeks: List<Plan>) {
  body = json.encode(Schedule { weeks })
  _ = api.request("/games/{game}/schedule", web.Request { method: "PATCH", body: :json(body) })
}

fn play(api: web.Client, game: Str, week: Int) -> Report {
  api.post_json<Report>("/games/{game}/weeks/{week}/play", `{}`)
}

fn solution_digs() -> Deque<Dig> {
  var digs = Deque<Dig>()
  for (plot, waste) in solution {
    digs.push_back(Dig { plot, level: 0, to: "topsoil:{plot}" })
    for level in 1..=waste + 3 {
      digs.push_back(Dig { plot, level, to: if level <= waste { "dump" } else { "stockpile:1" } })
    }
  }

  digs
}

// Spends the trucks' spare tons on the pits that have been mined out.
fn restoration(mine: Mine, unfinished: Str, spare_tons: Int) -> List<Order> {
  var orders = List<Order>(), spare = spare_tons
  var dump = mine.places.first_where(held => held.place == "dump")?.tons else 0
  for pit in mine.plots.filter(each => not each.is_restored and each.plot != unfinished) {
    tons = min(pit.backfill_needed, min(spare, dump))
    if tons > 0 {
      orders.push(:haul(Haul { from: "dump", to: "pit:{pit.plot}", tons }))
    }

    spare -= tons
    dump -= tons
    if tons == pit.backfill_needed and spare >= 1_000 {
      orders.push(:replant(Replant { plot: pit.plot }))
      spare -= 1_000
    }
  }

  orders
}

fn win_a_season(api: web.Client) -> Text {
  (briefing, game) = (api.get_json<Briefing>("/briefing"), new_game(api))
  for (plot, _) in solution { drill(api, game, plot) }

  var digs = solution_digs()
  _ = play(api, game, 1)
  for week in 2..=12 {
    unfinished: Text = copy (digs.first()?.plot else "")
    var orders = List<Order>(), spare = briefing.truck_tons_per_week
    while digs.first() is some(dig) {
      tons = if dig.level == 0 { 1_000 } else { 10_000 }
      if tons > spare { break }
      orders.push(:dig(dig))
      spare -= tons
      _ = digs.pop_front()
    }

    if briefing.ships.first_where(each => each.week == week) is some(ship) {
      orders.push(:haul(Haul { from: "stockpile:1", to: "ship:{ship.number}", tons: ship.tons }))
    }

    orders.append(restoration(api.get_json<Mine>("/games/{game}/mine"), unfinished, spare))
    schedule(api, game, [Plan { week, orders }])
    ensure(
      play(api, game, week).outcome.sailing?.is_on_grade else true,
      "week {week}'s cargo is on grade",
    )
  }

  game
}

fn check_won(api: web.Client, game: Str) {
  result = api.get_json<Game>("/games/{game}")
  ensure(result.land == Land { open_plots: 0, restored_plots: 12 }, "all the land is restored")

  // Sales, less rail, digging, hauling and boreholes.
  profit = 9_780_000 - 8 * 360_000 - 4 * 532_000 - 2 * 168_000 - 12 * 20_000
  ensure(result.profit == profit, "the profit is {profit}")
  ensure(
    api.get_json<Mine>("/games/{game}/mine").places.sum(held => held.tons) == 532_000,
    "no ton is lost",
  )
}

// Every plot is drilled and stripped, and every week has 100 orders.
fn fill_a_season(api: web.Client, game: Str) {
  var weeks = List.filled_by(12, at => Plan { week: at + 1, orders: [] })
  weeks[0].orders.push(:dig(Dig { plot: "A1", level: 0, to: "stockpile:1" }))
  for row in 1..=8 {
    for letter in "ABCDEFGHIJ".chars {
      plot = "{letter}{row}"
      drill(api, game, plot)
      if plot == "A1" { continue }
      weeks[row - 1].orders.push(:dig(Dig { plot, level: 0, to: "topsoil:{plot}" }))
      weeks[row].orders.push(:replant(Replant { plot }))
    }
  }

  // Canceling the first hole moves all the other 79.
  left = api.request("/games/{game}/boreholes/A1", web.Request { method: "DELETE" })
  ensure(left.text().contains(`{"plot":"J8","drilled_on":79,`), "the last hole moves up")
  drill(api, game, "A1")

  for edit plan in weeks {
    plan.orders.grow_to(100, :haul(Haul { from: "stockpile:1", to: "stockpile:2", tons: 1 }))
  }

  weeks[0].orders[99] = :dig(Dig { plot: "A1", level: 1, to: "stockpile:1" })
  schedule(api, game, weeks)
  for week in 1..=12 {
    _ = play(api, game, week)
    for part in ["schedule", "map", "boreholes", "mine"] {
      _ = api.request("/games/{game}/{part}", web.Request {})
    }
  }
}

fn check_filled(api: web.Client, game: Str) {
  ensure(
    api.get_json<Ledger>("/games/{game}/ledger").moves.size == 1_200,
    "every order is in the ledger",
  )
  ensure(
    api.get_json<Estimates>("/games/{game}/estimates").samples == 80,
    "every hole has its result",
  )
}

// Starts 20 classes, with 40 of the longest names.
fn start_classes(trainer: web.Client) -> List<Class> {
  trainees = List.filled_by(40, at => "⛏".repeat(38) + at.zero_pad(2))
  body = json.encode(NewClass { name: "⛏".repeat(40), trainees })
  List.filled_by(20, _ => trainer.post_json<Class>("/classes", body))
}

fn fill_a_seat(api: web.Client, seat: Seat) {
  fill_a_season(api, api.post_json<Game>("/seats", json.encode(Code { code: seat.code })).id)
}

// In the trainer's last class, every trainee fills a season, and then it's closed.
fn fill_a_class(trainer: web.Client) -> Text {
  class = start_classes(trainer)[19]
  for at, seat in class.seats { fill_a_seat(join("trainee{at}"), seat) }

  trainer.post_json<Class>("/classes/{class.id}/close", `{}`).id
}

fn check_class(trainer: web.Client, class: Str) {
  seats = trainer.get_json<Class>("/classes/{class}").seats
  ensure(seats.count(seat => seat.rank == 1) == 40, "the same orders earn the same profit")
  for seat in seats {
    check_filled(trainer, seat.game else panic("every seat has a game"))
  }

  plots = trainer.get_json<Plateau>("/classes/{class}/plateau").plots
  ensure(plots.size == 80, "the debrief has every plot")
}

// A trainee fills a season in each of 100 classes, and then leaves. Returns their five trainers.
fn leave_every_class() -> List<web.Client> {
  (leaver, trainers) = (join("leaver"), List.filled_by(5, at => join("trainer{at}")))
  for trainer in trainers {
    for class in start_classes(trainer) { fill_a_seat(leaver, class.seats[0]) }
  }

  leave(leaver)
  trainers
}

fn check_left(trainer: web.Client) {
  classes = trainer.get_json<Headings>("/classes").classes
  ensure(classes.size == 20, "every class is kept")
  for heading in classes {
    seat = trainer.get_json<Class>("/classes/{heading.id}").seats[0]
    ensure(seat.game is none and seat.boreholes_drilled == 80, "a withdrawn seat has its figures")
  }
}

fn main() {
  var server = start()
  api = join("ann")
  (won, filled) = (win_a_season(api), new_game(api))
  fill_a_season(api, filled)
  for _ in 2..100 { _ = new_game(api) }
  class = fill_a_class(api)
  trainers = leave_every_class()

  _ = exec.stop(server, :kill, 0s)
  server = start()
  check_won(api, won)
  check_filled(api, filled)
  check_class(api, class)
  for trainer in trainers { check_left(trainer) }
  ensure(api.get_json<Games>("/games").games.size == 100, "every game is kept")

  // On Windows, :term is a kill.
  stopped = exec.stop(server, :term, 10s)
  ensure(stopped is :exited(0) or Process.system() is :windows, "the server stops cleanly")
}
