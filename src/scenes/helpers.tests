// What the scenes in this folder share. A scene runs the real server on a simulated network, disk
// and clock.
import json
import server/access_test { Customer }
import server/scenarios { Reply, TestClient, anonymous, as_user, kill, start }
import ../main

pub fn with_server(scenario: fn()) { scenarios.run(main.main, scenario) }

// Ann has a new practice game.
pub fn with_game(scene: fn(TestClient, Str)) {
  with_server(() => {
    ann = sign_up("ann")
    scene(ann, start_game(ann))
  })
}

pub fn kill_and_restart() {
  kill()
  start([])
}

pub fn sign_up(name: Str) -> TestClient {
  as_user(name).with_login(anonymous().post("/join", "name={name}&password={name}+password", :form))
}

pub fn log_in(name: Str) -> TestClient {
  as_user(name)
    .with_login(anonymous().post("/login", "name={name}&password={name}+password", :form))
}

// Asks to delete the player's account, with the password of the one who has that name.
pub fn leave_as(player: TestClient, name: Str) -> Reply {
  player.call("DELETE", "/me", json.object().put("password", "{name} password").finish())
}

// Returns the new game's path.
pub fn start_game(player: TestClient) -> Text {
  id = player.post("/games", "").text_at("id")
  "/games/{id}"
}

pub fn game_count(player: TestClient) -> Int { player.get("/games").int_at("games.size") }

pub fn drill(player: TestClient, game: Str, plot: Str) -> Reply {
  player.post("{game}/boreholes", json.object().put("plot", plot).finish())
}

// The plots are separated by spaces.
pub fn drill_all(player: TestClient, game: Str, plots: Str) {
  for plot in plots.words() { expect drill(player, game, plot).status() == 201 }
}

pub fn cancel(player: TestClient, game: Str, plot: Str) -> Reply {
  player.delete("{game}/boreholes/{plot}")
}

// Each hole's plot, the day that it's drilled and the day of its result, as in "H2 1-4, F5 2-5".
pub fn bookings(list: Reply) -> Text {
  List
    .filled_by(list.int_at("boreholes.size"), at => {
      hole = "boreholes.{at}"
      (drilled_on, ready_on) = (list.int_at("{hole}.drilled_on"), list.int_at("{hole}.ready_on"))
      "{list.text_at("{hole}.plot")} {drilled_on}-{ready_on}"
    })
    .join(", ")
}

// Each plan is a week, and its orders as JSON.
pub fn schedule(player: TestClient, game: Str, plans: [(Int, Str)]) -> Reply {
  weeks = plans.map(((week, orders)) => "\{\"week\":{week},\"orders\":[{orders}]}").join(",")
  player.patch("{game}/schedule", "\{\"weeks\":[{weeks}]}")
}

pub fn play(player: TestClient, game: Str, week: Int) -> Reply {
  player.post("{game}/weeks/{week}/play", "")
}

pub fn start_class(trainer: TestClient, name: Str, trainees: [Text]) -> Reply {
  trainer.post("/classes", json.object().put("name", name).put("trainees", trainees).finish())
}

pub fn take_seat(player: TestClient, code: Str) -> Reply {
  player.post("/seats", json.object().put("code", code).finish())
}

// Expects a 409, and returns its code.
pub fn conflict(reply: Reply) -> Text {
  expect reply.status() == 409
  reply.text_at("error")
}

// A player with a game in progress, who gives the tests that try every route something to send.
pub fn set_up_customer(name: Str) -> Customer {
  (owner, spare) = (sign_up(name), log_in(name))
  game = start_game(owner)
  _ = drill(owner, game, "C6")
  _ = schedule(owner, game, [(1, strip_c6), (2, mine_c6)])
  _ = play(owner, game, 1)
  Customer { people: [owner], leavers: [(spare, spare.new_request("POST", "/logout", ""))] }
}

// These orders are at C6, which has ore from level 2 on the practice plateau.
pub const strip_c6 = `{"do":"dig","plot":"C6","level":0,"to":"topsoil:C6"},{"do":"dig","plot":"C6","level":1,"to":"dump"}`

pub const mine_c6 = `{"do":"dig","plot":"C6","level":2,"to":"stockpile:1"}`

pub const load_ship_1 = `{"do":"haul","from":"stockpile:1","to":"ship:1","tons":10000}`

pub const restore_c6 =
  `{"do":"haul","from":"dump","to":"pit:C6","tons":6000},{"do":"replant","plot":"C6"}`
