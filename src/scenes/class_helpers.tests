// What the scenes with classes share. Each starts from `empty_class`, `full_class` or
// `class_under_way`.
import json
import server/scenarios { Reply, TestClient, served_routes }
import ./helpers { cancel, drill, play, schedule, sign_up, start_class, take_seat }

// A class as its trainer was first told of it.
pub data Started { id: Text, path: Text, codes: List<Text> }

pub fn started(reply: Reply) -> Started {
  id = reply.text_at("id")
  codes = List.filled_by(reply.int_at("seats.size"), at => reply.text_at("seats.{at}.code"))
  Started { id, path: "/classes/{id}", codes }
}

// Starts a class in which no seat is taken.
pub fn empty_class(
  trainer: TestClient,
  names: [Text] = ["Ann", "Bob", "Cam", "Dan", "Fay"],
) -> Started {
  started(start_class(trainer, "January", names))
}

// Tia starts a class, and each of these trainees takes their seat.
pub fn full_class(names: [Text]) -> (TestClient, Started, List<Trainee>) {
  tia = sign_up("tia")
  class = empty_class(tia, names)
  (tia, class, List.filled_by(names.size, at => enroll(names[at].lower_ascii(), class.codes[at])))
}

// `h2` is the result of Ann's borehole.
pub data UnderWay {
  class: Started,
  tia: TestClient,
  ann: Trainee,
  bob: Trainee,
  cam: Trainee,
  dan: Trainee,
  h2: Text,
}

// In Tia's class, all but Fay have taken their seats. Ann and Bob have each drilled H2 and played
// a week.
pub fn class_under_way() -> UnderWay {
  tia = sign_up("tia")
  class = empty_class(tia)
  (ann, bob) = (enroll("ann", class.codes[0]), enroll("bob", class.codes[1]))
  (cam, dan) = (enroll("cam", class.codes[2]), enroll("dan", class.codes[3]))
  _ = sample_h2(bob.client, bob.game)
  UnderWay { class, tia, ann, bob, cam, dan, h2: sample_h2(ann.client, ann.game) }
}

// Ann and Bob finish, and so does Cam, with a plot left open. Dan plays three weeks.
pub fn UnderWay.play_on(self) {
  strip_a1 = `{"do":"dig","plot":"A1","level":0,"to":"topsoil:A1"}`
  _ = schedule(@cam.client, @cam.game, [(1, strip_a1)])
  @ann.play_weeks(2, 12)
  @bob.play_weeks(2, 12)
  @cam.play_weeks(1, 12)
  @dan.play_weeks(1, 3)
}

pub fn close_class(person: TestClient, class: Started) -> Reply {
  person.post("{class.path}/close", "")
}

// Returns the new game's path.
pub fn sit(player: TestClient, code: Str) -> Text {
  "/games/{take_seat(player, code).text_at("id")}"
}

// Drills H2 in that week, plays it, and returns the result as JSON.
pub fn sample_h2(player: TestClient, game: Str, week: Int = 1) -> Text {
  expect drill(player, game, "H2").status() == 201 and play(player, game, week).status() == 200
  player.get("{game}/boreholes").json_at("boreholes.0.result")
}

pub data Trainee { client: TestClient, game: Text }

// Signs up a new player, who takes the seat with that code.
pub fn enroll(name: Str, code: Str) -> Trainee {
  client = sign_up(name)
  Trainee { client, game: sit(client, code) }
}

pub fn Trainee.game_id(self) -> Text { json.quote(@game.trim_prefix("/games/")) }

pub fn Trainee.order(self, plot: Str) { expect drill(@client, @game, plot).status() == 201 }

pub fn Trainee.play_weeks(self, first: Int, last: Int) {
  for week in first..=last { expect play(@client, @game, week).status() == 200 }
}

// One field of each seat, as JSON.
pub fn column(class: Reply, field: Str) -> List<Text> {
  List.filled_by(class.int_at("seats.size"), at => class.json_at("seats.{at}.{field}"))
}

// The same, as in "1 1 3 null".
pub fn row(class: Reply, field: Str) -> Text { column(class, field).join(" ").replace(`"`, "") }

// The path of every GET route under that game, with week 1 for a week.
pub fn read_paths(game: Str) -> List<Text> {
  served_routes()
    .filter(((method, path)) => method == "GET" and path.starts_with("/games/:id"))
    .map(((_, path)) => path.replace("/games/:id", game).replace(":week", "1"))
}

// Sends each kind of write that changes a game.
pub fn try_writes(player: TestClient, game: Str, week: Int) -> List<Reply> {
  [
    drill(player, game, "J8"),
    cancel(player, game, "H2"),
    schedule(player, game, [(week, "")]),
    play(player, game, week),
  ]
}
