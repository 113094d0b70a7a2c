// Scenes with classes, on the real server.
import json
import tasks
import server/scenarios { Reply, TestClient, anonymous, set_disk_fault, stored_rows, wait }
import ./grid
import ./ground { Percent }
import ./scenes/class_helpers {
  Started, UnderWay, class_under_way, close_class, column, empty_class, enroll, full_class,
  read_paths, row, sample_h2, sit, started, try_writes,
}
import ./scenes/helpers {
  conflict, game_count, kill_and_restart, leave_as, play, schedule, sign_up, start_class,
  start_game, strip_c6, take_seat, with_server,
}

with scenarios

fn numbered_names(count: Size) -> List<Text> { List.filled_by(count, at => "Trainee {at}") }

test "a class starts with a seat and a code for each trainee, and only its trainer sees it" {
  with_server(() => {
    (tia, eve) = (sign_up("tia"), sign_up("eve"))
    reply = start_class(tia, "January", ["Ann", "Bob", "Cam", "Dan", "Fay"])
    class = started(reply)
    expect reply.status() == 201
    expect column(reply, "name") == [`"Ann"`, `"Bob"`, `"Cam"`, `"Dan"`, `"Fay"`]
    expect reply.json_at("seats.0").replace(class.codes[0], "CODE")
      == `{"name":"Ann","code":"CODE","status":"empty","game":null,"weeks_played":null,"profit":null,"ships_on_grade":null,"open_plots":null,"restored_plots":null,"boreholes_drilled":null,"rank":null}`
    expect column(reply, "status") == List.filled(5, `"empty"`)
    expect Set.of(class.codes).size == 5 and class.codes.all(code => code.size == 32)
    expect tia.get(class.path).body == reply.body
    expect tia.get("/classes").body
      == `{"classes":[{"id":"ID","name":"January","is_closed":false}]}`.replace("ID", class.id)

    expect eve.get("/classes").body == `{"classes":[]}`
    expect eve.get(class.path).body == eve.get("/classes/nope").body
    expect eve.get(class.path).status() == 404 and eve.delete(class.path).status() == 404
    expect anonymous().get(class.path).status() == 401

    expect tia.delete(class.path).status() == 204
    expect tia.get(class.path).status() == 404 and tia.get("/classes").int_at("classes.size") == 0
  })
}

test "a class has 1 to 40 different trainees, and every name has 1 to 40 characters" {
  with_server(() => {
    tia = sign_up("tia")
    (longest, too_long) = ("é".repeat(40), "e".repeat(41))
    for reply in [
      start_class(tia, "January", ["Ann", "Ann"]),
      start_class(tia, "January", []),
      start_class(tia, "January", numbered_names(41)),
      start_class(tia, "January", ["Ann", ""]),
      start_class(tia, "January", [too_long]),
      start_class(tia, "", ["Ann"]),
      start_class(tia, too_long, ["Ann"]),
      tia.post("/classes", `{"name":"January"}`),
      tia.post("/classes", `{"trainees":["Ann"]}`),
    ] {
      expect reply.status() == 400
    }

    expect start_class(tia, longest, [longest, "Ann", "ann"]).status() == 201
    expect start_class(tia, "J", numbered_names(40)).int_at("seats.size") == 40
  })
}

test "a trainer has at most 20 classes, which are listed oldest first" {
  with_server(() => {
    tia = sign_up("tia")
    classes = List.filled_by(20, _ => {
      wait(1s)
      empty_class(tia)
    })

    listed = tia.get("/classes")
    for at, class in classes { expect listed.text_at("classes.{at}.id") == class.id }
    expect start_class(tia, "One more", ["Ann"]).status() == 409
    expect start_class(sign_up("eve"), "One more", ["Ann"]).status() == 201

    _ = tia.delete(classes[0].path)
    expect start_class(tia, "One more", ["Ann"]).status() == 201
  })
}

test "a code starts one game, and no refusal uses it up" {
  with_server(() => {
    (tia, ann, bob, eve) = (sign_up("tia"), sign_up("ann"), sign_up("bob"), sign_up("eve"))
    class = empty_class(tia)
    expect conflict(take_seat(tia, class.codes[0])) == "own_class"

    seated = take_seat(ann, class.codes[0])
    game = "/games/{seated.text_at("id")}"
    expect seated.status() == 201 and seated.text_at("class") == class.id
    expect seated.int_at("next_week") == 1 and ann.get(game).body == seated.body
    expect ann.get("/games").json_at("games.0") == seated.body
    expect ann.get("/classes").body == tia.get("/classes").body

    expect conflict(take_seat(eve, class.codes[0])) == "seat_taken"
    expect conflict(take_seat(ann, class.codes[0])) == "seat_taken"
    expect conflict(take_seat(tia, class.codes[0])) == "own_class"
    expect conflict(take_seat(ann, class.codes[1])) == "already_seated"
    expect take_seat(bob, class.codes[1]).status() == 201
    for code in ["nope", "", "x".repeat(60_000), class.id, class.codes[2][..31]] {
      expect take_seat(eve, code).status() == 404
    }

    expect conflict(ann.delete(game)) == "in_a_class"
    expect bob.delete(game).status() == 404 and tia.delete(game).status() == 404
    expect ann.get("/games").int_at("games.size") == 1
      and eve.get("/games").int_at("games.size") == 0
  })
}

test "a seat counts toward the limit of 100 games, and its code can be used once there's room" {
  with_server(() => {
    (class, ann) = (empty_class(sign_up("tia")), sign_up("ann"))
    games = List.filled_by(100, _ => start_game(ann))
    expect take_seat(ann, class.codes[0]).body == ann.post("/games", "").body
    expect ann.get(class.path).status() == 404

    _ = ann.delete(games[0])
    expect take_seat(ann, class.codes[0]).status() == 201
    expect ann.post("/games", "").status() == 409
  })
}

test "a class plays one plateau, which isn't another class's or the practice plateau" {
  with_server(() => {
    (tia, ann, bob, cam) = (sign_up("tia"), sign_up("ann"), sign_up("bob"), sign_up("cam"))
    (class, other) = (empty_class(tia), empty_class(tia))
    result = sample_h2(ann, sit(ann, class.codes[0]))
    expect sample_h2(bob, sit(bob, class.codes[1])) == result
    expect cam.get("{sit(cam, class.codes[2])}/estimates").int_at("samples") == 0
    expect sample_h2(ann, sit(ann, other.codes[0])) != result

    practice = start_game(ann)
    expect ann.get(practice).json_at("class") == "null" and sample_h2(ann, practice) != result
    holes = ann.get("{practice}/boreholes")
    expect List.filled_by(5, at => holes.json_at("boreholes.0.result.{at}.alumina"))
      == ["34.96", "42.92", "46.30", "42.92", "38.09"]
  })
}

test "a trainer sees the standings, while a trainee in an open class sees only their own seat" {
  with_server(() => {
    under_way = class_under_way()
    UnderWay { class, tia, ann, bob, cam, dan, .. } = under_way
    expect ann.client.get(class.path).json_at("seats").replace(ann.game_id(), "GAME")
      == `[{"name":"Ann","code":null,"status":"playing","game":GAME,"weeks_played":1,"profit":-20000,"ships_on_grade":0,"open_plots":0,"restored_plots":0,"boreholes_drilled":1,"rank":null}]`

    under_way.play_on()
    seen = tia.get(class.path)
    expect row(seen, "name") == "Ann Bob Cam Dan Fay"
    expect row(seen, "status") == "finished finished finished playing empty"
    expect row(seen, "weeks_played") == "12 12 12 3 null"
    expect row(seen, "profit") == "-1100000 -1100000 -1184000 -120000 null"
    expect row(seen, "rank") == "1 1 3 null null"
    expect row(seen, "open_plots") == "0 0 1 0 null"
    expect row(seen, "ships_on_grade") == "0 0 0 0 null"
    expect row(seen, "boreholes_drilled") == "1 1 0 0 null"
    expect row(seen, "code") == class.codes.join(" ")
    expect column(seen, "game") == [ann, bob, cam, dan].map(each => each.game_id()) + ["null"]

    own = ann.client.get(class.path)
    expect row(own, "name") == "Ann"
      and row(own, "status") == "finished"
      and row(own, "rank") == "null"
    expect ann.client.delete(class.path).status() == 403
  })
}

test "closing is final, ends play, and shows every trainee the standings" {
  with_server(() => {
    (under_way, eve) = (class_under_way(), sign_up("eve"))
    UnderWay { class, tia, ann, dan, .. } = under_way
    under_way.play_on()
    practice = start_game(dan.client)
    expect close_class(ann.client, class).status() == 403
      and close_class(eve, class).status() == 404

    closed = close_class(tia, class)
    expect closed.status() == 200 and closed.json_at("is_closed") == "true"
    if each(false, true) { kill_and_restart() }

    expect close_class(tia, class).body == closed.body and tia.get(class.path).body == closed.body
    expect ann.client.get("/classes").json_at("classes.0.is_closed") == "true"

    // Week 3 would be refused anyway, and so would three of these codes.
    for reply in try_writes(dan.client, dan.game, 4) + try_writes(dan.client, dan.game, 3) {
      expect conflict(reply) == "class_closed"
    }

    for (person, at) in [(eve, 4), (eve, 0), (tia, 4), (ann.client, 4)] {
      expect conflict(take_seat(person, class.codes[at])) == "class_closed"
    }

    expect conflict(dan.client.delete(dan.game)) == "in_a_class"
    expect try_writes(tia, dan.game, 4).all(reply => reply.status() == 404)
    expect play(dan.client, practice, 1).status() == 200
    for path in read_paths(dan.game) {
      expect dan.client.get(path).status() == 200 and tia.get(path).status() == 200
      expect ann.client.get(path).status() == 404
    }

    seen = ann.client.get(class.path)
    for field in [
      "name", "status", "weeks_played", "profit", "open_plots", "boreholes_drilled", "rank",
    ] {
      expect column(seen, field) == column(closed, field)
    }

    expect row(seen, "code") == "null null null null null"
    expect column(seen, "game") == [ann.game_id()] + List<Text>.filled(4, "null")
  })
}

test "closing ranks a game that stopped after the last ship, but not one that stopped before" {
  with_server(() => {
    (tia, class, trainees) = full_class(["Cam", "Bob", "Ann"])
    (cam, bob, ann) = (trainees[0], trainees[1], trainees[2])
    cam.play_weeks(1, 10)
    bob.order("H2")
    bob.play_weeks(1, 12)
    ann.play_weeks(1, 11)

    open = tia.get(class.path)
    expect row(open, "name") == "Bob Cam Ann" and row(open, "rank") == "1 null null"
    expect row(open, "status") == "finished playing playing"

    closed = close_class(tia, class)
    expect row(closed, "name") == "Ann Bob Cam" and row(closed, "rank") == "1 2 null"
    expect row(closed, "status") == "finished finished playing"
    expect row(closed, "weeks_played") == "11 12 10"
    expect row(closed, "profit") == "-1080000 -1100000 -780000"
    expect conflict(play(ann.client, ann.game, 12)) == "class_closed"
  })
}

test "nothing that's ordered or scheduled for an unplayed week 12 counts" {
  with_server(() => {
    (tia, class, trainees) = full_class(["Ann", "Bob"])
    (ann, bob) = (trainees[0], trainees[1])
    ann.play_weeks(1, 11)
    ann.order("A1")
    expect schedule(ann.client, ann.game, [(12, strip_c6)]).status() == 200
    bob.play_weeks(1, 12)

    closed = close_class(tia, class)
    expect row(closed, "rank") == "1 1" and row(closed, "profit") == "-1080000 -1080000"
    expect row(closed, "open_plots") == "0 0" and row(closed, "boreholes_drilled") == "0 0"
  })
}

test "a seat counts the boreholes in the weeks that it has played, and keeps them once withdrawn" {
  with_server(() => {
    tia = sign_up("tia")
    class = empty_class(tia, ["Ann", "Bob"])
    ann = enroll("ann", class.codes[0])
    for letter in "ABCDEFGHI".chars { ann.order("{letter}1") }
    expect row(tia.get(class.path), "boreholes_drilled") == "0 null"

    ann.play_weeks(1, 1)
    seen = tia.get(class.path)
    expect row(seen, "boreholes_drilled") == "7 null" and row(seen, "profit") == "-140000 null"

    expect leave_as(ann.client, "ann").status() == 204
    left = tia.get(class.path)
    expect row(left, "boreholes_drilled") == "7 null" and row(left, "profit") == "-140000 null"
  })
}

data Level { level: Int, alumina: Percent, silica: Percent }

data RealPlot { plot: Text, levels: List<Level> }

data Debrief is Json { plots: List<RealPlot> }

test "a class's real ground is shown to its members once it's closed, and to nobody before" {
  with_server(() => {
    (under_way, eve) = (class_under_way(), sign_up("eve"))
    UnderWay { class, tia, ann, h2, .. } = under_way
    (path, second) = ("{class.path}/plateau", empty_class(tia))

    // Closing another class opens only that one's ground, and only to its own members.
    _ = close_class(tia, second)
    expect conflict(tia.get(path)) == "class_open"
      and conflict(ann.client.get(path)) == "class_open"
    expect eve.get(path).status() == 404 and ann.client.get("{second.path}/plateau").status() == 404

    _ = close_class(tia, class)
    shown = ann.client.get(path)
    plots = json.decode_strict<Debrief>(shown.body).plots
    expect plots.map(each => each.plot) == grid.all_plots().map(plot => "{plot}")
    expect shown.text_at("plots.17.plot") == "H2" and shown.json_at("plots.17.levels") == h2
    expect 60
      <= plots.sum(each => each.levels.count(level => level.alumina >= 42 and level.silica <= 5))
      <= 120
    expect eve.get(path).status() == 404

    kill_and_restart()
    expect ann.client.get(path).body == shown.body and tia.get(path).body == shown.body

    other_h2 = tia.get("{second.path}/plateau").json_at("plots.17.levels")
    expect Set.of([h2, other_h2, sample_h2(eve, start_game(eve))]).size == 3
  })
}

test "a trainee who deletes their account is withdrawn at once, and their code stays used" {
  with_server(() => {
    under_way = class_under_way()
    UnderWay { class, tia, ann, bob, .. } = under_way
    under_way.play_on()

    // With a slow disk, anything that's left for a second change would still be waiting.
    set_disk_fault(:slow(1s))
    expect leave_as(bob.client, "bob").status() == 204
    seen = tia.get(class.path)
    expect tia.get(bob.game).status() == 404
    expect row(seen, "name") == "Ann Cam Bob Dan Fay" and row(seen, "rank") == "1 2 null null null"
    expect seen.json_at("seats.2").replace(class.codes[1], "CODE")
      == `{"name":"Bob","code":"CODE","status":"withdrawn","game":null,"weeks_played":12,"profit":-1100000,"ships_on_grade":0,"open_plots":0,"restored_plots":0,"boreholes_drilled":1,"rank":null}`

    set_disk_fault(:ok)
    namesake = sign_up("bob")
    expect conflict(take_seat(namesake, class.codes[1])) == "seat_taken"
    expect namesake.get(class.path).status() == 404

    _ = close_class(tia, class)
    debriefed = ann.client.get(class.path)
    expect row(debriefed, "name") == row(seen, "name")
      and row(debriefed, "rank") == row(seen, "rank")
  })
}

test "a spare code that was used to drill every plot leaves a trace" {
  with_server(() => {
    (tia, class, trainees) = full_class(["Cy", "Ann"])
    (cy, ann) = (trainees[0], trainees[1])
    for plot in grid.all_plots() { cy.order("{plot}") }
    cy.play_weeks(1, 12)
    expect leave_as(cy.client, "cy").status() == 204

    seat = tia.get(class.path).json_at("seats.0")
    expect seat.replace(class.codes[0], "CODE")
      == `{"name":"Cy","code":"CODE","status":"withdrawn","game":null,"weeks_played":12,"profit":-2680000,"ships_on_grade":0,"open_plots":0,"restored_plots":0,"boreholes_drilled":80,"rank":null}`
    expect tia.get(cy.game).status() == 404 and stored_rows("games").size == 1
    expect conflict(take_seat(sign_up("eve"), class.codes[0])) == "seat_taken"
    expect row(ann.client.get(class.path), "name") == "Ann"

    kill_and_restart()
    wait(1h)  // The task that clears up after a removed member runs meanwhile.
    expect tia.get(class.path).json_at("seats.0") == seat
    expect close_class(tia, class).json_at("seats.0") == seat
    expect ann.client.get(class.path).json_at("seats.0")
      == seat.replace(json.quote(class.codes[0]), "null")
  })
}

// Dee plays 12 idle weeks, and beats Eve, who pays for a borehole. Returns Tia, the class, Eve and
// Dee.
fn dee_beats_eve() -> (TestClient, Started, TestClient, TestClient) {
  (tia, class, trainees) = full_class(["Eve", "Dee"])
  trainees[0].order("H2")
  for trainee in trainees { trainee.play_weeks(1, 12) }
  (tia, class, trainees[0].client, trainees[1].client)
}

test "a winner who leaves before the closing keeps her figures, but no rank" {
  with_server(() => {
    (tia, class, eve, dee) = dee_beats_eve()
    expect leave_as(dee, "dee").status() == 204
    for seen in [tia.get(class.path), close_class(tia, class), eve.get(class.path)] {
      expect row(seen, "name") == "Eve Dee" and row(seen, "rank") == "1 null"
      expect row(seen, "status") == "finished withdrawn"
      expect row(seen, "profit") == "-1100000 -1080000"
    }
  })
}

test "a winner who leaves after the closing keeps her rank and her place" {
  with_server(() => {
    (tia, class, eve, dee) = dee_beats_eve()
    _ = close_class(tia, class)
    expect leave_as(dee, "dee").status() == 204

    if each(false, true) { kill_and_restart() }

    for seen in [tia.get(class.path), eve.get(class.path), close_class(tia, class)] {
      expect row(seen, "name") == "Dee Eve" and row(seen, "rank") == "1 2"
      expect row(seen, "status") == "withdrawn finished" and seen.json_at("seats.0.game") == "null"
      expect row(seen, "profit") == "-1080000 -1100000"
    }
  })
}

const figures = [
  "weeks_played", "profit", "ships_on_grade", "open_plots", "restored_plots", "boreholes_drilled",
]

// Each seat's name and figures, in the order of the list.
fn figures_in(class: Reply) -> List<List<Text>> {
  List.filled_by(class.int_at("seats.size"), at => {
    [class.text_at("seats.{at}.name")] + figures.map(field => class.json_at("seats.{at}.{field}"))
  })
}

// Near the end of the season, and with few holes, games are often ranked and often tie.
type WeeksShort = Int where 0 <= it <= 2

type HoleCount = Int where 0 <= it <= 2

data Season { weeks_short: WeeksShort, holes: HoleCount }

type Who = Int where 0 <= it < 3

type Event = play(Who) | delete_game(Who) | leave(Who) | close | restart

type Events = List<Event> where it.size <= 4

test "leaving changes no figures, and once a class is closed nothing changes its results" (
  seasons: [Season; 3],
  while_open: Events,
  once_closed: Events,
) {
  with_server(() => {
    names: List<Text> = ["ann", "bob", "cam"]
    (tia, class, trainees) = full_class(names)
    for at, trainee in trainees {
      for plot in grid.all_plots()[..seasons[at].holes] { trainee.order("{plot}") }
      trainee.play_weeks(1, 12 - seasons[at].weeks_short)
    }

    for event in while_open + [Event.close] + once_closed {
      before = tia.get(class.path)
      match event {
        :play(who) => for week in 11..=12 {
          _ = play(trainees[who].client, trainees[who].game, week)
        }
        :delete_game(who) => _ = trainees[who].client.delete(trainees[who].game)
        :leave(who) => expect leave_as(trainees[who].client, names[who]).status() is 204 | 401
        :close => _ = close_class(tia, class)
        :restart => kill_and_restart()
      }

      after = tia.get(class.path)
      if before.json_at("is_closed") == "true" {
        expect figures_in(after) == figures_in(before)
        expect column(after, "rank") == column(before, "rank")
      } else if event is not :play(_) {
        expect figures_in(after).sorted() == figures_in(before).sorted()
      }
    }
  })
}

test "deleting a class or its trainer ends its codes at once, and frees its games" {
  with_server(() => {
    (under_way, eve) = (class_under_way(), sign_up("eve"))
    UnderWay { class, tia, ann, dan, h2, .. } = under_way
    dan.play_weeks(1, 3)
    if each(false, true) { _ = close_class(tia, class) }

    set_disk_fault(:slow(1s))
    is_leaving = each(false, true)
    deleted = if is_leaving { leave_as(tia, "tia") } else { tia.delete(class.path) }
    expect deleted.status() == 204
    expect dan.client.get(dan.game).json_at("class") == "null"
    expect tia.get(dan.game).status() == if is_leaving { 401 } else { 404 }
    expect take_seat(eve, class.codes[each(0, 4)]).status() == 404
    expect ann.client.get("/classes").body == `{"classes":[]}`
    expect ann.client.get(class.path).status() == 404
    expect ann.client.get("{class.path}/plateau").status() == 404

    set_disk_fault(:ok)
    kill_and_restart()
    expect sample_h2(dan.client, dan.game, week: 4) == h2
    expect dan.client.delete(dan.game).status() == 204
  })
}

test "a withdrawn seat's figures go when its class is deleted" {
  with_server(() => {
    UnderWay { class, tia, ann, .. } = class_under_way()
    expect leave_as(ann.client, "ann").status() == 204 and tia.delete(class.path).status() == 204
    expect stored_rows("classes").is_empty()
  })
}

test "nothing of a class is kept once all of its members have left" {
  with_server(() => {
    UnderWay { tia, ann, bob, cam, dan, .. } = class_under_way()
    names = ["tia", "ann", "bob", "cam", "dan"]
    for at, person in [tia, ann.client, bob.client, cam.client, dan.client] {
      expect leave_as(person.with_header("idempotency-key", "k"), names[at]).status() == 204
    }

    expect stored_rows("classes").is_empty() and stored_rows("games").is_empty()
  })
}

test "when requests race, a code starts one game and a player gets one seat" {
  with_server(() => {
    (tia, ann, bob) = (sign_up("tia"), sign_up("ann"), sign_up("bob"))
    class = empty_class(tia)
    tries = [(ann, 0), (ann, 0), (bob, 0), (ann, 1), (bob, 1)]
    replies = simulate(only: [], () => tasks.map_index(tries.size, at => {
      take_seat(tries[at].0, class.codes[tries[at].1])
    }))

    expect replies.map(reply => reply.status()).sorted() == [201, 201, 409, 409, 409]
    expect game_count(ann) == 1 and game_count(bob) == 1
    expect Set.of(column(tia.get(class.path), "game")[..2])
      == Set.of(replies.filter(reply => reply.status() == 201).map(reply => reply.json_at("id")))
  })
}

test "when closing races with play and with a new seat, nothing changes after its reply" {
  with_server(() => {
    (tia, eve) = (sign_up("tia"), sign_up("eve"))
    class = empty_class(tia)
    ann = enroll("ann", class.codes[0])
    replies = simulate(only: [], () => tasks.map_index(3, at => match at {
      0 => play(ann.client, ann.game, 1)
      1 => take_seat(eve, class.codes[1])
      else => close_class(tia, class)
    }))

    expect tia.get(class.path).body == replies[2].body
    expect replies[2].int_at("seats.0.weeks_played")
      == if replies[0].status() == 200 { 1 } else { 0 }
    expect game_count(eve) == if replies[1].status() == 201 { 1 } else { 0 }
  })
}

// This runs with a crash, a power loss, a full disk or a failed sync at each step in turn.
test "whatever fails, a code is used just if its game was started" {
  with_server(() => {
    (tia, ann, eve) = (sign_up("tia"), sign_up("ann"), sign_up("eve"))
    class = empty_class(tia)
    reply = simulate(() => take_seat(ann, class.codes[0]))
    was_seated = game_count(ann) == 1
    if reply.end is :status(201) { expect was_seated }

    expect tia.get(class.path).text_at("seats.0.status")
      == if was_seated { "playing" } else { "empty" }
    expect take_seat(eve, class.codes[0]).status() == if was_seated { 409 } else { 201 }
    expect game_count(ann) + game_count(eve) == 1
  })
}

test "when leaving races with closing and with play, the closing's results are final" {
  with_server(() => {
    (tia, class, trainees) = full_class(["Ann", "Bob"])
    (ann, bob) = (trainees[0], trainees[1])
    for trainee in trainees { trainee.play_weeks(1, 11) }
    ann.order("A1")
    replies = simulate(only: [], () => tasks.map_index(4, at => match at {
      0 => play(ann.client, ann.game, 12)
      1 => leave_as(ann.client, "ann")
      2 => leave_as(bob.client, "bob")
      else => close_class(tia, class)
    }))

    (closed, seen) = (replies[3], tia.get(class.path))
    expect row(seen, "status") == "withdrawn withdrawn"
    expect figures_in(seen) == figures_in(closed) and row(seen, "rank") == row(closed, "rank")
    anns = column(seen, "name").find(`"Ann"`) else panic("Ann has a seat")
    expect seen.int_at("seats.{anns}.boreholes_drilled")
      == if replies[0].status() == 200 { 1 } else { 0 }
  })
}

// This runs with a crash, a power loss, a full disk or a failed sync at each step in turn.
test "whatever fails while a trainee leaves, each of her seats has its figures" {
  with_server(() => {
    tia = sign_up("tia")
    (open, closed, ann) = (empty_class(tia), empty_class(tia), sign_up("ann"))
    for class in [open, closed] { _ = sample_h2(ann, sit(ann, class.codes[0])) }
    _ = close_class(tia, closed)
    reply = simulate(() => leave_as(ann, "ann"))
    has_left = ann.get("/games").status() == 401
    if reply.end is :status(204) { expect has_left }

    expect stored_rows("games").size == if has_left { 0 } else { 2 }
    for class in [open, closed] {
      seen = tia.get(class.path)
      expect seen.text_at("seats.0.status") == if has_left { "withdrawn" } else { "playing" }
      expect seen.int_at("seats.0.boreholes_drilled") == 1
        and seen.int_at("seats.0.profit") == -20_000
    }
  })
}
