// What's left in a class once a trainee has deleted their account.
import json
import tasks
import server/scenarios { Reply, TestClient, set_disk_fault, stored_rows, wait }
import ../grid
import ./class_helpers {
  Started, UnderWay, class_under_way, close_class, column, empty_class, enroll, full_class, row,
  sample_h2, sit,
}
import ./helpers {
  conflict, kill_and_restart, leave_as, play, schedule, sign_up, take_seat, with_server,
}

with scenarios

test "a trainee who deletes their account is withdrawn at once, and their code stays used" {
  with_server(() => {
    under_way = class_under_way()
    UnderWay { class, tia, ann, bob, .. } = under_way
    under_way.play_on()

    // With a slow disk, anything that's left for a second change would still be waiting.
    set_disk_fault(:slow(1s))
    expect leave_as(bob.client, "bob").status() == 204
    seen = tia.get(class.path)
    expect tia.get(bob.game).status() == 404
    expect row(seen, "name") == "Ann Cam Bob Dan Fay" and row(seen, "rank") == "1 2 null null null"
    expect seen.json_at("seats.2").replace(class.codes[1], "CODE")
      == `{"name":"Bob","code":"CODE","status":"withdrawn","game":null,"weeks_played":12,"profit":-1100000,"ships_on_grade":0,"open_plots":0,"restored_plots":0,"boreholes_drilled":1,"rank":null}`

    set_disk_fault(:ok)
    namesake = sign_up("bob")
    expect conflict(take_seat(namesake, class.codes[1])) == "seat_taken"
    expect namesake.get(class.path).status() == 404

    _ = close_class(tia, class)
    debriefed = ann.client.get(class.path)
    expect row(debriefed, "name") == row(seen, "name")
      and row(debriefed, "rank") == row(seen, "rank")
  })
}

test "a spare code that was used to drill every plot leaves a trace" {
  with_server(() => {
    (tia, class, trainees) = full_class(["Cy", "Ann"])
    (cy, ann) = (trainees[0], trainees[1])
    for plot in grid.all_plots() { cy.order("{plot}") }
    cy.play_weeks(1, 12)
    expect leave_as(cy.client, "cy").status() == 204

    seat = tia.get(class.path).json_at("seats.0")
    expect seat.replace(class.codes[0], "CODE")
      == `{"name":"Cy","code":"CODE","status":"withdrawn","game":null,"weeks_played":12,"profit":-2680000,"ships_on_grade":0,"open_plots":0,"restored_plots":0,"boreholes_drilled":80,"rank":null}`
    expect tia.get(cy.game).status() == 404 and stored_rows("games").size == 1
    expect conflict(take_seat(sign_up("eve"), class.codes[0])) == "seat_taken"
    expect row(ann.client.get(class.path), "name") == "Ann"

    kill_and_restart()
    wait(1h)  // The task that clears up after a removed member runs meanwhile.
    expect tia.get(class.path).json_at("seats.0") == seat
    expect close_class(tia, class).json_at("seats.0") == seat
    expect ann.client.get(class.path).json_at("seats.0")
      == seat.replace(json.quote(class.codes[0]), "null")
  })
}

// Dee plays 12 idle weeks, and beats Eve, who pays for a borehole. Returns Tia, the class, Eve and
// Dee.
fn dee_beats_eve() -> (TestClient, Started, TestClient, TestClient) {
  (tia, class, trainees) = full_class(["Eve", "Dee"])
  trainees[0].order("H2")
  for trainee in trainees { trainee.play_weeks(1, 12) }
  (tia, class, trainees[0].client, trainees[1].client)
}

test "a winner who leaves before the closing keeps her figures, but no rank" {
  with_server(() => {
    (tia, class, eve, dee) = dee_beats_eve()
    expect leave_as(dee, "dee").status() == 204
    for seen in [tia.get(class.path), close_class(tia, class), eve.get(class.path)] {
      expect row(seen, "name") == "Eve Dee" and row(seen, "rank") == "1 null"
      expect row(seen, "status") == "finished withdrawn"
      expect row(seen, "profit") == "-1100000 -1080000"
    }
  })
}

test "a winner who leaves after the closing keeps her rank and her place" {
  with_server(() => {
    (tia, class, eve, dee) = dee_beats_eve()
    _ = close_class(tia, class)
    expect leave_as(dee, "dee").status() == 204

    if each(false, true) { kill_and_restart() }

    for seen in [tia.get(class.path), eve.get(class.path), close_class(tia, class)] {
      expect row(seen, "name") == "Dee Eve" and row(seen, "rank") == "1 2"
      expect row(seen, "status") == "withdrawn finished" and seen.json_at("seats.0.game") == "null"
      expect row(seen, "profit") == "-1080000 -1100000"
    }
  })
}

test "seats that are withdrawn after the closing keep their land and their ties" {
  with_server(() => {
    (tia, class, trainees) = full_class(["Cam", "Ann", "Bob"])
    (cam, ann, bob) = (trainees[0], trainees[1], trainees[2])
    orders = [
      `{"do":"dig","plot":"A1","level":0,"to":"topsoil:A1"}`,
      `{"do":"replant","plot":"A1"}`,
      `{"do":"dig","plot":"B1","level":0,"to":"dump"}`,
    ]
    expect schedule(cam.client, cam.game, [(1, orders.join(","))]).status() == 200
    cam.play_weeks(1, 11)
    ann.play_weeks(1, 11)
    bob.play_weeks(1, 12)
    _ = close_class(tia, class)
    expect leave_as(ann.client, "ann").status() == 204
    expect leave_as(cam.client, "cam").status() == 204

    seen = bob.client.get(class.path)
    expect row(seen, "name") == "Ann Bob Cam" and row(seen, "rank") == "1 1 3"
    expect row(seen, "status") == "withdrawn finished withdrawn"
    expect row(seen, "profit") == "-1080000 -1080000 -1190000"
    expect row(seen, "open_plots") == "0 0 1" and row(seen, "restored_plots") == "0 0 1"
  })
}

test "a trainee who also trains leaves her figures in one class, and frees the other's games" {
  with_server(() => {
    (tia, class, trainees) = full_class(["Ann"])
    ann = trainees[0]
    _ = sample_h2(ann.client, ann.game)
    anns_class = empty_class(ann.client)
    bob = enroll("bob", anns_class.codes[1])
    expect close_class(ann.client, anns_class).status() == 200
    expect leave_as(ann.client, "ann").status() == 204

    seen = tia.get(class.path)
    expect row(seen, "status") == "withdrawn" and row(seen, "boreholes_drilled") == "1"
    expect row(seen, "profit") == "-20000"

    expect bob.client.get(anns_class.path).status() == 404
    expect bob.client.get(bob.game).json_at("class") == "null"
    expect play(bob.client, bob.game, 1).status() == 200
  })
}

const figures = [
  "weeks_played", "profit", "ships_on_grade", "open_plots", "restored_plots", "boreholes_drilled",
]

// Each seat's name and figures, in the order of the list.
fn figures_in(class: Reply) -> List<List<Text>> {
  List.filled_by(class.int_at("seats.size"), at => {
    [class.text_at("seats.{at}.name")] + figures.map(field => class.json_at("seats.{at}.{field}"))
  })
}

// Near the end of the season, and with few holes, games are often ranked and often tie.
type WeeksShort = Int where 0 <= it <= 2

type HoleCount = Int where 0 <= it <= 2

data Season { weeks_short: WeeksShort, holes: HoleCount }

type Who = Int where 0 <= it < 3

type Event = play(Who) | delete_game(Who) | leave(Who) | close | restart

type Events = List<Event> where it.size <= 4

test "leaving changes no figures, and once a class is closed nothing changes its results" (
  seasons: [Season; 3],
  while_open: Events,
  once_closed: Events,
) {
  with_server(() => {
    names: List<Text> = ["ann", "bob", "cam"]
    (tia, class, trainees) = full_class(names)
    for at, trainee in trainees {
      for plot in grid.all_plots()[..seasons[at].holes] { trainee.order("{plot}") }
      trainee.play_weeks(1, 12 - seasons[at].weeks_short)
    }

    for event in while_open + [Event.close] + once_closed {
      before = tia.get(class.path)
      match event {
        :play(who) => for week in 11..=12 {
          _ = play(trainees[who].client, trainees[who].game, week)
        }
        :delete_game(who) => _ = trainees[who].client.delete(trainees[who].game)
        :leave(who) => expect leave_as(trainees[who].client, names[who]).status() is 204 | 401
        :close => _ = close_class(tia, class)
        :restart => kill_and_restart()
      }

      after = tia.get(class.path)
      if before.json_at("is_closed") == "true" {
        expect figures_in(after) == figures_in(before)
        expect column(after, "rank") == column(before, "rank")
      } else if event is not :play(_) {
        expect figures_in(after).sorted() == figures_in(before).sorted()
      }
    }
  })
}

test "a withdrawn seat's figures go when its class is deleted" {
  with_server(() => {
    UnderWay { class, tia, ann, .. } = class_under_way()
    expect leave_as(ann.client, "ann").status() == 204 and tia.delete(class.path).status() == 204
    expect stored_rows("classes").is_empty()
  })
}

test "nothing of a class is kept once all of its members have left" {
  with_server(() => {
    UnderWay { tia, ann, bob, cam, dan, .. } = class_under_way()
    names = ["tia", "ann", "bob", "cam", "dan"]
    for at, person in [tia, ann.client, bob.client, cam.client, dan.client] {
      expect leave_as(person.with_header("idempotency-key", "k"), names[at]).status() == 204
    }

    expect stored_rows("classes").is_empty() and stored_rows("games").is_empty()
  })
}

test "when leaving races with closing and with play, the closing's results are final" {
  with_server(() => {
    (tia, class, trainees) = full_class(["Ann", "Bob"])
    (ann, bob) = (trainees[0], trainees[1])
    for trainee in trainees { trainee.play_weeks(1, 11) }
    ann.order("A1")
    replies = simulate(only: [], () => tasks.map_index(4, at => match at {
      0 => play(ann.client, ann.game, 12)
      1 => leave_as(ann.client, "ann")
      2 => leave_as(bob.client, "bob")
      else => close_class(tia, class)
    }))

    (closed, seen) = (replies[3], tia.get(class.path))
    expect row(seen, "status") == "withdrawn withdrawn"
    expect figures_in(seen) == figures_in(closed) and row(seen, "rank") == row(closed, "rank")
    anns = column(seen, "name").find(`"Ann"`) else panic("Ann has a seat")
    expect seen.int_at("seats.{anns}.boreholes_drilled")
      == if replies[0].status() == 200 { 1 } else { 0 }
  })
}

// This runs with a crash, a power loss, a full disk or a failed sync at each step in turn.
test "whatever fails while a trainee leaves, each of her seats has its figures" {
  with_server(() => {
    tia = sign_up("tia")
    (open, closed, ann) = (empty_class(tia), empty_class(tia), sign_up("ann"))
    for class in [open, closed] { _ = sample_h2(ann, sit(ann, class.codes[0])) }
    _ = close_class(tia, closed)
    reply = simulate(() => leave_as(ann, "ann"))
    has_left = ann.get("/games").status() == 401
    if reply.end is :status(204) { expect has_left }

    expect stored_rows("games").size == if has_left { 0 } else { 2 }
    for class in [open, closed] {
      seen = tia.get(class.path)
      expect seen.text_at("seats.0.status") == if has_left { "withdrawn" } else { "playing" }
      expect seen.int_at("seats.0.boreholes_drilled") == 1
        and seen.int_at("seats.0.profit") == -20_000
    }
  })
}
