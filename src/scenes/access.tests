// Who may read and change a game or a class.
import server/access_test { Customer }
import server/request_search
import server/scenarios { anonymous, as_user }
import ./class_helpers { empty_class, read_paths, sample_h2, sit, try_writes }
import ./helpers {
  cancel, drill, leave_as, play, schedule, set_up_customer, sign_up, start_class, start_game,
  strip_c6, take_seat, with_server,
}

with scenarios

test "every part of a game is hidden from other players" {
  with_server(() => {
    (ann, bo) = (sign_up("ann"), sign_up("bo"))
    game = start_game(ann)
    _ = play(ann, game, 1)
    for part in ["boreholes", "estimates", "map", "schedule", "weeks/1", "mine", "ledger"] {
      expect ann.get("{game}/{part}").status() == 200 and bo.get("{game}/{part}").status() == 404
    }

    _ = drill(ann, game, "H2")
    replies = [
      drill(bo, game, "A1"),
      cancel(bo, game, "H2"),
      schedule(bo, game, [(2, strip_c6)]),
      play(bo, game, 2),
    ]
    expect replies.all(reply => reply.status() == 404)
  })
}

test "a trainer reads all of a class's game and changes none of it, and classmates get 404" {
  with_server(() => {
    (tia, ann, bob, eve) = (sign_up("tia"), sign_up("ann"), sign_up("bob"), sign_up("eve"))
    (class, other) = (empty_class(tia), empty_class(eve))
    (game, practice) = (sit(ann, class.codes[0]), start_game(ann))

    // Eve trains Ann too, but in another class.
    elsewhere = sit(ann, other.codes[0])
    _ = sit(bob, class.codes[1])
    _ = schedule(ann, game, [(1, strip_c6)])
    for path in [game, practice, elsewhere] { _ = sample_h2(ann, path) }

    for stranger in [tia, bob, eve] {
      expect try_writes(stranger, game, 2).all(reply => reply.status() == 404)
    }

    expect read_paths(game).size == 8
    for path in read_paths(game) {
      expect tia.get(path).status() == 200 and tia.get(path).body == ann.get(path).body
      expect bob.get(path).status() == 404 and eve.get(path).status() == 404
    }

    for path in read_paths(practice) + read_paths(elsewhere) {
      expect tia.get(path).status() == 404
    }

    expect tia.get("/games").body == `{"games":[]}`
  })
}

// The tests that use this find each route by themselves. If one of them can't make a request work,
// send that route one here.
fn set_up_trainer(name: Str) -> Customer {
  customer = set_up_customer(name)
  seats = ["{name}'s trainee", "{name}'s spare", "{name}'s dropout"]
  class = start_class(customer.people[0], "{name}'s class", seats)
  trainee = sign_up("{name}-trainee")
  seated = take_seat(trainee, class.text_at("seats.0.code"))
  _ = drill(trainee, "/games/{seated.text_at("id")}", "H2")  // This one can still be canceled.

  // This one has the trainee's password, so that a copy of its request can delete her too.
  form = "name={name}-dropout&password={name}-trainee+password"
  dropout = as_user("{name}-dropout").with_login(anonymous().post("/join", form, :form))
  _ = take_seat(dropout, class.text_at("seats.2.code"))
  _ = leave_as(dropout, "{name}-trainee")

  closed = start_class(customer.people[0], "{name}'s last class", ["{name}'s graduate"])
  _ = customer.people[0].post("/classes/{closed.text_at("id")}/close", "")
  Customer { ..customer, people: customer.people + [trainee] }
}

test "each route keeps players apart" {
  set_time_limit(5m)
  access_test.run(with_server, set_up_trainer, [:shared_input("POST /seats", "code")])
}

// This fails if a generated request breaks a rule in state.stet, causes a panic or gets a 500.
test "no sequence of requests breaks a rule" (seed: request_search.Seed) {
  request_search.run(with_server, seed, set_up_trainer)
}
