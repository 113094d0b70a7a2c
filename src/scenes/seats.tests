// Taking a seat with its code.
import tasks
import server/scenarios
import ./class_helpers { close_class, column, empty_class, enroll }
import ./helpers { conflict, game_count, sign_up, start_game, take_seat, with_server }

with scenarios

test "a code starts one game, and no refusal uses it up" {
  with_server(() => {
    (tia, ann, bob, eve) = (sign_up("tia"), sign_up("ann"), sign_up("bob"), sign_up("eve"))
    class = empty_class(tia)
    expect conflict(take_seat(tia, class.codes[0])) == "own_class"

    seated = take_seat(ann, class.codes[0])
    game = "/games/{seated.text_at("id")}"
    expect seated.status() == 201 and seated.text_at("class") == class.id
    expect seated.int_at("next_week") == 1 and ann.get(game).body == seated.body
    expect ann.get("/games").json_at("games.0") == seated.body
    expect ann.get("/classes").body == tia.get("/classes").body

    expect conflict(take_seat(eve, class.codes[0])) == "seat_taken"
    expect conflict(take_seat(ann, class.codes[0])) == "seat_taken"
    expect conflict(take_seat(tia, class.codes[0])) == "own_class"
    expect conflict(take_seat(ann, class.codes[1])) == "already_seated"
    expect take_seat(bob, class.codes[1]).status() == 201
    for code in ["nope", "", "x".repeat(60_000), class.id, class.codes[2][..31]] {
      expect take_seat(eve, code).status() == 404
    }

    expect conflict(ann.delete(game)) == "in_a_class"
    expect bob.delete(game).status() == 404 and tia.delete(game).status() == 404
    expect ann.get("/games").int_at("games.size") == 1
      and eve.get("/games").int_at("games.size") == 0
  })
}

test "a seat counts toward the limit of 100 games, and its code can be used once there's room" {
  with_server(() => {
    (class, ann) = (empty_class(sign_up("tia")), sign_up("ann"))
    games = List.filled_by(100, _ => start_game(ann))
    expect take_seat(ann, class.codes[0]).body == ann.post("/games", "").body
    expect ann.get(class.path).status() == 404

    _ = ann.delete(games[0])
    expect take_seat(ann, class.codes[0]).status() == 201
    expect ann.post("/games", "").status() == 409
  })
}

test "a seat's own refusals come before the limit of 100 games" {
  with_server(() => {
    (tia, ann) = (sign_up("tia"), sign_up("ann"))
    (open, closed) = (empty_class(tia), empty_class(tia))
    _ = close_class(tia, closed)
    _ = enroll("bob", open.codes[1])
    for _ in 0..100 { _ = start_game(ann) }

    expect conflict(take_seat(ann, closed.codes[0])) == "class_closed"
    expect conflict(take_seat(ann, open.codes[1])) == "seat_taken"
    refused = take_seat(ann, open.codes[0])
    expect conflict(refused) == "conflict"
    expect refused.text_at("message") == "You have too many games. Delete one first."
  })
}

test "when requests race, a code starts one game and a player gets one seat" {
  with_server(() => {
    (tia, ann, bob) = (sign_up("tia"), sign_up("ann"), sign_up("bob"))
    class = empty_class(tia)
    tries = [(ann, 0), (ann, 0), (bob, 0), (ann, 1), (bob, 1)]
    replies = simulate(only: [], () => tasks.map_index(tries.size, at => {
      take_seat(tries[at].0, class.codes[tries[at].1])
    }))

    expect replies.map(reply => reply.status()).sorted() == [201, 201, 409, 409, 409]
    expect game_count(ann) == 1 and game_count(bob) == 1
    expect Set.of(column(tia.get(class.path), "game")[..2])
      == Set.of(replies.filter(reply => reply.status() == 201).map(reply => reply.json_at("id")))
  })
}

// This runs with a crash, a power loss, a full disk or a failed sync at each step in turn.
test "whatever fails, a code is used just if its game was started" {
  with_server(() => {
    (tia, ann, eve) = (sign_up("tia"), sign_up("ann"), sign_up("eve"))
    class = empty_class(tia)
    reply = simulate(() => take_seat(ann, class.codes[0]))
    was_seated = game_count(ann) == 1
    if reply.end is :status(201) { expect was_seated }

    expect tia.get(class.path).text_at("seats.0.status")
      == if was_seated { "playing" } else { "empty" }
    expect take_seat(eve, class.codes[0]).status() == if was_seated { 409 } else { 201 }
    expect game_count(ann) + game_count(eve) == 1
  })
}
