// Canceling boreholes.
import tasks
import server/scenarios { Reply, TestClient, stored_rows }
import ./class_helpers { close_class, empty_class, enroll }
import ./helpers {
  bookings, cancel, conflict, drill, drill_all, kill_and_restart, play, schedule, sign_up, strip_c6,
  with_game, with_server,
}

with scenarios

fn drilling_cost(report: Reply) -> Int { report.int_at("outcome.money.drilling") }

fn sample_count(player: TestClient, game: Str) -> Int {
  player.get("{game}/estimates").int_at("samples")
}

test "a canceled borehole leaves the list and the map, costs nothing and gives no result" {
  with_game((ann, game) => {
    drill_all(ann, game, "H2 C6 F5")
    expect ann.get("{game}/map").body.lines()[6]
      == "6   ?    ?    ?+   ?    ?    ?    ?    ?    ?    ?"

    left = cancel(ann, game, "C6")
    expect left.status() == 200 and bookings(left) == "H2 1-4, F5 2-5"
    expect ann.get("{game}/map").body.lines()[6]
      == "6   ?    ?    ?    ?    ?    ?    ?    ?    ?    ?"

    kill_and_restart()
    expect ann.get("{game}/boreholes").body == left.body
    expect drilling_cost(play(ann, game, 1)) == -40_000 and sample_count(ann, game) == 2
  })
}

test "a later borehole's result moves up with it" {
  with_game((ann, game) => {
    drill_all(ann, game, "A1 B1 C1 D1 E1")
    expect ann.get("{game}/boreholes").int_at("boreholes.4.ready_on") == 8
    expect bookings(cancel(ann, game, "B1")) == "A1 1-4, C1 2-5, D1 3-6, E1 4-7"

    expect drilling_cost(play(ann, game, 1)) == -80_000 and sample_count(ann, game) == 4
    expect ann.get("{game}/boreholes").int_at("boreholes.3.result.size") == 5
  })
}

test "a canceled plot has no borehole, and can be ordered again" {
  with_game((ann, game) => {
    drill_all(ann, game, "H2 C6")
    _ = cancel(ann, game, "H2")
    for plot in ["H2", "J8", "K1", "c6"] { expect cancel(ann, game, plot).status() == 404 }

    again = drill(ann, game, "H2")
    expect again.status() == 201 and again.int_at("drilled_on") == 2

    _ = play(ann, game, 1)
    holes = ann.get("{game}/boreholes")
    expect bookings(holes) == "C6 1-4, H2 2-5"
    expect List.filled_by(5, at => holes.json_at("boreholes.1.result.{at}.alumina"))
      == ["34.96", "42.92", "46.30", "42.92", "38.09"]
  })
}

test "a forecast shows the saving at once, and a hole that's been drilled can't be canceled" {
  with_game((ann, game) => {
    drill_all(ann, game, "A1 B1 C1 D1 E1 F1 G1 H1 I1")
    expect drilling_cost(play(ann, game, 1)) == -140_000
    expect ann.get("{game}/schedule").int_at("weeks.0.forecast.money.drilling") == -40_000

    expect bookings(cancel(ann, game, "H1")).ends_with("G1 7-10, I1 8-11")
    expect ann.get("{game}/schedule").int_at("weeks.0.forecast.money.drilling") == -20_000

    // A1's result is back. Those of E1 and G1 aren't, but week 1 has paid for them.
    saved = stored_rows("games")
    for plot in ["A1", "E1", "G1"] {
      refused = cancel(ann, game, plot)
      expect refused.status() == 409 and refused.text_at("error") == "too_late_to_cancel"
    }

    expect stored_rows("games") == saved
    _ = play(ann, game, 2)
    expect sample_count(ann, game) == 8 and ann.get(game).int_at("profit") == -160_000
  })
}

test "canceling frees the rig's last day" {
  with_game((ann, game) => {
    for week in 1..=11 { _ = play(ann, game, week) }
    drill_all(ann, game, "A1 B1 C1 D1")
    expect bookings(ann.get("{game}/boreholes")) == "A1 78-81, B1 79-82, C1 80-83, D1 81-84"
    refused = drill(ann, game, "E1")
    expect refused.status() == 409 and refused.text_at("error") == "too_late_to_drill"

    _ = cancel(ann, game, "A1")
    drill_all(ann, game, "E1")
    expect bookings(ann.get("{game}/boreholes")) == "B1 78-81, C1 79-82, D1 80-83, E1 81-84"
  })
}

test "a hole that moves into an earlier week is paid for there, and the schedule stays" {
  with_game((ann, game) => {
    drill_all(ann, game, "A1 B1 C1 D1 E1 F1 G1 H1")
    planned = schedule(ann, game, [(1, strip_c6)])
    _ = cancel(ann, game, "A1")
    expect ann.get("{game}/schedule").body == planned.body
    expect drilling_cost(play(ann, game, 1)) == -140_000 and drilling_cost(play(ann, game, 2)) == 0
  })
}

test "when canceling races with playing, a hole is either canceled or paid for" {
  with_game((ann, game) => {
    drill_all(ann, game, "H2 C6")
    replies = simulate(only: [], () => tasks.map_index(2, at => {
      if at == 0 { cancel(ann, game, "H2") } else { play(ann, game, 1) }
    }))

    ending = (
      replies[0].status(),
      bookings(ann.get("{game}/boreholes")),
      drilling_cost(replies[1]),
      sample_count(ann, game),
    )
    expect ending == (200, "C6 1-4", -20_000, 1) or ending == (409, "H2 1-4, C6 2-5", -40_000, 2)
  })
}

test "when requests race, a hole is canceled once and the rig's days have no gap" {
  with_game((ann, game) => {
    drill_all(ann, game, "H2 C6")
    replies = simulate(only: [], () => tasks.map_index(3, at => {
      if at == 0 { drill(ann, game, "F5") } else { cancel(ann, game, "H2") }
    }))

    expect replies.map(reply => reply.status()).sorted() == [200, 201, 404]
    expect bookings(ann.get("{game}/boreholes")) == "C6 1-4, F5 2-5"
  })
}

// This runs with a crash, a power loss, a full disk or a failed sync at each step in turn.
test "whatever fails, a hole that was reported as canceled stays so, and a retry cancels no other" {
  with_game((ann, game) => {
    drill_all(ann, game, "H2 C6")
    reply = simulate(() => cancel(ann, game, "H2"))
    was_canceled = bookings(ann.get("{game}/boreholes")) != "H2 1-4, C6 2-5"
    if reply.end is :status(200) { expect was_canceled }

    expect cancel(ann, game, "H2").status() == if was_canceled { 404 } else { 200 }
    expect bookings(ann.get("{game}/boreholes")) == "C6 1-4"
  })
}

test "only its player cancels a class's borehole, and only until the class closes" {
  with_server(() => {
    tia = sign_up("tia")
    class = empty_class(tia)
    (ann, bob) = (enroll("ann", class.codes[0]), enroll("bob", class.codes[1]))
    for plot in ["H2", "C6"] { _ = drill(ann.client, ann.game, plot) }
    expect cancel(tia, ann.game, "H2").status() == 404
    expect cancel(bob.client, ann.game, "H2").status() == 404
    expect cancel(ann.client, ann.game, "H2").status() == 200

    c6_alone = `{"boreholes":[{"plot":"C6","drilled_on":1,"ready_on":4,"result":null}]}`
    expect tia.get("{ann.game}/boreholes").body == c6_alone

    _ = close_class(tia, class)
    for plot in ["C6", "J8"] {
      expect conflict(cancel(ann.client, ann.game, plot)) == "class_closed"
    }

    expect tia.get("{ann.game}/boreholes").body == c6_alone
  })
}
