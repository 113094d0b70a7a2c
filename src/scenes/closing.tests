// Closing a class, and the debrief that follows.
import json
import tasks
import server/scenarios
import ../grid
import ../ground { Percent }
import ./class_helpers {
  UnderWay, class_under_way, close_class, column, empty_class, enroll, full_class, read_paths, row,
  sample_h2, try_writes,
}
import ./helpers {
  cancel, conflict, game_count, kill_and_restart, play, schedule, sign_up, start_game, take_seat,
  with_server,
}

with scenarios

test "closing is final, ends play, and shows every trainee the standings" {
  with_server(() => {
    (under_way, eve) = (class_under_way(), sign_up("eve"))
    UnderWay { class, tia, ann, dan, .. } = under_way
    under_way.play_on()
    practice = start_game(dan.client)
    expect close_class(ann.client, class).status() == 403
      and close_class(eve, class).status() == 404

    closed = close_class(tia, class)
    expect closed.status() == 200 and closed.json_at("is_closed") == "true"
    if each(false, true) { kill_and_restart() }

    expect close_class(tia, class).body == closed.body and tia.get(class.path).body == closed.body
    expect ann.client.get("/classes").json_at("classes.0.is_closed") == "true"

    // Week 3 would be refused anyway, and so would three of these codes.
    for reply in try_writes(dan.client, dan.game, 4) + try_writes(dan.client, dan.game, 3) {
      expect conflict(reply) == "class_closed"
    }

    for (person, at) in [(eve, 4), (eve, 0), (tia, 4), (ann.client, 4)] {
      expect conflict(take_seat(person, class.codes[at])) == "class_closed"
    }

    expect conflict(dan.client.delete(dan.game)) == "in_a_class"
    expect try_writes(tia, dan.game, 4).all(reply => reply.status() == 404)
    expect play(dan.client, practice, 1).status() == 200
    for path in read_paths(dan.game) {
      expect dan.client.get(path).status() == 200 and tia.get(path).status() == 200
      expect ann.client.get(path).status() == 404
    }

    seen = ann.client.get(class.path)
    for field in [
      "name", "status", "weeks_played", "profit", "open_plots", "boreholes_drilled", "rank",
    ] {
      expect column(seen, field) == column(closed, field)
    }

    expect row(seen, "code") == "null null null null null"
    expect column(seen, "game") == [ann.game_id()] + List<Text>.filled(4, "null")
  })
}

test "input that makes no sense gets 404 or 400 in a closed class too" {
  with_server(() => {
    (tia, class, trainees) = full_class(["Ann"])
    (ann, game) = (trainees[0].client, trainees[0].game)
    _ = close_class(tia, class)

    expect conflict(cancel(ann, game, "J8")) == "class_closed"
    expect cancel(ann, game, "K1").status() == 404

    buried = `{"do":"dig","plot":"A1","level":1,"to":"dump"}`
    too_deep = `{"do":"dig","plot":"A1","level":6,"to":"dump"}`
    expect conflict(schedule(ann, game, [(1, buried)])) == "class_closed"
    expect schedule(ann, game, [(1, too_deep)]).status() == 400
  })
}

data Level { level: Int, alumina: Percent, silica: Percent }

data RealPlot { plot: Text, levels: List<Level> }

data Debrief is json.Json { plots: List<RealPlot> }

test "a class's real ground is shown to its members once it's closed, and to nobody before" {
  with_server(() => {
    (under_way, eve) = (class_under_way(), sign_up("eve"))
    UnderWay { class, tia, ann, h2, .. } = under_way
    (path, second) = ("{class.path}/plateau", empty_class(tia))

    // Closing another class opens only that one's ground, and only to its own members.
    _ = close_class(tia, second)
    expect conflict(tia.get(path)) == "class_open"
      and conflict(ann.client.get(path)) == "class_open"
    expect eve.get(path).status() == 404 and ann.client.get("{second.path}/plateau").status() == 404

    _ = close_class(tia, class)
    shown = ann.client.get(path)
    plots = json.decode_strict<Debrief>(shown.body).plots
    expect plots.map(each => each.plot) == grid.all_plots().map(plot => "{plot}")
    expect shown.text_at("plots.17.plot") == "H2" and shown.json_at("plots.17.levels") == h2
    expect 60
      <= plots.sum(each => each.levels.count(level => level.alumina >= 42 and level.silica <= 5))
      <= 120
    expect eve.get(path).status() == 404

    kill_and_restart()
    expect ann.client.get(path).body == shown.body and tia.get(path).body == shown.body

    other_h2 = tia.get("{second.path}/plateau").json_at("plots.17.levels")
    expect Set.of([h2, other_h2, sample_h2(eve, start_game(eve))]).size == 3
  })
}

test "when closing races with play and with a new seat, nothing changes after its reply" {
  with_server(() => {
    (tia, eve) = (sign_up("tia"), sign_up("eve"))
    class = empty_class(tia)
    ann = enroll("ann", class.codes[0])
    replies = simulate(only: [], () => tasks.map_index(3, at => match at {
      0 => play(ann.client, ann.game, 1)
      1 => take_seat(eve, class.codes[1])
      else => close_class(tia, class)
    }))

    expect tia.get(class.path).body == replies[2].body
    expect replies[2].int_at("seats.0.weeks_played")
      == if replies[0].status() == 200 { 1 } else { 0 }
    expect game_count(eve) == if replies[1].status() == 201 { 1 } else { 0 }
  })
}
