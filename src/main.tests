// These tests run the real server on a simulated network, disk and clock.
import tasks
import server/scenarios { anonymous, day, wait }
import ./scenes/helpers {
  drill, kill_and_restart, load_ship_1, mine_c6, play, restore_c6, schedule, sign_up, start_game,
  strip_c6, with_game, with_server,
}

with scenarios

test "a player lists, reads and deletes their own games alone" {
  with_server(() => {
    (ann, bo) = (sign_up("ann"), sign_up("bo"))
    (first, second) = (start_game(ann), start_game(ann))
    expect ann.get("/games").int_at("games.size") == 2
    expect bo.get("/games").int_at("games.size") == 0
    expect bo.get(first).status() == 404 and bo.delete(first).status() == 404

    expect ann.delete(first).status() == 204
    expect ann.get(first).status() == 404 and ann.get(second).status() == 200
  })
}

test "a borehole's result comes with the game's days, and is the same for everyone" {
  with_server(() => {
    player = sign_up(each("ann", "bo"))
    game = start_game(player)
    expect drill(player, game, "C6").body
      == `{"plot":"C6","drilled_on":1,"ready_on":4,"result":null}`
    expect drill(player, game, "C6").text_at("error") == "already_drilled"
    expect drill(player, game, "K1").status() == 400

    wait(5 * day)
    expect player.get("{game}/boreholes").json_at("boreholes.0.result") == "null"

    _ = play(player, game, 1)
    expect player.get("{game}/boreholes").json_at("boreholes.0.result.1")
      == `{"level":2,"alumina":52.02,"silica":4.55}`
  })
}

test "estimates draw only on the results that have come back to that game" {
  with_server(() => {
    (ann, bo) = (sign_up("ann"), sign_up("bo"))
    (game, other_game, bos_game) = (start_game(ann), start_game(ann), start_game(bo))
    for plot in ["A1", "B1", "C1", "D1", "C6"] { _ = drill(ann, game, plot) }
    expect ann.get("{game}/estimates").body == `{"samples":0,"plots":[]}`

    // Ore is found at C6 in two other games, while this one's hole there is at the laboratory.
    _ = play(ann, game, 1)
    before = ann.get("{game}/estimates")
    for (player, path) in [(ann, other_game), (bo, bos_game)] {
      _ = drill(player, path, "C6")
      _ = play(player, path, 1)
      expect player.get("{path}/estimates").json_at("plots.0.levels.1.alumina") == "52.02"
    }

    expect ann.get("{game}/estimates").body == before.body
    expect before.int_at("samples") == 4 and before.text_at("plots.52.nearest_sample") == "C1"
    expect before.json_at("plots.52.levels.1.alumina") < "33"

    _ = play(ann, game, 2)
    expect ann.get("{game}/estimates").json_at("plots.52.levels.1.alumina") == "52.02"
  })
}

test "weeks are played in order, once each, until the rains" {
  with_game((ann, game) => {
    expect play(ann, game, 2).text_at("error") == "week_not_reached"
    for week in 1..=12 {
      expect ann.get(game).int_at("next_week") == week
      expect play(ann, game, week).status() == 200
      expect play(ann, game, week).text_at("error") == "week_is_over"
    }

    expect ann.get(game).json_at("next_week") == "null"
    expect play(ann, game, each(0, 13)).status() == 404
    expect drill(ann, game, "A1").text_at("error") == "too_late_to_drill"
  })
}

test "a schedule is accepted only if the whole rest of the season can be carried out" {
  with_game((ann, game) => {
    refused = schedule(ann, game, [(2, mine_c6)])
    expect refused.status() == 409 and refused.text_at("error") == "block_is_buried"
    expect refused.text_at("message") == "week 2, order 1: something is still on top of that block"

    accepted = schedule(ann, game, [(2, mine_c6), (1, strip_c6)])
    expect accepted.json_at("weeks.0.orders") == "[{strip_c6}]"
    expect accepted.int_at("weeks.0.truck_tons") == 11_000

    // Week 2 depends on week 1, so they can only be cleared together.
    expect schedule(ann, game, [(1, "")]).text_at("error") == "block_is_buried"
    expect ann.get("{game}/schedule").body == accepted.body
    expect schedule(ann, game, [(1, ""), (2, "")]).int_at("weeks.1.orders.size") == 0
  })
}

test "a week's work is done when it's played, and can't be rescheduled" {
  with_game((ann, game) => {
    _ = schedule(ann, game, [(1, strip_c6)])
    _ = play(ann, game, 1)
    expect ann.get("{game}/schedule").int_at("weeks.0.week") == 2
    expect schedule(ann, game, [(1, "")]).text_at("error") == "week_is_over"
    expect schedule(ann, game, [(2, strip_c6)]).text_at("error") == "already_dug"
    expect schedule(ann, game, [(2, mine_c6)]).status() == 200
  })
}

test "a schedule that makes no sense gets 400" {
  with_game((ann, game) => {
    for orders in [
      `{"do":"blast","plot":"C6"}`,
      `{"do":"dig","plot":"C6","level":6,"to":"dump"}`,
      `{"do":"dig","plot":"C6","level":0}`,
      `{"do":"dig","plot":"C6","level":0,"to":"river"}`,
      `{"do":"haul","from":"dump","to":"stockpile:1","tons":0}`,
    ] {
      expect schedule(ann, game, [(1, orders)]).status() == 400
    }

    expect schedule(ann, game, [(1, List.filled(101, mine_c6).join(","))]).status() == 400
    expect schedule(ann, game, [(1, ""), (1, strip_c6)]).status() == 400
    expect schedule(ann, game, [(13, "")]).status() == 400
  })
}

test "each week reveals what was dug, what was earned and what land was restored" {
  with_game((ann, game) => {
    _ = drill(ann, game, "H7")
    _ = schedule(ann, game, [(1, strip_c6), (2, mine_c6), (3, "{load_ship_1},{restore_c6}")])
    expect ann.get("{game}/weeks/1").status() == 404

    // The borehole's result came during the week, too late to guide its digging.
    first = play(ann, game, 1)
    expect first.json_at("dug.1")
      == `{"plot":"C6","level":1,"to":"dump","tons":10000,"estimated":null,"actual":{"alumina":38.47,"silica":4.72}}`
    expect first.int_at("outcome.earned") == -20_000 - 11_000 * 4 - 100_000
    expect first.json_at("outcome.land")
      == `{"open_plots":1,"restored_plots":0,"restored_hectares":0.00}`

    second = play(ann, game, 2)
    expect second.json_at("dug.0.estimated") == `{"alumina":31.27,"silica":6.36}`
    expect second.json_at("outcome.stockpiles.0")
      == `{"place":"stockpile:1","tons":10000,"grade":{"alumina":52.02,"silica":4.55}}`

    // The cargo has too much silica.
    third = play(ann, game, 3)
    expect third.json_at("outcome.sailing.is_on_grade") == "false"
    expect third.json_at("outcome.money")
      == `{"sales":0,"fines":-120000,"drilling":0,"digging":0,"hauling":-14000,"rail":-80000,"bonds_paid":0,"bonds_returned":100000}`
    expect ann.get(game).json_at("land")
      == `{"open_plots":0,"restored_plots":1,"restored_hectares":0.25}`
    expect ann.get(game).int_at("profit") == -164_000 - 40_000 - 114_000

    kill_and_restart()
    expect ann.get("{game}/weeks/1").body == first.body
      and ann.get("{game}/weeks/3").body == third.body
  })
}

test "a forecast goes by the player's estimates, and not by the real ground" {
  with_game((ann, game) => {
    _ = drill(ann, game, "H2")
    planned = schedule(ann, game, [(2, "{strip_c6},{mine_c6}"), (3, load_ship_1)])
    expect planned.json_at("weeks.1.forecast") == "null"

    // C6 is really 52.02% alumina, but all that Ann knows is H2.
    _ = play(ann, game, 1)
    ahead = ann.get("{game}/schedule")
    expect ahead.json_at("weeks.1.forecast.sailing")
      == `{"ship":1,"tons":10000,"grade":{"alumina":42.92,"silica":1.42},"is_on_grade":false}`
    expect ann.get("{game}/ledger").body == `{"moves":[]}`

    // With a hole at C6 itself, the forecast is what then happens.
    _ = drill(ann, game, "C6")
    _ = schedule(ann, game, [(2, ""), (3, "{strip_c6},{mine_c6},{load_ship_1}")])
    _ = play(ann, game, 2)
    forecast = ann.get("{game}/schedule").json_at("weeks.0.forecast")
    expect play(ann, game, 3).json_at("outcome") == forecast
  })
}

test "anyone can read the briefing" {
  with_server(() => {
    told = anonymous().get("/briefing")
    expect told.int_at("truck_tons_per_week") == 65_000 and told.int_at("ships.size") == 5
    expect told.json_at("ships.0")
      == `{"number":1,"week":3,"tons":40000,"min_alumina":45.00,"max_silica":3.50,"price_per_ton":24}`
  })
}

test "the map shows estimated ore, boreholes, pits and restored land" {
  with_game((ann, game) => {
    for plot in ["A6", "J6"] { _ = drill(ann, game, plot) }
    _ = schedule(ann, game, [(1, "{strip_c6},{mine_c6}"), (2, restore_c6)])
    expect ann.get("{game}/map").body.lines()[6]
      == "6   ?+   ?    ?    ?    ?    ?    ?    ?    ?    ?+"

    _ = play(ann, game, 1)
    expect ann.get("{game}/map").body.lines()[6]
      == "6   2*   2   [1]   2    .    .    .    .    .    .*"

    _ = play(ann, game, 2)
    expect ann.get("{game}/map").body.lines()[6]
      == "6   2*   2   farm  2    .    .    .    .    .    .*"
  })
}

test "the ledger has every move that's been made, and the mine shows where it all is" {
  with_game((ann, game) => {
    _ = schedule(ann, game, [(1, "{strip_c6},{mine_c6}"), (2, restore_c6)])
    expect ann.get("{game}/ledger").body == `{"moves":[]}`
    expect ann.get("{game}/mine").body == `{"plots":[],"places":[]}`

    _ = play(ann, game, 1)
    expect ann.get("{game}/mine").json_at("plots")
      == `[{"plot":"C6","blocks_dug":3,"backfill_needed":6000,"has_saved_topsoil":true,"is_restored":false}]`

    _ = play(ann, game, 2)
    (ledger, mine) = (ann.get("{game}/ledger"), ann.get("{game}/mine"))
    expect ledger.int_at("moves.size") == 5
    expect ledger.json_at("moves.3")
      == `{"week":2,"from":"dump","to":"pit:C6","tons":6000,"grade":{"alumina":38.47,"silica":4.72}}`
    expect mine.json_at("plots.0.is_restored") == "true"
    places = List.filled_by(
      mine.int_at("places.size"),
      at => (mine.text_at("places.{at}.place"), mine.int_at("places.{at}.tons")),
    )
    expect places
      == [("dump", 4_000), ("stockpile:1", 10_000), ("pit:C6", 6_000), ("field:C6", 1_000)]
  })
}

test "when requests race, a week is played once and the rig is never booked twice" {
  with_game((ann, game) => {
    _ = schedule(ann, game, [(1, strip_c6)])
    replies = simulate(only: [], () => tasks.map_index(5, at => match at {
      0 | 1 => play(ann, game, 1)
      2 => schedule(ann, game, [(1, "{strip_c6},{mine_c6}")])
      else => drill(ann, game, "A{at}")
    }))

    expect [replies[0].status(), replies[1].status()].sorted() == [200, 409]
    expect ann.get("{game}/ledger").int_at("moves.size")
      == if replies[2].status() == 200 { 3 } else { 2 }
    expect replies[3].int_at("drilled_on") != replies[4].int_at("drilled_on")
    expect ann.get("{game}/boreholes").int_at("boreholes.size") == 2
  })
}

// This runs with a crash, a power loss, a full disk or a failed sync at each step in turn.
test "whatever fails, a week that was reported is kept, and a retry doesn't dig twice" {
  with_game((ann, game) => {
    _ = schedule(ann, game, [(1, strip_c6), (2, mine_c6)])
    reply = simulate(() => play(ann, game, 1))
    if reply.end is :status(200) { expect ann.get("{game}/weeks/1").body == reply.body }

    was_played = ann.get(game).int_at("next_week") == 2
    expect ann.get("{game}/ledger").int_at("moves.size") == if was_played { 2 } else { 0 }
    expect play(ann, game, 1).status() == if was_played { 409 } else { 200 }
    expect ann.get("{game}/ledger").int_at("moves.size") == 2
    expect ann.get(game).int_at("profit") == -144_000
  })
}
