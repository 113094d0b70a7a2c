// Playing a week, and what's then reported and recorded.
import tasks
import server/scenarios
import ./helpers {
  drill, kill_and_restart, load_ship_1, mine_c6, play, restore_c6, schedule, strip_c6, with_game,
}

with scenarios

test "weeks are played in order, once each, until the rains" {
  with_game((ann, game) => {
    expect play(ann, game, 2).text_at("error") == "week_not_reached"
    for week in 1..=12 {
      expect ann.get(game).int_at("next_week") == week
      expect play(ann, game, week).status() == 200
      expect play(ann, game, week).text_at("error") == "week_is_over"
    }

    expect ann.get(game).json_at("next_week") == "null"
    expect play(ann, game, each(0, 13)).status() == 404
    expect drill(ann, game, "A1").text_at("error") == "too_late_to_drill"
  })
}

test "each week reveals what was dug, what was earned and what land was restored" {
  with_game((ann, game) => {
    _ = drill(ann, game, "H7")
    _ = schedule(ann, game, [(1, strip_c6), (2, mine_c6), (3, "{load_ship_1},{restore_c6}")])
    expect ann.get("{game}/weeks/1").status() == 404

    // The borehole's result came during the week, too late to guide its digging.
    first = play(ann, game, 1)
    expect first.json_at("dug.1")
      == `{"plot":"C6","level":1,"to":"dump","tons":10000,"estimated":null,"actual":{"alumina":38.47,"silica":4.72}}`
    expect first.int_at("outcome.earned") == -20_000 - 11_000 * 4 - 100_000
    expect first.json_at("outcome.land")
      == `{"open_plots":1,"restored_plots":0,"restored_hectares":0.00}`

    second = play(ann, game, 2)
    expect second.json_at("dug.0.estimated") == `{"alumina":31.27,"silica":6.36}`
    expect second.json_at("outcome.stockpiles.0")
      == `{"place":"stockpile:1","tons":10000,"grade":{"alumina":52.02,"silica":4.55}}`

    // The cargo has too much silica.
    third = play(ann, game, 3)
    expect third.json_at("outcome.sailing.is_on_grade") == "false"
    expect third.json_at("outcome.money")
      == `{"sales":0,"fines":-120000,"drilling":0,"digging":0,"hauling":-14000,"rail":-80000,"bonds_paid":0,"bonds_returned":100000}`
    expect ann.get(game).json_at("land")
      == `{"open_plots":0,"restored_plots":1,"restored_hectares":0.25}`
    expect ann.get(game).int_at("profit") == -164_000 - 40_000 - 114_000

    kill_and_restart()
    expect ann.get("{game}/weeks/1").body == first.body
      and ann.get("{game}/weeks/3").body == third.body
  })
}

test "the ledger has every move that's been made, and the mine shows where it all is" {
  with_game((ann, game) => {
    _ = schedule(ann, game, [(1, "{strip_c6},{mine_c6}"), (2, restore_c6)])
    expect ann.get("{game}/ledger").body == `{"moves":[]}`
    expect ann.get("{game}/mine").body == `{"plots":[],"places":[]}`

    _ = play(ann, game, 1)
    expect ann.get("{game}/mine").json_at("plots")
      == `[{"plot":"C6","blocks_dug":3,"backfill_needed":6000,"has_saved_topsoil":true,"is_restored":false}]`

    _ = play(ann, game, 2)
    (ledger, mine) = (ann.get("{game}/ledger"), ann.get("{game}/mine"))
    expect ledger.int_at("moves.size") == 5
    expect ledger.json_at("moves.3")
      == `{"week":2,"from":"dump","to":"pit:C6","tons":6000,"grade":{"alumina":38.47,"silica":4.72}}`
    expect mine.json_at("plots.0.is_restored") == "true"
    places = List.filled_by(
      mine.int_at("places.size"),
      at => (mine.text_at("places.{at}.place"), mine.int_at("places.{at}.tons")),
    )
    expect places
      == [("dump", 4_000), ("stockpile:1", 10_000), ("pit:C6", 6_000), ("field:C6", 1_000)]
  })
}

test "when requests race, a week is played once and the rig is never booked twice" {
  with_game((ann, game) => {
    _ = schedule(ann, game, [(1, strip_c6)])
    replies = simulate(only: [], () => tasks.map_index(5, at => match at {
      0 | 1 => play(ann, game, 1)
      2 => schedule(ann, game, [(1, "{strip_c6},{mine_c6}")])
      else => drill(ann, game, "A{at}")
    }))

    expect [replies[0].status(), replies[1].status()].sorted() == [200, 409]
    expect ann.get("{game}/ledger").int_at("moves.size")
      == if replies[2].status() == 200 { 3 } else { 2 }
    expect replies[3].int_at("drilled_on") != replies[4].int_at("drilled_on")
    expect ann.get("{game}/boreholes").int_at("boreholes.size") == 2
  })
}

// This runs with a crash, a power loss, a full disk or a failed sync at each step in turn.
test "whatever fails, a week that was reported is kept, and a retry doesn't dig twice" {
  with_game((ann, game) => {
    _ = schedule(ann, game, [(1, strip_c6), (2, mine_c6)])
    reply = simulate(() => play(ann, game, 1))
    if reply.end is :status(200) { expect ann.get("{game}/weeks/1").body == reply.body }

    was_played = ann.get(game).int_at("next_week") == 2
    expect ann.get("{game}/ledger").int_at("moves.size") == if was_played { 2 } else { 0 }
    expect play(ann, game, 1).status() == if was_played { 409 } else { 200 }
    expect ann.get("{game}/ledger").int_at("moves.size") == 2
    expect ann.get(game).int_at("profit") == -144_000
  })
}
