// The schedule and its forecasts.
import server/scenarios
import ./helpers { drill, load_ship_1, mine_c6, play, schedule, strip_c6, with_game }

with scenarios

test "a schedule is accepted only if the whole rest of the season can be carried out" {
  with_game((ann, game) => {
    refused = schedule(ann, game, [(2, mine_c6)])
    expect refused.status() == 409 and refused.text_at("error") == "block_is_buried"
    expect refused.text_at("message") == "week 2, order 1: something is still on top of that block"

    accepted = schedule(ann, game, [(2, mine_c6), (1, strip_c6)])
    expect accepted.json_at("weeks.0.orders") == "[{strip_c6}]"
    expect accepted.int_at("weeks.0.truck_tons") == 11_000

    // Week 2 depends on week 1, so they can only be cleared together.
    expect schedule(ann, game, [(1, "")]).text_at("error") == "block_is_buried"
    expect ann.get("{game}/schedule").body == accepted.body
    expect schedule(ann, game, [(1, ""), (2, "")]).int_at("weeks.1.orders.size") == 0
  })
}

test "a week's work is done when it's played, and can't be rescheduled" {
  with_game((ann, game) => {
    _ = schedule(ann, game, [(1, strip_c6)])
    _ = play(ann, game, 1)
    expect ann.get("{game}/schedule").int_at("weeks.0.week") == 2
    expect schedule(ann, game, [(1, "")]).text_at("error") == "week_is_over"
    expect schedule(ann, game, [(2, strip_c6)]).text_at("error") == "already_dug"
    expect schedule(ann, game, [(2, mine_c6)]).status() == 200
  })
}

test "a schedule that makes no sense gets 400" {
  with_game((ann, game) => {
    for orders in [
      `{"do":"blast","plot":"C6"}`,
      `{"do":"dig","plot":"C6","level":6,"to":"dump"}`,
      `{"do":"dig","plot":"C6","level":0}`,
      `{"do":"dig","plot":"C6","level":0,"to":"river"}`,
      `{"do":"haul","from":"dump","to":"stockpile:1","tons":0}`,
    ] {
      expect schedule(ann, game, [(1, orders)]).status() == 400
    }

    expect schedule(ann, game, [(1, List.filled(101, mine_c6).join(","))]).status() == 400
    expect schedule(ann, game, [(1, ""), (1, strip_c6)]).status() == 400
    expect schedule(ann, game, [(13, "")]).status() == 400
  })
}

test "a forecast goes by the player's estimates, and not by the real ground" {
  with_game((ann, game) => {
    _ = drill(ann, game, "H2")
    planned = schedule(ann, game, [(2, "{strip_c6},{mine_c6}"), (3, load_ship_1)])
    expect planned.json_at("weeks.1.forecast") == "null"

    // C6 is really 52.02% alumina, but all that Ann knows is H2.
    _ = play(ann, game, 1)
    ahead = ann.get("{game}/schedule")
    expect ahead.json_at("weeks.1.forecast.sailing")
      == `{"ship":1,"tons":10000,"grade":{"alumina":42.92,"silica":1.42},"is_on_grade":false}`
    expect ann.get("{game}/ledger").body == `{"moves":[]}`

    // With a hole at C6 itself, the forecast is what then happens.
    _ = drill(ann, game, "C6")
    _ = schedule(ann, game, [(2, ""), (3, "{strip_c6},{mine_c6},{load_ship_1}")])
    _ = play(ann, game, 2)
    forecast = ann.get("{game}/schedule").json_at("weeks.0.forecast")
    expect play(ann, game, 3).json_at("outcome") == forecast
  })
}
