// Boreholes, and the estimates and the map that come from them.
import server/scenarios { day, wait }
import ./helpers {
  drill, mine_c6, play, restore_c6, schedule, sign_up, start_game, strip_c6, with_game, with_server,
}

with scenarios

test "a borehole's result comes with the game's days, and is the same for everyone" {
  with_server(() => {
    player = sign_up(each("ann", "bo"))
    game = start_game(player)
    expect drill(player, game, "C6").body
      == `{"plot":"C6","drilled_on":1,"ready_on":4,"result":null}`
    expect drill(player, game, "C6").text_at("error") == "already_drilled"
    expect drill(player, game, "K1").status() == 400

    wait(5 * day)
    expect player.get("{game}/boreholes").json_at("boreholes.0.result") == "null"

    _ = play(player, game, 1)
    expect player.get("{game}/boreholes").json_at("boreholes.0.result.1")
      == `{"level":2,"alumina":52.02,"silica":4.55}`
  })
}

test "estimates draw only on the results that have come back to that game" {
  with_server(() => {
    (ann, bo) = (sign_up("ann"), sign_up("bo"))
    (game, other_game, bos_game) = (start_game(ann), start_game(ann), start_game(bo))
    for plot in ["A1", "B1", "C1", "D1", "C6"] { _ = drill(ann, game, plot) }
    expect ann.get("{game}/estimates").body == `{"samples":0,"plots":[]}`

    // Ore is found at C6 in two other games, while this one's hole there is at the laboratory.
    _ = play(ann, game, 1)
    before = ann.get("{game}/estimates")
    for (player, path) in [(ann, other_game), (bo, bos_game)] {
      _ = drill(player, path, "C6")
      _ = play(player, path, 1)
      expect player.get("{path}/estimates").json_at("plots.0.levels.1.alumina") == "52.02"
    }

    expect ann.get("{game}/estimates").body == before.body
    expect before.int_at("samples") == 4 and before.text_at("plots.52.nearest_sample") == "C1"
    expect before.json_at("plots.52.levels.1.alumina") < "33"

    _ = play(ann, game, 2)
    expect ann.get("{game}/estimates").json_at("plots.52.levels.1.alumina") == "52.02"
  })
}

test "the map shows estimated ore, boreholes, pits and restored land" {
  with_game((ann, game) => {
    for plot in ["A6", "J6"] { _ = drill(ann, game, plot) }
    _ = schedule(ann, game, [(1, "{strip_c6},{mine_c6}"), (2, restore_c6)])
    expect ann.get("{game}/map").body.lines()[6]
      == "6   ?+   ?    ?    ?    ?    ?    ?    ?    ?    ?+"

    _ = play(ann, game, 1)
    expect ann.get("{game}/map").body.lines()[6]
      == "6   2*   2   [1]   2    .    .    .    .    .    .*"

    _ = play(ann, game, 2)
    expect ann.get("{game}/map").body.lines()[6]
      == "6   2*   2   farm  2    .    .    .    .    .    .*"
  })
}

test "one sample fills the whole map, whose key says what counts as ore" {
  with_game((ann, game) => {
    _ = drill(ann, game, "H2")
    _ = play(ann, game, 1)
    expect ann.get("{game}/map").body == """
          A    B    C    D    E    F    G    H    I    J
      1   3    3    3    3    3    3    3    3    3    3
      2   3    3    3    3    3    3    3    3*   3    3
      3   3    3    3    3    3    3    3    3    3    3
      4   3    3    3    3    3    3    3    3    3    3
      5   3    3    3    3    3    3    3    3    3    3
      6   3    3    3    3    3    3    3    3    3    3
      7   3    3    3    3    3    3    3    3    3    3
      8   3    3    3    3    3    3    3    3    3    3

      1-5   blocks left that are estimated at 42.00% alumina or more, and 5.00% silica or less
      .     no such blocks      ?     no samples yet
      *     sampled             +     borehole ordered
      [ ]   open pit            farm  restored

      """
  })
}
