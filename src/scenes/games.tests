// The briefing, and starting, listing and deleting games.
import server/scenarios { anonymous }
import ./helpers { sign_up, start_game, with_server }

with scenarios

test "anyone can read the briefing" {
  with_server(() => {
    told = anonymous().get("/briefing")
    expect told.int_at("truck_tons_per_week") == 65_000 and told.int_at("ships.size") == 5
    expect told.json_at("ships.0")
      == `{"number":1,"week":3,"tons":40000,"min_alumina":45.00,"max_silica":3.50,"price_per_ton":24}`
  })
}

test "a player lists, reads and deletes their own games alone" {
  with_server(() => {
    (ann, bo) = (sign_up("ann"), sign_up("bo"))
    (first, second) = (start_game(ann), start_game(ann))
    expect ann.get("/games").int_at("games.size") == 2
    expect bo.get("/games").int_at("games.size") == 0
    expect bo.get(first).status() == 404 and bo.delete(first).status() == 404

    expect ann.delete(first).status() == 204
    expect ann.get(first).status() == 404 and ann.get(second).status() == 200
  })
}
