// What each member is shown of a class's seats, and how they're ranked.
import server/scenarios
import ./class_helpers {
  UnderWay, class_under_way, close_class, column, empty_class, enroll, full_class, row,
}
import ./helpers { conflict, leave_as, play, schedule, sign_up, strip_c6, with_server }

with scenarios

test "a trainer sees the standings, while a trainee in an open class sees only their own seat" {
  with_server(() => {
    under_way = class_under_way()
    UnderWay { class, tia, ann, bob, cam, dan, .. } = under_way
    expect ann.client.get(class.path).json_at("seats").replace(ann.game_id(), "GAME")
      == `[{"name":"Ann","code":null,"status":"playing","game":GAME,"weeks_played":1,"profit":-20000,"ships_on_grade":0,"open_plots":0,"restored_plots":0,"boreholes_drilled":1,"rank":null}]`

    under_way.play_on()
    seen = tia.get(class.path)
    expect row(seen, "name") == "Ann Bob Cam Dan Fay"
    expect row(seen, "status") == "finished finished finished playing empty"
    expect row(seen, "weeks_played") == "12 12 12 3 null"
    expect row(seen, "profit") == "-1100000 -1100000 -1184000 -120000 null"
    expect row(seen, "rank") == "1 1 3 null null"
    expect row(seen, "open_plots") == "0 0 1 0 null"
    expect row(seen, "ships_on_grade") == "0 0 0 0 null"
    expect row(seen, "boreholes_drilled") == "1 1 0 0 null"
    expect row(seen, "code") == class.codes.join(" ")
    expect column(seen, "game") == [ann, bob, cam, dan].map(each => each.game_id()) + ["null"]

    own = ann.client.get(class.path)
    expect row(own, "name") == "Ann"
      and row(own, "status") == "finished"
      and row(own, "rank") == "null"
    expect ann.client.delete(class.path).status() == 403
  })
}

test "a seat counts the boreholes in the weeks that it has played, and keeps them once withdrawn" {
  with_server(() => {
    tia = sign_up("tia")
    class = empty_class(tia, ["Ann", "Bob"])
    ann = enroll("ann", class.codes[0])
    for letter in "ABCDEFGHI".chars { ann.order("{letter}1") }
    expect row(tia.get(class.path), "boreholes_drilled") == "0 null"

    ann.play_weeks(1, 1)
    seen = tia.get(class.path)
    expect row(seen, "boreholes_drilled") == "7 null" and row(seen, "profit") == "-140000 null"

    expect leave_as(ann.client, "ann").status() == 204
    left = tia.get(class.path)
    expect row(left, "boreholes_drilled") == "7 null" and row(left, "profit") == "-140000 null"
  })
}

test "closing ranks a game that stopped after the last ship, but not one that stopped before" {
  with_server(() => {
    (tia, class, trainees) = full_class(["Cam", "Bob", "Ann"])
    (cam, bob, ann) = (trainees[0], trainees[1], trainees[2])
    cam.play_weeks(1, 10)
    bob.order("H2")
    bob.play_weeks(1, 12)
    ann.play_weeks(1, 11)

    open = tia.get(class.path)
    expect row(open, "name") == "Bob Cam Ann" and row(open, "rank") == "1 null null"
    expect row(open, "status") == "finished playing playing"

    closed = close_class(tia, class)
    expect row(closed, "name") == "Ann Bob Cam" and row(closed, "rank") == "1 2 null"
    expect row(closed, "status") == "finished finished playing"
    expect row(closed, "weeks_played") == "11 12 10"
    expect row(closed, "profit") == "-1080000 -1100000 -780000"
    expect conflict(play(ann.client, ann.game, 12)) == "class_closed"
  })
}

test "nothing that's ordered or scheduled for an unplayed week 12 counts" {
  with_server(() => {
    (tia, class, trainees) = full_class(["Ann", "Bob"])
    (ann, bob) = (trainees[0], trainees[1])
    ann.play_weeks(1, 11)
    ann.order("A1")
    expect schedule(ann.client, ann.game, [(12, strip_c6)]).status() == 200
    bob.play_weeks(1, 12)

    closed = close_class(tia, class)
    expect row(closed, "rank") == "1 1" and row(closed, "profit") == "-1080000 -1080000"
    expect row(closed, "open_plots") == "0 0" and row(closed, "boreholes_drilled") == "0 0"
  })
}
