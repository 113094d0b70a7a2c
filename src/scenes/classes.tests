// Starting, listing and deleting classes, and the plateau that each one gets.
import server/scenarios { anonymous, set_disk_fault, wait }
import ./class_helpers {
  UnderWay, class_under_way, close_class, column, empty_class, sample_h2, sit, started,
}
import ./helpers {
  conflict, kill_and_restart, leave_as, sign_up, start_class, start_game, take_seat, with_server,
}

with scenarios

test "a class starts with a seat and a code for each trainee, and only its trainer sees it" {
  with_server(() => {
    (tia, eve) = (sign_up("tia"), sign_up("eve"))
    reply = start_class(tia, "January", ["Ann", "Bob", "Cam", "Dan", "Fay"])
    class = started(reply)
    expect reply.status() == 201
    expect column(reply, "name") == [`"Ann"`, `"Bob"`, `"Cam"`, `"Dan"`, `"Fay"`]
    expect reply.json_at("seats.0").replace(class.codes[0], "CODE")
      == `{"name":"Ann","code":"CODE","status":"empty","game":null,"weeks_played":null,"profit":null,"ships_on_grade":null,"open_plots":null,"restored_plots":null,"boreholes_drilled":null,"rank":null}`
    expect column(reply, "status") == List.filled(5, `"empty"`)
    expect Set.of(class.codes).size == 5 and class.codes.all(code => code.size == 32)
    expect tia.get(class.path).body == reply.body
    expect tia.get("/classes").body
      == `{"classes":[{"id":"ID","name":"January","is_closed":false}]}`.replace("ID", class.id)

    expect eve.get("/classes").body == `{"classes":[]}`
    expect eve.get(class.path).body == eve.get("/classes/nope").body
    expect eve.get(class.path).status() == 404 and eve.delete(class.path).status() == 404
    expect anonymous().get(class.path).status() == 401

    expect tia.delete(class.path).status() == 204
    expect tia.get(class.path).status() == 404 and tia.get("/classes").int_at("classes.size") == 0
  })
}

fn numbered_names(count: Size) -> List<Text> { List.filled_by(count, at => "Trainee {at}") }

test "a class has 1 to 40 different trainees, and every name has 1 to 40 characters" {
  with_server(() => {
    tia = sign_up("tia")
    (longest, too_long) = ("é".repeat(40), "e".repeat(41))
    for reply in [
      start_class(tia, "January", ["Ann", "Ann"]),
      start_class(tia, "January", []),
      start_class(tia, "January", numbered_names(41)),
      start_class(tia, "January", ["Ann", ""]),
      start_class(tia, "January", [too_long]),
      start_class(tia, "", ["Ann"]),
      start_class(tia, too_long, ["Ann"]),
      tia.post("/classes", `{"name":"January"}`),
      tia.post("/classes", `{"trainees":["Ann"]}`),
    ] {
      expect reply.status() == 400
    }

    expect start_class(tia, longest, [longest, "Ann", "ann"]).status() == 201
    expect start_class(tia, "J", numbered_names(40)).int_at("seats.size") == 40
  })
}

test "a trainer has at most 20 classes, which are listed oldest first" {
  with_server(() => {
    tia = sign_up("tia")
    classes = List.filled_by(20, _ => {
      wait(1s)
      empty_class(tia)
    })

    listed = tia.get("/classes")
    for at, class in classes { expect listed.text_at("classes.{at}.id") == class.id }
    expect start_class(tia, "One more", ["Ann"]).status() == 409
    expect start_class(sign_up("eve"), "One more", ["Ann"]).status() == 201

    _ = tia.delete(classes[0].path)
    expect start_class(tia, "One more", ["Ann"]).status() == 201
  })
}

test "a closed class still counts toward the limit of 20" {
  with_server(() => {
    tia = sign_up("tia")
    classes = List.filled_by(20, _ => empty_class(tia))
    expect close_class(tia, classes[0]).status() == 200

    refused = start_class(tia, "One more", ["Ann"])
    expect conflict(refused) == "conflict"
    expect refused.text_at("message") == "You have too many classes. Delete one first."
  })
}

test "a class plays one plateau, which isn't another class's or the practice plateau" {
  with_server(() => {
    (tia, ann, bob, cam) = (sign_up("tia"), sign_up("ann"), sign_up("bob"), sign_up("cam"))
    (class, other) = (empty_class(tia), empty_class(tia))
    result = sample_h2(ann, sit(ann, class.codes[0]))
    expect sample_h2(bob, sit(bob, class.codes[1])) == result
    expect cam.get("{sit(cam, class.codes[2])}/estimates").int_at("samples") == 0
    expect sample_h2(ann, sit(ann, other.codes[0])) != result

    practice = start_game(ann)
    expect ann.get(practice).json_at("class") == "null" and sample_h2(ann, practice) != result
    holes = ann.get("{practice}/boreholes")
    expect List.filled_by(5, at => holes.json_at("boreholes.0.result.{at}.alumina"))
      == ["34.96", "42.92", "46.30", "42.92", "38.09"]
  })
}

test "deleting a class or its trainer ends its codes at once, and frees its games" {
  with_server(() => {
    (under_way, eve) = (class_under_way(), sign_up("eve"))
    UnderWay { class, tia, ann, dan, h2, .. } = under_way
    dan.play_weeks(1, 3)
    if each(false, true) { _ = close_class(tia, class) }

    set_disk_fault(:slow(1s))
    is_leaving = each(false, true)
    deleted = if is_leaving { leave_as(tia, "tia") } else { tia.delete(class.path) }
    expect deleted.status() == 204
    expect dan.client.get(dan.game).json_at("class") == "null"
    expect tia.get(dan.game).status() == if is_leaving { 401 } else { 404 }
    expect take_seat(eve, class.codes[each(0, 4)]).status() == 404
    expect ann.client.get("/classes").body == `{"classes":[]}`
    expect ann.client.get(class.path).status() == 404
    expect ann.client.get("{class.path}/plateau").status() == 404

    set_disk_fault(:ok)
    kill_and_restart()
    expect sample_h2(dan.client, dan.game, week: 4) == h2
    expect dan.client.delete(dan.game).status() == 204
  })
}
