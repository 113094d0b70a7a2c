// Scenes with classes, on the real server.
import server/scenarios { Reply, TestClient, anonymous, wait }
import ./main { sign_up, start_class, with_server }

with scenarios

// A class as its trainer was first told of it.
data Started { id: Text, path: Text, codes: List<Text> }

// One field of each seat, as JSON.
fn column(class: Reply, field: Str) -> List<Text> {
  List.filled_by(class.int_at("seats.size"), at => class.json_at("seats.{at}.{field}"))
}

fn started(reply: Reply) -> Started {
  id = reply.text_at("id")
  codes = List.filled_by(reply.int_at("seats.size"), at => reply.text_at("seats.{at}.code"))
  Started { id, path: "/classes/{id}", codes }
}

fn start_january(trainer: TestClient) -> Started {
  started(start_class(trainer, "January", ["Ann", "Bob", "Cam", "Dan", "Fay"]))
}

fn numbered_names(count: Size) -> List<Text> { List.filled_by(count, at => "Trainee {at}") }

test "a class starts with a seat and a code for each trainee, and only its trainer sees it" {
  with_server(() => {
    (tia, eve) = (sign_up("tia"), sign_up("eve"))
    reply = start_class(tia, "January", ["Ann", "Bob", "Cam", "Dan", "Fay"])
    class = started(reply)
    expect reply.status() == 201
    expect column(reply, "name") == [`"Ann"`, `"Bob"`, `"Cam"`, `"Dan"`, `"Fay"`]
    expect Set.of(class.codes).size == 5 and class.codes.all(code => code.size == 32)
    expect tia.get(class.path).body == reply.body
    expect tia.get("/classes").body
      == `{"classes":[{"id":"ID","name":"January","is_closed":false}]}`.replace("ID", class.id)

    expect eve.get("/classes").body == `{"classes":[]}`
    expect eve.get(class.path).body == eve.get("/classes/nope").body
    expect eve.get(class.path).status() == 404 and eve.delete(class.path).status() == 404
    expect anonymous().get(class.path).status() == 401

    expect tia.delete(class.path).status() == 204
    expect tia.get(class.path).status() == 404 and tia.get("/classes").int_at("classes.size") == 0
  })
}

test "a class has 1 to 40 different trainees, and every name has 1 to 40 characters" {
  with_server(() => {
    tia = sign_up("tia")
    (longest, too_long) = ("é".repeat(40), "e".repeat(41))
    for reply in [
      start_class(tia, "January", ["Ann", "Ann"]),
      start_class(tia, "January", []),
      start_class(tia, "January", numbered_names(41)),
      start_class(tia, "January", ["Ann", ""]),
      start_class(tia, "January", [too_long]),
      start_class(tia, "", ["Ann"]),
      start_class(tia, too_long, ["Ann"]),
      tia.post("/classes", `{"name":"January"}`),
      tia.post("/classes", `{"trainees":["Ann"]}`),
    ] {
      expect reply.status() == 400
    }

    expect start_class(tia, longest, [longest, "Ann", "ann"]).status() == 201
    expect start_class(tia, "J", numbered_names(40)).int_at("seats.size") == 40
  })
}

test "a trainer has at most 20 classes, which are listed oldest first" {
  with_server(() => {
    tia = sign_up("tia")
    classes = List.filled_by(20, _ => {
      wait(1s)
      start_january(tia)
    })

    listed = tia.get("/classes")
    for at, class in classes { expect listed.text_at("classes.{at}.id") == class.id }
    expect start_class(tia, "One more", ["Ann"]).status() == 409
    expect start_class(sign_up("eve"), "One more", ["Ann"]).status() == 201

    _ = tia.delete(classes[0].path)
    expect start_class(tia, "One more", ["Ann"]).status() == 201
  })
}
