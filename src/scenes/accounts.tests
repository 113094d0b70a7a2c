// Sessions, and the password that's needed to delete an account.
import server/scenarios { day, stored_rows, wait }
import ./class_helpers { empty_class, enroll }
import ./helpers { kill_and_restart, leave_as, log_in, sign_up, with_game, with_server }

with scenarios

test "logging out ends just that session, even after a restart" {
  with_game((first, game) => {
    second = log_in("ann")
    expect first.post("/logout", "").status() == 204
    expect first.get(game).status() == 401 and second.get(game).status() == 200

    kill_and_restart()
    expect first.get(game).status() == 401 and second.get(game).status() == 200
  })
}

test "an account is only deleted with its password, however old the session" {
  with_server(() => {
    ann = sign_up("ann")
    wait(day)
    expect ann.delete("/me").status() == 403
    expect ann.call("DELETE", "/me", `{"password":"bo password"}`).status() == 403
    expect ann.call("DELETE", "/me", `{"password":"ann password"}`).status() == 204
  })
}

test "no other kind of value passes for the password, and a refusal changes nothing" {
  with_game((ann, _) => {
    saved = stored_rows()
    for body in [`{}`, `{"password":null}`, `{"password":""}`, `{"password":true}`] {
      refused = ann.call("DELETE", "/me", body)
      expect refused.status() == 403 and refused.text_at("error") == "bad_password"
    }

    expect stored_rows() == saved
  })
}

test "a trainer's account and class are only deleted with her password, however new the session" {
  with_server(() => {
    joined = sign_up("tia")
    class = empty_class(joined)
    ann = enroll("ann", class.codes[0])
    for tia in [joined, log_in("tia")] {
      expect tia.call("DELETE", "/me", `{"password":"not my password"}`).status() == 403
      expect leave_as(tia, "ann").status() == 403 and tia.delete("/me").status() == 403
      expect tia.get(class.path).status() == 200 and ann.client.get(class.path).status() == 200
    }

    expect leave_as(joined, "tia").status() == 204
    expect ann.client.get(class.path).status() == 404
  })
}

test "a body that has no field for the password is refused, and deletes nothing" {
  with_game((first, game) => {
    second = log_in("ann")
    _ = first.post("/logout", "")
    expect second.call("DELETE", "/me", "[]").status() == 415
    expect second.call("DELETE", "/me", "ann password", :text).status() == 403
    expect second.get(game).status() == 200
  })
}
