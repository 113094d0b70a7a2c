// Sessions, and the password that's needed to delete an account.
import server/scenarios { day, stored_rows, wait }
import ./class_helpers { empty_class, enroll }
import ./helpers { leave_as, log_in, sign_up, with_game, with_server }

with scenarios

test "an account is only deleted with its password, however old the session" {
  with_server(() => {
    ann = sign_up("ann")
    wait(day)
    expect ann.delete("/me").status() == 403
    expect ann.call("DELETE", "/me", `{"password":"bo password"}`).status() == 403
    expect ann.call("DELETE", "/me", `{"password":"ann password"}`).status() == 204
  })
}

test "no other kind of value passes for the password, and a refusal changes nothing" {
  with_game((ann, _) => {
    saved = stored_rows()
    for body in [`{}`, `{"password":null}`, `{"password":""}`, `{"password":true}`] {
      refused = ann.call("DELETE", "/me", body)
      expect refused.status() == 403 and refused.text_at("error") == "bad_password"
    }

    expect stored_rows() == saved
  })
}

test "a trainer's account and class are only deleted with her password, however new the session" {
  with_server(() => {
    joined = sign_up("tia")
    class = empty_class(joined)
    ann = enroll("ann", class.codes[0])
    for tia in [joined, log_in("tia")] {
      expect tia.call("DELETE", "/me", `{"password":"not my password"}`).status() == 403
      expect leave_as(tia, "ann").status() == 403 and tia.delete("/me").status() == 403
      expect tia.get(class.path).status() == 200 and ann.client.get(class.path).status() == 200
    }

    expect leave_as(joined, "tia").status() == 204
    expect ann.client.get(class.path).status() == 404
  })
}
