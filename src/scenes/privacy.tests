// That no reply gives away what another player has drilled or dug.
import server/scenarios { Reply, anonymous, wait }
import server/two_worlds
import ./class_helpers { Trainee, empty_class, enroll, sample_h2 }
import ./helpers {
  cancel, drill, play, schedule, set_up_customer, sign_up, start_game, strip_c6, with_server,
}

with scenarios

// Ann drills in only one of two worlds. Then Bo and a guest try every route in both.
//
// Her extra write makes the store's file grow at a different step, which takes a millisecond, and a
// new member's id shows the time. So joining is left to the next test. A new set-up or saved type
// can move that millisecond across a second, and then this fails on a `date` header. The wait keeps
// it clear of one.
test "nobody else can tell what Ann has drilled" {
  set_time_limit(5m)
  two_worlds.run(
    with_server,
    worlds => {
      (ann, bo) = (sign_up("ann"), set_up_customer("bo").people[0])
      game = start_game(ann)
      _ = worlds.secretly(owner: ann, outsiders: [bo, anonymous()], () => drill(ann, game, "H7"))
      _ = play(ann, game, 1)
      wait(500ms)
    },
    except: ["POST /join"],
  )
}

// Here both worlds have writes of the same size, so joining can be compared too. That's so of these
// two plots in this set-up, but a result can take a few bytes more or less to store.
test "nobody else can tell which plot Ann has drilled, even by joining" {
  set_time_limit(5m)
  two_worlds.run(with_server, worlds => {
    (ann, bo) = (sign_up("ann"), set_up_customer("bo").people[0])
    game = start_game(ann)
    _ = worlds.secretly_either(
      owner: ann,
      outsiders: [bo, anonymous()],
      () => drill(ann, game, "B5"),
      () => drill(ann, game, "C6"),
    )
    _ = cancel(bo, game, "B5")
    _ = play(ann, game, 1)
  })
}

fn Trainee.explore(self, plot: Str) -> Reply {
  _ = drill(@client, @game, plot)
  _ = schedule(@client, @game, [(1, strip_c6.replace("C6", plot))])
  play(@client, @game, 1)
}

// In two worlds, Ann drills and digs at different plots. Then Bob and a guest try every route in
// both.
test "a classmate can't tell what Ann has found" {
  set_time_limit(5m)
  two_worlds.run(with_server, worlds => {
    class = empty_class(sign_up("tia"))
    (ann, bob) = (enroll("ann", class.codes[0]), enroll("bob", class.codes[1]))
    _ = sample_h2(bob.client, bob.game)
    _ = worlds.secretly_either(
      owner: ann.client,
      outsiders: [bob.client, anonymous()],
      () => ann.explore("C6"),
      () => ann.explore("H7"),
    )
  })
}
