// That no reply gives away what another player has drilled or dug. Each test runs in two worlds
// that differ in Ann's secret. Then others try every route, and must be sent the same in both.
//
// Replies show the time, in a `date` header, a game's `started` and each new id. Simulated time
// moves with the server's work, and the store does a little more whenever its file has to grow. So
// if one world has saved a few more bytes, the two clocks may drift a millisecond apart. To be
// safe from that, a test uses `with_hourly_clock`, or saves as many bytes in both worlds.
import server/scenarios { Reply, anonymous, hour, move_clock }
import server/two_worlds
import ../main
import ./class_helpers { Trainee, empty_class, enroll, sample_h2 }
import ./helpers {
  cancel, drill, play, schedule, set_up_customer, sign_up, start_game, strip_c6, with_server,
}

with scenarios

type HourlyClock {}

HourlyClock is Clock {
  forward monotonic, monotonic_micros

  fn now(self) -> Moment { Moment.from_seconds(Clock.now().seconds() / 3_600 * 3_600) }
}

fn hourly_main() -> u8 {
  with Clock = HourlyClock {} { main.main() }
}

// The server's date is rounded down to the hour. Give the secret an hour of its own, so that a
// reply which told when it happened would still differ.
fn with_hourly_clock(scene: fn()) { scenarios.run(hourly_main, scene) }

test "nobody else can tell whether Ann has drilled" {
  set_time_limit(5m)
  two_worlds.run(with_hourly_clock, worlds => {
    (ann, bo) = (sign_up("ann"), set_up_customer("bo").people[0])
    game = start_game(ann)
    move_clock(hour)
    _ = worlds.secretly(owner: ann, outsiders: [bo, anonymous()], () => drill(ann, game, "H7"))
    move_clock(hour)
    _ = play(ann, game, 1)
  })
}

test "nobody else can tell which plot Ann has drilled" {
  set_time_limit(5m)
  two_worlds.run(with_hourly_clock, worlds => {
    (ann, bo) = (sign_up("ann"), set_up_customer("bo").people[0])
    game = start_game(ann)
    move_clock(hour)
    _ = worlds.secretly_either(
      owner: ann,
      outsiders: [bo, anonymous()],
      () => drill(ann, game, "H7"),
      () => drill(ann, game, "C6"),
    )
    move_clock(hour)
    _ = cancel(bo, game, "H7")
    _ = play(ann, game, 1)
  })
}

// Ann does one thing in her game and the other in a spare one, which she deletes. The worlds swap
// the two, so their saves add up to the same size whatever the saved types are.
test "the exact time in a reply, even to joining, tells nothing of what's drilled in Ann's game" {
  set_time_limit(5m)
  has_other_hole = each(false, true)
  two_worlds.run(with_server, worlds => {
    (ann, bo) = (sign_up("ann"), set_up_customer("bo").people[0])
    (game, spare) = (start_game(ann), start_game(ann))
    _ = worlds.secretly_either(
      owner: ann,
      outsiders: [bo, anonymous()],
      () => {
        if has_other_hole { _ = drill(ann, spare, "C6") }
        drill(ann, game, "H7")
      },
      () => {
        if has_other_hole { _ = drill(ann, game, "C6") }
        drill(ann, spare, "H7")
      },
    )
    _ = cancel(bo, game, "H7")
    for path in [game, spare] { _ = play(ann, path, 1) }
    _ = ann.delete(spare)
  })
}

fn Trainee.explore(self, plot: Str) -> Reply {
  _ = drill(@client, @game, plot)
  _ = schedule(@client, @game, [(1, strip_c6.replace("C6", plot))])
  play(@client, @game, 1)
}

// This one compares exact times, though its worlds' saves differ by a few bytes. If it ever fails
// on a time alone, give it the hourly clock.
test "a classmate can't tell what Ann has found" {
  set_time_limit(5m)
  two_worlds.run(with_server, worlds => {
    class = empty_class(sign_up("tia"))
    (ann, bob) = (enroll("ann", class.codes[0]), enroll("bob", class.codes[1]))
    _ = sample_h2(bob.client, bob.game)
    _ = worlds.secretly_either(
      owner: ann.client,
      outsiders: [bob.client, anonymous()],
      () => ann.explore("C6"),
      () => ann.explore("H7"),
    )
  })
}
