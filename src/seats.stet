// Taking a seat and withdrawing from one, each of which changes a class along with a game. These
// reach no game but the viewer's own.
import error
import ./access { Viewer, open_own_game }
import ./class { Class, Seat, Taker, Withdrawal }
import ./figures { figures_of }
import ./game { Game }
import ./game_rules
import ./state { State }

// Uses up a code, and adds the game that it starts. Whoever has a code may use it.
pub fn take_by_code(edit state: State, viewer: Viewer, code: Str, id: Str, now: Moment) -> Game {
  // The seat that's taken is the one with that code.
  claim before Class.take_seat(joined, at, _) { joined.seats[at].code == code }

  (class_id, found) = error.found(state.classes.find(it => it.code, code))
  at = found.seats.find_where(seat => seat.code == code) else panic("the index has that code")
  spec unjoined = found
  var joined = found
  joined.take_seat(at, Taker { player: viewer.player(), game: id }) catch refusal {
    fail refusal.conflict()
  }

  started = Game(now, joined.plateau)
  access.add_own_game(edit state, viewer, id, started)
  state.classes.put(class_id, joined)

  // These are the steps that the rule on a seat's game needs, in class_rules.stet.
  prove (old state).classes.row(class_id) is some(was) and identical(was, unjoined)
  prove not (old state).games.has(viewer.key(id))  // The game is new.
  prove game_rules.is_on_plateau(state, viewer, id, unjoined.plateau)
  started
}

// Whether `now` is `was`, with the figures of the viewer's game left on their seat.
pub spec fn is_withdrawn(state: State, viewer: Viewer, was: Class, now: Class) -> Bool {
  now.trainer == was.trainer
    and now.plateau == was.plateau
    and now.is_closed == was.is_closed
    and now.seats.size == was.seats.size
    and every at, seat in now.seats {
      earlier = was.seats[at]
      if earlier.taker is some(taker)
          and taker.player == viewer.player()
          and state.games.row((taker.player, taker.game)) is some(stored) {
        open_own_game(viewer, stored) is some(played)
          and earlier.withdrawal is none
          and seat.withdrawal
            == Withdrawal { figures: figures_of(played), is_after_closing: was.is_closed }
          and seat == Seat { ..earlier, withdrawal: seat.withdrawal }
      } else {
        seat == earlier
      }
    }
}

// Leaves the figures of the viewer's game on their seat in that class, if they have both.
fn withdraw_from(state: State, viewer: Viewer, edit joined: Class) {
  claim is_withdrawn(state, viewer, old joined, joined)

  at = joined.seats.find_where(seat => seat.is_taken_by(viewer.player())) else return
  taker = joined.seats[at].taker else return
  stored = state.games.get(viewer.key(taker.game)) else return
  played = open_own_game(viewer, stored) else panic("a game is saved under its own player")
  joined.withdraw(at, figures_of(played))
}

// Call this just before the viewer's games are deleted. Run again afterward, it changes nothing.
pub fn withdraw_all(edit state: State, viewer: Viewer) {
  claim identical(state.games, (old state).games)
  claim every id: Text {
    if (old state).classes.row(id) is some(was) {
      state.classes.row(id) is some(now) and is_withdrawn(old state, viewer, was, now)
    } else {
      state.classes.row(id) is none
    }
  }

  ids = state.classes.all_with_key(it => it.member, viewer.player()).keys()
  for done, id in ids {
    invariant every other: Text {
      if ids[..done].has(other) {
        (old state).classes.row(other) is some(was)
          and state.classes.row(other) is some(now)
          and is_withdrawn(old state, viewer, was, now)
      } else {
        identical(state.classes.row(other), (old state).classes.row(other))
      }
    }

    var joined = state.classes.get(id) else panic("the index has that class")
    withdraw_from(state, viewer, edit joined)
    state.classes.put(id, joined)
  }
}
