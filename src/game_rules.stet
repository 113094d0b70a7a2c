// What the store's rules ask of the saved games. `State.rules` names each one, and runs it.
import server/private_rows { Private }
import ./access { Viewer, open_own_game }
import ./class { Class, Withdrawal }
import ./figures { figures_of }
import ./game { Game }
import ./plateau { Plateau }
import ./state { State }

const max_games = 100

pub fn are_own(before: State, after: State, writer: Viewer) -> Bool {
  after.games.all_changes(before.games, ((player, _), _, _) => player == writer.player())
}

pub fn have_true_owner(before: State, after: State, writer: Viewer) -> Bool {
  after.games.all_new_values(before.games, row => row.owner, owner => owner == writer.player())
}

pub fn keep_their_past(before: State, after: State, writer: Viewer) -> Bool {
  after.games.all_changes(before.games, (_, old_row, new_row) => match (old_row, new_row) {
    (some(was), some(now)) => open_own_game(writer, was) is some(earlier)
      and open_own_game(writer, now) is some(later)
      and later.continues(earlier)
    else => true
  })
}

pub fn stop_at_closing(before: State, after: State) -> Bool {
  after.games.all_changes(before.games, ((_, id), old_row, new_row) => match (old_row, new_row) {
    (some(_), some(_)) => not before.is_in_closed_class(id)
    else => true
  })
}

pub fn leave_their_figures(before: State, after: State, writer: Viewer) -> Bool {
  after.games.all_changes(before.games, ((_, id), old_row, new_row) => match (old_row, new_row) {
    (some(was), none) if after.class_of(id) is some(class) => keeps_figures(class, writer, id, was)
    else => true
  })
}

// Whether the writer's seat has kept the figures of that game, and says truly whether the class had
// closed.
fn keeps_figures(class: Class, writer: Viewer, id: Str, deleted: Private<Game>) -> Bool {
  class.seats.all(seat => {
    if seat.is_taken_by(writer.player()) and seat.taker?.game == id {
      open_own_game(writer, deleted) is some(played)
        and seat.withdrawal
          == Withdrawal { figures: figures_of(played), is_after_closing: class.is_closed }
    } else {
      true
    }
  })
}

pub fn start_from_a_seat(before: State, after: State, writer: Viewer) -> Bool {
  after.games.all_changes(before.games, ((_, id), old_row, new_row) => match (old_row, new_row) {
    (none, some(_)) => is_on_plateau(after, writer, id, none) or after.class_id_of(id) is not none
    else => true
  })
}

// Whether the writer has such a game, on that plateau. None stands for the practice plateau.
pub fn is_on_plateau(state: State, writer: Viewer, id: Str, expected: Plateau?) -> Bool {
  state.games.get(writer.key(id)) is some(stored)
    and open_own_game(writer, stored) is some(saved)
    and saved.plateau == expected
}

pub fn are_within_limit(after: State, writer: Viewer) -> Bool {
  after.games.count_under(writer.player()) <= max_games
}

// Whether every saved schedule can be played.
pub spec fn are_playable(state: State) -> Bool {
  every key: (Text, Text) {
    if state.games.row(key) is some(row)
        and row.read(private_rows.read_as(row.owner)) is some(saved) {
      saved.is_playable()
    }
  }
}

pub proof fn new_state_is_playable() { claim are_playable(State {}) }
