// What the store's rules ask of the saved classes. `State.rules` names each one, and runs it.
import ./access { Viewer }
import ./game_rules { is_on_plateau }
import ./state { State }

const max_classes = 20

pub fn are_run_by_trainer(before: State, after: State, writer: Viewer) -> Bool {
  after.classes.all_changes(before.classes, (_, old_row, new_row) => match (old_row, new_row) {
    (some(class), none) | (none, some(class)) => class.trainer == writer.player()
    (some(was), some(now)) => now.is_closed == was.is_closed or was.trainer == writer.player()
    else => true
  })
}

pub fn keep_their_past(before: State, after: State) -> Bool {
  after.classes.all_changes(before.classes, (_, old_row, new_row) => match (old_row, new_row) {
    (some(was), some(now)) => now.continues(was)
    else => true
  })
}

// A seat that's newly taken is the writer's, and comes with a new game on the class's plateau.
pub fn seats_start_games(before: State, after: State, writer: Viewer) -> Bool {
  after.classes.all_changes(before.classes, (_, old_row, new_row) => match (old_row, new_row) {
    (_, some(now)) => every at, seat in now.seats {
      if seat.taker is some(taker) and old_row?.seats.get(at)?.taker is none {
        taker.player == writer.player()
          and not before.games.has(writer.key(taker.game))
          and is_on_plateau(after, writer, taker.game, now.plateau)
      } else {
        true
      }
    }
    else => true
  })
}

// A seat that's newly withdrawn is the writer's, and its game goes in the same change.
pub fn withdrawals_end_games(before: State, after: State, writer: Viewer) -> Bool {
  after.classes.all_changes(before.classes, (_, old_row, new_row) => match (old_row, new_row) {
    (_, some(now)) => every at, seat in now.seats {
      if seat.withdrawal is not none and old_row?.seats.get(at)?.withdrawal is none {
        seat.taker is some(taker)
          and taker.player == writer.player()
          and before.games.has(writer.key(taker.game))
          and not after.games.has(writer.key(taker.game))
      } else {
        true
      }
    }
    else => true
  })
}

pub fn are_within_limit(after: State, writer: Viewer) -> Bool {
  after.classes.count_by(it => it.trainer, writer.player()) <= max_classes
}
