// The stored data, and the rules that every change to it follows.
import server/private_rows { Private }
import server/saved_state { Tx }
import server/store
import ./access
import ./class { Class }
import ./game { Game }
import ./seats

const max_games = 100
const max_classes = 20

// A class's members are its trainer, and the players who've taken its seats.
pub data ClassIndexes {
  trainer: store.Index<Text>,
  member: store.Index<Text>,
  code: store.Index<Text>,
  game: store.Index<Text>,
}

pub ClassIndexes is store.Indexes<Text, Class> {
  fn add_keys(edit self, _id: Text, class: Class) {
    claim every person: Text {
      @trainer.has(person) == ((old @trainer).has(person) or person == class.trainer)
    }

    claim every person: Text {
      @member.has(person) == ((old @member).has(person) or class.has_member(person))
    }

    @trainer.add(class.trainer)
    @member.add(class.trainer)
    for seat in class.seats {
      @code.add_unique(seat.code)
      if seat.taker is some(taker) {
        @member.add(taker.player)
        @game.add_unique(taker.game)
      }
    }
  }
}

// A game's key is its player and its id. A class's key is its id.
pub type State {
  pub games: store.Table<(Text, Text), Private<Game>> = store.Table(),
  pub classes: store.Table<Text, Class, store.InMemory, ClassIndexes> = store.Table(),
}

pub State is store.Tables

// A game doesn't name its class, so deleting a class frees its games without changing them.
pub fn State.class_of(self, game_id: Str) -> Class? {
  (try @classes.find(it => it.game, game_id)).1
}

pub fn State.is_in_closed_class(self, game_id: Str) -> Bool {
  @class_of(game_id)?.is_closed == true
}

pub fn State.class_id_of(self, game_id: Str) -> Text? {
  @classes.all_with_key(it => it.game, game_id).keys().first()
}

spec fn State.is_valid(self) -> Bool {
  every key: (Text, Text) {
    if @games.row(key) is some(row) { access.is_playable(row) }
  }
}

pub proof fn new_state_is_valid() { claim State {}.is_valid() }

pub const database = saved_state.Database<State>.new()

// Deletes a removed member's games and the classes that they train, and withdraws their seats. It
// runs as that member, and may run again once they've gone.
pub fn State.remove_member(edit self, edit tx: Tx, _member_id: Str) {
  // The rules on withdrawn seats are proved from these.
  claim tx.user_id == (old tx).user_id
  claim every id: Text { @games.row((tx.user_id, id)) is none }
  claim every id: Text {
    if @classes.row(id) is some(now) {
      (old self).classes.row(id) is some(was)
        and seats.is_withdrawn(old self, access.writer_for(tx), was, now)
    }
  }

  State { games: _, classes: _ } = self  // A new table won't compile until it's listed here.
  for id in @classes.all_with_key(it => it.trainer, tx.user_id).keys() { @classes.remove(id) }
  seats.withdraw_all(edit self, access.writer_for(tx))
  _ = @games.remove_range(:under(tx.user_id))
}

pub State is saved_state.Stored {
  keeps_members = true

  // This runs after every change, whichever route made it. If a rule is broken, nothing is saved.
  fn rules(before: State, after: State, edit tx: Tx) {
    State { games, classes } = after  // A new table won't compile until it's listed here.

    only_own_games = games.all_changes(before.games, ((player, _), _, _) => player == tx.user_id)
    kept_only_own_games = tx.keeps_rule("a player can change only their own games", only_own_games)
    proved require kept_only_own_games

    true_owner = games.all_new_values(before.games, row => row.owner, id => id == tx.user_id)
    kept_true_owner = tx.keeps_rule("a game belongs to the player who started it", true_owner)
    proved require kept_true_owner

    viewer = access.writer_for(tx)
    past_is_fixed = games.all_changes(
      before.games,
      (_, old_row, new_row) => match (old_row, new_row) {
        (some(earlier), some(later)) => access.keeps_history(viewer, earlier, later)
        else => true
      },
    )
    kept_past = tx.keeps_rule("a game's past never changes", past_is_fixed)
    proved require kept_past

    tx.guard_rule(
      "a player has at most 100 games",
      games.count_under(tx.user_id) <= max_games,
      message: "You have too many games. Delete one first.",
    )

    by_trainer = classes.all_changes(before.classes, (_, earlier, later) => match (earlier, later) {
      (some(class), none) | (none, some(class)) => class.trainer == tx.user_id
      (some(was), some(class)) => class.is_closed == was.is_closed or was.trainer == tx.user_id
      (none, none) => true
    })

    kept_by_trainer =
      tx.keeps_rule("only its trainer starts, closes or deletes a class", by_trainer)
    proved require kept_by_trainer

    codes_stay_used = classes.all_changes(
      before.classes,
      (_, old_row, new_row) => match (old_row, new_row) {
        (some(earlier), some(later)) => later.continues(earlier)
        else => true
      },
    )
    kept_codes =
      tx.keeps_rule("a class keeps its plateau, its used codes and its closing", codes_stay_used)
    proved require kept_codes

    play_has_ended = games.all_changes(before.games, ((_, id), earlier, later) => {
      earlier is none or later is none or not before.is_in_closed_class(id)
    })

    kept_ended = tx.keeps_rule("a closed class's games don't change", play_has_ended)
    proved require kept_ended

    seats_start_games = classes.all_changes(before.classes, (_, earlier, later) => {
      class = later else return true
      every at, seat in class.seats {
        if seat.taker is some(taker) and earlier?.seats.get(at)?.taker is none {
          taker.player == tx.user_id
            and not before.games.has(viewer.key(taker.game))
            and access.is_on_plateau(after, viewer, taker.game, class.plateau)
        } else {
          true
        }
      }
    })

    kept_seats =
      tx.keeps_rule("a seat's taker gets a new game on its class's plateau", seats_start_games)
    proved require kept_seats

    figures_are_kept = games.all_changes(before.games, ((_, id), earlier, later) => {
      if later is not none { return true }
      deleted = earlier else return true
      class = after.class_of(id) else return true
      access.keeps_figures(viewer, deleted, id, class)
    })

    kept_figures = tx.keeps_rule("a deleted game leaves its figures on its seat", figures_are_kept)
    proved require kept_figures

    games_go_with_seats = classes.all_changes(before.classes, (_, earlier, later) => {
      class = later else return true
      every at, seat in class.seats {
        if seat.withdrawal is not none and earlier?.seats.get(at)?.withdrawal is none {
          seat.taker is some(taker)
            and taker.player == tx.user_id
            and before.games.has(viewer.key(taker.game))
            and not games.has(viewer.key(taker.game))
        } else {
          true
        }
      }
    })

    kept_withdrawals =
      tx.keeps_rule("a seat is only withdrawn as its game is deleted", games_go_with_seats)
    proved require kept_withdrawals

    tx.guard_rule(
      "a class's plateau is only played from one of its seats",
      games.all_changes(before.games, ((_, id), earlier, later) => {
        earlier is not none
          or later is none
          or access.is_on_plateau(after, viewer, id, none)
          or after.class_of(id) is not none
      }),
    )

    tx.guard_rule(
      "a trainer has at most 20 classes",
      classes.count_by(it => it.trainer, tx.user_id) <= max_classes,
      message: "You have too many classes. Delete one first.",
    )

    // Every saved schedule can be played.
    if not tx.skips_proof {
      proved require if before.is_valid() { after.is_valid() }
    }
  }
}
