// The stored data, and the rules that every change to it follows.
import server/private_rows { Private }
import server/saved_state { Tx }
import server/store
import ./access
import ./class { Class }
import ./class_rules
import ./game { Game }
import ./game_rules
import ./seats

// A class's members are its trainer, and the players who've taken its seats.
pub data ClassIndexes {
  trainer: store.Index<Text>,
  member: store.Index<Text>,
  code: store.Index<Text>,
  game: store.Index<Text>,
}

pub ClassIndexes is store.Indexes<Text, Class> {
  fn add_keys(edit self, _id: Text, class: Class) {
    claim every person: Text {
      @trainer.has(person) == ((old @trainer).has(person) or person == class.trainer)
    }

    claim every person: Text {
      @member.has(person) == ((old @member).has(person) or class.has_member(person))
    }

    @trainer.add(class.trainer)
    @member.add(class.trainer)
    for seat in class.seats {
      @code.add_unique(seat.code)
      if seat.taker is some(taker) {
        @member.add(taker.player)
        @game.add_unique(taker.game)
      }
    }
  }
}

// A game's key is its player and its id. A class's key is its id.
pub type State {
  pub games: store.Table<(Text, Text), Private<Game>> = store.Table(),
  pub classes: store.Table<Text, Class, store.InMemory, ClassIndexes> = store.Table(),
}

pub State is store.Tables

// A game doesn't name its class, so deleting a class frees its games without changing them.
// Unlike the index's `find`, this doesn't copy the class. No claim says which games the index has,
// so the proofs of the rules that call this take its answer as given.
pub fn State.class_id_of(self, game_id: Str) -> Text? {
  @classes.all_with_key(it => it.game, game_id).keys().first()
}

pub fn State.class_of(self, game_id: Str) -> Class? { @classes.get(try @class_id_of(game_id)) }

pub fn State.is_in_closed_class(self, game_id: Str) -> Bool {
  @class_of(game_id)?.is_closed == true
}

pub const database = saved_state.Database<State>.new()

// Deletes a removed member's games and the classes that they train, and withdraws their seats. It
// runs as that member, and may run again once they've gone.
pub fn State.remove_member(edit self, edit tx: Tx, _member_id: Str) {
  // The rules on withdrawn seats are proved from these.
  claim tx.user_id == (old tx).user_id
  claim every id: Text { @games.row((tx.user_id, id)) is none }
  claim every id: Text {
    if @classes.row(id) is some(now) {
      (old self).classes.row(id) is some(was)
        and seats.is_withdrawn(old self, access.writer_for(tx), was, now)
    }
  }

  State { games: _, classes: _ } = self  // A new table won't compile until it's listed here.
  for id in @classes.all_with_key(it => it.trainer, tx.user_id).keys() { @classes.remove(id) }
  seats.withdraw_all(edit self, access.writer_for(tx))
  _ = @games.remove_range(:under(tx.user_id))
}

pub State is saved_state.Stored {
  keeps_members = true

  // This runs after every change, whichever route made it. If a rule is broken, nothing is saved.
  // A `proved require` also has its rule proved of every route, which only works from this body.
  fn rules(before: State, after: State, edit tx: Tx) {
    State { games: _, classes: _ } = after  // A new table won't compile until it's listed here.
    writer = access.writer_for(tx)

    // Games
    own_games = tx.keeps_rule(
      "a player can change only their own games",
      game_rules.are_own(before, after, writer),
    )
    proved require own_games

    true_owner = tx.keeps_rule(
      "a game belongs to the player who started it",
      game_rules.have_true_owner(before, after, writer),
    )
    proved require true_owner

    games_past = tx.keeps_rule(
      "a game's past never changes",
      game_rules.keep_their_past(before, after, writer),
    )
    proved require games_past

    play_ended = tx.keeps_rule(
      "a closed class's games don't change",
      game_rules.stop_at_closing(before, after),
    )
    proved require play_ended

    figures_left = tx.keeps_rule(
      "a deleted game leaves its figures on its seat",
      game_rules.leave_their_figures(before, after, writer),
    )
    proved require figures_left

    tx.guard_rule(
      "a class's plateau is only played from one of its seats",
      game_rules.start_from_a_seat(before, after, writer),
    )

    tx.guard_rule(
      "a player has at most 100 games",
      game_rules.are_within_limit(after, writer),
      message: "You have too many games. Delete one first.",
    )

    // Classes
    by_trainer = tx.keeps_rule(
      "only its trainer starts, closes or deletes a class",
      class_rules.are_run_by_trainer(before, after, writer),
    )
    proved require by_trainer

    classes_past = tx.keeps_rule(
      "a class keeps its trainer, plateau, codes, takers, closing and withdrawn seats' figures",
      class_rules.keep_their_past(before, after),
    )
    proved require classes_past

    games_started = tx.keeps_rule(
      "a seat's taker gets a new game on its class's plateau",
      class_rules.seats_start_games(before, after, writer),
    )
    proved require games_started

    games_ended = tx.keeps_rule(
      "a seat is only withdrawn as its game is deleted",
      class_rules.withdrawals_end_games(before, after, writer),
    )
    proved require games_ended

    tx.guard_rule(
      "a trainer has at most 20 classes",
      class_rules.are_within_limit(after, writer),
      message: "You have too many classes. Delete one first.",
    )

    // Every saved schedule can be played. This is proved, and never run. Keep it last, or the rules
    // on seats can't be proved.
    if not tx.skips_proof {
      proved require if game_rules.are_playable(before) { game_rules.are_playable(after) }
    }
  }
}
