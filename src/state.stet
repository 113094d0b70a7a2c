// The stored data, and the rules that every change to it follows.
import server/private_rows { Private }
import server/saved_state { Tx }
import server/store
import ./access
import ./game { Game }

const max_games = 100

// A game's key is its player and its id.
pub type State { pub games: store.Table<(Text, Text), Private<Game>> = store.Table() }
pub State is store.Tables

spec fn State.is_valid(self) -> Bool {
  every key: (Text, Text) {
    if @games.row(key) is some(row) { access.is_playable(row) }
  }
}

pub proof fn new_state_is_valid() { claim State {}.is_valid() }

pub const database = saved_state.Database<State>.new()

// Deletes a removed member's games. The library calls it as that member.
pub fn State.remove_member(edit self, edit tx: Tx, _member_id: Str) {
  State { games: _ } = self  // A new table won't compile until it's listed here.
  _ = @games.remove_range(:under(tx.user_id))
}

pub State is saved_state.Stored {
  keeps_members = true

  // This runs after every change, whichever route made it. If a rule is broken, nothing is saved.
  fn rules(before: State, after: State, edit tx: Tx) {
    State { games } = after  // A new table won't compile until it's listed here.

    only_own_games = games.all_changes(before.games, ((player, _), _, _) => player == tx.user_id)
    kept_only_own_games = tx.keeps_rule("a player can change only their own games", only_own_games)
    proved require kept_only_own_games

    true_owner = games.all_new_values(before.games, row => row.owner, id => id == tx.user_id)
    kept_true_owner = tx.keeps_rule("a game belongs to the player who started it", true_owner)
    proved require kept_true_owner

    viewer = access.writer_for(tx)
    past_is_fixed = games.all_changes(
      before.games,
      (_, old_row, new_row) => match (old_row, new_row) {
        (some(earlier), some(later)) => access.keeps_history(viewer, earlier, later)
        else => true
      },
    )
    kept_past = tx.keeps_rule("a game's past never changes", past_is_fixed)
    proved require kept_past

    tx.guard_rule(
      "a player has at most 100 games",
      games.count_under(tx.user_id) <= max_games,
      message: "You have too many games. Delete one first.",
    )

    // Every saved schedule can be played.
    if not tx.skips_proof {
      proved require if before.is_valid() { after.is_valid() }
    }
  }
}
