// Who may do what: a player may do anything with their own games, and a trainer may read those in
// their classes. Handlers look inside rows only through these functions.
//
// A route that reads a game calls `game_to_read`, which also finds a trainee's. One that writes
// uses only the functions that end in `own_game`, which never find anyone else's.

import error
import server/http { Request, Response, SignedIn }
import server/private_rows { Private, Reader }
import server/saved_state { Tx }
import ./class { Class, Seat, Taker }
import ./figures { figures_of }
import ./game { Game }
import ./refusal { BadOrder, NoBorehole, Refusal }
import ./standings { Standing }
import ./state { database, State }

// Who is asking. The field is private, so that handlers can't read a row themselves.
pub check Viewer { reader: Reader }

pub fn viewer_for(caller: SignedIn<Text>) -> Viewer {
  claim result.reader.owner == caller.id

  Viewer { reader: private_rows.read_as(caller.id) }
}

// Who a change is for, which a handler can't set.
pub fn writer_for(tx: Tx) -> Viewer {
  claim result.reader.owner == tx.user_id

  Viewer { reader: private_rows.read_as(tx.user_id) }
}

pub fn Viewer.player(self) -> Str {
  claim result == @reader.owner  // The store's rules rely on this, as the handlers do.

  @reader.owner
}

// The key of one of the viewer's games.
pub fn Viewer.key(self, id: Str) -> (Text, Text) { (@player(), id) }

// Looks inside a row. Returns none if the game is someone else's.
pub fn open_own_game(viewer: Viewer, stored: Private<Game>) -> Game? {
  claim if result is not none { stored.owner == viewer.reader.owner }
  claim identical(result, stored.read(viewer.reader))

  stored.read(viewer.reader)
}

// Someone else's game gets 404, as if it didn't exist.
pub fn own_game(state: State, viewer: Viewer, id: Str) -> Game {
  claim if state.games.row((viewer.reader.owner, id))?.read(viewer.reader) is some(saved) {
    succeeds and identical(result, saved)
  } else {
    fails
  }

  stored = error.found(state.games.get(viewer.key(id)))
  error.found(open_own_game(viewer, stored))
}

pub fn add_own_game(edit state: State, viewer: Viewer, id: Str, take started: Game) {
  state.games.insert(viewer.key(id), Private(viewer.player(), started))
}

fn save_own_game(edit state: State, viewer: Viewer, id: Str, take played: Game) {
  state.games.put(viewer.key(id), Private(viewer.player(), played))
}

spec fn is_saved_as(state: State, taker: Taker, shown: Game) -> Bool {
  state.games.row((taker.player, taker.game))?.read(private_rows.read_as(taker.player))
      is some(saved)
    and identical(shown, saved)
}

// Returns none unless the game is in a class that the viewer trains.
pub fn trainees_game(state: State, viewer: Viewer, id: Str) -> Game? {
  claim if result is some(shown) {
    any class_id: Text {
      state.classes.row(class_id) is some(trained)
        and trained.trainer == viewer.reader.owner
        and any seat in trained.seats {
          seat.taker is some(taker) and taker.game == id and is_saved_as(state, taker, shown)
        }
    }
  }

  found = try state.class_of(id)
  if found.trainer != viewer.player() { return none }
  unchecked_takers_game(state, try found.seats.first_where(seat => seat.taker?.game == id))
}

// Returns none if the seat is empty, or its taker's account is gone. This doesn't ask who wants the
// game, so it has to stay private.
fn unchecked_takers_game(state: State, seat: Seat) -> Game? {
  claim if result is some(shown) {
    seat.taker is some(taker) and is_saved_as(state, taker, shown)
  }

  taker = try seat.taker
  stored = try state.games.get((taker.player, taker.game))
  stored.read(private_rows.read_as(taker.player))
}

fn own_or_trainees_game(state: State, viewer: Viewer, id: Str) -> Game {
  spec own = state.games.row((viewer.reader.owner, id))?.read(viewer.reader)
  claim if trainees_game(state, viewer, id) is some(followed) {
    succeeds and identical(result, followed)
  } else if own is some(saved) {
    succeeds and identical(result, saved)
  } else {
    fails
  }

  trainees_game(state, viewer, id) else own_game(state, viewer, id)
}

// The caller's own game, or one of their trainees'. So it's never safe for a write.
pub fn game_to_read(caller: SignedIn<Text>, id: Str) -> Game {
  claim if succeeds {
    any own_or_trainees_game(_, viewer, asked) returned found {
      viewer.reader.owner == caller.id and asked == id and identical(result, found)
    }
  }

  own_or_trainees_game(database.state(), viewer_for(caller), id)
}

// Edits one of the caller's games in a single change. If the game refuses, or its class is closed,
// nothing is saved.
pub fn change_own_game(
  caller: SignedIn<Text>,
  request: Request,
  id: Str,
  change: pure fn(edit Game) -> Response fails Refusal | BadOrder | NoBorehole,
) -> Response {
  database.write(request, caller, (state, tx) => {
    viewer = writer_for(tx)
    var played = own_game(state, viewer, id)
    if state.is_in_closed_class(id) { fail Refusal.class_closed.conflict() }
    spec found = played
    response = refusal.as_error(() => change(edit played))

    // This is the step that the rule on a game's past needs, in game_rules.stet.
    prove played.continues(found)
    save_own_game(edit state, viewer, id, played)
    response
  })
}

// A class gets 404 for anyone who neither trains it nor sits in it.
pub fn class(state: State, viewer: Viewer, id: Str) -> Class {
  claim if state.classes.row(id) is some(saved) and saved.has_member(viewer.reader.owner) {
    succeeds and identical(result, saved)
  } else {
    fails
  }

  found = error.found(state.classes.get(id))
  if not found.has_member(viewer.player()) { fail error.not_found() }
  found
}

// This reads every game in the class, and returns just what the viewer may be shown of them.
pub fn class_standings(state: State, viewer: Viewer, id: Str) -> List<Standing> {
  claim if succeeds {
    state.classes.row(id) is some(saved)
      and saved.has_member(viewer.reader.owner)
      and standings.keeps_secrets(result, viewer.reader.owner, saved)
  }

  found = class(state, viewer, id)
  standings.shown_to(
    viewer.player(),
    found,
    seat => unchecked_takers_game(state, seat).map(figures_of),
  )
}

pub fn trained_class(state: State, viewer: Viewer, id: Str) -> Class {
  found = class(state, viewer, id)
  if found.trainer != viewer.player() { fail error.forbidden("only the trainer may do that") }
  found
}
