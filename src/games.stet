// The routes that start, list and delete games.
import json { Json }
import server/http { Created, Request, Response, SignedIn }
import server/verbs { Verbs }
import ./access
import ./game { Game }
import ./outcome
import ./refusal { Refusal }
import ./seats
import ./state { database }
import ./views { LandView }

pub fn add_routes(edit router: http.Router<Text>) {
  router.write("POST /games", start)
  router.write("POST /seats", take_seat)
  router.read("GET /games", list)
  router.read("GET /games/:id", show)
  router.write("DELETE /games/:id", delete)
}

data Summary {
  id: Text,
  class: Text?,
  started: Moment,
  next_week: Int?,
  profit: Int,
  land: LandView,
}

Summary is Json { writes_null = true }

fn summary(id: Str, take class: Text?, game: Game) -> Summary {
  claim result.land.restored_plots == game.mine.restored_count()
  claim result.land.open_plots == game.mine.stripped_count() - game.mine.restored_count()

  Summary {
    id,
    class,
    started: game.started,
    next_week: game.next_week(),
    profit: game.profit(),
    land: views.land_view(outcome.land_of(game.mine)),
  }
}

fn start(caller: SignedIn<Text>, request: Request) -> Response {
  database.write(request, caller, (state, tx) => {
    (id, game) = (tx.new_id(), Game(tx.now))
    access.add_own_game(edit state, access.writer_for(tx), id, game)
    Created(summary(id, none, game)).respond()
  })
}

data SeatCode is Json { code: Text }

fn take_seat(caller: SignedIn<Text>, request: Request, sent: SeatCode) -> Response {
  database.write(request, caller, (state, tx) => {
    id = tx.new_id()
    game = seats.take_by_code(edit state, access.writer_for(tx), sent.code, id, tx.now)
    Created(summary(id, state.class_id_of(id), game)).respond()
  })
}

data Summaries is Json { games: List<Summary> }

fn list(caller: SignedIn<Text>, request: Request) -> Summaries {
  database.read(request, state => {
    viewer = access.viewer_for(caller)
    ids = state.games.all().under(viewer.player()).keys()
    Summaries {
      games: ids.map(
        ((_, id)) => summary(id, state.class_id_of(id), access.own_game(state, viewer, id))
      ),
    }
  })
}

fn show(caller: SignedIn<Text>, id: Str) -> Summary {
  claim if succeeds {
    last access.game_to_read(caller, id) returned game and result == summary(id, result.class, game)
  }

  summary(id, database.state().class_id_of(id), access.game_to_read(caller, id))
}

fn delete(caller: SignedIn<Text>, request: Request, id: Str) -> Response {
  database.write(request, caller, (state, tx) => {
    viewer = access.writer_for(tx)
    _ = access.own_game(state, viewer, id)  // This fails unless the viewer has such a game.
    if state.class_id_of(id) is not none { fail Refusal.in_a_class.conflict() }
    state.games.remove(viewer.key(id))
    http.empty(204)
  })
}
