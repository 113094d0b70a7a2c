// The routes that start, list and delete games.
import json { Json }
import server/http { Created, Request, Response, SignedIn }
import server/verbs { Verbs }
import ./access
import ./game { Game }
import ./outcome
import ./state { database }
import ./views { LandView }

pub fn add_routes(edit router: http.Router<Text>) {
  router.write("POST /games", start)
  router.read("GET /games", list)
  router.read("GET /games/:id", show)
  router.write("DELETE /games/:id", delete)
}

data Summary { id: Text, started: Moment, next_week: Int?, profit: Int, land: LandView }
Summary is Json { writes_null = true }

fn summary(id: Str, game: Game) -> Summary {
  claim result.land.restored_plots == game.mine.restored_count()
  claim result.land.open_plots == game.mine.stripped_count() - game.mine.restored_count()

  Summary {
    id,
    started: game.started,
    next_week: game.next_week(),
    profit: game.profit(),
    land: views.land_view(outcome.land_of(game.mine)),
  }
}

fn start(caller: SignedIn<Text>, request: Request) -> Response {
  database.write(request, caller, (state, tx) => {
    (id, game) = (tx.new_id(), Game(tx.now))
    access.add(edit state, access.writer_for(tx), id, game)
    Created(summary(id, game)).respond()
  })
}

data Summaries is Json { games: List<Summary> }

fn list(caller: SignedIn<Text>, request: Request) -> Summaries {
  database.read(request, state => {
    viewer = access.viewer_for(caller)
    ids = state.games.all().under(viewer.player()).keys()
    Summaries { games: ids.map(((_, id)) => summary(id, access.game(state, viewer, id))) }
  })
}

fn show(caller: SignedIn<Text>, id: Str) -> Summary {
  claim if succeeds {
    last access.find_game(caller, id) returned game and result == summary(id, game)
  }

  summary(id, access.find_game(caller, id))
}

fn delete(caller: SignedIn<Text>, request: Request, id: Str) -> Response {
  database.write(request, caller, (state, tx) => {
    viewer = access.writer_for(tx)
    _ = access.game(state, viewer, id)  // This fails unless the viewer has such a game.
    state.games.remove(viewer.key(id))
    http.empty(204)
  })
}
