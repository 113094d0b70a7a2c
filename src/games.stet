// The routes that start, list and delete games.
import json { Json }
import server/http { Created, Request, Response, SignedIn }
import server/private_rows { Private }
import server/verbs { Verbs }
import ./access
import ./game { Game }
import ./state { database }

pub fn add_routes(edit router: http.Router<Text>) { router.write("POST /games", start) }

data Summary is Json { id: Text, started: Moment }

fn summary(id: Str, game: Game) -> Summary { Summary { id, started: game.started } }

fn start(caller: SignedIn<Text>, request: Request) -> Response {
  database.write(request, caller, (state, tx) => {
    (id, game) = (tx.new_id(), Game(tx.now))
    state.games.insert(access.writer_for(tx).key(id), Private(tx.user_id, game))
    Created(summary(id, game)).respond()
  })
}
