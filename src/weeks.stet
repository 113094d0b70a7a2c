// The route that plays a week. No other module may use the real ground.
import server/http { Request, Response, SignedIn }
import server/verbs { Verbs }
import ./access
import ./calendar { Week }
import ./plateau

pub fn add_routes(edit router: http.Router<Text>) {
  router.write("POST /games/:id/weeks/:week/play", play)
}

fn play(caller: SignedIn<Text>, request: Request, id: Str, week: Week) -> Response {
  access.change_game(caller, request, id, game => {
    game.play(week, plateau.real_ground())
    http.empty(204)
  })
}
