// The routes that start, show, close and delete classes.
import codec
import json { Json }
import server/http { Created, Request, Response, SignedIn }
import server/verbs { Verbs }
import ./access { Viewer }
import ./class { Class, Name }
import ./plateau
import ./standings { Standing }
import ./state { database, State }

pub fn add_routes(edit router: http.Router<Text>) {
  router.write("POST /classes", start)
  router.read("GET /classes", list)
  router.read("GET /classes/:id", show)
  router.write("POST /classes/:id/close", close)
  router.write("DELETE /classes/:id", delete)
}

data ClassView is Json { id: Text, name: Text, is_closed: Bool, seats: List<Standing> }

fn class_view(state: State, viewer: Viewer, id: Str) -> ClassView {
  class = access.class(state, viewer, id)
  seats = access.class_standings(state, viewer, id)
  ClassView { id, name: class.name, is_closed: class.is_closed, seats }
}

type Trainees = List<Name>
  where 1 <= it.size <= 40 and Set.of(it).size == it.size, "must be 1 to 40 different names"

data NewClass is Json { name: Name, trainees: Trainees }

// This says nothing of the plateau, or of anyone else's writes, as an id from the store might.
fn random_token() -> Text { codec.hex(Random.bytes(16)) }

fn start(caller: SignedIn<Text>, request: Request, new: NewClass) -> Response {
  // This may take several tries, so it's done before the write, which others wait for.
  invented = plateau.invent()
  trainees = new.trainees.map(name => (name, random_token()))
  id = random_token()
  database.write(request, caller, (state, tx) => {
    state.classes.insert(id, Class(tx.user_id, tx.now, new.name, invented, trainees))
    Created(class_view(state, access.writer_for(tx), id)).respond()
  })
}

data Heading { id: Text, name: Text, is_closed: Bool }
data Headings is Json { classes: List<Heading> }

fn list(caller: SignedIn<Text>, request: Request) -> Headings {
  database.read(request, state => {
    viewer = access.viewer_for(caller)
    ids = state.classes.all_with_key(it => it.member, viewer.player()).keys()
    found =
      ids.map(id => (id, access.class(state, viewer, id))).sorted_by(((_, class)) => class.started)
    Headings {
      classes: found.map(((id, class)) => Heading {
        id,
        name: class.name,
        is_closed: class.is_closed,
      }),
    }
  })
}

fn show(caller: SignedIn<Text>, request: Request, id: Str) -> ClassView {
  database.read(request, state => class_view(state, access.viewer_for(caller), id))
}

fn close(caller: SignedIn<Text>, request: Request, id: Str) -> Response {
  database.write(request, caller, (state, tx) => {
    viewer = access.writer_for(tx)
    var class = access.trained_class(state, viewer, id)
    class.close()
    state.classes.put(id, class)
    http.json_of(200, class_view(state, viewer, id))
  })
}

fn delete(caller: SignedIn<Text>, request: Request, id: Str) -> Response {
  database.write(request, caller, (state, tx) => {
    _ = access.trained_class(state, access.writer_for(tx), id)  // This fails for anyone else.
    state.classes.remove(id)
    http.empty(204)
  })
}
