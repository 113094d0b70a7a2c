// The routes for finding out what's in the ground.
import json { Json }
import server/http { Created, Request, Response, SignedIn }
import server/verbs { Verbs }
import ./access
import ./grid { Plot }
import ./ground { Core, Percent }
import ./survey { Borehole }

pub fn add_routes(edit router: http.Router<Text>) {
  router.write("POST /games/:id/boreholes", order_borehole)
  router.read("GET /games/:id/boreholes", list_boreholes)
}

data LevelGrade { level: Int, alumina: Percent, silica: Percent }

fn by_level(core: Core) -> List<LevelGrade> {
  List.filled_by(core.size, at => LevelGrade {
    level: at + 1,
    alumina: core[at].alumina,
    silica: core[at].silica,
  })
}

data BoreholeView { plot: Plot, drilled_on: Int, ready_on: Int, result: List<LevelGrade>? }
BoreholeView is Json { writes_null = true }

fn borehole_view(hole: Borehole) -> BoreholeView {
  BoreholeView {
    plot: hole.plot,
    drilled_on: hole.drilled_on,
    ready_on: hole.ready_on(),
    result: hole.core.map(by_level),
  }
}

data NewBorehole is Json { plot: Plot }

fn order_borehole(caller: SignedIn<Text>, request: Request, id: Str, new: NewBorehole) -> Response {
  access.change_game(caller, request, id, game => {
    Created(borehole_view(game.order_borehole(new.plot))).respond()
  })
}

data Boreholes is Json { boreholes: List<BoreholeView> }

fn list_boreholes(caller: SignedIn<Text>, id: Str) -> Boreholes {
  Boreholes { boreholes: access.find_game(caller, id).survey.boreholes.map(borehole_view) }
}
