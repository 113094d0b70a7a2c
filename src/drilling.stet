// The routes for finding out what's in the ground.
import json { Json }
import server/http { Created, Request, Response, SignedIn }
import server/verbs { Verbs }
import ./access
import ./estimate { Sample }
import ./grid { Plot, plot_count }
import ./map
import ./survey { Borehole, Survey }
import ./views { LevelGrade, by_level, shows }

pub fn add_routes(edit router: http.Router<Text>) {
  router.write("POST /games/:id/boreholes", order_borehole)
  router.write("DELETE /games/:id/boreholes/:plot", cancel_borehole)
  router.read("GET /games/:id/boreholes", list_boreholes)
  router.read("GET /games/:id/estimates", list_estimates)
  router.read("GET /games/:id/map", show_map)
}

data BoreholeView { plot: Plot, drilled_on: Int, ready_on: Int, result: List<LevelGrade>? }
BoreholeView is Json { writes_null = true }

fn borehole_view(hole: Borehole) -> BoreholeView {
  BoreholeView {
    plot: hole.plot,
    drilled_on: hole.drilled_on,
    ready_on: hole.ready_on(),
    result: hole.core.map(by_level),
  }
}

data NewBorehole is Json { plot: Plot }

fn order_borehole(caller: SignedIn<Text>, request: Request, id: Str, new: NewBorehole) -> Response {
  access.change_own_game(caller, request, id, game => {
    Created(borehole_view(game.order_borehole(new.plot))).respond()
  })
}

data Boreholes is Json { boreholes: List<BoreholeView> }

fn boreholes_of(drilled: Survey) -> Boreholes {
  Boreholes { boreholes: drilled.boreholes.map(borehole_view) }
}

fn list_boreholes(caller: SignedIn<Text>, id: Str) -> Boreholes {
  boreholes_of(access.game_to_read(caller, id).survey)
}

fn cancel_borehole(caller: SignedIn<Text>, request: Request, id: Str, plot: Plot) -> Response {
  access.change_own_game(caller, request, id, game => {
    claim if succeeds {
      every hole in game.survey.boreholes { hole.plot != plot }
    }

    claim if succeeds {
      identical(result, http.json_of(200, boreholes_of(game.survey)))
    }

    game.cancel_borehole(plot)
    http.json_of(200, boreholes_of(game.survey))
  })
}

// `nearest_sample` is a guide to how far the estimate can be trusted.
data PlotEstimate { plot: Plot, nearest_sample: Plot, levels: List<LevelGrade> }
data Estimates is Json { samples: Int, plots: List<PlotEstimate> }

fn list_estimates(caller: SignedIn<Text>, id: Str) -> Estimates {
  claim if succeeds {
    last access.game_to_read(caller, id) returned game
      and result == estimates_from(game.survey.samples())
  }

  estimates_from(access.game_to_read(caller, id).survey.samples())
}

fn estimates_from(samples: [Sample]) -> Estimates {
  claim result.samples == samples.size
  claim result.plots.size == if samples.is_empty() { 0 } else { plot_count }
  claim if estimate.ground_from(samples) is some(known) {
    every index, shown in result.plots {
      shown.plot.index == index and shows(shown.levels, known.core(shown.plot))
    }
  }

  estimated = estimate.ground_from(samples) else return Estimates { samples: 0, plots: [] }
  plots = grid.all_plots().map(plot => {
    nearest = samples.min_by(sample => sample.plot.distance_squared(plot))
      else panic("an estimate has samples")
    PlotEstimate { plot, nearest_sample: nearest.plot, levels: by_level(estimated.core(plot)) }
  })

  Estimates { samples: samples.size, plots }
}

fn show_map(caller: SignedIn<Text>, id: Str) -> Response {
  claim before map.draw(drawn) {
    last access.game_to_read(caller, id) returned game and identical(drawn, game)
  }

  http.text(200, map.draw(access.game_to_read(caller, id)))
}
