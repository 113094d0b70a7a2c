// The route that shows a closed class its real ground.
import json { Json }
import server/http { SignedIn }
import server/verbs { Verbs }
import ./access
import ./grid { Plot }
import ./ground { Ground }
import ./plateau
import ./refusal { Refusal }
import ./state { database }
import ./views { LevelGrade }

pub fn add_routes(edit router: http.Router<Text>) {
  router.read("GET /classes/:id/plateau", show_plateau)
}

data RealPlot { plot: Plot, levels: List<LevelGrade> }
data PlateauView is Json { plots: List<RealPlot> }

fn plateau_view(real: Ground) -> PlateauView {
  claim result.plots.size == grid.plot_count
  claim every index, shown in result.plots {
    shown.plot.index == index and views.shows(shown.levels, real.core(shown.plot))
  }

  PlateauView {
    plots: grid.all_plots().map(plot => RealPlot { plot, levels: views.by_level(real.core(plot)) }),
  }
}

fn show_plateau(caller: SignedIn<Text>, id: Str) -> PlateauView {
  // The only ground that's looked at is that of a closed class, which the caller belongs to.
  claim before plateau.real_ground(opened) {
    last access.class(_, _, id) returned class
      and class.has_member(caller.id)
      and class.is_closed
      and opened == class.plateau
  }

  claim if succeeds {
    last plateau.real_ground(_) returned real and result == plateau_view(real)
  }

  class = access.class(database.state(), access.viewer_for(caller), id)
  if not class.is_closed { fail Refusal.class_open.conflict() }
  plateau_view(plateau.real_ground(class.plateau))
}
