// The routes that show where every ton is, and how it got there.
import json { Json }
import server/http { SignedIn }
import server/verbs { Verbs }
import ./access
import ./grid { Plot }
import ./ground { Grade }
import ./place { Place }
import ./views { Holding }

pub fn add_routes(edit router: http.Router<Text>) {
  router.read("GET /games/:id/mine", show_mine)
  router.read("GET /games/:id/ledger", show_ledger)
}

data PlotView {
  plot: Plot,
  blocks_dug: Int,
  backfill_needed: Int,
  has_saved_topsoil: Bool,
  is_restored: Bool,
}

data MineView is Json { plots: List<PlotView>, places: List<Holding> }

// This leaves out the plots that are untouched, and the places that are empty.
fn show_mine(caller: SignedIn<Text>, id: Str) -> MineView {
  claim if succeeds {
    last access.game_to_read(caller, id) returned game
      and every shown in result.plots { shown.is_restored == game.mine.is_restored(shown.plot) }
  }

  mine = access.game_to_read(caller, id).mine
  plots = grid.all_plots().filter(plot => mine.depth(plot) > 0).map(plot => {
    PlotView {
      plot,
      blocks_dug: mine.depth(plot),
      backfill_needed: mine.backfill_needed(plot),
      has_saved_topsoil: mine.tons_at(:topsoil(plot)) > 0,
      is_restored: mine.is_restored(plot),
    }
  })

  places = mine.stock.heaps.map((at, held) => views.holding(at, held))
  MineView { plots, places: places.filter(held => held.tons > 0) }
}

data MoveView { week: Int, from: Place, to: Place, tons: Int, grade: Grade? }
data Ledger is Json { moves: List<MoveView> }

fn show_ledger(caller: SignedIn<Text>, id: Str) -> Ledger {
  moves = access.game_to_read(caller, id).mine.stock.ledger.map(move => {
    MoveView {
      week: move.week,
      from: move.from,
      to: move.to,
      tons: move.load.tons,
      grade: move.load.grade(),
    }
  })

  Ledger { moves }
}
