// The routes that play a week and report on it. Only this module and the debrief may use the real
// ground.
import error
import json { Json }
import server/http { Request, Response, SignedIn }
import server/verbs { Verbs }
import ./access
import ./calendar { Week }
import ./game { Game, Report }
import ./grid { Plot }
import ./ground { Grade }
import ./place { Place }
import ./plateau
import ./views { OutcomeView }

pub fn add_routes(edit router: http.Router<Text>) {
  // Each game is played on its own plateau. No other module may play a week.
  claim before Game.play(played, _, real) { real == plateau.real_ground(played.plateau) }

  router.write("POST /games/:id/weeks/:week/play", play)
  router.read("GET /games/:id/weeks/:week", show_report)
}

data DugView { plot: Plot, level: Int, to: Place, tons: Int, estimated: Grade?, actual: Grade }
DugView is Json { writes_null = true }

data ReportView is Json { week: Int, dug: List<DugView>, outcome: OutcomeView }

fn report_view(week: Week, report: Report) -> ReportView {
  claim never uses plateau.real_ground
  claim result.outcome.shows(report.outcome)
  claim result.dug.map(each => (each.plot, Int(each.level), each.estimated, each.actual))
    == report.dug.map(each => (each.block.plot, Int(each.block.level), each.estimated, each.actual))
  claim result.dug.map(each => (each.to, each.tons))
    == report.dug.map(each => (each.to, each.block.tons()))

  dug = report.dug.map(each => {
    DugView {
      plot: each.block.plot,
      level: each.block.level,
      to: each.to,
      tons: each.block.tons(),
      estimated: each.estimated,
      actual: each.actual,
    }
  })

  ReportView { week, dug, outcome: views.outcome_view(report.outcome) }
}

fn play(caller: SignedIn<Text>, request: Request, id: Str, week: Week) -> Response {
  access.change_own_game(caller, request, id, game => {
    claim if succeeds {
      identical(result, http.json_of(200, report_view(week, game.reports[week - 1])))
    }

    real = plateau.real_ground(game.plateau)
    http.json_of(200, report_view(week, game.play(week, real)))
  })
}

fn show_report(caller: SignedIn<Text>, id: Str, week: Week) -> ReportView {
  claim if succeeds {
    last access.game_to_read(caller, id) returned game
      and game.reports.get(week - 1) is some(report)
      and result == report_view(week, report)
  }

  report_view(week, error.found(access.game_to_read(caller, id).reports.get(week - 1)))
}
