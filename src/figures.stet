// The figures by which games are compared. One of them, the profit, is the score.
import ./calendar { season_weeks }
import ./game { Game }
import ./outcome { Land }

// All that classmates ever learn of a game.
pub data Figures {
  weeks_played: Int,
  profit: Int,
  ships_on_grade: Int,
  land: Land,
  boreholes_drilled: Int,
}

pub fn figures_of(game: Game) -> Figures {
  // A hole counts once its week has been played, whether or not its result is back.
  claim result.boreholes_drilled
    == game.survey.boreholes.count(hole => hole.drilled_on <= 7 * game.reports.size)

  // So the trainer is never told of fewer holes than the player has results from.
  claim result.boreholes_drilled >= game.survey.boreholes.count(hole => hole.core is not none)

  Figures {
    weeks_played: game.weeks_played(),
    profit: game.profit(),
    ships_on_grade: game.reports.count(report => report.outcome.sailing?.is_on_grade == true),
    land: outcome.land_of(game.mine),
    boreholes_drilled: game.survey.drilled_count(),
  }
}

// No ship sails in the last week, so closing a class lets a game finish without it.
pub fn Figures.is_final(self, is_closed: Bool) -> Bool {
  @weeks_played >= if is_closed { season_weeks - 1 } else { season_weeks }
}
