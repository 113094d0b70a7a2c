// How a class's seats compare, and how much of that each member is shown.
import json { Json }
import ./calendar { season_weeks }
import ./class { Class, Seat }
import ./game { Game }
import ./outcome { Land }

// All that classmates ever learn of a game.
pub data Score { weeks_played: Int, profit: Int, ships_on_grade: Int, land: Land }

pub fn score_of(game: Game) -> Score {
  Score {
    weeks_played: game.weeks_played(),
    profit: game.profit(),
    ships_on_grade: game.reports.count(report => report.outcome.sailing?.is_on_grade == true),
    land: outcome.land_of(game.mine),
  }
}

fn Score.is_final(self) -> Bool { @weeks_played == season_weeks }

// Ties share a rank, as in 1, 1, 3.
fn rank_among(scores: [Score?], own: Score) -> Int? {
  if not own.is_final() { return none }
  1 + scores.count(each => each is some(other) and other.is_final() and other.profit > own.profit)
}

pub type Status = empty | playing | finished | withdrawn

// Only deleting an account can take a game away from its seat.
fn status_of(seat: Seat, score: Score?) -> Status {
  match score {
    some(known) => if known.is_final() { :finished } else { :playing }
    none => if seat.taker is none { :empty } else { :withdrawn }
  }
}

pub data Standing {
  name: Text,
  code: Text?,
  status: Status,
  game: Text?,
  weeks_played: Int?,
  profit: Int?,
  ships_on_grade: Int?,
  open_plots: Int?,
  restored_plots: Int?,
  rank: Int?,
}

pub Standing is Json { writes_null = true }

// `scores` has one for each seat, which is none if it has no game.
pub fn shown_to(person: Str, class: Class, scores: [Score?]) -> List<Standing> {
  require scores.size == class.seats.size

  is_trainer = person == class.trainer
  sees_all = is_trainer or class.is_closed
  var shown = List<Standing>()
  for at, seat in class.seats {
    (score, is_own) = (scores[at], seat.is_taken_by(person))
    if not sees_all and not is_own { continue }
    shown.push(Standing {
      name: seat.name,
      code: if is_trainer { seat.code } else { none },
      status: status_of(seat, score),
      game: if score is not none and (is_trainer or is_own) { seat.taker?.game } else { none },
      weeks_played: score?.weeks_played,
      profit: score?.profit,
      ships_on_grade: score?.ships_on_grade,
      open_plots: score?.land.open_plots,
      restored_plots: score?.land.restored_plots,
      rank: if sees_all and score is some(own) { rank_among(scores, own) } else { none },
    })
  }

  // The sort is stable, so ties and unranked seats stay in the trainer's order.
  shown.sorted_by(standing => standing.rank else class.seats.size + 1)
}
