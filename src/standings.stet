// How a class's seats compare, and how much of that each member is shown.
import json { Json }
import ./class { Class, Seat }
import ./figures as figures { Figures }

// Ties share a rank, as in 1, 1, 3.
fn rank_among(all_figures: [Figures?], own: Figures, is_closed: Bool) -> Int? {
  claim (result is not none) == (own.weeks_played >= if is_closed { 11 } else { 12 })

  if not own.is_final(is_closed) { return none }
  1 + all_figures.count(
    each => each is some(other) and other.is_final(is_closed) and other.profit > own.profit
  )
}

// Among finished games, more profit always means a better rank, and equal profit an equal one.
pub proof fn ranks_follow_profit(
  all_figures: [Figures?],
  one: Figures,
  other: Figures,
  is_closed: Bool,
) {
  require all_figures.has(one) and all_figures.has(other)
  claim if rank_among(all_figures, one, is_closed) is some(first)
      and rank_among(all_figures, other, is_closed) is some(second) {
    (first < second) == (one.profit > other.profit)
  }
}

// A seat that was withdrawn while its class was open has no part in the ranking.
fn figures_to_rank(seat: Seat, figures: Figures?) -> Figures? {
  if figures is none and seat.withdrawal?.is_after_closing == true {
    return seat.withdrawal?.figures
  }

  figures
}

pub type Status = empty | playing | finished | withdrawn

// Only deleting an account can take a game away from its seat.
fn status_of(seat: Seat, figures: Figures?, is_closed: Bool) -> Status {
  match figures {
    some(known) => if known.is_final(is_closed) { :finished } else { :playing }
    none => if seat.taker is none { :empty } else { :withdrawn }
  }
}

pub data Standing {
  name: Text,
  code: Text?,
  status: Status,
  game: Text?,
  weeks_played: Int?,
  profit: Int?,
  ships_on_grade: Int?,
  open_plots: Int?,
  restored_plots: Int?,
  boreholes_drilled: Int?,
  rank: Int?,
}

pub Standing is Json { writes_null = true }

spec fn Standing.shows(self, figures: Figures?) -> Bool {
  @weeks_played == figures?.weeks_played
    and @profit == figures?.profit
    and @ships_on_grade == figures?.ships_on_grade
    and @open_plots == figures?.land.open_plots
    and @restored_plots == figures?.land.restored_plots
    and @boreholes_drilled == figures?.boreholes_drilled
}

// A trainee is shown no code and nobody else's game id. Until the class closes, they're shown no
// seat but their own, and no rank.
pub spec fn keeps_secrets(shown: [Standing], person: Str, class: Class) -> Bool {
  person == class.trainer or every standing in shown {
    standing.code is none
      and (class.is_closed or standing.rank is none)
      and ((class.is_closed and standing.game is none) or any seat in class.seats {
        seat.taker is some(taker)
          and taker.player == person
          and standing.name == seat.name
          and (standing.game is none or standing.game == taker.game)
      })
  }
}

// `all_figures` has one for each seat, which is none if it has no game.
pub fn shown_to(person: Str, class: Class, all_figures: [Figures?]) -> List<Standing> {
  require all_figures.size == class.seats.size
  claim keeps_secrets(result, person, class)

  // Otherwise every seat is shown.
  claim if person == class.trainer or class.is_closed { result.size == class.seats.size }

  // Closing strands nobody who played until the last ship sailed, and ranks nobody who didn't.
  claim every standing in result {
    if standing.status is :playing | :finished and standing.weeks_played is some(weeks) {
      is_finished = weeks >= if class.is_closed { 11 } else { 12 }
      (standing.status is :finished) == is_finished
        and (standing.rank is not none)
          == (is_finished and (person == class.trainer or class.is_closed))
    }
  }

  // A seat shows its game's figures, or else those that it kept. In a closed class, one with no
  // game has a rank just if it had finished, and was withdrawn after the closing.
  claim every standing in result {
    any at, seat in class.seats {
      standing.name == seat.name
        and standing.shows(all_figures[at] else seat.withdrawal?.figures)
        and (standing.status is :playing | :finished) == (all_figures[at] is not none)
        and if all_figures[at] is none and class.is_closed {
          (standing.rank is not none)
            == (seat.withdrawal is some(left)
              and left.is_after_closing
              and left.figures.weeks_played >= 11)
        }
    }
  }

  is_trainer = person == class.trainer
  sees_all = is_trainer or class.is_closed
  to_rank =
    List.filled_by(all_figures.size, at => figures_to_rank(class.seats[at], all_figures[at]))
  var shown = List<Standing>()
  for at, seat in class.seats {
    (figures, is_own) = (all_figures[at], seat.is_taken_by(person))
    if not sees_all and not is_own { continue }
    kept = figures else seat.withdrawal?.figures
    shown.push(Standing {
      name: seat.name,
      code: if is_trainer { seat.code } else { none },
      status: status_of(seat, figures, class.is_closed),
      game: if figures is not none and (is_trainer or is_own) { seat.taker?.game } else { none },
      weeks_played: kept?.weeks_played,
      profit: kept?.profit,
      ships_on_grade: kept?.ships_on_grade,
      open_plots: kept?.land.open_plots,
      restored_plots: kept?.land.restored_plots,
      boreholes_drilled: kept?.boreholes_drilled,
      rank: if sees_all and to_rank[at] is some(own) {
        rank_among(to_rank, own, class.is_closed)
      } else {
        none
      },
    })
  }

  // The sort is stable, so ties and unranked seats stay in the trainer's order.
  shown.sorted_by(standing => standing.rank else class.seats.size + 1)
}
