// How a class's seats compare, and how much of that each member is shown.
import json { Json }
import ./class { Class, Seat }
import ./figures as figures { Figures }

// What has become of a seat. The last is one that was withdrawn by a build that kept no figures.
type Fate =
  | empty
  | seated(Figures)
  | left_while_open(Figures)
  | left_after_closing(Figures)
  | left_without_figures

// Only deleting an account can take a game away from its seat.
fn fate_of(seat: Seat, of_game: Figures?) -> Fate {
  if of_game is some(figures) { return :seated(figures) }
  if seat.withdrawal is some(left) {
    if left.is_after_closing { return :left_after_closing(left.figures) }
    return :left_while_open(left.figures)
  }

  if seat.taker is none { :empty } else { :left_without_figures }
}

fn Fate.figures(self) -> Figures? {
  match self {
    :seated(figures) | :left_while_open(figures) | :left_after_closing(figures) => figures
    :empty | :left_without_figures => none
  }
}

// Returns none if the seat has no part in the ranking.
fn Fate.figures_to_rank(self) -> Figures? {
  match self {
    :seated(figures) | :left_after_closing(figures) => figures
    :empty | :left_while_open(_) | :left_without_figures => none
  }
}

pub type Status = empty | playing | finished | withdrawn

fn Fate.status(self, is_closed: Bool) -> Status {
  match self {
    :empty => :empty
    :seated(figures) => if figures.is_final(is_closed) { :finished } else { :playing }
    :left_while_open(_) | :left_after_closing(_) | :left_without_figures => :withdrawn
  }
}

// Ties share a rank, as in 1, 1, 3.
fn rank_among(rivals: [Figures], own: Figures, is_closed: Bool) -> Int? {
  claim (result is not none) == (own.weeks_played >= if is_closed { 11 } else { 12 })

  if not own.is_final(is_closed) { return none }
  1 + rivals.count(other => other.is_final(is_closed) and other.profit > own.profit)
}

// Among finished games, more profit always means a better rank, and equal profit an equal one.
// This doesn't say that `shown_to` passes the right rivals, which standings.tests checks.
pub proof fn ranks_follow_profit(rivals: [Figures], one: Figures, other: Figures, is_closed: Bool) {
  require rivals.has(one) and rivals.has(other)
  claim if rank_among(rivals, one, is_closed) is some(first)
      and rank_among(rivals, other, is_closed) is some(second) {
    (first < second) == (one.profit > other.profit)
  }
}

pub data Standing {
  name: Text,
  code: Text?,
  status: Status,
  game: Text?,
  weeks_played: Int?,
  profit: Int?,
  ships_on_grade: Int?,
  open_plots: Int?,
  restored_plots: Int?,
  boreholes_drilled: Int?,
  rank: Int?,
}

pub Standing is Json { writes_null = true }

spec fn Standing.shows(self, figures: Figures?) -> Bool {
  @weeks_played == figures?.weeks_played
    and @profit == figures?.profit
    and @ships_on_grade == figures?.ships_on_grade
    and @open_plots == figures?.land.open_plots
    and @restored_plots == figures?.land.restored_plots
    and @boreholes_drilled == figures?.boreholes_drilled
}

// A trainee is shown no code and nobody else's game id. Until the class closes, they're shown no
// seat but their own, and no rank.
pub spec fn keeps_secrets(shown: [Standing], person: Str, class: Class) -> Bool {
  person == class.trainer or every standing in shown {
    standing.code is none
      and (class.is_closed or standing.rank is none)
      and ((class.is_closed and standing.game is none) or any seat in class.seats {
        seat.taker is some(taker)
          and taker.player == person
          and standing.name == seat.name
          and (standing.game is none or standing.game == taker.game)
      })
  }
}

// `of_game` gives the figures of a seat's game, or none if it has no game.
pub fn shown_to(person: Str, class: Class, of_game: pure fn(Seat) -> Figures?) -> List<Standing> {
  claim keeps_secrets(result, person, class)

  // Otherwise every seat is shown.
  claim if person == class.trainer or class.is_closed { result.size == class.seats.size }

  // Closing strands nobody who played until the last ship sailed, and ranks nobody who didn't.
  claim every standing in result {
    if standing.status is :playing | :finished and standing.weeks_played is some(weeks) {
      is_finished = weeks >= if class.is_closed { 11 } else { 12 }
      (standing.status is :finished) == is_finished
        and (standing.rank is not none)
          == (is_finished and (person == class.trainer or class.is_closed))
    }
  }

  // A seat shows its game's figures, or else those that it kept. In a closed class, one with no
  // game has a rank just if it had finished, and was withdrawn after the closing.
  claim every standing in result {
    any seat in class.seats {
      standing.name == seat.name
        and standing.shows(of_game(seat) else seat.withdrawal?.figures)
        and (standing.status is :playing | :finished) == (of_game(seat) is not none)
        and if of_game(seat) is none and class.is_closed {
          (standing.rank is not none)
            == (seat.withdrawal is some(left)
              and left.is_after_closing
              and left.figures.weeks_played >= 11)
        }
    }
  }

  is_trainer = person == class.trainer
  sees_all = is_trainer or class.is_closed
  fates = class.seats.map(seat => fate_of(seat, of_game(seat)))
  rivals = fates.filter_map(fate => fate.figures_to_rank())
  var shown = List<Standing>()
  for at, seat in class.seats {
    invariant keeps_secrets(shown, person, class)

    (fate, is_own) = (fates[at], seat.is_taken_by(person))
    if not sees_all and not is_own { continue }
    figures = fate.figures()
    shown.push(Standing {
      name: seat.name,
      code: if is_trainer { seat.code } else { none },
      status: fate.status(class.is_closed),
      game: if fate is :seated(_) and (is_trainer or is_own) { seat.taker?.game } else { none },
      weeks_played: figures?.weeks_played,
      profit: figures?.profit,
      ships_on_grade: figures?.ships_on_grade,
      open_plots: figures?.land.open_plots,
      restored_plots: figures?.land.restored_plots,
      boreholes_drilled: figures?.boreholes_drilled,
      rank: if sees_all and fate.figures_to_rank() is some(own) {
        rank_among(rivals, own, class.is_closed)
      } else {
        none
      },
    })
  }

  // The sort is stable, so ties and unranked seats stay in the trainer's order.
  shown.sorted_by(standing => standing.rank else class.seats.size + 1)
}
