import ./class { Name, Taker }
import ./outcome { Land }
import ./plateau

// With so few profits, ties are common.
type Profit = Int where -1 <= it <= 2
type Weeks = Int where 9 <= it <= 12

// `withdrawn` is a seat from before figures were kept. A seat that `stayed` until the closing is
// withdrawn after it, if there is one.
type History =
  | empty
  | withdrawn
  | seated(Weeks, Profit)
  | left_early(Weeks, Profit)
  | stayed(Weeks, Profit)

type Histories = List<History> where it.size <= 8

const any_plateau = plateau.seeded(0)

fn figures_with(weeks_played: Int, profit: Int) -> Figures {
  land = Land { open_plots: 0, restored_plots: 0 }
  Figures { weeks_played, profit, ships_on_grade: 0, land, boreholes_drilled: 0 }
}

// Seat number `at` is named "at", as is whoever takes it.
fn class_with(histories: [History], is_closed: Bool) -> Class {
  trainees: List<(Name, Text)> = List.filled_by(histories.size, at => ("{at}", "code {at}"))
  var made = Class("tia", Moment.epoch(), "January", any_plateau, trainees)
  for at, history in histories {
    if history is not :empty {
      made.take_seat(at, Taker { player: "{at}", game: "game {at}" })
    }

    if history is :left_early(weeks, profit) { made.withdraw(at, figures_with(weeks, profit)) }
  }

  if not is_closed { return made }
  made.close()
  for at, history in histories {
    if history is :stayed(weeks, profit) { made.withdraw(at, figures_with(weeks, profit)) }
  }

  made
}

// The figures of the seat's game, if that hasn't been deleted.
fn game_figures(history: History, is_closed: Bool) -> Figures? {
  match history {
    :seated(weeks, profit) => figures_with(weeks, profit)
    :stayed(weeks, profit) if not is_closed => figures_with(weeks, profit)
    else => none
  }
}

// Returns none if the seat isn't ranked.
fn final_profit(history: History, is_closed: Bool) -> Int? {
  match history {
    :seated(12, profit) | :stayed(12, profit) => profit
    :seated(11, profit) | :stayed(11, profit) if is_closed => profit
    else => none
  }
}

// Hands out the places as a judge would: each profit in turn from the top, and then everyone else.
fn judged(histories: [History], is_closed: Bool) -> List<(Text, Int?)> {
  var listed = List<(Text, Int?)>()
  for profit in reverse -1..3 {
    place = listed.size + 1
    for at, history in histories {
      if final_profit(history, is_closed) == profit { listed.push(("{at}", place)) }
    }
  }

  for at, history in histories {
    if final_profit(history, is_closed) is none { listed.push(("{at}", none)) }
  }

  listed
}

test "the standings agree with a plain model" (histories: Histories, is_closed: Bool) {
  shown = shown_to("tia", class_with(histories, is_closed), seat => {
    game_figures(histories[seat.name.to_int() else panic("a seat's name is its number")], is_closed)
  })

  expect shown.map(standing => (standing.name, standing.rank)) == judged(histories, is_closed)
}
