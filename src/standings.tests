import ./class { Name, Taker }
import ./game { Plan }
import ./grid { Plot }
import ./ground { Grade, Ground }
import ./plateau
import ./work { Dig, Haul, Order, Replant }

// With so few profits, ties are common.
type Profit = Int where -1 <= it <= 2
type Weeks = Int where 9 <= it <= 12
type Fate = empty | withdrawn | seated(Weeks, Profit)
type Fates = List<Fate> where it.size <= 8

const any_plateau = plateau.seeded(0)

// Seat number `at` is named "at", as is whoever takes it.
fn class_with(fates: [Fate], is_closed: Bool) -> Class {
  trainees: List<(Name, Text)> = List.filled_by(fates.size, at => ("{at}", "code {at}"))
  var made = Class("tia", Moment.epoch(), "January", any_plateau, trainees)
  for at, fate in fates {
    if fate is not :empty {
      made.take_seat(at, Taker { player: "{at}", game: "game {at}" })
    }
  }

  if is_closed { made.close() }
  made
}

fn score_for(fate: Fate) -> Score? {
  land = Land { open_plots: 0, restored_plots: 0 }
  match fate {
    :empty | :withdrawn => none
    :seated(weeks_played, profit) => Score {
      weeks_played,
      profit,
      ships_on_grade: 0,
      land,
      boreholes_drilled: 0,
    }
  }
}

// Returns none if the seat isn't ranked.
fn final_profit(fate: Fate, is_closed: Bool) -> Int? {
  match fate {
    :seated(12, profit) => profit
    :seated(11, profit) if is_closed => profit
    else => none
  }
}

// Hands out the places as a judge would: each profit in turn from the top, and then everyone else.
fn judged(fates: [Fate], is_closed: Bool) -> List<(Text, Int?)> {
  var listed = List<(Text, Int?)>()
  for profit in reverse -1..3 {
    place = listed.size + 1
    for at, fate in fates {
      if final_profit(fate, is_closed) == profit { listed.push(("{at}", place)) }
    }
  }

  for at, fate in fates {
    if final_profit(fate, is_closed) is none { listed.push(("{at}", none)) }
  }

  listed
}

test "the standings agree with a plain model" (fates: Fates, is_closed: Bool) {
  shown = shown_to("tia", class_with(fates, is_closed), fates.map(score_for))
  expect shown.map(standing => (standing.name, standing.rank)) == judged(fates, is_closed)
}

test "a score counts the ships that were on grade, and the land" {
  (plot, other) = (Plot { index: 0 }, Plot { index: 1 })
  digs: List<Order> = [
    :dig(Dig { plot, level: 0, to: :dump }),
    :dig(Dig { plot, level: 1, to: :stockpile(1) }),
    :dig(Dig { plot: other, level: 0, to: :topsoil(other) }),
    :replant(Replant { plot: other }),
    :dig(Dig { plot: Plot { index: 2 }, level: 0, to: :dump }),
  ]

  // Ships 1 and 2 buy a part load. Ship 3 turns its load down, and the others sail empty.
  var played = Game(Moment.epoch())
  played.reschedule([Plan { week: 1, orders: digs }])
  for ship in 1..=3 {
    load = Order.haul(Haul { from: :stockpile(1), to: :ship(ship), tons: 100 })
    played.reschedule([Plan { week: 2 * ship + 1, orders: [load] }])
  }

  for week in 1..=12 {
    _ = played.play(week, Ground(_ => [Grade { alumina: 46, silica: 2 }; 5]))
  }

  expect score_of(played).ships_on_grade == 2
  expect score_of(played).land == Land { open_plots: 2, restored_plots: 1 }
}
