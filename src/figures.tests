import ./game { Plan }
import ./grid { Plot }
import ./ground { Grade, Ground }
import ./work { Dig, Haul, Order, Replant }

test "a game's figures count the ships that were on grade, and the land" {
  (plot, other) = (Plot { index: 0 }, Plot { index: 1 })
  digs: List<Order> = [
    :dig(Dig { plot, level: 0, to: :dump }),
    :dig(Dig { plot, level: 1, to: :stockpile(1) }),
    :dig(Dig { plot: other, level: 0, to: :topsoil(other) }),
    :replant(Replant { plot: other }),
    :dig(Dig { plot: Plot { index: 2 }, level: 0, to: :dump }),
  ]

  // Ships 1 and 2 buy a part load. Ship 3 turns its load down, and the others sail empty.
  var played = Game(Moment.epoch())
  played.reschedule([Plan { week: 1, orders: digs }])
  for ship in 1..=3 {
    load = Order.haul(Haul { from: :stockpile(1), to: :ship(ship), tons: 100 })
    played.reschedule([Plan { week: 2 * ship + 1, orders: [load] }])
  }

  for week in 1..=12 {
    _ = played.play(week, Ground(_ => [Grade { alumina: 46, silica: 2 }; 5]))
  }

  expect figures_of(played).ships_on_grade == 2
  expect figures_of(played).land == Land { open_plots: 2, restored_plots: 1 }
}
