import ./ground { Grade }

// README.md's table, written out again so that a slip in `timetable` shows.
const promised = [
  Ship { number: 1, week: 3, tons: 40_000, min_alumina: 45, max_silica: 3.5, price_per_ton: 24 },
  Ship { number: 2, week: 5, tons: 60_000, min_alumina: 46, max_silica: 3.0, price_per_ton: 25 },
  Ship { number: 3, week: 7, tons: 80_000, min_alumina: 47, max_silica: 3.0, price_per_ton: 26 },
  Ship { number: 4, week: 9, tons: 80_000, min_alumina: 48, max_silica: 2.8, price_per_ton: 28 },
  Ship { number: 5, week: 11, tons: 100_000, min_alumina: 49, max_silica: 2.5, price_per_ton: 30 },
]

fn Ship.limits(self) -> Grade { Grade { alumina: @min_alumina, silica: @max_silica } }

fn paid_and_fined(week: Week, cargo: Material) -> (Int, Int) {
  sailing = (at_berth(week) else panic("a ship was promised")).sail(cargo)
  (sailing.paid, sailing.fine)
}

test "the ships come as promised, and in no other week" {
  for week in 1..=12 {
    expect at_berth(week) == promised.first_where(ship => ship.week == week)
  }
}

test "a ship pays for what's aboard, and fines for the rest" {
  expect paid_and_fined(3, Material(40_000, promised[0].limits())) == (960_000, 0)
  expect paid_and_fined(3, Material(30_000, promised[0].limits())) == (720_000, 30_000)

  for ship in promised {
    expect paid_and_fined(ship.week, Material(ship.tons, ship.limits()))
      == (ship.tons * ship.price_per_ton, 0)
    expect paid_and_fined(ship.week, Material(ship.tons - 1, ship.limits()))
      == ((ship.tons - 1) * ship.price_per_ton, 3)
    expect paid_and_fined(ship.week, material.nothing) == (0, 3 * ship.tons)
  }
}

test "a cargo that misses its ship's grade by any amount earns nothing" {
  ship = promised[each(0..5)]
  limits = ship.limits()
  bad_grade = each(
    Grade { ..limits, alumina: limits.alumina - 0.01 },
    Grade { ..limits, silica: limits.silica + 0.01 },
  )
  cargo = Material(ship.tons - 1, limits).plus(Material(1, bad_grade))
  expect paid_and_fined(ship.week, cargo) == (0, 3 * ship.tons)
}
