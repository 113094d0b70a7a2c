// The season's ships, and what their buyers pay.
import json { Json }
import ./calendar { Week }
import ./ground { Percent }
import ./material { Material }
import ./place { ShipNumber, ship_count }

// A ship can be loaded only in its week, and sails at the end of it. Money is in whole dollars.
pub data Ship is Json {
  number: ShipNumber,
  week: Week,
  tons: Int,
  min_alumina: Percent,
  max_silica: Percent,
  price_per_ton: Int,
}

pub const timetable: [Ship; ship_count] = [
  Ship { number: 1, week: 3, tons: 40_000, min_alumina: 45, max_silica: 3.5, price_per_ton: 24 },
  Ship { number: 2, week: 5, tons: 60_000, min_alumina: 46, max_silica: 3, price_per_ton: 25 },
  Ship { number: 3, week: 7, tons: 80_000, min_alumina: 47, max_silica: 3, price_per_ton: 26 },
  Ship { number: 4, week: 9, tons: 80_000, min_alumina: 48, max_silica: 2.8, price_per_ton: 28 },
  Ship { number: 5, week: 11, tons: 100_000, min_alumina: 49, max_silica: 2.5, price_per_ton: 30 },
]

// The fine for each ton that a ship came for and didn't get at its grade.
pub const shortfall_fine_per_ton = 3

pub fn numbered(number: ShipNumber) -> Ship {
  claim result.number == number

  timetable[number - 1]
}

pub fn at_berth(week: Week) -> Ship? {
  claim every ship in timetable { (result == ship) == (ship.week == week) }

  timetable.first_where(ship => ship.week == week)
}

pub data Sailing { ship: ShipNumber, cargo: Material, is_on_grade: Bool, paid: Int, fine: Int }

// A cargo that's off grade sails too, but as if the ship were empty.
pub fn Ship.sail(self, cargo: Material) -> Sailing {
  require cargo.tons <= @tons
  claim result.ship == @number and result.cargo == cargo
  claim result.is_on_grade
    == (cargo.tons > 0
      and cargo.alumina >= @min_alumina.units * cargo.tons
      and cargo.silica <= @max_silica.units * cargo.tons)
  claim result.paid == if result.is_on_grade { cargo.tons * @price_per_ton } else { 0 }
  claim result.fine
    == shortfall_fine_per_ton * if result.is_on_grade { @tons - cargo.tons } else { @tons }

  // Nobody is fined for a full ship at grade, or paid a fine.
  claim result.fine >= 0
  claim if result.is_on_grade and cargo.tons == @tons { result.fine == 0 }

  is_on_grade =
    cargo.grade() is some(grade) and grade.alumina >= @min_alumina and grade.silica <= @max_silica
  sold = if is_on_grade { cargo.tons } else { 0 }
  Sailing {
    ship: @number,
    cargo,
    is_on_grade,
    paid: sold * @price_per_ton,
    fine: (@tons - sold) * shortfall_fine_per_ton,
  }
}
