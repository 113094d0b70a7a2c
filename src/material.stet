// An amount of soil or rock, and how amounts blend and divide.
import ./ground { Grade, Hundredths }

// A ton that's 0.01% alumina holds one unit of it, so blending is exact.
const units_per_ton = 10_000

pub data Material { tons: Int, alumina: Int, silica: Int }
  where tons >= 0 and 0 <= alumina <= tons * units_per_ton and 0 <= silica <= tons * units_per_ton

pub const nothing = Material { tons: 0, alumina: 0, silica: 0 }

pub fn Material.new(tons: Size, grade: Grade) -> Material {
  claim result.tons == tons and (tons == 0 or result.grade() == grade)

  Material { tons, alumina: tons * grade.alumina.units, silica: tons * grade.silica.units }
}

pub fn Material.plus(self, other: Material) -> Material {
  Material {
    tons: @tons + other.tons,
    alumina: @alumina + other.alumina,
    silica: @silica + other.silica,
  }
}

// Returns a load of that many tons, and what's left. A heap is evenly mixed.
pub fn Material.split(self, tons: Int) -> (Material, Material) {
  require 1 <= tons <= @tons
  claim result.0.tons == tons and result.1.tons == @tons - tons
  claim result.0.alumina + result.1.alumina == @alumina
    and result.0.silica + result.1.silica == @silica

  // The load has its fair share, to within one unit.
  claim (result.0.alumina * @tons - @alumina * tons).abs() < @tons
  claim (result.0.silica * @tons - @silica * tons).abs() < @tons

  load = Material { tons, alumina: @alumina * tons / @tons, silica: @silica * tons / @tons }
  (
    load,
    Material {
      tons: @tons - tons,
      alumina: @alumina - load.alumina,
      silica: @silica - load.silica,
    },
  )
}

// Rounds alumina down and silica up, so that a grade which looks good enough really is.
pub fn Material.grade(self) -> Grade? {
  claim (result is none) == (@tons == 0)
  claim if result is some(shown) { 0 <= @alumina - shown.alumina.units * @tons < @tons }
  claim if result is some(shown) { 0 <= shown.silica.units * @tons - @silica < @tons }

  if @tons == 0 { return none }
  Grade {
    alumina: Hundredths.units(@alumina / @tons),
    silica: Hundredths.units(@silica.ceil_div(@tons)),
  }
}

test "a blend's grade is weighted by tons, and never flattered by rounding" {
  rich = Material(10_000, Grade { alumina: 52, silica: 4 })
  clean = Material(20_000, Grade { alumina: 45, silica: 1.5 })
  expect rich.plus(clean).grade() == Grade { alumina: 47.33, silica: 2.34 }
  expect rich.plus(clean).split(3_000).0.grade() == Grade { alumina: 47.33, silica: 2.34 }
  expect rich.split(10_000) == (rich, nothing)
}
