// The real ground, which is the same in every game and hidden from the players.
//
// Lenses of bauxite lie between a cap of ironstone and a floor of clay. The wide lenses are each
// off grade in one way, so they have to be blended. Saved games hold samples of this ground, so it
// mustn't change while any are being played.
import random
import ./grid { Plot }
import ./ground { Core, Grade, Ground, Hundredths, Percent }

data Rock { alumina: F64, silica: F64 }

// Positions are counted in plots, and depths in levels. `cap` and `thickness` are at the center.
data Lens { column: F64, row: F64, radius: F64, cap: F64, thickness: F64, ore: Rock }

const ironstone = Rock { alumina: 29.0, silica: 6.0 }
const clay = Rock { alumina: 33.0, silica: 19.0 }

const lenses = [
  Lens {
    column: 1.8,
    row: 5.2,
    radius: 2.4,
    cap: 0.7,
    thickness: 3.6,
    ore: Rock { alumina: 52.0, silica: 4.0 },
  },
  Lens {
    column: 7.3,
    row: 1.7,
    radius: 2.5,
    cap: 0.6,
    thickness: 3.7,
    ore: Rock { alumina: 44.5, silica: 1.3 },
  },
  Lens {
    column: 7.6,
    row: 6.3,
    radius: 1.7,
    cap: 1.8,
    thickness: 3.4,
    ore: Rock { alumina: 53.0, silica: 1.6 },
  },
]

const seed = 1958

const invented = Ground(invent_core)

pub fn real_ground() -> Ground { invented }

// This is 0 at the lens's center, and 1 at its edge.
fn Lens.remoteness(self, plot: Plot) -> F64 {
  (across, down) = (F64(plot.column()) - @column, F64(plot.row()) - @row)
  (across * across + down * down) / (@radius * @radius)
}

fn invent_core(plot: Plot) -> Core {
  var rng = random.stream(seed, plot.index)
  lens = lenses.min_by(each => each.remoteness(plot)) else panic("there are lenses")
  remoteness = min(lens.remoteness(plot), 1.0)
  ore_top = lens.cap + 0.9 * remoteness + scatter(edit rng, 0.3)
  ore_bottom = ore_top + lens.thickness * (1.0 - remoteness * remoteness)

  ground.new_core(at => {
    block_top = F64(at)
    cap_share = (ore_top - block_top).clamp(0.0, 1.0)
    clay_share = (block_top + 1.0 - ore_bottom).clamp(0.0, 1.0)
    ore_share = 1.0 - cap_share - clay_share
    alumina =
      cap_share * ironstone.alumina + ore_share * lens.ore.alumina + clay_share * clay.alumina
    silica = cap_share * ironstone.silica + ore_share * lens.ore.silica + clay_share * clay.silica
    Grade {
      alumina: percent(alumina + scatter(edit rng, 2.0)),
      silica: percent(silica * (1.0 + scatter(edit rng, 0.2))),
    }
  })
}

// Returns a number from -spread to spread.
fn scatter(edit rng: random.Rng, spread: F64) -> F64 { spread * (2.0 * rng.float() - 1.0) }

fn percent(value: F64) -> Percent {
  Hundredths.from_float(value, :half_even) else panic("a grade is a small number")
}
