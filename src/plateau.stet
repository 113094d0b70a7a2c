// The real ground, which is hidden from the players. All practice games share one plateau, and each
// class has its own.
//
// Lenses of bauxite lie between a cap of ironstone and a floor of clay. The wide lenses are each
// off grade in one way, so they have to be blended. Saved games hold samples of the practice
// plateau, so it mustn't change while any are being played.
import random
import server/store
import ./grid { Plot, columns, rock_tons, rows }
import ./ground { Core, Grade, Ground, Hundredths, Percent }
import ./material { Material }
import ./ships

data Rock { alumina: F64, silica: F64 }

// Positions are counted in plots, and depths in levels. `cap` and `thickness` are at the center.
data Lens { column: F64, row: F64, radius: F64, cap: F64, thickness: F64, ore: Rock }

const ironstone = Rock { alumina: 29.0, silica: 6.0 }
const clay = Rock { alumina: 33.0, silica: 19.0 }

const practice_lenses = [
  Lens {
    column: 1.8,
    row: 5.2,
    radius: 2.4,
    cap: 0.7,
    thickness: 3.6,
    ore: Rock { alumina: 52.0, silica: 4.0 },
  },
  Lens {
    column: 7.3,
    row: 1.7,
    radius: 2.5,
    cap: 0.6,
    thickness: 3.7,
    ore: Rock { alumina: 44.5, silica: 1.3 },
  },
  Lens {
    column: 7.6,
    row: 6.3,
    radius: 1.7,
    cap: 1.8,
    thickness: 3.4,
    ore: Rock { alumina: 53.0, silica: 1.6 },
  },
]

const seed = 1958

const practice = Ground(plot => {
  var rng = random.stream(seed, plot.index)
  invent_core(practice_lenses, plot, () => rng.float())
})

// A class's ground. The field is private, so other modules can keep one but can't look inside it.
// It's saved whole, so that no change to how plateaus are invented can alter it.
pub type Plateau { ground: Ground }
pub Plateau is store.Row

// None stands for the practice plateau.
pub fn real_ground(own: Plateau?) -> Ground {
  claim result == if own is some(invented) { invented.ground } else { practice }

  own?.ground else practice
}

const draw_steps = 1 << 53

// Every number is drawn from the system. With a seed, a few samples could give away all the rest.
pub fn invent() -> Plateau {
  invent_from(() => F64(Random.below(draw_steps)) / F64(draw_steps))
}

// `draw` returns a number from 0 to 1.
fn invent_from(draw: fn() -> F64) -> Plateau {
  claim has_fair_ore(result.ground)

  loop {
    lenses = practice_lenses.map(lens => Lens {
      ..lens,
      column: 0.5 + draw() * F64(columns - 2),
      row: 0.5 + draw() * F64(rows - 2),
    })

    if not are_well_placed(lenses) { continue }
    invented = Ground(plot => invent_core(lenses, plot, draw))
    if has_fair_ore(invented) { return Plateau { ground: invented } }
  }
}

fn Lens.distance(self, other: Lens) -> F64 { (@column - other.column).hypot(@row - other.row) }

// No two overlap, and none is where the practice plateau has one.
fn are_well_placed(lenses: [Lens]) -> Bool {
  for at, lens in lenses {
    if lenses[..at].any(other => lens.distance(other) < lens.radius + other.radius) { return false }
    if practice_lenses.any(known => lens.distance(known) < 1.0) { return false }
  }

  true
}

const min_ore_blocks = 60
const max_ore_blocks = 120

// Ore is scarce, but there's enough for every ship.
fn has_fair_ore(invented: Ground) -> Bool {
  ore = grid.all_plots().flat_map(plot => invented.core(plot).filter(grade => grade.is_ore()))
  min_ore_blocks <= ore.size <= max_ore_blocks and fills_every_ship(ore)
}

// Whether the best of these blocks make one heap that's big enough for all the ships, and on grade
// for each. A point of silica is as hard to blend away as about four of alumina.
fn fills_every_ship(blocks: [Grade]) -> Bool {
  tons = ships.timetable.sum(ship => ship.tons)
  best = blocks.sorted_by(grade => 4 * grade.silica.units - grade.alumina.units)
  var heap = material.nothing
  for grade in best.first_items(tons.ceil_div(rock_tons)) {
    heap = heap.plus(Material(rock_tons, grade))
  }

  heap.tons >= tons and ships.timetable.all(ship => ship.sail(heap.split(ship.tons).0).is_on_grade)
}

// This is 0 at the lens's center, and 1 at its edge.
fn Lens.remoteness(self, plot: Plot) -> F64 {
  (across, down) = (F64(plot.column()) - @column, F64(plot.row()) - @row)
  (across * across + down * down) / (@radius * @radius)
}

fn invent_core(lenses: [Lens], plot: Plot, draw: fn() -> F64) -> Core {
  lens = lenses.min_by(each => each.remoteness(plot)) else panic("there are lenses")
  remoteness = min(lens.remoteness(plot), 1.0)
  ore_top = lens.cap + 0.9 * remoteness + scatter(draw(), 0.3)
  ore_bottom = ore_top + lens.thickness * (1.0 - remoteness * remoteness)

  ground.new_core(at => {
    block_top = F64(at)
    cap_share = (ore_top - block_top).clamp(0.0, 1.0)
    clay_share = (block_top + 1.0 - ore_bottom).clamp(0.0, 1.0)
    ore_share = 1.0 - cap_share - clay_share
    alumina =
      cap_share * ironstone.alumina + ore_share * lens.ore.alumina + clay_share * clay.alumina
    silica = cap_share * ironstone.silica + ore_share * lens.ore.silica + clay_share * clay.silica
    Grade {
      alumina: percent(alumina + scatter(draw(), 2.0)),
      silica: percent(silica * (1.0 + scatter(draw(), 0.2))),
    }
  })
}

// Turns a number from 0 to 1 into one from -spread to spread.
fn scatter(drawn: F64, spread: F64) -> F64 { spread * (2.0 * drawn - 1.0) }

fn percent(value: F64) -> Percent {
  Hundredths.from_float(value, :half_even) else panic("a grade is a small number")
}
