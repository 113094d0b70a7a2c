import ./grid

fn count_blocks(is_counted: fn(Grade) -> Bool) -> Int {
  grid.all_plots().sum(plot => real_ground(none).core(plot).count(is_counted))
}

test "ore is scarce, and most of it needs blending" {
  expect 60 <= count_blocks(grade => grade.alumina >= 42 and grade.silica <= 5) <= 120
  expect 10 <= count_blocks(grade => grade.alumina >= 46 and grade.silica <= 3) <= 25
}

test "the plateau is the one that saved games were played on" {
  var fingerprint = 0
  for plot in grid.all_plots() {
    for grade in real_ground(none).core(plot) {
      fingerprint =
        (fingerprint * 31 + grade.alumina.units * 10_007 + grade.silica.units) % 1_000_000_007
    }
  }

  expect fingerprint == 239524516
}

pub fn seeded(number: Int) -> Plateau {
  var rng = random.new(number)
  invent_from(() => rng.float())
}

fn seeded_ground(number: Int) -> Ground { seeded(number).ground }

fn is_ore(grade: Grade) -> Bool { grade.alumina >= 42 and grade.silica <= 5 }

fn blocks_of(real: Ground) -> List<Grade> {
  grid.all_plots().flat_map(plot => copy real.core(plot)[..])
}

// Each cargo's blocks, least alumina and most silica, from README.md, with the hardest first.
const cargoes: List<(Int, Int, Int)> = [
  (10, 4900, 250),
  (8, 4800, 280),
  (8, 4700, 300),
  (6, 4600, 300),
  (4, 4500, 350),
]

// Gives each cargo whole blocks of its own, which isn't how `fills_every_ship` goes about it.
fn can_blend_cargoes(blocks: [Grade]) -> Bool {
  var left = copy blocks
  for (size, min_alumina, max_silica) in cargoes {
    var alumina = 0, silica = 0
    for loaded in 1..=size {
      at = left.find_max_by(
        grade => min(
          alumina + grade.alumina.units - loaded * min_alumina,
          4 * (loaded * max_silica - silica - grade.silica.units),
        )
      ) else return false

      grade = left.remove(at)
      alumina += grade.alumina.units
      silica += grade.silica.units
    }

    if alumina < size * min_alumina or silica > size * max_silica { return false }
  }

  true
}

test "an invented plateau has 60 to 120 blocks of ore, which blend to all five cargoes" {
  for number in 0..300 {
    blocks = blocks_of(seeded_ground(number))
    expect 60 <= blocks.count(is_ore) <= 120 and can_blend_cargoes(blocks)
  }
}

test "invented plateaus differ, and no plot is a sure place for ore or a hopeless one" {
  grounds = List.filled_by(200, seeded_ground)
  expect Set.of(grounds.map(real => real.core(Plot { index: 17 }).map(it => it.silica.units))).size
    == 200
  for plot in grid.all_plots() {
    expect 10 <= grounds.count(real => real.core(plot).any(is_ore)) <= 170
  }
}

test "lenses can't overlap, or be where the practice plateau has one" {
  [rich, clean, deep] = practice_lenses
  (top, bottom) = (Lens { ..rich, column: 1.0, row: 1.0 }, Lens { ..clean, column: 5.0, row: 6.0 })
  expect are_well_placed([top, bottom, Lens { ..deep, column: 8.5, row: 3.0 }])
  expect not are_well_placed([top, bottom, Lens { ..deep, column: 5.0, row: 2.0 }])
  expect not are_well_placed([top, bottom, Lens { ..deep, column: 7.5, row: 2.0 }])
}

// The first `count` blocks are of that grade, and the rest are clay.
fn ground_with(count: Int, alumina: Percent, silica: Percent) -> Ground {
  Ground(plot => ground.new_core(at => if plot.index * 5 + at < count {
    Grade { alumina, silica }
  } else {
    Grade { alumina: 33, silica: 19 }
  }))
}

test "a plateau is turned down if its ore is too scarce, too plentiful or too poor" {
  expect has_fair_ore(ground_with(each(60, 120), 49, 2.5))
  expect not has_fair_ore(ground_with(each(0, 59, 121), 49, 2.5))
  expect not has_fair_ore(ground_with(90, 48.99, 2.5))
  expect not has_fair_ore(ground_with(90, 49, 2.51))
  expect not fills_every_ship(List.filled(35, Grade { alumina: 55, silica: 1 }))
}
