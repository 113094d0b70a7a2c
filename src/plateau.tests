import ./grid

fn count_blocks(is_counted: fn(Grade) -> Bool) -> Int {
  grid.all_plots().sum(plot => real_ground().core(plot).count(is_counted))
}

test "ore is scarce, and most of it needs blending" {
  expect 60 <= count_blocks(grade => grade.alumina >= 42 and grade.silica <= 5) <= 120
  expect 10 <= count_blocks(grade => grade.alumina >= 46 and grade.silica <= 3) <= 25
}

test "the plateau is the one that saved games were played on" {
  var fingerprint = 0
  for plot in grid.all_plots() {
    for grade in real_ground().core(plot) {
      fingerprint =
        (fingerprint * 31 + grade.alumina.units * 10_007 + grade.silica.units) % 1_000_000_007
    }
  }

  expect fingerprint == 239524516
}
