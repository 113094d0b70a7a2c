import ./ground { Grade }

const just_on_grade = Grade { alumina: 45, silica: 3.5 }

fn paid_and_fined(cargo: Material) -> (Int, Int) {
  sailing = numbered(1).sail(cargo)
  (sailing.paid, sailing.fine)
}

test "a ship pays for what's aboard, and fines for the rest" {
  expect paid_and_fined(Material(40_000, just_on_grade)) == (960_000, 0)
  expect paid_and_fined(Material(30_000, just_on_grade)) == (720_000, 30_000)
  expect paid_and_fined(material.nothing) == (0, 120_000)
}

test "a cargo that misses the grade by any amount earns nothing" {
  one_bad_ton =
    Material(1, each(Grade { alumina: 44.99, silica: 3.5 }, Grade { alumina: 45, silica: 3.51 }))
  expect paid_and_fined(Material(39_999, just_on_grade).plus(one_bad_ton)) == (0, 120_000)
}
