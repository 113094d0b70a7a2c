fn uniform(column: Int, alumina: Percent, silica: Percent) -> Sample {
  Sample { plot: Plot { index: column }, core: [Grade { alumina, silica }; 5] }
}

test "the nearer sample counts for more" {
  samples = [uniform(0, 50, 2), uniform(3, 33, 19)]

  // B1 is twice as far from the second, which so has a sixteenth of the weight.
  expect core_at(samples, Plot { index: 1 }) == [Grade { alumina: 49, silica: 3 }; 5]
  expect core_at(samples, Plot { index: 2 }) == [Grade { alumina: 34, silica: 18 }; 5]
}

test "one sample stands for the whole plateau" (sample: Sample, plot: Plot) {
  expect ground_from([sample])?.core(plot) == sample.core
}

test "a drilled plot's estimate is its own result" (sample: Sample, others: List<Sample>) {
  samples = others.filter(other => other.plot != sample.plot) + [sample]
  expect ground_from(samples)?.core(sample.plot) == sample.core
}

test "estimates match the textbook formula" (drawn: List<Sample>, plot: Plot, at: CoreIndex) {
  samples = drawn.filter(sample => sample.plot != plot)
  estimated = ground_from(samples) else return
  var alumina = 0.0, silica = 0.0, weights = 0.0
  for sample in samples {
    across = F64(sample.plot.index % 10 - plot.index % 10)
    down = F64(sample.plot.index / 10 - plot.index / 10)
    share = (across * across + down * down).sqrt().pow(-4.0)
    alumina += share * F64(sample.core[at].alumina.units)
    silica += share * F64(sample.core[at].silica.units)
    weights += share
  }

  // Rounding the answer accounts for half a hundredth, and whole weights for the rest.
  grade = estimated.core(plot)[at]
  expect (F64(grade.alumina.units) - alumina / weights).abs() <= 0.6
  expect (F64(grade.silica.units) - silica / weights).abs() <= 0.6
}
