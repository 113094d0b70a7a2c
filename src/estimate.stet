// Estimates the ground between boreholes, a level at a time, by inverse distance weighting. It's
// given samples and nothing else.
import ./grid { Plot, rock_levels }
import ./ground { Core, CoreIndex, Grade, Ground, Hundredths, Percent }

pub data Sample { plot: Plot, core: Core }

// Returns none if there's nothing to go on.
pub fn ground_from(samples: [Sample]) -> Ground? {
  claim (result is none) == samples.is_empty()
  claim if result is some(estimated) {
    every plot: Plot {
      every at in 0..rock_levels { is_estimate(estimated.core(plot)[at], samples, plot, at) }
    }
  }

  if samples.is_empty() { none } else { Ground(plot => core_at(samples, plot)) }
}

// A drilled plot has its own result. Any other has the weighted mean of all the samples.
spec fn is_estimate(grade: Grade, samples: [Sample], plot: Plot, at: CoreIndex) -> Bool {
  if samples.any(sample => sample.plot == plot) {
    any sample in samples { sample.plot == plot and grade == sample.core[at] }
  } else {
    weights = samples.sum(sample => weight_between(sample.plot, plot))
    alumina =
      samples.sum(sample => weight_between(sample.plot, plot) * sample.core[at].alumina.units)
    silica = samples.sum(sample => weight_between(sample.plot, plot) * sample.core[at].silica.units)
    is_nearest(grade.alumina, alumina, weights) and is_nearest(grade.silica, silica, weights)
  }
}

// This shares `distance_squared` with the code, so the proof doesn't cover that.
spec fn weight_between(a: Plot, b: Plot) -> Int {
  squared = a.distance_squared(b)
  neighbor_weight / max(squared * squared, 1)
}

// Whether a value is `total / count`, to the nearest hundredth.
spec fn is_nearest(value: Percent, total: Int, count: Int) -> Bool {
  2 * (value.units * count - total).abs() <= count
}

fn core_at(samples: [Sample], plot: Plot) -> Core {
  require not samples.is_empty()
  claim every at in 0..rock_levels { is_estimate(result[at], samples, plot, at) }

  ground.new_core(at => grade_at(samples, plot, at))
}

fn grade_at(samples: [Sample], plot: Plot, at: CoreIndex) -> Grade {
  require not samples.is_empty()
  claim is_estimate(result, samples, plot, at)

  // An estimate is never richer or poorer than all of the samples at its level.
  claim any sample in samples { sample.core[at].alumina <= result.alumina }
  claim any sample in samples { sample.core[at].alumina >= result.alumina }
  claim any sample in samples { sample.core[at].silica <= result.silica }
  claim any sample in samples { sample.core[at].silica >= result.silica }

  if samples.first_where(sample => sample.plot == plot) is some(drilled) { return drilled.core[at] }
  alumina = samples.map(sample => Reading {
    weight: weight(sample.plot, plot),
    value: sample.core[at].alumina,
  })

  silica = samples.map(sample => Reading {
    weight: weight(sample.plot, plot),
    value: sample.core[at].silica,
  })

  prove alumina.sum(reading => reading.weight)
    == samples.sum(sample => weight_between(sample.plot, plot))
  prove silica.sum(reading => reading.weight)
    == samples.sum(sample => weight_between(sample.plot, plot))
  prove alumina.sum(reading => reading.weight * reading.value.units)
    == samples.sum(sample => weight_between(sample.plot, plot) * sample.core[at].alumina.units)
  prove silica.sum(reading => reading.weight * reading.value.units)
    == samples.sum(sample => weight_between(sample.plot, plot) * sample.core[at].silica.units)
  Grade { alumina: mean(alumina), silica: mean(silica) }
}

const neighbor_weight = 1_000_000_000

type Weight = Int where 1 <= it <= neighbor_weight

// Weight falls with the fourth power of distance. With the usual square, the many barren holes far
// away would drown out the few inside a lens.
fn weight(sampled: Plot, plot: Plot) -> Weight {
  require sampled != plot
  claim result == weight_between(sampled, plot)

  squared = sampled.distance_squared(plot)
  neighbor_weight / (squared * squared)
}

data Reading { weight: Weight, value: Percent }

// Rounds to the nearest hundredth.
fn mean(readings: [Reading]) -> Percent {
  require not readings.is_empty()
  claim any reading in readings { reading.value <= result }
  claim any reading in readings { reading.value >= result }
  claim is_nearest(
    result,
    readings.sum(reading => reading.weight * reading.value.units),
    readings.sum(reading => reading.weight),
  )

  spec low = readings.min_by(reading => reading.value.units) else readings[0]
  spec high = readings.max_by(reading => reading.value.units) else readings[0]
  var total = 0, total_weight = 0
  for reading in readings {
    invariant low.value.units * total_weight <= total <= high.value.units * total_weight

    total += reading.weight * reading.value.units
    total_weight += reading.weight
  }

  Hundredths.units((total + total_weight / 2) / total_weight)
}
