// Estimates the ground between boreholes, a level at a time, by inverse distance weighting. It's
// given samples and nothing else.
import ./grid { Plot }
import ./ground { Core, CoreIndex, Grade, Ground, Hundredths, Percent }

pub data Sample { plot: Plot, core: Core }

// Returns none if there's nothing to go on.
pub fn ground_from(samples: [Sample]) -> Ground? {
  claim (result is none) == samples.is_empty()

  if samples.is_empty() { none } else { Ground(plot => core_at(samples, plot)) }
}

fn core_at(samples: [Sample], plot: Plot) -> Core {
  require not samples.is_empty()

  ground.new_core(at => grade_at(samples, plot, at))
}

fn grade_at(samples: [Sample], plot: Plot, at: CoreIndex) -> Grade {
  require not samples.is_empty()

  // An estimate is never richer or poorer than all of the samples at its level.
  claim any sample in samples { sample.core[at].alumina <= result.alumina }
  claim any sample in samples { sample.core[at].alumina >= result.alumina }
  claim any sample in samples { sample.core[at].silica <= result.silica }
  claim any sample in samples { sample.core[at].silica >= result.silica }

  if samples.first_where(sample => sample.plot == plot) is some(drilled) { return drilled.core[at] }
  Grade {
    alumina: mean(samples.map(sample => Reading {
      weight: weight(sample.plot, plot),
      value: sample.core[at].alumina,
    })),
    silica: mean(samples.map(sample => Reading {
      weight: weight(sample.plot, plot),
      value: sample.core[at].silica,
    })),
  }
}

const neighbor_weight = 1_000_000_000

type Weight = Int where 1 <= it <= neighbor_weight

// Weight falls with the fourth power of distance. With the usual square, the many barren holes far
// away would drown out the few inside a lens.
fn weight(sampled: Plot, plot: Plot) -> Weight {
  require sampled != plot

  squared = sampled.distance_squared(plot)
  neighbor_weight / (squared * squared)
}

data Reading { weight: Weight, value: Percent }

// Rounds to the nearest hundredth.
fn mean(readings: [Reading]) -> Percent {
  require not readings.is_empty()
  claim any reading in readings { reading.value <= result }
  claim any reading in readings { reading.value >= result }

  spec low = readings.min_by(reading => reading.value.units) else readings[0]
  spec high = readings.max_by(reading => reading.value.units) else readings[0]
  var total = 0, total_weight = 0
  for reading in readings {
    invariant low.value.units * total_weight <= total <= high.value.units * total_weight

    total += reading.weight * reading.value.units
    total_weight += reading.weight
  }

  Hundredths.units((total + total_weight / 2) / total_weight)
}
