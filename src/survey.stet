// One game's boreholes. A result isn't copied from the ground until it's due, so a survey holds
// nothing that its player may not see.
import server/store
import ./calendar { Day, days_per_week, season_days }
import ./estimate { Sample }
import ./grid { Plot }
import ./ground { Core, Ground }
import ./refusal { NoBorehole, Refusal }

// The rig drills one hole a day, and the laboratory then takes this long.
pub const lab_days = 3

pub data Borehole { plot: Plot, drilled_on: Day, core: Core? }

pub fn Borehole.ready_on(self) -> Int { @drilled_on + lab_days }

pub type DaysPassed = Int where 0 <= it <= season_days

pub type Survey { pub readonly days_passed: DaysPassed, pub readonly boreholes: List<Borehole> }
  // A result is there once it's due, and never before.
  claim every hole in @boreholes {
    (hole.core is not none) == (hole.drilled_on + lab_days <= @days_passed)
  }

  // The rig drills at most one hole a day, in the order of this list, and no plot twice.
  // allow(slow-guard): there are at most 80 holes
  claim every at, hole in @boreholes {
    every earlier in 0..at {
      @boreholes[earlier].drilled_on < hole.drilled_on and @boreholes[earlier].plot != hole.plot
    }
  }

pub Survey is store.Row

pub fn Survey.new() -> Survey { Survey { days_passed: 0, boreholes: [] } }

// A hole is drilled, and paid for, once its week has been played. Its result may not be back.
fn Survey.has_drilled(self, hole: Borehole) -> Bool { hole.drilled_on <= @days_passed }

// Books the rig's next free day.
pub fn Survey.order(edit self, plot: Plot) -> Borehole {
  claim @days_passed == old @days_passed
  claim @boreholes == if succeeds { old @boreholes + [result] } else { old @boreholes }
  claim if succeeds { result.plot == plot and result.drilled_on > @days_passed }

  if @boreholes.any(hole => hole.plot == plot) { fail Refusal.already_drilled }
  drilled_on = max(@days_passed, @boreholes.last()?.drilled_on else 0) + 1
  if drilled_on + lab_days > season_days { fail Refusal.too_late_to_drill }

  ordered = Borehole { plot, drilled_on, core: none }
  @boreholes.push(ordered)
  ordered
}

pub spec fn Survey.can_cancel(self, plot: Plot) -> Bool {
  any hole in @boreholes { hole.plot == plot and hole.drilled_on > @days_passed }
}

// Strikes off a hole that the rig hasn't reached, and moves each later one up a day.
pub fn Survey.cancel(edit self, plot: Plot) {
  claim @days_passed == old @days_passed
  claim if fails { @boreholes == old @boreholes }
  claim (fails NoBorehole) == (every hole in old @boreholes { hole.plot != plot })
  claim succeeds == (old self).can_cancel(plot)

  // That plot's hole is the one that goes.
  claim if succeeds { @cancels_one_of(old self) }
  claim if succeeds {
    every hole in @boreholes { hole.plot != plot }
  }

  // No hole leaves a day that's been paid for, or moves into one.
  claim @boreholes.filter(hole => hole.drilled_on <= @days_passed)
    == (old @boreholes).filter(hole => hole.drilled_on <= @days_passed)

  at = @boreholes.find_where(hole => hole.plot == plot) else fail NoBorehole {}
  if @has_drilled(@boreholes[at]) { fail Refusal.too_late_to_cancel }

  moved_up = @boreholes[at + 1..].map(hole => Borehole { ..hole, drilled_on: hole.drilled_on - 1 })
  @boreholes = @boreholes[..at] + moved_up
}

pub fn Survey.pass_week(edit self, real: Ground) {
  require @days_passed + days_per_week <= season_days
  claim @days_passed == old @days_passed + days_per_week

  // Each hole stays as it was ordered. A result that's new is the real ground there.
  claim @boreholes.size == (old @boreholes).size
  claim every at, hole in @boreholes {
    was = (old @boreholes)[at]
    hole.plot == was.plot
      and hole.drilled_on == was.drilled_on
      and if was.core is none {
        hole.core is none or hole.core == real.core(hole.plot)
      } else {
        hole.core == was.core
      }
  }

  today = @days_passed + days_per_week
  @boreholes = @boreholes.map(hole => {
    is_new = hole.core is none and hole.ready_on() <= today
    Borehole { ..hole, core: if is_new { real.core(hole.plot) } else { hole.core } }
  })

  @days_passed = today
}

// Whether one write may turn `earlier` into this.
pub fn Survey.continues(self, earlier: Survey) -> Bool {
  @adds_to(earlier) or @cancels_one_of(earlier)
}

// Whether this has all the boreholes and results of `earlier`, and no others from days that had
// passed by then.
fn Survey.adds_to(self, earlier: Survey) -> Bool {
  @days_passed >= earlier.days_passed
    and @boreholes.size >= earlier.boreholes.size
    and every at, hole in @boreholes {
      if earlier.boreholes.get(at) is some(was) {
        hole.plot == was.plot
          and hole.drilled_on == was.drilled_on
          and (was.core is none or hole.core == was.core)
      } else {
        hole.drilled_on > earlier.days_passed
      }
    }
}

// Whether this is `earlier` less one hole that hadn't been drilled, with each later one a day
// sooner.
fn Survey.cancels_one_of(self, earlier: Survey) -> Bool {
  @days_passed == earlier.days_passed
    and @boreholes.size == earlier.boreholes.size - 1
    and any gap, canceled in earlier.boreholes {
      canceled.drilled_on > @days_passed and every at, hole in @boreholes {
        if at < gap {
          hole == earlier.boreholes[at]
        } else {
          was = earlier.boreholes[at + 1]
          hole.plot == was.plot and hole.drilled_on == was.drilled_on - 1 and hole.core == was.core
        }
      }
    }
}

pub fn Survey.drilled_count(self) -> Int { @boreholes.count(hole => @has_drilled(hole)) }

// The results that have come back.
pub fn Survey.samples(self) -> List<Sample> {
  claim every sample in result {
    any hole in @boreholes {
      hole.plot == sample.plot
        and hole.core == sample.core
        and hole.drilled_on + lab_days <= @days_passed
    }
  }

  // None that's due is left out, or used twice.
  claim result.map(sample => sample.plot)
    == @boreholes.filter(hole => hole.drilled_on + lab_days <= @days_passed).map(hole => hole.plot)
  claim every hole in @boreholes {
    if hole.core is some(core) { result.has(Sample { plot: hole.plot, core }) }
  }

  @boreholes.filter_map(hole => Sample { plot: hole.plot, core: try hole.core })
}

pub fn Survey.estimated_ground(self) -> Ground? { estimate.ground_from(@samples()) }
