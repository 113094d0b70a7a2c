import ./grid
import ./plateau { real_ground }

test "the rig drills a hole a day, and each result takes three days more" {
  var survey = Survey()
  for index in 0..6 { expect survey.order(Plot { index }).drilled_on == index + 1 }
  expect survey.boreholes.all(hole => hole.core is none)

  survey.pass_week(real_ground(none))
  expect survey.boreholes.map(hole => hole.core is not none)
    == [true, true, true, true, false, false]
  expect survey.boreholes[3].core == real_ground(none).core(Plot { index: 3 })

  // The rig stood idle on day 7, and that day can't be booked now.
  expect survey.order(Plot { index: 6 }).drilled_on == 8
  survey.pass_week(real_ground(none))
  expect survey.boreholes.all(hole => hole.core is not none)
}

test "a plot is drilled once" {
  var survey = Survey()
  _ = survey.order(Plot { index: 9 })
  expect survey.order(Plot { index: 9 }) fails Refusal.already_drilled
}

test "a hole is refused if its result would come after the rains" {
  var survey = Survey()
  for _ in 0..11 { survey.pass_week(real_ground(none)) }
  for index in 0..4 { _ = survey.order(Plot { index }) }
  expect survey.order(Plot { index: 4 }) fails Refusal.too_late_to_drill

  survey.pass_week(real_ground(none))
  expect survey.boreholes.all(hole => hole.core is not none)
}

fn Survey.bookings(self) -> List<(Int, Int)> {
  @boreholes.map(hole => (Int(hole.plot.index), Int(hole.drilled_on)))
}

test "canceling a hole moves the later ones up a day, and frees its plot" {
  var survey = Survey()
  for index in 0..4 { _ = survey.order(Plot { index }) }
  survey.cancel(Plot { index: 1 })
  expect survey.bookings() == [(0, 1), (2, 2), (3, 3)]
  expect survey.cancel(Plot { index: 1 }) fails NoBorehole {}

  _ = survey.order(Plot { index: 1 })
  expect survey.bookings() == [(0, 1), (2, 2), (3, 3), (1, 4)]
}

test "a hole that's been drilled can't be canceled, even before its result is back" {
  var survey = Survey()
  for index in 0..8 { _ = survey.order(Plot { index }) }
  survey.pass_week(real_ground(none))
  before = copy survey
  expect survey.cancel(Plot { index: each(0..7) }) fails Refusal.too_late_to_cancel
  expect survey == before

  survey.cancel(Plot { index: 7 })
  expect survey.boreholes == before.boreholes[..7]
}

test "canceling doesn't give the rig back a day that has passed" {
  var survey = Survey()
  _ = survey.order(Plot { index: 0 })
  survey.pass_week(real_ground(none))
  for index in 1..3 { _ = survey.order(Plot { index }) }
  survey.cancel(Plot { index: 1 })
  expect survey.bookings() == [(0, 1), (2, 8)]

  survey.cancel(Plot { index: 2 })
  expect survey.order(Plot { index: 1 }).drilled_on == 8
}

test "a result that's come back is kept, even if the plateau were to change" {
  var survey = Survey()
  _ = survey.order(Plot { index: 0 })
  survey.pass_week(real_ground(none))
  survey.pass_week(ground.unknown)
  expect survey.boreholes[0].core == real_ground(none).core(Plot { index: 0 })
}

test "a survey doesn't continue another if a hole's day has moved, or a new one is in the past" {
  hole = Borehole { plot: Plot { index: 0 }, drilled_on: 6, core: none }
  earlier = Survey { days_passed: 7, boreholes: [hole] }
  other = Borehole { ..hole, plot: Plot { index: 1 }, drilled_on: 8 }
  expect Survey { ..earlier, boreholes: [hole, other] }.continues(earlier)
  expect not Survey { ..earlier, boreholes: [hole, Borehole { ..other, drilled_on: 7 }] }.continues(
    earlier
  )
  expect not Survey { ..earlier, boreholes: [Borehole { ..hole, drilled_on: 7 }] }.continues(
    earlier
  )
  expect not Survey { ..earlier, days_passed: 0 }.continues(earlier)
}

// Each booking is a plot and a day. None has its result yet.
fn after_a_week(bookings: [(grid.PlotIndex, Day)]) -> Survey {
  Survey {
    days_passed: 7,
    boreholes: bookings.map(((index, drilled_on)) => {
      Borehole { plot: Plot { index }, drilled_on, core: none }
    }),
  }
}

test "a survey may lose one hole that isn't drilled, if the later ones just move up a day" {
  earlier = after_a_week([(0, 7), (1, 8), (2, 9), (3, 10)])
  expect after_a_week([(0, 7), (2, 8), (3, 9)]).continues(earlier)
  expect after_a_week([(0, 7), (1, 8), (2, 9)]).continues(earlier)

  expect not after_a_week([(1, 7), (2, 8), (3, 9)]).continues(earlier)
  expect not after_a_week([(0, 6), (2, 8), (3, 9)]).continues(earlier)
  expect not after_a_week([(0, 7), (2, 9), (3, 10)]).continues(earlier)
  expect not after_a_week([(0, 7), (3, 8), (2, 9)]).continues(earlier)
  expect not after_a_week([(0, 7), (3, 8)]).continues(earlier)
}
