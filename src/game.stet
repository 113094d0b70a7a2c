// One trainee's dry season on the plateau.
import server/store
import ./calendar { Week, days_per_week, season_weeks }
import ./grid { Plot }
import ./ground { Ground }
import ./refusal { Refusal }
import ./survey { Borehole, Survey }

pub type Game { pub readonly started: Moment, pub readonly survey: Survey }
pub Game is store.Row

pub fn Game.new(now: Moment) -> Game { Game { started: now, survey: Survey() } }

pub fn Game.weeks_played(self) -> Int { @survey.days_passed / days_per_week }

// Returns none once the rains have come.
pub fn Game.next_week(self) -> Week? { Week.of(@weeks_played() + 1) }

pub fn Game.order_borehole(edit self, plot: Plot) -> Borehole { @survey.order(plot) }

// The player names the week, so that a request that's sent twice can't play two.
pub fn Game.play(edit self, week: Week, real: Ground) {
  if week <= @weeks_played() { fail Refusal.week_is_over }
  if week != @next_week() { fail Refusal.week_not_reached }
  @survey.pass_week(real)
}
