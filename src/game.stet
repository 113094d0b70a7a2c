// One trainee's dry season on the plateau.
import server/store
import ./calendar { Week, days_per_week, season_weeks }
import ./grid { Plot }
import ./ground { Ground }
import ./mine { Mine }
import ./refusal { Refusal }
import ./survey { Borehole, Survey }
import ./work { Orders }

pub data Plan { week: Week, orders: Orders }

pub type Game {
  pub readonly started: Moment,
  pub readonly survey: Survey,
  pub readonly mine: Mine,
  pub readonly plans: List<Plan>,  // one for each week that's left, in order
}

pub Game is store.Row

pub fn Game.new(now: Moment) -> Game {
  plans = List.filled_by(season_weeks, at => Plan { week: at + 1, orders: [] })
  Game { started: now, survey: Survey(), mine: Mine(), plans }
}

pub fn Game.weeks_played(self) -> Int { @survey.days_passed / days_per_week }

// Returns none once the rains have come.
pub fn Game.next_week(self) -> Week? { Week.of(@weeks_played() + 1) }

pub fn Game.order_borehole(edit self, plot: Plot) -> Borehole { @survey.order(plot) }

// Replaces the plans for those weeks, provided that the rest of the season can then be carried out.
pub fn Game.reschedule(edit self, changes: [Plan]) {
  claim identical(self, Game { ..old self, plans: @plans })
  claim if fails { @plans == old @plans }

  if changes.any(change => change.week <= @weeks_played()) { fail Refusal.week_is_over }
  plans = @plans.map(plan => changes.first_where(change => change.week == plan.week) else plan)

  // Blocks weigh the same whatever they're made of, so any ground will do for a rehearsal.
  var rehearsal = copy @mine
  for plan in plans {
    work.carry_out(edit rehearsal, plan.week, plan.orders, ground.unknown)
  }

  @plans = plans
}

// The player names the week, so that a request that's sent twice can't play two.
pub fn Game.play(edit self, week: Week, real: Ground) {
  claim succeeds == (week == (old self).weeks_played() + 1)
  claim if succeeds { @weeks_played() == week } else { identical(self, old self) }

  if week <= @weeks_played() { fail Refusal.week_is_over }
  if week != @next_week() { fail Refusal.week_not_reached }

  plan = @plans.remove(0)
  work.carry_out(edit @mine, week, plan.orders, real) catch _ {
    panic("the schedule was rehearsed")
  }

  @survey.pass_week(real)
}
