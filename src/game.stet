// One trainee's dry season on the plateau.
import server/store
import ./calendar { Week, days_per_week, season_weeks }
import ./estimate
import ./grid { Block, Plot }
import ./ground { Grade, Ground }
import ./mine { Mine }
import ./outcome { Outcome }
import ./place { Place }
import ./plateau { Plateau }
import ./playable { can_play, trips_made }
import ./refusal { Refusal }
import ./survey { Borehole, Survey }
import ./work { Order, Orders }

pub data Plan { week: Week, orders: Orders }

// `estimated` is what the player's samples suggested when the week began.
pub data Dug { block: Block, to: Place, estimated: Grade?, actual: Grade }

pub data Report { dug: List<Dug>, outcome: Outcome }

pub type Game {
  pub readonly started: Moment,
  pub readonly survey: Survey,
  pub readonly mine: Mine,
  pub readonly plans: List<Plan>,         // one for each week that's left, in order
  pub readonly reports: List<Report>,     // one for each week that's been played
  pub readonly plateau: Plateau? = none,  // none in a practice game
}
  claim @survey.days_passed == @reports.size * days_per_week
  claim @reports.size + @plans.size == season_weeks
  claim every at, plan in @plans { plan.week == @reports.size + at + 1 }
  claim every method { @continues(old self) }
  claim every method {
    if (old self).is_playable() { @is_playable() }
  }

pub Game is store.Row

// The rest of the season can be carried out, whatever is in the ground. state.stet proves this of
// every saved game. As a claim on the type, it would have to be tested each time that one is
// loaded.
pub spec fn Game.is_playable(self) -> Bool { can_play(trips_made(@mine), @plans) }

pub fn Game.new(now: Moment, take plateau: Plateau? = none) -> Game {
  claim result.plateau == plateau
  claim result.is_playable() by {
    playable.idle_weeks_can_be_played(trips_made(result.mine), result.plans)
  }

  plans = List.filled_by(season_weeks, at => Plan { week: at + 1, orders: [] })
  Game { started: now, survey: Survey(), mine: Mine(), plans, reports: [], plateau }
}

pub fn Game.weeks_played(self) -> Int { @reports.size }

pub fn Game.profit(self) -> Int { @reports.sum(report => report.outcome.money.total()) }

// Returns none once the rains have come.
pub fn Game.next_week(self) -> Week? { Week.of(@weeks_played() + 1) }

pub fn Game.order_borehole(edit self, plot: Plot) -> Borehole { @survey.order(plot) }

pub fn Game.cancel_borehole(edit self, plot: Plot) {
  claim identical(self, Game { ..old self, survey: @survey })
  claim succeeds == (old @survey).can_cancel(plot)

  @survey.cancel(plot)
}

// Replaces the plans for those weeks, provided that the rest of the season can then be carried out.
pub fn Game.reschedule(edit self, changes: [Plan]) {
  claim identical(self, Game { ..old self, plans: @plans })
  claim if fails { @plans == old @plans }
  claim if succeeds { @plans == revised(old @plans, changes) }

  // A change is refused just if it's to the past, or leaves an order that can't be carried out.
  claim succeeds
    == ((every change in changes { change.week > @weeks_played() })
      and can_play(trips_made(@mine), revised(old @plans, changes)))

  if changes.any(change => change.week <= @weeks_played()) { fail Refusal.week_is_over }
  plans = @plans.map(plan => changes.first_where(change => change.week == plan.week) else plan)

  // Blocks weigh the same whatever they're made of, so any ground will do for a rehearsal.
  var rehearsal = copy @mine
  for at, plan in plans {
    invariant can_play(trips_made(@mine), plans) == can_play(trips_made(rehearsal), plans[at..])

    work.carry_out(edit rehearsal, plan.week, plan.orders, ground.unknown)
  }

  @plans = plans
}

spec fn revised(plans: [Plan], changes: [Plan]) -> [Plan] {
  plans.map(plan => changes.first_where(change => change.week == plan.week) else plan)
}

// How each of the plans would turn out if the estimates were right. Returns none if there are no
// samples yet.
pub fn Game.forecast(self) -> List<Outcome>? {
  claim if @is_playable() { outcome.work_week never failed }

  // Each week is worked on the estimates from this game's samples, and on no other ground.
  claim (result is none) == @survey.samples().is_empty()
  claim if result is some(weeks) { weeks.size == @plans.size }
  claim before outcome.work_week(_, _, _, _, assumed) {
    estimate.ground_from(@survey.samples()) == assumed
  }

  estimated = try @survey.estimated_ground()
  var imagined = copy @mine, outcomes = List<Outcome>()
  for at, plan in @plans {
    invariant if @is_playable() { can_play(trips_made(imagined), @plans[at..]) }

    outcomes.push(work_rehearsed(edit imagined, plan, @survey, estimated))
  }

  outcomes
}

// The player names the week, so that a request that's sent twice can't play two.
pub fn Game.play(edit self, week: Week, real: Ground) -> Report {
  claim succeeds == (week == (old self).weeks_played() + 1)
  claim if succeeds { @reports == old @reports + [result] } else { identical(self, old self) }
  claim if (old self).is_playable() { outcome.work_week never failed }

  // The ledger gains that week's orders, with each block at its real grade.
  claim if succeeds {
    work.records((old @mine).stock.ledger, @mine.stock.ledger, week, (old @plans)[0].orders, real)
  }

  claim if succeeds { result.outcome.pays_for_ship(@mine, week) }
  claim if succeeds { result.outcome.pays_for_land(old @mine, @mine) }
  claim if succeeds {
    result.outcome.pays_for_drilling((old @survey).boreholes, week)
  }

  // The report lists the same blocks, places and grades.
  claim if succeeds { lists_digs(result.dug, (old @plans)[0].orders, real) }

  // Each result that comes back is the real ground there.
  claim every at, hole in @survey.boreholes {
    hole.core == (old @survey).boreholes.get(at)?.core or hole.core == real.core(hole.plot)
  }

  // The report's estimates are from the samples that the player had before that week.
  claim if succeeds {
    every dug in result.dug {
      dug.estimated == estimate.ground_from((old @survey).samples())?.grade(dug.block)
    }
  }

  if week <= @weeks_played() { fail Refusal.week_is_over }
  if week != @next_week() { fail Refusal.week_not_reached }

  estimated = @survey.estimated_ground()
  plan = @plans.remove(0)
  worked = work_rehearsed(edit @mine, plan, @survey, real)
  report = Report { dug: blocks_dug(plan.orders, estimated, real), outcome: worked }
  @reports.push(report)
  @survey.pass_week(real)
  report
}

spec fn lists_digs(listed: [Dug], orders: [Order], real: Ground) -> Bool {
  opaque
  listed.map(dug => (dug.block, dug.to, dug.actual))
    == orders.filter_map(order => if order is :dig(dig) {
      (dig.block(), dig.to, real.grade(dig.block()))
    } else {
      none
    })
}

fn blocks_dug(orders: [Order], estimated: Ground?, real: Ground) -> List<Dug> {
  claim lists_digs(result, orders, real)
  claim every dug in result { dug.estimated == estimated?.grade(dug.block) }

  orders.filter_map(order => {
    :dig(dig) = order else return none
    block = dig.block()
    Dug { block, to: dig.to, estimated: estimated?.grade(block), actual: real.grade(block) }
  })
}

// Whether this game is on the same plateau, has all that `earlier` had drilled, reported and
// recorded, unchanged, and has added nothing to the weeks that were over.
pub fn Game.continues(self, earlier: Game) -> Bool {
  (ledger, earlier_ledger) = (@mine.stock.ledger, earlier.mine.stock.ledger)
  @plateau == earlier.plateau
    and @survey.continues(earlier.survey)
    and @reports.first_items(earlier.reports.size) == earlier.reports[..]
    and ledger.first_items(earlier_ledger.size) == earlier_ledger[..]
    and ledger[earlier_ledger.size..].all(move => move.week > earlier.weeks_played())
}

// `play` and `forecast` each claim that a playable game never reaches this panic.
fn work_rehearsed(edit worked: Mine, plan: Plan, drilled: Survey, assumed: Ground) -> Outcome {
  outcome.work_week(edit worked, plan.week, plan.orders, drilled.boreholes, assumed) catch _ {
    panic("a plan is only saved once it's been rehearsed")
  }
}
