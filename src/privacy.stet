// Proves that a game learns nothing of the ground that its player hasn't seen. Nothing calls this.
// It says nothing of how long a request takes.
import ./calendar { Week }
import ./game { Game, Report }
import ./ground { Ground }
import ./mine { Mine }
import ./refusal { Refusal }
import ./work { Order, after_orders }

// Whether two plateaus are the same in all that this week reveals: the blocks that are dug, and the
// boreholes whose results come back.
spec fn agree(before: Game, week: Week, one: Ground, other: Ground) -> Bool {
  (every hole in before.survey.boreholes {
    if 7 * week - 7 < hole.drilled_on + 3 <= 7 * week {
      one.core(hole.plot) == other.core(hole.plot)
    }
  })
    and every plan in before.plans {
      if plan.week == week { agree_on(plan.orders, one, other) }
    }
}

// Playing a week on either gives the same game, and the same report or refusal.
pub fn unseen_ground_changes_nothing(
  before: Game,
  week: Week,
  one: Ground,
  other: Ground,
) -> ProofOnly<Bool> fails nothing {
  claim result

  var first = copy before, second = copy before
  first_reply = reply(edit first, week, one)
  second_reply = reply(edit second, week, other)
  proof if before.plans.size > 0 and agree_on(before.plans[0].orders, one, other) {
    only_dug_blocks_matter(before.mine, week, before.plans[0].orders, one, other)
  }

  // The mine comes out the same, and so then does each part of the report.
  spec is_same = agree(before, week, one, other)
  prove if is_same { identical(first.mine, second.mine) }
  prove if is_same and first_reply is :reported(a) and second_reply is :reported(b) {
    a.outcome == b.outcome
  }

  // The other part of a report is the blocks that were dug.
  prove if is_same and first_reply is :reported(a) and second_reply is :reported(b) {
    a.dug == b.dug
  }

  proof_only(if is_same { identical(first, second) and first_reply == second_reply })
}

type Reply = reported(Report) | refused(Refusal)

fn reply(edit played: Game, week: Week, real: Ground) -> Reply {
  :reported(played.play(week, real) catch refusal { return :refused(refusal) })
}

spec fn agree_on(orders: [Order], one: Ground, other: Ground) -> Bool {
  every order in orders {
    if order is :dig(dig) { one.grade(dig.block()) == other.grade(dig.block()) }
  }
}

proof fn only_dug_blocks_matter(
  mine: Mine,
  week: Week,
  orders: [Order],
  one: Ground,
  other: Ground,
) {
  require agree_on(orders, one, other)
  claim if after_orders(mine, week, orders, one) is some(first)
      and after_orders(mine, week, orders, other) is some(second) {
    identical(first, second)
  }

  if orders.size > 0 {
    only_dug_blocks_matter(mine, week, orders[..orders.size - 1], one, other)
  }
}
