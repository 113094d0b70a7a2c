// The routes for scheduling the weeks ahead.
import json { Json }
import server/http { Request, Response, SignedIn }
import server/verbs { Verbs }
import ./access
import ./game { Game, Plan }
import ./views { OutcomeView }
import ./work { Order }

pub fn add_routes(edit router: http.Router<Text>) {
  router.read("GET /games/:id/schedule", show_schedule)

  // This has room for a whole season of full weeks.
  router.with(http.Options { max_body: 262_144 }, group => {
    group.write("PATCH /games/:id/schedule", change_schedule)
  })
}

data WeekAhead { week: Int, orders: List<Order>, truck_tons: Int, forecast: OutcomeView? }
WeekAhead is Json { writes_null = true }

data Schedule is Json { weeks: List<WeekAhead> }

fn schedule_of(game: Game) -> Schedule {
  claim result.weeks.size == game.plans.size
  claim every at, ahead in result.weeks {
    ahead.week == game.plans[at].week
      and ahead.forecast == game.forecast().map(outcomes => views.outcome_view(outcomes[at]))
  }

  forecast = game.forecast()
  var weeks = List<WeekAhead>()
  for at, plan in game.plans {
    weeks.push(WeekAhead {
      week: plan.week,
      orders: plan.orders,
      truck_tons: plan.orders.sum(order => order.truck_tons()),
      forecast: forecast.map(outcomes => views.outcome_view(outcomes[at])),
    })
  }

  Schedule { weeks }
}

fn show_schedule(caller: SignedIn<Text>, id: Str) -> Schedule {
  claim if succeeds {
    last access.game_to_read(caller, id) returned game and result == schedule_of(game)
  }

  schedule_of(access.game_to_read(caller, id))
}

type NewPlans = List<Plan>
  where Set.of(it.map(plan => plan.week)).size == it.size, "must name each week at most once"

data ScheduleChange is Json { weeks: NewPlans }

fn change_schedule(
  caller: SignedIn<Text>,
  request: Request,
  id: Str,
  change: ScheduleChange,
) -> Response {
  access.change_own_game(caller, request, id, game => {
    claim if succeeds { identical(result, http.json_of(200, schedule_of(game))) }

    game.reschedule(change.weeks)
    http.json_of(200, schedule_of(game))
  })
}
