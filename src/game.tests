// Plays whole seasons of random orders, beside a plain model that's written from README.md's rules.
import random
import ./grid { Level }
import ./ground { Hundredths }
import ./plateau { real_ground }
import ./work { Dig, Haul, Order, Replant }

// Places go by their names, and a plot's blocks by a count of those that are gone.
data Model {
  tons: Map<Text, Int> = Map(),
  dug: Map<Text, Int> = Map(),
  trucked: Int = 0,
  profit: Int = 0,
}

// Each ship's week and size.
const berths = Map.of_pairs([
  ("ship:1", (3, 40_000)),
  ("ship:2", (5, 60_000)),
  ("ship:3", (7, 80_000)),
  ("ship:4", (9, 80_000)),
  ("ship:5", (11, 100_000)),
])

fn Model.at(self, name: Str) -> Int { @tons.get(name) else 0 }
fn Model.rock_dug(self, plot: Str) -> Int { max((@dug.get(plot) else 0) - 1, 0) * 10_000 }

fn Model.deliver(edit self, to: Str, tons: Int) -> Bool {
  @tons[to] = @at(to) + tons
  plot = to.strip_prefix("pit:") else return true
  @at(to) <= @rock_dug(plot) and @at("field:{plot}") == 0
}

fn is_open_heap(name: Str) -> Bool { name == "dump" or name.starts_with("stockpile") }

// Returns false if the order isn't allowed, and then the model is spoiled.
fn Model.apply(edit self, week: Int, order: Order) -> Bool {
  is_allowed = match order {
    :dig(dig) => {
      (plot, to, tons) = ("{dig.plot}", "{dig.to}", if dig.level == 0 { 1_000 } else { 10_000 })
      is_bare =
        (@dug.get(plot) else 0) == dig.level and @at("pit:{plot}") + @at("field:{plot}") == 0
      has_route = is_open_heap(to)
        or (to.starts_with("pit") and to != "pit:{plot}")
        or (to == "topsoil:{plot}" and dig.level == 0)
      @dug.increment(plot)
      @trucked += tons
      @profit -= 4 * tons + if dig.level == 0 { 100_000 } else { 0 }
      is_bare and has_route and @deliver(to, tons)
    }
    :haul(haul) => {
      (from, to) = ("{haul.from}", "{haul.to}")
      @tons[from] = @at(from) - haul.tons
      if not is_open_heap(from) or @at(from) < 0 or not @deliver(to, haul.tons) { return false }
      if berths.get(to) is some((ship_week, size)) {
        @profit -= 8 * haul.tons
        from != "dump" and ship_week == week and @at(to) <= size
      } else {
        @trucked += haul.tons
        @profit -= 2 * haul.tons
        from != to and (is_open_heap(to) or to.starts_with("pit"))
      }
    }
    :replant(replant) => {
      plot = "{replant.plot}"
      was_saved = @at("topsoil:{plot}") == 1_000
      @tons["topsoil:{plot}"] = 0
      @tons["field:{plot}"] = 1_000
      @trucked += 1_000
      @profit += 100_000 - 2_000
      was_saved and 10 * @at("pit:{plot}") >= 3 * @rock_dug(plot)
    }
  }

  is_allowed and @trucked <= 65_000
}

// Most of these are nearly right, and they use a few plots at a time, so that orders meet.
fn random_order(edit rng: random.Rng, model: Model, week: Int) -> Order {
  (plot, other) =
    (Plot { index: 50 + week + rng.below(3) }, Plot { index: 50 + week + rng.below(3) })
  places: List<Place> = [
    :dump,
    :stockpile(1),
    :stockpile(2),
    :pit(other),
    :ship(1 + rng.below(5)),
    :topsoil(other),
    :field(other),
  ]
  to = places[rng.below(places.size)]
  match rng.below(9) {
    0 => :replant(Replant { plot })
    1 => :dig(Dig { plot, level: rng.below(6), to })
    2 => :dig(Dig { plot, level: 0, to: :topsoil(plot) })
    3 | 4 => :dig(Dig { plot, level: Level.of(model.dug.get("{plot}") else 1) else 5, to })
    5 => :haul(Haul {
      from: :stockpile(1 + rng.below(2)),
      to: :ship(max(week - 1, 2) / 2),
      tons: 10_000,
    })
    else => :haul(Haul {
      from: places[rng.below(places.size)],
      to,
      tons: [1, 2_999, 3_000, 10_000][rng.below(4)],
    })
  }
}

// Schedules each of the next week's random orders that the game accepts.
fn plan_week(edit game: Game, edit model: Model, edit rng: random.Rng, week: Week) {
  var orders = List<Order>()
  model.trucked = 0
  for _ in 0..40 {
    order = random_order(edit rng, model, week)
    var tried = copy model, is_accepted = true
    game.reschedule([Plan { week, orders: orders + [order] }]) catch _ { is_accepted = false }
    expect is_accepted == tried.apply(week, order)
    if is_accepted {
      orders.push(order)
      model = tried
    }
  }
}

test "a season of random orders agrees with the model" {
  var restored = 0, shipped = 0
  for seed in 0..40 {
    var game = Game(Moment.epoch()), model = Model {}, rng = random.new(seed)
    for week in 1..=12 {
      plan_week(edit game, edit model, edit rng, week)
      report = game.play(week, real_ground())
      if report.outcome.sailing is some(sailing) {
        model.profit += sailing.paid - sailing.fine  // ships.tests covers these.
        shipped += sailing.cargo.tons
      }

      expect game.profit() == model.profit
      expect game.mine.stock.heaps.all((at, heap) => heap.tons == model.at("{at}"))
      expect report.outcome.land.restored_plots
        == model.tons.count((name, _) => name.starts_with("field"))
    }

    // The heaps hold all the alumina that the real plateau has lost.
    dug = game.reports.flat_map(report => report.dug)
    expect dug.size == model.dug.values().sum()
    expect game.mine.stock.heaps.values().sum(heap => heap.alumina)
      == dug.sum(each => each.block.tons() * real_ground().grade(each.block).alumina.units)
    restored += outcome.land_of(game.mine).restored_plots
  }

  expect restored > 40 and shipped > 100_000  // Otherwise these orders would test little.
}

// Two plateaus agree only where the player has dug or has had a result.
test "a game is the same whatever is in the ground that its player hasn't seen" {
  for seed in 0..10 {
    var game = Game(Moment.epoch()), model = Model {}, rng = random.new(seed)
    for week in 1..=12 {
      for _ in 0..rng.below(9) {
        _ = game.order_borehole(Plot { index: rng.below(80) }) catch _ {}
      }

      plan_week(edit game, edit model, edit rng, week)
      var twin = copy game
      _ = game.play(week, real_ground())

      elsewhere = Ground(plot => {
        var core = real_ground().core(plot)
        if not game.survey.boreholes.any(
          hole => hole.plot == plot and hole.drilled_on + 3 <= week * 7
        ) {
          for level in 1..=5 {
            if level >= game.mine.depth(plot) {
              core[level - 1] = Grade { alumina: Hundredths.units(rng.below(10_000)), silica: 0 }
            }
          }
        }

        core
      })

      _ = twin.play(week, elsewhere)
      expect twin == game
    }
  }
}
