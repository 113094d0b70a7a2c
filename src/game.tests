// Plays whole seasons of random orders, beside a plain model that's written from README.md's rules.
import random
import ./estimate { Sample }
import ./grid { Level }
import ./ground { Hundredths }
import ./material { Material }
import ./outcome { Land }
import ./plateau { real_ground }
import ./refusal { BadOrder }
import ./work { Dig, Haul, Order, Replant }

// Alumina and silica are in tons times hundredths of a percent.
data Load { tons: Int = 0, alumina: Int = 0, silica: Int = 0 }

fn Load.plus(self, other: Load, times: Int = 1) -> Load {
  Load {
    tons: @tons + times * other.tons,
    alumina: @alumina + times * other.alumina,
    silica: @silica + times * other.silica,
  }
}

fn load_of(held: Material) -> Load {
  Load { tons: held.tons, alumina: held.alumina, silica: held.silica }
}

// Places go by their names, and a plot's blocks by a count of those that are gone.
data Model {
  ground: Frozen<Ground>,
  heaps: Map<Text, Load> = Map(),
  dug: Map<Text, Int> = Map(),
  ledger: List<(Int, Text, Text, Load)> = [],
  drilled_on: Map<Plot, Int> = Map(),
  trucked: Int = 0,
  profit: Int = 0,
}

fn Model.new(ground: Ground) -> Model { Model { ground: Frozen.of(ground) } }

data Berth { week: Int, tons: Int, min_alumina: Int, max_silica: Int, price: Int }

const berths = Map.of_pairs([
  ("ship:1", Berth { week: 3, tons: 40_000, min_alumina: 4500, max_silica: 350, price: 24 }),
  ("ship:2", Berth { week: 5, tons: 60_000, min_alumina: 4600, max_silica: 300, price: 25 }),
  ("ship:3", Berth { week: 7, tons: 80_000, min_alumina: 4700, max_silica: 300, price: 26 }),
  ("ship:4", Berth { week: 9, tons: 80_000, min_alumina: 4800, max_silica: 280, price: 28 }),
  ("ship:5", Berth { week: 11, tons: 100_000, min_alumina: 4900, max_silica: 250, price: 30 }),
])

fn Model.held(self, name: Str) -> Load { @heaps.get(name) else Load {} }
fn Model.at(self, name: Str) -> Int { @held(name).tons }
fn Model.rock_dug(self, plot: Str) -> Int { max((@dug.get(plot) else 0) - 1, 0) * 10_000 }

fn Model.block(self, plot: Plot, level: Int) -> Load {
  if level == 0 {
    return Load { tons: 1_000, alumina: 1_000 * 1500, silica: 1_000 * 4000 }
  }

  Grade { alumina, silica } = @ground.core(plot)[level - 1]
  Load { tons: 10_000, alumina: 10_000 * alumina.units, silica: 10_000 * silica.units }
}

fn Model.deliver(edit self, week: Int, from: Str, to: Str, load: Load) -> Bool {
  @heaps[to] = @held(to).plus(load)
  @ledger.push((week, from, to, load))
  plot = to.strip_prefix("pit:") else return true
  @at(to) <= @rock_dug(plot) and @at("field:{plot}") == 0
}

fn Model.carry(edit self, week: Int, from: Str, to: Str, tons: Int) -> Bool {
  heap = @held(from)
  if tons > heap.tons { return false }
  load = Load {
    tons,
    alumina: heap.alumina * tons / heap.tons,
    silica: heap.silica * tons / heap.tons,
  }

  @heaps[from] = heap.plus(load, times: -1)
  @deliver(week, from, to, load)
}

fn is_open_heap(name: Str) -> Bool { name == "dump" or name.starts_with("stockpile") }

// Returns false if the order isn't allowed, and then the model is spoiled.
fn Model.apply(edit self, week: Int, order: Order) -> Bool {
  is_allowed = match order {
    :dig(dig) => {
      (plot, to, load) = ("{dig.plot}", "{dig.to}", @block(dig.plot, dig.level))
      is_bare =
        (@dug.get(plot) else 0) == dig.level and @at("pit:{plot}") + @at("field:{plot}") == 0
      has_route = is_open_heap(to)
        or (to.starts_with("pit") and to != "pit:{plot}")
        or (to == "topsoil:{plot}" and dig.level == 0)
      @dug.increment(plot)
      @trucked += load.tons
      @profit -= 4 * load.tons + if dig.level == 0 { 100_000 } else { 0 }
      is_bare and has_route and @deliver(week, "block:{plot}:{dig.level}", to, load)
    }
    :haul(haul) => {
      (from, to) = ("{haul.from}", "{haul.to}")
      if not is_open_heap(from) or not @carry(week, from, to, haul.tons) { return false }
      if berths.get(to) is some(berth) {
        @profit -= 8 * haul.tons
        from != "dump" and berth.week == week and @at(to) <= berth.tons
      } else {
        @trucked += haul.tons
        @profit -= 2 * haul.tons
        from != to and (is_open_heap(to) or to.starts_with("pit"))
      }
    }
    :replant(replant) => {
      plot = "{replant.plot}"
      @trucked += 1_000
      @profit += 100_000 - 2_000
      @carry(week, "topsoil:{plot}", "field:{plot}", 1_000)
        and 10 * @at("pit:{plot}") >= 3 * @rock_dug(plot)
    }
  }

  is_allowed and @trucked <= 65_000
}

// Returns false if the borehole isn't allowed.
fn Model.drill(edit self, week: Int, plot: Plot) -> Bool {
  day = max(@drilled_on.values().max() else 0, 7 * week - 7) + 1
  if @drilled_on.has(plot) or day + 3 > 84 { return false }
  @drilled_on[plot] = day
  true
}

// Returns false if there's no such borehole, or its week has been played.
fn Model.cancel(edit self, week: Int, plot: Plot) -> Bool {
  freed = @drilled_on.get(plot) else return false
  if freed <= 7 * week - 7 { return false }
  _ = @drilled_on.swap_remove(plot)
  for _, edit day in @drilled_on {
    if day > freed { day -= 1 }
  }

  true
}

// Ends the week. If a ship sails with any cargo, returns its name and whether that was on grade.
fn Model.sail(edit self, week: Int) -> (Text, Bool)? {
  @trucked = 0
  @profit -= 20_000 * @drilled_on.count((_, day) => 7 * week - 7 < day <= 7 * week)
  for name, berth in berths {
    if berth.week != week { continue }
    cargo = @held(name)
    is_good = cargo.alumina >= berth.min_alumina * cargo.tons
      and cargo.silica <= berth.max_silica * cargo.tons
    sold = if is_good { cargo.tons } else { 0 }
    @profit += sold * berth.price - 3 * (berth.tons - sold)
    if cargo.tons > 0 { return (name, is_good) }
  }

  none
}

fn Model.play(edit self, plan: Plan) {
  for order in plan.orders { expect @apply(plan.week, order) }
  _ = @sail(plan.week)
}

fn Model.expect_standing(self, worked: Outcome) {
  restored = @heaps.count((name, _) => name.starts_with("field"))
  expect worked.land == Land { open_plots: @dug.size - restored, restored_plots: restored }
  expect worked.stockpiles.map(load_of) == [1, 2, 3].map(n => @held("stockpile:{n}"))
}

fn Model.expect_same(self, game: Game) {
  expect game.profit() == @profit
  expect Map.of(game.survey.boreholes, hole => (hole.plot, Int(hole.drilled_on))) == @drilled_on

  stock = game.mine.stock
  expect Map.of_pairs(stock.heaps.map((at, heap) => ("{at}", load_of(heap)))) == @heaps
  expect stock.ledger.map(move => (Int(move.week), "{move.from}", "{move.to}", load_of(move.load)))
    == @ledger

  reported = game.reports.flat_map(report => report.dug).map(each => {
    ("{Place.block(each.block)}", "{each.to}", load_of(Material(each.block.tons(), each.actual)))
  })

  expect reported
    == @ledger.filter(move => move.1.starts_with("block")).map(move => (move.1, move.2, move.3))

  if game.reports.last() is some(latest) { @expect_standing(latest.outcome) }
}

// On the real plateau a random cargo is seldom on grade. Here every block is near the ships'
// limits.
fn marginal_ground(edit rng: random.Rng) -> Ground {
  Ground(_ => ground.new_core(_ => Grade {
    alumina: Hundredths.units(4_500 + rng.below(800)),
    silica: Hundredths.units(150 + rng.below(200)),
  }))
}

// Most of these are nearly right, and they use a few plots at a time, so that orders meet.
fn random_order(edit rng: random.Rng, model: Model, week: Int) -> Order {
  (plot, other) =
    (Plot { index: 50 + week + rng.below(3) }, Plot { index: 50 + week + rng.below(3) })
  places: List<Place> = [
    :dump,
    :stockpile(1),
    :stockpile(2),
    :pit(other),
    :ship(1 + rng.below(5)),
    :topsoil(other),
    :field(other),
  ]
  to = places[rng.below(places.size)]
  match rng.below(9) {
    0 => :replant(Replant { plot })
    1 => :dig(Dig { plot, level: rng.below(6), to })
    2 => :dig(Dig { plot, level: 0, to: :topsoil(plot) })
    3 | 4 => :dig(Dig { plot, level: Level.of(model.dug.get("{plot}") else 1) else 5, to })
    5 => :haul(Haul {
      from: :stockpile(1 + rng.below(2)),
      to: :ship(max(week - 1, 2) / 2),
      tons: 10_000,
    })
    else => :haul(Haul {
      from: places[rng.below(places.size)],
      to,
      tons: [1, 2_999, 3_000, 10_000][rng.below(4)],
    })
  }
}

// Schedules each of the next week's random orders that the game accepts.
fn plan_week(edit game: Game, edit model: Model, edit rng: random.Rng, week: Week) {
  var orders = List<Order>()
  for _ in 0..40 {
    order = random_order(edit rng, model, week)
    var tried = copy model, is_accepted = true
    game.reschedule([Plan { week, orders: orders + [order] }]) catch _ { is_accepted = false }
    expect is_accepted == tried.apply(week, order)
    if is_accepted {
      orders.push(order)
      model = tried
    }
  }
}

test "a season of random orders agrees with the model" {
  var restored = 0, shipped = 0, sailings = Set<(Text, Bool)>()
  for seed in 0..80 {
    var rng = random.new(seed)
    real = if seed < 40 { real_ground(none) } else { marginal_ground(edit rng) }
    var game = Game(Moment.epoch()), model = Model(real)
    for week in 1..=12 {
      plan_week(edit game, edit model, edit rng, week)
      shipped += game.play(week, real).outcome.sailing?.cargo.tons else 0
      if model.sail(week) is some(sailing) { sailings.add(sailing) }
      model.expect_same(game)
    }

    restored += outcome.land_of(game.mine).restored_plots
  }

  // Otherwise these orders would test little.
  expect restored > 80 and shipped > 200_000
  expect sailings.size == 10  // Each ship has both bought a cargo and turned one down.
}

// Returns the week and the number of the first order that can't be carried out.
fn Model.first_bad_order(self, plans: [Plan]) -> (Int, Int)? {
  var ahead = copy self
  for plan in plans {
    for at, order in plan.orders {
      if not ahead.apply(plan.week, order) { return (plan.week, at + 1) }
    }

    _ = ahead.sail(plan.week)
  }

  none
}

// Adds an order to any week that's left, drops one, or moves one to another week.
fn random_revision(edit rng: random.Rng, model: Model, plans: [Plan]) -> List<Plan> {
  var revised = copy plans
  (from, to) = (rng.below(plans.size), rng.below(plans.size))
  if rng.below(3) == 0 and not plans[from].orders.is_empty() {
    order = revised[from].orders.remove(rng.below(plans[from].orders.size))
    if rng.below(3) > 0 {
      revised[to].orders.insert(rng.below(revised[to].orders.size + 1), order)
    }
  } else {
    var ahead = copy model
    for plan in plans[..=to] {
      ahead.trucked = 0
      for order in plan.orders { _ = ahead.apply(plan.week, order) }
    }

    revised[to].orders.push(random_order(edit rng, ahead, plans[to].week))
  }

  revised
}

test "any week can be revised unless that breaks a later one, and what's saved is then played" {
  var accepted = 0, broke_a_later_week = 0
  for seed in 0..20 {
    var rng = random.new(seed)
    real = marginal_ground(edit rng)
    var game = Game(Moment.epoch()), model = Model(real), plans = copy game.plans
    for week in 1..=12 {
      for _ in 0..60 {
        revised = random_revision(edit rng, model, plans)
        changes = revised.filter(plan => not plans.has(plan))
        var refused: (Int, Int)? = none
        game.reschedule(changes) catch BadOrder(bad) { refused = (bad.week, bad.number) }
        expect refused == model.first_bad_order(revised)
        if refused is some((bad_week, _)) {
          if changes.all(plan => plan.week < bad_week) { broke_a_later_week += 1 }
        } else {
          plans = revised
          accepted += 1
        }

        expect game.plans == plans
      }

      _ = game.play(week, real)
      model.play(plans.remove(0))
      model.expect_same(game)
    }
  }

  expect accepted > 2_000 and broke_a_later_week > 200  // Otherwise these would test little.
}

// Orders a borehole at a random plot.
fn try_drilling(edit game: Game, edit model: Model, edit rng: random.Rng, week: Week) {
  plot = Plot { index: rng.below(80) }
  var is_accepted = true
  _ = game.order_borehole(plot) catch _ { is_accepted = false }
  expect is_accepted == model.drill(week, plot)
}

// Mostly picks one of the latest boreholes, drilled or not. Returns whether it was canceled.
fn try_canceling(edit game: Game, edit model: Model, edit rng: random.Rng, week: Week) -> Bool {
  latest = game.survey.boreholes.last_items(10).map(hole => hole.plot)
  plot = latest.get(rng.below(12)) else Plot { index: rng.below(80) }
  var is_accepted = true
  game.cancel_borehole(plot) catch _ { is_accepted = false }
  expect is_accepted == model.cancel(week, plot)
  is_accepted
}

test "a forecast is what would happen on the estimates from just the results that are due" {
  var forecasts = 0, canceled = 0
  for seed in 0..20 {
    var rng = random.new(seed)
    real = marginal_ground(edit rng)
    var game = Game(Moment.epoch()), model = Model(real)
    for week in 1..=12 {
      for _ in 0..rng.below(10) { try_drilling(edit game, edit model, edit rng, week) }

      // In half of the seasons, the player has second thoughts.
      for _ in 0..if seed < 10 { 0 } else { 8 } {
        if try_canceling(edit game, edit model, edit rng, week) { canceled += 1 }
        try_drilling(edit game, edit model, edit rng, week)
      }

      for _ in 0..60 {
        game.reschedule(random_revision(edit rng, model, game.plans)) catch _ {}
      }

      samples = model.drilled_on.filter_map((plot, day) => if day + 3 <= 7 * week - 7 {
        Sample { plot, core: real.core(plot) }
      } else {
        none
      })

      if estimate.ground_from(samples) is some(estimated) {
        var imagined = Model { ..model, ground: Frozen.of(estimated) }
        for at, ahead in game.forecast() else panic("there are samples") {
          imagined.profit = 0
          imagined.play(game.plans[at])
          expect ahead.money.total() == imagined.profit
          imagined.expect_standing(ahead)
          forecasts += 1
        }
      } else {
        expect game.forecast() is none
      }

      model.play(game.plans[0])
      _ = game.play(week, real)
      model.expect_same(game)
    }
  }

  expect forecasts > 1_000 and canceled > 200
}

test "a game doesn't continue another if its ledger for a past week has changed" {
  (strip, dig) =
    (Block { plot: Plot { index: 0 }, level: 0 }, Block { plot: Plot { index: 0 }, level: 1 })
  var earlier = Game(Moment.epoch())
  _ = earlier.play(1, ground.unknown)
  earlier.mine.dig(1, strip, ground.topsoil_grade, :dump)

  var later = copy earlier
  week = each(1, 2)
  later.mine.dig(week, dig, ground.topsoil_grade, :dump)
  expect later.continues(earlier) == (week == 2)
  expect not Game { ..earlier, mine: Mine() }.continues(earlier)

  var rewritten = Game { ..earlier, mine: Mine() }
  rewritten.mine.dig(1, strip, ground.topsoil_grade, :stockpile(1))
  expect not rewritten.continues(earlier)
}

// Two plateaus agree only where the player has dug or has had a result.
test "a game is the same whatever is in the ground that its player hasn't seen" {
  for seed in 0..10 {
    var game = Game(Moment.epoch()), model = Model(real_ground(none)), rng = random.new(seed)
    for week in 1..=12 {
      for _ in 0..rng.below(9) {
        _ = game.order_borehole(Plot { index: rng.below(80) }) catch _ {}
      }

      plan_week(edit game, edit model, edit rng, week)
      var twin = copy game
      _ = game.play(week, real_ground(none))
      _ = model.sail(week)

      elsewhere = Ground(plot => {
        var core = real_ground(none).core(plot)
        if not game.survey.boreholes.any(
          hole => hole.plot == plot and hole.drilled_on + 3 <= week * 7
        ) {
          for level in 1..=5 {
            if level >= game.mine.depth(plot) {
              core[level - 1] = Grade { alumina: Hundredths.units(rng.below(10_000)), silica: 0 }
            }
          }
        }

        core
      })

      _ = twin.play(week, elsewhere)
      expect twin == game
    }
  }
}
