// The orders that a player schedules, and how a week of them is carried out.
import json { Json }
import ./calendar { Week }
import ./grid { Block, Level, Plot, rock_tons, topsoil_tons }
import ./ground { Ground, topsoil_grade }
import ./mine { Mine }
import ./place { Place }
import ./playable { can_work, is_allowed, trips_for, trips_made }
import ./refusal { BadOrder, Refusal }
import ./stock { Move }

pub const truck_tons_per_week = 65_000
pub const max_orders_per_week = 100

pub type Tons = Int where it >= 1

pub data Dig { plot: Plot, level: Level, to: Place }
pub data Haul { from: Place, to: Place, tons: Tons }
pub data Replant { plot: Plot }

pub type Order = dig(Dig) | haul(Haul) | replant(Replant)
pub Order is Json { tag = :member("do") }

pub type Orders = List<Order> where it.size <= max_orders_per_week, "must have at most 100 orders"

pub fn Dig.block(self) -> Block { Block { plot: @plot, level: @level } }

// Ships are loaded by rail, and everything else takes the trucks.
pub fn Order.truck_tons(self) -> Int {
  claim result == playable.trucked_for(self)

  match self {
    :dig(dig) => dig.block().tons()
    :haul(haul) => if haul.to is :ship(_) { 0 } else { haul.tons }
    :replant(_) => topsoil_tons
  }
}

// Whether `after` is `before` and then one entry for each order, and nothing else.
pub spec fn records(
  before: [Move],
  after: [Move],
  week: Week,
  orders: [Order],
  ground: Ground,
) -> Bool {
  after.size == before.size + orders.size
    and before.is_prefix_of(after)
    and every at, order in orders { is_entry(after[before.size + at], week, order, ground) }
}

spec fn is_entry(move: Move, week: Week, order: Order, ground: Ground) -> Bool {
  move.week == week and match order {
    :dig(dig) => {
      grade = if dig.level == 0 { topsoil_grade } else { ground.core(dig.plot)[dig.level - 1] }
      move.from == :block(Block { plot: dig.plot, level: dig.level })
        and move.to == dig.to
        and move.load.tons == (if dig.level == 0 { topsoil_tons } else { rock_tons })
        and move.load.alumina == move.load.tons * grade.alumina.units
        and move.load.silica == move.load.tons * grade.silica.units
    }
    :haul(haul) => move.from == haul.from and move.to == haul.to and move.load.tons == haul.tons
    :replant(replant) => move.from == :topsoil(replant.plot)
      and move.to == :field(replant.plot)
      and move.load.tons == topsoil_tons
  }
}

// Whether the land changed just as the ledger says: one more plot is restored for each new entry
// that spreads topsoil, and one more is stripped for each that digs it. Bonds are charged from the
// ledger, so this is what makes them match the land.
pub spec fn tracks_land(before: Mine, after: Mine) -> Bool {
  replants_before = before.stock.ledger.count(move => move.to is :field(_))
  replants_after = after.stock.ledger.count(move => move.to is :field(_))
  strips_before = before.stock.ledger.count(move => move.from is :block(dug) and dug.level == 0)
  strips_after = after.stock.ledger.count(move => move.from is :block(dug) and dug.level == 0)
  after.restored_count() - before.restored_count() == replants_after - replants_before
    and after.stripped_count() - before.stripped_count() == strips_after - strips_before
}

// If an order is refused, those before it stay done, so try a new schedule on a copy of the mine.
pub fn carry_out(edit mine: Mine, week: Week, orders: [Order], ground: Ground) {
  // No grade has any say in whether the orders are accepted, or in where the tons then are.
  claim succeeds == can_work(trips_made(old mine), week, orders)
  claim if succeeds { trips_made(mine) == trips_made(old mine) + trips_for(orders) }

  claim if succeeds {
    orders.sum(order => order.truck_tons()) <= truck_tons_per_week
  }

  claim if succeeds {
    records((old mine).stock.ledger, mine.stock.ledger, week, orders, ground)
  }

  // The ledger shows each plot that was stripped or restored.
  claim if succeeds { tracks_land(old mine, mine) }

  // This lets privacy.stet compare two runs.
  claim if succeeds {
    identical(after_orders(old mine, week, orders, ground), some(mine))
  }

  var trucked = 0
  for at, order in orders {
    invariant records((old mine).stock.ledger, mine.stock.ledger, week, orders[..at], ground)
    invariant tracks_land(old mine, mine)
    invariant identical(after_orders(old mine, week, orders[..at], ground), some(mine))
    invariant trips_made(mine) == trips_made(old mine) + trips_for(orders[..at])
    invariant can_work(trips_made(old mine), week, orders[..at])
    invariant trucked == orders[..at].sum(each => playable.trucked_for(each))

    {
      obey(edit mine, week, order, ground)
      trucked += order.truck_tons()
      if trucked > truck_tons_per_week { fail Refusal.trucks_are_busy }
    } catch refusal {
      fail BadOrder { week, number: at + 1, refusal }
    }
  }
}

fn obey(edit mine: Mine, week: Week, order: Order, ground: Ground) {
  claim succeeds == is_allowed(trips_made(old mine), week, order)
  claim if succeeds {
    trips_made(mine) == trips_made(old mine) + trips_for([order])
  }

  proof playable.trips_add_up(mine)
  match order {
    :dig(dig) => mine.dig(week, dig.block(), ground.grade(dig.block()), dig.to)
    :haul(haul) => mine.haul(week, haul.from, haul.to, haul.tons)
    :replant(replant) => mine.replant(week, replant.plot)
  }
}

// Only proofs call this.
fn after_order(mine: Mine, week: Week, order: Order, ground: Ground) -> Mine? {
  var worked = copy mine
  obey(edit worked, week, order, ground) catch _ { return none }
  worked
}

// The mine that those orders leave, or none if one is refused.
pub spec fn after_orders(mine: Mine, week: Week, orders: [Order], ground: Ground) -> Mine? {
  last = orders.last() else return mine
  after_order(try after_orders(mine, week, orders[..orders.size - 1], ground), week, last, ground)
}
