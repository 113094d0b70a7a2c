// README.md's rules for orders, stated for claims, and in tons alone. The code in mine.stet and
// work.stet is proved to accept just what these do, so keep the two apart.
import ./calendar { Week }
import ./game { Plan }
import ./grid { Block, Plot, rock_tons, topsoil_tons }
import ./mine { Mine, backfill_percent }
import ./place { Place }
import ./ships
import ./work { Order, truck_tons_per_week }

// A move with its grade left out.
pub data Trip { from: Place, to: Place, tons: Int }

pub spec fn trips_made(worked: Mine) -> [Trip] {
  worked.stock.ledger.map(move => Trip { from: move.from, to: move.to, tons: move.load.tons })
}

pub spec fn trips_for(orders: [Order]) -> [Trip] { orders.map(order => trip_for(order)) }

spec fn trip_for(order: Order) -> Trip {
  match order {
    :dig(dig) => Trip {
      from: :block(Block { plot: dig.plot, level: dig.level }),
      to: dig.to,
      tons: if dig.level == 0 { topsoil_tons } else { rock_tons },
    }
    :haul(haul) => Trip { from: haul.from, to: haul.to, tons: haul.tons }
    :replant(replant) => Trip {
      from: :topsoil(replant.plot),
      to: :field(replant.plot),
      tons: topsoil_tons,
    }
  }
}

spec fn tons_at(done: [Trip], at: Place) -> Int {
  done.sum(trip => if trip.to == at { trip.tons } else if trip.from == at { -trip.tons } else { 0 })
}

spec fn blocks_dug(done: [Trip], plot: Plot) -> Int {
  done.count(trip => trip.from is :block(dug) and dug.plot == plot)
}

spec fn rock_dug(done: [Trip], plot: Plot) -> Int { max(blocks_dug(done, plot) - 1, 0) * rock_tons }

spec fn can_take(done: [Trip], week: Week, trip: Trip) -> Bool {
  match trip.to {
    :dump | :stockpile(_) => trip.from != trip.to
    :topsoil(plot) => trip.from == :block(Block { plot, level: 0 })
    :field(plot) => trip.from == :topsoil(plot)
    :ship(number) => trip.from is :stockpile(_)
      and ships.numbered(number).week == week
      and tons_at(done, trip.to) + trip.tons <= ships.numbered(number).tons
    :pit(plot) => not (trip.from is :block(dug) and dug.plot == plot)
      and tons_at(done, :field(plot)) == 0
      and tons_at(done, trip.to) + trip.tons <= rock_dug(done, plot)
    :block(_) => false
  }
}

pub spec fn is_allowed(done: [Trip], week: Week, order: Order) -> Bool {
  can_take(done, week, trip_for(order)) and match order {
    :dig(dig) => blocks_dug(done, dig.plot) == dig.level
      and tons_at(done, :pit(dig.plot)) == 0
      and tons_at(done, :field(dig.plot)) == 0
    :haul(haul) => haul.from is :dump | :stockpile(_) and haul.tons <= tons_at(done, haul.from)
    :replant(replant) => {
      plot = replant.plot
      blocks_dug(done, plot) > 0
        and tons_at(done, :topsoil(plot)) >= topsoil_tons
        and tons_at(done, :field(plot)) < topsoil_tons
        and tons_at(done, :pit(plot)) * 100 >= rock_dug(done, plot) * backfill_percent
    }
  }
}

pub spec fn trucked_for(order: Order) -> Int {
  if order is :haul(haul) and haul.to is :ship(_) { 0 } else { trip_for(order).tons }
}

// Whether a week's orders can be carried out, after the trips that are done.
pub spec fn can_work(done: [Trip], week: Week, orders: [Order]) -> Bool {
  opaque
  orders.sum(order => trucked_for(order)) <= truck_tons_per_week
    and every at, order in orders { is_allowed(done + trips_for(orders[..at]), week, order) }
}

pub spec fn can_play(done: [Trip], plans: [Plan]) -> Bool {
  first = plans.first() else return true
  can_work(done, first.week, first.orders) and can_play(done + trips_for(first.orders), plans[1..])
}

pub proof fn idle_weeks_can_be_played(done: [Trip], plans: [Plan]) {
  require every plan in plans { plan.orders.is_empty() }
  claim can_play(done, plans)

  if plans.size > 0 {
    idle_weeks_can_be_played(done + trips_for(plans[0].orders), plans[1..])
  }
}

// A mine's own figures are those that its trips add up to.
pub proof fn trips_add_up(worked: Mine) {
  claim every at: Place {
    at is :block(_) or tons_at(trips_made(worked), at) == worked.tons_at(at)
  }

  claim every plot: Plot { blocks_dug(trips_made(worked), plot) == worked.depth(plot) } by {
    mine.depth_counts_digs(worked, plot)
  }
}
