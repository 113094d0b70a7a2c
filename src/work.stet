// The orders that a player schedules, and how a week of them is carried out.
import json { Json }
import ./calendar { Week }
import ./grid { Block, Level, Plot, topsoil_tons }
import ./ground { Ground }
import ./mine { Mine }
import ./place { Place }
import ./refusal { Refusal }

pub const truck_tons_per_week = 65_000
pub const max_orders_per_week = 100

pub type Tons = Int where it >= 1

pub data Dig { plot: Plot, level: Level, to: Place }
pub data Haul { from: Place, to: Place, tons: Tons }
pub data Replant { plot: Plot }

pub type Order = dig(Dig) | haul(Haul) | replant(Replant)
pub Order is Json { tag = :member("do") }

pub type Orders = List<Order> where it.size <= max_orders_per_week, "must have at most 100 orders"

// A week's orders are numbered from 1.
pub data BadOrder { week: Week, number: Int, refusal: Refusal }

pub fn Dig.block(self) -> Block { Block { plot: @plot, level: @level } }

// Ships are loaded by rail, and everything else takes the trucks.
pub fn Order.truck_tons(self) -> Int {
  match self {
    :dig(dig) => dig.block().tons()
    :haul(haul) => if haul.to is :ship(_) { 0 } else { haul.tons }
    :replant(_) => topsoil_tons
  }
}

// If an order is refused, those before it stay done, so try a new schedule on a copy of the mine.
pub fn carry_out(edit mine: Mine, week: Week, orders: [Order], ground: Ground) {
  claim if succeeds {
    orders.sum(order => order.truck_tons()) <= truck_tons_per_week
  }

  var trucked = 0
  for at, order in orders {
    {
      match order {
        :dig(dig) => mine.dig(week, dig.block(), ground.grade(dig.block()), dig.to)
        :haul(haul) => mine.haul(week, haul.from, haul.to, haul.tons)
        :replant(replant) => mine.replant(week, replant.plot)
      }

      trucked += order.truck_tons()
      if trucked > truck_tons_per_week { fail Refusal.trucks_are_busy }
    } catch refusal {
      fail BadOrder { week, number: at + 1, refusal }
    }
  }
}
