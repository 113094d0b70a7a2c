// What a week's work comes to, in money and in land. Money is in whole dollars.
import json { Json }
import ./calendar { Week, week_of }
import ./grid
import ./ground { Ground }
import ./material { Material }
import ./mine { Mine }
import ./place { stockpile_count }
import ./playable { can_work, trips_for, trips_made }
import ./ships { Sailing }
import ./stock { Move }
import ./survey { Borehole }
import ./work { Order }

// The bond is paid when a plot is stripped and returned when it's restored, so the mine loses it on
// any land that's still open when the rains come.
pub data Prices is Json {
  borehole: Int,
  dig_per_ton: Int,
  haul_per_ton: Int,
  rail_per_ton: Int,
  bond_per_plot: Int,
}

pub const prices = Prices {
  borehole: 20_000,
  dig_per_ton: 4,
  haul_per_ton: 2,
  rail_per_ton: 8,
  bond_per_plot: 100_000,
}

// Income is positive, and costs are negative.
pub data Money is Json {
  sales: Int,
  fines: Int,
  drilling: Int,
  digging: Int,
  hauling: Int,
  rail: Int,
  bonds_paid: Int,
  bonds_returned: Int,
}

pub fn Money.total(self) -> Int {
  Money { sales, fines, drilling, digging, hauling, rail, bonds_paid, bonds_returned } = self
  sales + fines + drilling + digging + hauling + rail + bonds_paid + bonds_returned
}

// A plot is open from when it's stripped until it's restored.
pub data Land { open_plots: Int, restored_plots: Int }

pub spec fn Land.describes(self, mine: Mine) -> Bool {
  @restored_plots == mine.restored_count()
    and @open_plots + @restored_plots == mine.stripped_count()
}

pub fn land_of(mine: Mine) -> Land {
  claim result.describes(mine)

  plots = grid.all_plots()
  Land {
    open_plots: plots.count(plot => mine.depth(plot) > 0 and not mine.is_restored(plot)),
    restored_plots: plots.count(plot => mine.is_restored(plot)),
  }
}

// The land and the stockpiles are as they stood at the end of the week.
pub data Outcome { sailing: Sailing?, money: Money, land: Land, stockpiles: List<Material> }

// What's sold, or fined for, is what's aboard that week's ship.
pub spec fn Outcome.pays_for_ship(self, mine: Mine, week: Week) -> Bool {
  if ships.at_berth(week) is some(ship) {
    cargo = mine.stock.held(:ship(ship.number))
    cargo.tons <= ship.tons
      and @sailing is some(sailing)
      and sailing == ship.sail(cargo)
      and @money.sales == sailing.paid
      and @money.fines == -sailing.fine
  } else {
    @sailing is none and @money.sales == 0 and @money.fines == 0
  }
}

// A bond is paid for each plot that was stripped, and comes back for each that was restored.
pub spec fn Outcome.pays_for_land(self, before: Mine, after: Mine) -> Bool {
  @land.describes(after)
    and @money.bonds_paid
      == -prices.bond_per_plot * (after.stripped_count() - before.stripped_count())
    and @money.bonds_returned
      == prices.bond_per_plot * (after.restored_count() - before.restored_count())
}

// A week pays for the listed holes whose days are in it, and for no others.
pub spec fn Outcome.pays_for_drilling(self, boreholes: [Borehole], week: Week) -> Bool {
  @money.drilling
    == -prices.borehole * boreholes.count(hole => 7 * week - 7 < hole.drilled_on <= 7 * week)
}

pub fn work_week(
  edit mine: Mine,
  week: Week,
  orders: [Order],
  boreholes: [Borehole],
  ground: Ground,
) -> Outcome {
  claim succeeds == can_work(trips_made(old mine), week, orders)
  claim if succeeds { trips_made(mine) == trips_made(old mine) + trips_for(orders) }
  claim if succeeds {
    work.records((old mine).stock.ledger, mine.stock.ledger, week, orders, ground)
  }

  claim if succeeds { result.pays_for_ship(mine, week) }
  claim if succeeds { result.pays_for_land(old mine, mine) }
  claim if succeeds { result.pays_for_drilling(boreholes, week) }

  earlier_moves = mine.stock.ledger.size
  work.carry_out(edit mine, week, orders, ground)
  moves = mine.stock.ledger[earlier_moves..]
  settle(mine, week, moves, boreholes)
}

// Counts up a week whose moves have been made.
fn settle(mine: Mine, week: Week, moves: [Move], boreholes: [Borehole]) -> Outcome {
  claim result.pays_for_ship(mine, week) and result.land.describes(mine)
  claim result.pays_for_drilling(boreholes, week)
  claim result.money.bonds_paid
    == -prices.bond_per_plot * moves.count(move => move.from is :block(dug) and dug.level == 0)
  claim result.money.bonds_returned
    == prices.bond_per_plot * moves.count(move => move.to is :field(_))

  sailing = ships.at_berth(week).map(ship => ship.sail(mine.stock.held(:ship(ship.number))))

  var money = Money {
    sales: sailing?.paid else 0,
    fines: -(sailing?.fine else 0),
    drilling: -prices.borehole * boreholes.count(hole => week_of(hole.drilled_on) == week),
    digging: 0,
    hauling: 0,
    rail: 0,
    bonds_paid: 0,
    bonds_returned: 0,
  }

  for at, move in moves {
    // A bond has been paid for each plot that's been stripped so far.
    invariant money.bonds_paid
      == -prices.bond_per_plot
        * moves[..at].count(each => each.from is :block(dug) and dug.level == 0)

    // The prover finds this by itself, but it's the other half of the bond.
    invariant money.bonds_returned
      == prices.bond_per_plot * moves[..at].count(each => each.to is :field(_))

    money.charge_for(move)
  }

  stockpiles = List.filled_by(stockpile_count, at => mine.stock.held(:stockpile(at + 1)))
  Outcome { sailing, money, land: land_of(mine), stockpiles }
}

fn Money.charge_for(edit self, move: Move) {
  if move.from is :block(dug) {
    @digging -= move.load.tons * prices.dig_per_ton
    if dug.level == 0 { @bonds_paid -= prices.bond_per_plot }
  } else if move.to is :ship(_) {
    @rail -= move.load.tons * prices.rail_per_ton
  } else {
    @hauling -= move.load.tons * prices.haul_per_ton
    if move.to is :field(_) { @bonds_returned += prices.bond_per_plot }
  }
}
