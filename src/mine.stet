// The state of the ground in one game, and the work that changes it. Whether work is allowed never
// depends on a grade, so a refusal gives nothing away.
import server/store
import ./calendar { Week }
import ./grid { Block, Plot, plot_count, rock_levels, rock_tons, topsoil_tons }
import ./ground { Grade }
import ./place { Place, is_route }
import ./refusal { Refusal }
import ./ships
import ./stock { Move, Stock }

// Shipped ore never comes back, so a pit is backfilled once it holds this much of what was dug.
pub const backfill_percent = 30

// How many of a plot's blocks have been dug, counting its topsoil.
pub type Depth = Int where 0 <= it <= rock_levels + 1

pub type Mine { depths: [Depth; plot_count], pub readonly stock: Stock }
  // In the ledger, each plot's blocks leave the ground from the top down, once each, and no
  // block has left without an entry.
  // allow(slow-guard): there are 80 plots, and a game's weeks have a limit on orders
  claim every index, depth in @depths { is_top_down(@stock.ledger, index, depth) }

  // Topsoil is only ever spread on a pit that's backfilled.
  claim every index, depth in @depths {
    if @stock.held(:field(Plot { index })).tons > 0 {
      depth >= 1
        and @stock.held(:pit(Plot { index })).tons * 100
          >= (depth - 1) * rock_tons * backfill_percent
    }
  }

  // Once it's spread, it stays on top.
  // allow(slow-guard): a game's weeks have a limit on orders
  claim every at, move in @stock.ledger {
    if move.to is :field(plot) {
      @stock.held(move.to).tons > 0
        and every later in at + 1..@stock.ledger.size { not disturbs(@stock.ledger[later], plot) }
    }
  }

pub Mine is store.Row

spec fn is_top_down(ledger: [Move], index: Int, depth: Int) -> Bool {
  levels = ledger.filter_map(move => if move.from is :block(dug) and dug.plot.index == index {
    dug.level
  } else {
    none
  })

  levels.size == depth and every at, level in levels { level == at }
}

spec fn disturbs(move: Move, plot: Plot) -> Bool {
  move.to == :pit(plot)
    or move.from == :field(plot)
    or (move.from is :block(dug) and dug.plot == plot)
}

pub fn Mine.new() -> Mine { Mine { depths: [0; plot_count], stock: Stock() } }

pub fn Mine.depth(self, plot: Plot) -> Depth { @depths[plot.index] }

pub fn Mine.tons_at(self, at: Place) -> Int { @stock.held(at).tons }

// The tons of rock that have come out of a plot.
pub fn Mine.pit_size(self, plot: Plot) -> Int { max(@depth(plot) - 1, 0) * rock_tons }

pub fn Mine.backfill_needed(self, plot: Plot) -> Int {
  max(@pit_size(plot) * backfill_percent / 100 - @tons_at(:pit(plot)), 0)
}

pub fn Mine.is_restored(self, plot: Plot) -> Bool {
  claim if result {
    @tons_at(:pit(plot)) * 100 >= (@depth(plot) - 1) * rock_tons * backfill_percent
  }

  claim if result {
    any move in @stock.ledger { move.from == :topsoil(plot) and move.to == :field(plot) }
  }

  @tons_at(:field(plot)) >= topsoil_tons
}

pub spec fn Mine.restored_count(self) -> Int {
  range_list(0, plot_count).count(index => @is_restored(Plot { index }))
}

pub spec fn Mine.stripped_count(self) -> Int {
  range_list(0, plot_count).count(index => @depth(Plot { index }) > 0)
}

pub fn Mine.dig(edit self, week: Week, block: Block, grade: Grade, to: Place) {
  // Nothing is on top of the block: no other block, no backfill and no replanted soil.
  claim if succeeds {
    (old self).depth(block.plot) == block.level
      and @tons_at(:pit(block.plot)) == 0
      and @tons_at(:field(block.plot)) == 0
  }

  claim if succeeds { @tons_at(to) == (old self).tons_at(to) + block.tons() }
  claim @restored_count() == (old self).restored_count()
  claim if succeeds {
    @stripped_count() == (old self).stripped_count() + if block.level == 0 { 1 } else { 0 }
  }

  claim if fails { identical(self, old self) }

  if block.level < @depth(block.plot) { fail Refusal.already_dug }
  if block.level > @depth(block.plot) or @is_covered(block.plot) { fail Refusal.block_is_buried }
  @check_delivery(week, :block(block), to, block.tons())

  @stock.receive(week, block, grade, to)
  @depths[block.plot.index] += 1
  proof count_differs_at(
    range_list(0, plot_count),
    block.plot.index,
    index => @depth(Plot { index }) > 0,
    index => (old self).depth(Plot { index }) > 0,
  )
}

// Moves rock or soil that's already been dug.
pub fn Mine.haul(edit self, week: Week, from: Place, to: Place, tons: Int) {
  require tons >= 1
  claim if succeeds {
    @tons_at(from) == (old self).tons_at(from) - tons
      and @tons_at(to) == (old self).tons_at(to) + tons
  }

  claim @restored_count() == (old self).restored_count()
  claim @stripped_count() == (old self).stripped_count()
  claim if fails { identical(self, old self) }

  if from is not :dump | :stockpile(_) { fail Refusal.no_such_route }
  @check_delivery(week, from, to, tons)
  if tons > @tons_at(from) { fail Refusal.not_enough_there }

  @stock.transfer(week, from, to, tons)
}

// Spreads the plot's own saved topsoil, which returns it to farming.
pub fn Mine.replant(edit self, week: Week, plot: Plot) {
  claim succeeds
    == (not (old self).is_restored(plot)
      and (old self).depth(plot) > 0
      and (old self).tons_at(:topsoil(plot)) >= topsoil_tons
      and (old self).backfill_needed(plot) == 0)
  claim if succeeds { @is_restored(plot) } else { identical(self, old self) }
  claim if succeeds { @restored_count() == (old self).restored_count() + 1 }
  claim @stripped_count() == (old self).stripped_count()

  if @is_restored(plot) { fail Refusal.already_restored }
  if @depth(plot) == 0 or @tons_at(:topsoil(plot)) < topsoil_tons { fail Refusal.no_saved_topsoil }
  if @backfill_needed(plot) > 0 { fail Refusal.not_backfilled }

  @stock.transfer(week, :topsoil(plot), :field(plot), topsoil_tons)
  proof count_differs_at(
    range_list(0, plot_count),
    plot.index,
    index => @is_restored(Plot { index }),
    index => (old self).is_restored(Plot { index }),
  )
}

fn Mine.is_covered(self, plot: Plot) -> Bool {
  @tons_at(:pit(plot)) > 0 or @tons_at(:field(plot)) > 0
}

fn Mine.check_delivery(self, week: Week, from: Place, to: Place, tons: Int) {
  if not is_route(from, to) { fail Refusal.no_such_route }
  match to {
    :ship(number) => {
      ship = ships.numbered(number)
      if ship.week != week { fail Refusal.ship_not_at_berth }
      if tons > ship.tons - @tons_at(to) { fail Refusal.ship_is_full }
    }
    :pit(plot) => {
      if @tons_at(:field(plot)) > 0 { fail Refusal.already_restored }
      if tons > @pit_size(plot) - @tons_at(to) { fail Refusal.pit_is_full }
    }
    :block(_) | :topsoil(_) | :dump | :stockpile(_) | :field(_) => {}
  }
}

pub proof fn depth_counts_digs(mine: Mine, plot: Plot) {
  claim mine.depth(plot)
    == mine.stock.ledger.count(move => move.from is :block(dug) and dug.plot == plot)

  levels_count_digs(mine.stock.ledger, plot)
}

proof fn levels_count_digs(ledger: [Move], plot: Plot) {
  claim ledger.filter_map(move => if move.from is :block(dug) and dug.plot.index == plot.index {
    dug.level
  } else {
    none
  }).size == ledger.count(move => move.from is :block(dug) and dug.plot == plot)

  if ledger.size > 0 { levels_count_digs(ledger[..ledger.size - 1], plot) }
}
