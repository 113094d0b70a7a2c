const ore = Grade { alumina: 50, silica: 2 }
const a1 = Plot { index: 0 }
const b1 = Plot { index: 1 }

// Saves the plot's topsoil, and digs that many blocks of rock.
fn Mine.open(edit self, plot: Plot, blocks: Int, to: Place) {
  @dig(1, Block { plot, level: 0 }, ore, :topsoil(plot))
  for level in 1..=blocks { @dig(1, Block { plot, level }, ore, to) }
}

test "blocks are dug from the top down, once each" {
  var mine = Mine()
  expect mine.dig(1, Block { plot: a1, level: 1 }, ore, :dump) fails Refusal.block_is_buried

  mine.open(a1, 1, :dump)
  expect mine.dig(1, Block { plot: a1, level: each(0, 1) }, ore, :dump) fails Refusal.already_dug
  expect mine.dig(1, Block { plot: a1, level: 3 }, ore, :dump) fails Refusal.block_is_buried

  for level in 2..=5 { mine.dig(1, Block { plot: a1, level }, ore, :dump) }
  expect mine.tons_at(:dump) == 50_000 and mine.tons_at(:topsoil(a1)) == 1_000
}

test "a single ton of backfill buries what's below it" {
  var mine = Mine()
  mine.open(a1, 1, :dump)
  mine.haul(1, :dump, :pit(a1), 1)
  expect mine.dig(1, Block { plot: a1, level: 2 }, ore, :dump) fails Refusal.block_is_buried
}

test "a block can't go straight to a ship, into its own pit or onto saved topsoil" {
  var mine = Mine()
  mine.open(a1, 1, :dump)
  to = each<Place>(
    :ship(1),
    :pit(a1),
    :topsoil(a1),
    :field(a1),
    :block(Block { plot: a1, level: 1 }),
  )
  expect mine.dig(3, Block { plot: a1, level: 2 }, ore, to) fails Refusal.no_such_route
  expect mine.dig(3, Block { plot: b1, level: 0 }, ore, :topsoil(a1)) fails Refusal.no_such_route
}

test "a pit takes no more than came out of it" {
  var mine = Mine()
  mine.open(a1, 1, :dump)
  expect mine.haul(1, :dump, :pit(b1), 1) fails Refusal.pit_is_full

  mine.open(b1, 1, :pit(a1))
  expect mine.haul(1, :dump, :pit(a1), 1) fails Refusal.pit_is_full
  expect mine.haul(1, :pit(a1), :dump, 1) fails Refusal.no_such_route
}

test "a ship is loaded in its week, from what a stockpile has, until it's full" {
  var mine = Mine()
  mine.open(a1, 5, :stockpile(1))
  expect mine.haul(each(2, 4), :stockpile(1), :ship(1), 1) fails Refusal.ship_not_at_berth
  expect mine.haul(3, :stockpile(2), :ship(1), 1) fails Refusal.not_enough_there

  mine.haul(3, :stockpile(1), :ship(1), 40_000)
  expect mine.haul(3, :stockpile(1), :ship(1), 1) fails Refusal.ship_is_full
  expect mine.haul(3, :ship(1), :stockpile(1), 1) fails Refusal.no_such_route
  expect mine.haul(3, :stockpile(1), :dump, 10_001) fails Refusal.not_enough_there
}

test "land is restored once it's backfilled and its own topsoil is on top" {
  var mine = Mine()
  expect not mine.is_restored(a1)
  expect mine.replant(1, a1) fails Refusal.no_saved_topsoil

  mine.open(a1, 3, :dump)
  mine.haul(1, :dump, :pit(a1), 8_999)
  expect mine.replant(1, a1) fails Refusal.not_backfilled

  mine.haul(1, :dump, :pit(a1), 1)
  expect not mine.is_restored(a1)
  mine.replant(1, a1)
  expect mine.is_restored(a1) and mine.tons_at(:topsoil(a1)) == 0
}

test "a plot whose topsoil was thrown away can't borrow any" {
  var mine = Mine()
  mine.dig(1, Block { plot: a1, level: 0 }, ore, :dump)
  mine.open(b1, 0, :dump)
  expect mine.replant(1, a1) fails Refusal.no_saved_topsoil
  expect mine.haul(
    1,
    each<Place>(:dump, :topsoil(b1)),
    :field(a1),
    1_000,
  ) fails Refusal.no_such_route
}

test "restored land is left alone" {
  var mine = Mine()
  mine.open(a1, each(0, 1), :dump)
  mine.open(b1, 1, :dump)
  if mine.backfill_needed(a1) > 0 { mine.haul(1, :dump, :pit(a1), 3_000) }
  mine.replant(1, a1)

  expect mine.replant(1, a1) fails Refusal.already_restored
  expect mine.haul(1, :dump, :pit(a1), 1) fails Refusal.already_restored
  expect mine.dig(1, Block { plot: b1, level: 2 }, ore, :pit(a1)) fails Refusal.already_restored
  expect mine.dig(
    1,
    Block { plot: a1, level: mine.depth(a1) },
    ore,
    :dump,
  ) fails Refusal.block_is_buried
}
