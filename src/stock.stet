// Where everything that's been dug is now, and the ledger of how it got there. Nothing can be moved
// without an entry.
import server/store
import ./calendar { Week }
import ./grid { Block, Plot }
import ./ground { Grade }
import ./material { Material, nothing }
import ./place { Place, is_route }

pub data Move { week: Week, from: Place, to: Place, load: Material } where is_route(from, to)

pub type Stock { pub readonly heaps: Map<Place, Material>, pub readonly ledger: List<Move> }
  // The heaps hold just what came out of the ground.
  claim @heaps.values().sum(heap => heap.tons)
    == @ledger.sum(move => if move.from is :block(_) { move.load.tons } else { 0 })
  claim @heaps.values().sum(heap => heap.alumina)
    == @ledger.sum(move => if move.from is :block(_) { move.load.alumina } else { 0 })
  claim @heaps.values().sum(heap => heap.silica)
    == @ledger.sum(move => if move.from is :block(_) { move.load.silica } else { 0 })

  // Each place holds the tons that the ledger sent there, less those that it took away.
  claim every move in @ledger {
    @heaps.has(move.to) and (move.from is :block(_) or @heaps.has(move.from))
  }
  claim every at, _ in @heaps { at is not :block(_) }
  // allow(slow-guard): a game has some 250 places, and its weeks have a limit on orders
  claim every at, heap in @heaps {
    heap.tons == @ledger.sum(move => gain(at, move, move.load.tons))
  }

  // So it is with its alumina and silica, which a ship pays by.
  // allow(slow-guard): as above
  claim every at, heap in @heaps {
    heap.alumina == @ledger.sum(move => gain(at, move, move.load.alumina))
  }
  // allow(slow-guard): as above
  claim every at, heap in @heaps {
    heap.silica == @ledger.sum(move => gain(at, move, move.load.silica))
  }

// What a place gains when a move carries that amount.
spec fn gain(at: Place, move: Move, amount: Int) -> Int {
  if move.to == at { amount } else if move.from == at { -amount } else { 0 }
}

pub Stock is store.Row

pub fn Stock.new() -> Stock { Stock { heaps: Map(), ledger: [] } }

pub fn Stock.held(self, at: Place) -> Material { @heaps.get(at) else nothing }

pub fn Stock.receive(edit self, week: Week, dug: Block, grade: Grade, to: Place) {
  require is_route(:block(dug), to)
  claim @ledger
    == old @ledger + [Move { week, from: :block(dug), to, load: Material(dug.tons(), grade) }]
  claim every at: Place {
    @held(at).tons == (old self).held(at).tons + if at == to { dug.tons() } else { 0 }
  }

  load = Material(dug.tons(), grade)
  heap = @held(to).plus(load)
  @heaps[to] = heap
  @ledger.push(Move { week, from: :block(dug), to, load })
}

pub fn Stock.transfer(edit self, week: Week, from: Place, to: Place, tons: Int) {
  require is_route(from, to) and 1 <= tons <= @held(from).tons
  claim @ledger
    == old @ledger + [Move { week, from, to, load: (old self).held(from).split(tons).0 }]
  claim every at: Place {
    @held(at).tons
      == (old self).held(at).tons + if at == to { tons } else if at == from { -tons } else { 0 }
  }

  (load, left) = @held(from).split(tons)
  heap = @held(to).plus(load)
  @heaps[from] = left
  @heaps[to] = heap
  @ledger.push(Move { week, from, to, load })
}

test "a stockpile blends what it's sent, and a ship gets that blend" {
  var stock = Stock()
  stock.receive(
    1,
    Block { plot: Plot { index: 0 }, level: 1 },
    Grade { alumina: 52, silica: 4 },
    :stockpile(1),
  )
  stock.receive(
    1,
    Block { plot: Plot { index: 1 }, level: 1 },
    Grade { alumina: 44, silica: 1 },
    :stockpile(1),
  )
  stock.transfer(2, :stockpile(1), :ship(1), 15_000)

  blend = Grade { alumina: 48, silica: 2.5 }
  expect stock.held(:ship(1)) == Material(15_000, blend)
  expect stock.held(:stockpile(1)) == Material(5_000, blend)
  expect stock.ledger.map(move => "{move.from} {move.to}")
    == ["block:A1:1 stockpile:1", "block:B1:1 stockpile:1", "stockpile:1 ship:1"]
}
