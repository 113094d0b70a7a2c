// Everywhere that a ton can be, and the routes between those places.
import ./grid { Block, Level, Plot }

pub const stockpile_count = 3
pub const ship_count = 5

pub type StockpileNumber = Int where 1 <= it <= stockpile_count
pub type ShipNumber = Int where 1 <= it <= ship_count

pub type Place =
  | block(Block)   // still in the ground
  | topsoil(Plot)  // the heap where that plot's topsoil is saved
  | dump
  | stockpile(StockpileNumber)
  | ship(ShipNumber)
  | pit(Plot)    // backfill
  | field(Plot)  // topsoil that's been spread again

pub fn is_route(from: Place, to: Place) -> Bool {
  // A field gets nothing but the topsoil that was stripped from that same plot and saved.
  claim if result and to is :field(plot) { from == :topsoil(plot) }
  claim if result and to is :topsoil(plot) {
    from is :block(dug) and dug.plot == plot and dug.level == 0
  }

  match to {
    :block(_) => false
    :topsoil(plot) => from == :block(Block { plot, level: 0 })
    :field(plot) => from == :topsoil(plot)
    :ship(_) => from is :stockpile(_)
    :dump | :stockpile(_) => from != to and from is :block(_) | :dump | :stockpile(_)
    :pit(plot) => match from {
      :block(dug) => dug.plot != plot
      :dump | :stockpile(_) => true
      :topsoil(_) | :ship(_) | :pit(_) | :field(_) => false
    }
  }
}

pub Place is Shown {
  fn text(self) -> Text {
    match self {
      :block(dug) => "block:{dug.plot}:{dug.level}"
      :topsoil(plot) => "topsoil:{plot}"
      :dump => "dump"
      :stockpile(number) => "stockpile:{number}"
      :ship(number) => "ship:{number}"
      :pit(plot) => "pit:{plot}"
      :field(plot) => "field:{plot}"
    }
  }
}

pub Place is FromText {
  misfit = "must be a place, such as dump, stockpile:1, ship:1, pit:C6 or topsoil:C6"

  fn read(text: Str) -> Place? {
    match text.split(':').list() {
      ["block", plot, level] =>
        :block(Block { plot: try Plot.read(plot), level: try Level.of(try level.to_int()) })
      ["topsoil", plot] => :topsoil(try Plot.read(plot))
      ["dump"] => :dump
      ["stockpile", number] => :stockpile(try StockpileNumber.of(try number.to_int()))
      ["ship", number] => :ship(try ShipNumber.of(try number.to_int()))
      ["pit", plot] => :pit(try Plot.read(plot))
      ["field", plot] => :field(try Plot.read(plot))
      else => none
    }
  }
}

test "a place's name reads back" (place: Place) { expect Place.read("{place}") == place }

test "there are no other places" {
  expect Place.read(
    each("", "sea", "dump:1", "stockpile:4", "ship:0", "pit", "pit:K1", "block:A1:6")
  ) is none
}
