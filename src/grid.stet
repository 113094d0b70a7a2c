// How the plateau is divided into plots and blocks. Every player knows all of this.

pub const columns = 10
pub const rows = 8
pub const plot_count = columns * rows

// Each plot has its topsoil at level 0, and a block of rock at each of the levels below.
pub const rock_levels = 5
pub const topsoil_tons = 1_000
pub const rock_tons = 10_000

pub type PlotIndex = Int where 0 <= it < plot_count
pub type Level = Int where 0 <= it <= rock_levels

// A square of 50 m by 50 m, named by its column and its row, from A1 to J8.
pub data Plot { index: PlotIndex }

pub fn all_plots() -> List<Plot> { List.filled_by(plot_count, index => Plot { index }) }

pub fn Plot.column(self) -> Int { @index % columns }
pub fn Plot.row(self) -> Int { @index / columns }

// The distance is counted in plots.
pub fn Plot.distance_squared(self, other: Plot) -> Int {
  (across, down) = (@column() - other.column(), @row() - other.row())
  across * across + down * down
}

pub fn column_letter(column: Int) -> Char { Char(u8('A' + column)) }

pub Plot is Shown {
  fn text(self) -> Text { "{column_letter(@column())}{@row() + 1}" }
}

pub Plot is FromText {
  misfit = "must be a plot from A1 to J8"

  fn read(text: Str) -> Plot? {
    [letter, digit] = text.bytes else return none
    (column, row) = (Int(letter) - 'A', Int(digit) - '1')
    if 0 <= column < columns and 0 <= row < rows {
      Plot { index: row * columns + column }
    } else {
      none
    }
  }
}

pub data Block { plot: Plot, level: Level }

pub fn Block.tons(self) -> Int {
  if @level == 0 { topsoil_tons } else { rock_tons }
}

test "every plot's name reads back, and nothing off the grid does" {
  for plot in all_plots() { expect Plot.read("{plot}") == plot }
  expect Plot.read("C2") == Plot { index: 12 }
  expect Plot.read(each("", "A", "A0", "A9", "K1", "a1", "A11", "é")) is none
}
