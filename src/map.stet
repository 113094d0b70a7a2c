// Draws the plateau as text, as one player knows it.
import ./estimate
import ./game { Game }
import ./grid { Plot, columns, rows }
import ./ground { Ground, ore_cutoff }

const cell_width = 5

pub fn draw(game: Game) -> Text {
  claim before cell(_, shown, _) { shown == estimate.ground_from(game.survey.samples()) }

  estimated = game.survey.estimated_ground()
  letters = List.filled_by(columns, column => " {grid.column_letter(column)}")
  var lines: List<Text> = [draw_line(" ", letters)]
  for row in 0..rows {
    cells = List.filled_by(columns, column => cell(game, estimated, Plot {
      index: row * columns + column,
    }))

    lines.push(draw_line("{row + 1}", cells))
  }

  """
    {lines.join("\n")}

    1-5   blocks left that are estimated at {ore_cutoff.alumina}% alumina or more, and {ore_cutoff.silica}% silica or less
    .     no such blocks      ?     no samples yet
    *     sampled             +     borehole ordered
    [ ]   open pit            farm  restored

    """
}

fn draw_line(label: Str, cells: [Text]) -> Text {
  "{label}  {cells.map(text => text.pad_end(cell_width)).join("")}".trim_end()
}

fn cell(game: Game, estimated: Ground?, plot: Plot) -> Text {
  if game.mine.is_restored(plot) { return "farm" }
  depth = game.mine.depth(plot)
  ore: Text = match estimated.map(known => ore_blocks(known, plot, depth)) {
    none => "?"
    some(0) => "."
    some(count) => "{count}"
  }

  if depth > 0 { return "[{ore}]" }
  hole = game.survey.boreholes.first_where(each => each.plot == plot) else return " {ore}"
  if hole.core is none { " {ore}+" } else { " {ore}*" }
}

fn ore_blocks(estimated: Ground, plot: Plot, depth: Int) -> Int {
  estimated.core(plot)[max(depth - 1, 0)..].count(grade => grade.is_ore())
}
