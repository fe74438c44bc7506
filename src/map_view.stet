// Draws the land, and what stands on it. A cell is two characters wide, so that it looks square.
import extra/tui { Frame, Style }
import ./app { App }
import ./grid { Cell }
import ./marks { Mark }

pub fn draw(edit frame: Frame, app: App) {
  for cell in grid.all_cells {
    shown = marks_on(app, cell)
    for side in 0..2 {
      (x, y) = (2 * grid.column(cell) + side, grid.row(cell))
      (upper, lower) = app.relief.half(cell, side)
      if shown.get(side) is some(mark) {
        frame.put(x, y, mark.glyph, mark.style(upper.mix(lower, 0.5)))
      } else {
        frame.put(x, y, "▀", Style { color: upper.color(), background: lower.color() })
      }
    }
  }
}

// The most important come first, since a cell has room for two.
fn marks_on(app: App, cell: Cell) -> List<Mark> {
  var shown = List<Mark>()
  if cell == app.survey.walker { shown.push(:walker) }
  if cell == app.survey.site.gauge { shown.push(:gauge) }
  shown
}
