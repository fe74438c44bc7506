// Draws the land, and what stands on it. A cell is two characters wide, so that it looks square.
import extra/tui { Frame, Style }
import ./app { App }
import ./grid { Cell }
import ./marks { Mark }
import ./rope
import ./survey { Survey }

// At most one mark for each cell. A later mark replaces an earlier one.
type Layer = [Mark?; grid.cell_count]

const empty_layer: Layer = [none; grid.cell_count]

pub fn draw(edit frame: Frame, app: App) {
  gear = gear_marks(app.survey)
  for cell in grid.all_cells {
    shown = marks_on(cell, app.survey.walker, [gear])
    for side in 0..2 {
      (x, y) = (2 * grid.column(cell) + side, grid.row(cell))
      (upper, lower) = app.relief.half(cell, side)
      if shown.get(side) is some(mark) {
        frame.put(x, y, mark.glyph, mark.style(upper.mix(lower, 0.5)))
      } else {
        frame.put(x, y, "▀", Style { color: upper.color(), background: lower.color() })
      }
    }
  }
}

// The most important come first, since a cell has room for two.
fn marks_on(cell: Cell, walker: Cell, layers: [Layer]) -> List<Mark> {
  var shown = List<Mark>()
  if cell == walker { shown.push(:walker) }
  shown + layers.filter_map(layer => layer[cell])
}

// The rope's loose end shows where it would lie if she tied it where she stands.
fn gear_marks(survey: Survey) -> Layer {
  var layer = empty_layer
  for cell in rope.stretch(survey.last_post(), survey.walker) {
    if cell != survey.walker { layer[cell] = :loose_rope }
  }

  for cell, is_roped in rope.along([survey.site.gauge] + survey.flags) {
    if is_roped { layer[cell] = :rope }
  }

  for flag in survey.flags { layer[flag] = :flag }
  layer[survey.site.gauge] = :gauge
  layer
}
