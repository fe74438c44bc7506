// Helpers for tests that play the exercise.
import extra/tui
import ./grid { Cell, Direction, column, row }

// The steps of a shortest walk between two cells.
pub fn directions(from: Cell, to: Cell) -> List<Direction> {
  var steps = List<Direction>(), dx = column(to) - column(from), dy = row(to) - row(from)
  while Direction.all.first_where(way => (way.dx, way.dy) == (dx.sign(), dy.sign())) is some(step) {
    steps.push(step)
    dx -= step.dx
    dy -= step.dy
  }

  steps
}

// Flags that make a loop on any hills: one step south of the gauge, and then one east.
pub fn tiny_loop(gauge: Cell) -> List<Cell> { [gauge + grid.columns, gauge + grid.columns + 1] }

// The red, green and blue of a color on the shaded map. Numbered ones are a cube, and then grays.
pub fn channels(color: tui.Color) -> [Int; 3] {
  levels = [0, 95, 135, 175, 215, 255]
  match color {
    :rgb(red, green, blue) => [Int(red), Int(green), Int(blue)]
    :numbered(n) if n >= 232 => [8 + 10 * (Int(n) - 232); 3]
    :numbered(n) if n >= 16 => [
      levels[(n - 16) / 36],
      levels[(n - 16) / 6 % 6],
      levels[(n - 16) % 6],
    ]
    else => panic("the shaded map doesn't use the terminal's own colors")
  }
}

// What a learner would call a color on the map before the storm.
pub type Terrain = green | tan | white | water | pink | gray

pub fn terrain(color: tui.Color) -> Terrain {
  [red, green, blue] = channels(color)
  if red == green == blue {
    return if red >= 225 { :white } else { :gray }
  }

  if blue > red and blue >= green { return :water }
  if green > red { return :green }

  // From orange to yellow, green is at least halfway from blue to red.
  if 2 * green >= red + blue { :tan } else { :pink }
}
