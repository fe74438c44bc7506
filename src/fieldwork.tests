// Helpers for tests that play the exercise.
import extra/tui
import ./grid { Cell, Direction, cell_at, column, row }

// The steps of a shortest walk between two cells.
pub fn directions(from: Cell, to: Cell) -> List<Direction> {
  var steps = List<Direction>(), dx = column(to) - column(from), dy = row(to) - row(from)
  while Direction.all.first_where(way => (way.dx, way.dy) == (dx.sign(), dy.sign())) is some(step) {
    steps.push(step)
    dx -= step.dx
    dy -= step.dy
  }

  steps
}

// The number pad's key for a step.
pub fn key_toward(way: Direction) -> Text { "{5 + way.dx - 3 * way.dy}" }

pub fn keys_between(from: Cell, to: Cell) -> Text {
  directions(from, to).map(way => key_toward(way)).join("")
}

// The keys that walk to each of these cells in turn, and press its own keys there.
pub fn keys_along(start: Cell, stops: [(Cell, Text)]) -> Text {
  var keys = "", here = start
  for (cell, pressed) in stops {
    keys.add("{keys_between(here, cell)}{pressed}")
    here = cell
  }

  keys
}

// Flags that make a loop on any hills: one step south of the gauge, and then one east.
pub fn tiny_loop(gauge: Cell) -> List<Cell> { [gauge + grid.columns, gauge + grid.columns + 1] }

// On hills 42, these score 32 correct, 0 wrong and 135 missed.
pub const small_loop: List<Cell> = [cell_at(10, 10), cell_at(15, 10)]

// On hills 1, these score 180 correct, 35 wrong and 32 missed.
pub const four_flags: List<Cell> = [
  cell_at(10, 5),
  cell_at(10, 15),
  cell_at(25, 15),
  cell_at(27, 4),
]

// On hills 1, whose gauge is its fourth corner, this gets land right and wrong, and misses some.
pub const rectangle: List<Cell> = [cell_at(20, 12), cell_at(4, 12), cell_at(4, 2)]

// Flags for a test to draw at random.
pub type Flags = List<Cell> where it.size <= 6

// How many steps into a storm a test looks.
pub type StormAge = Int where 0 <= it <= 50

// The red, green and blue of a color on the shaded map. Numbered ones are a cube, and then grays.
pub fn channels(color: tui.Color) -> [Int; 3] {
  levels = [0, 95, 135, 175, 215, 255]
  match color {
    :rgb(red, green, blue) => [Int(red), Int(green), Int(blue)]
    :numbered(n) if n >= 232 => [8 + 10 * (Int(n) - 232); 3]
    :numbered(n) if n >= 16 => [
      levels[(n - 16) / 36],
      levels[(n - 16) / 6 % 6],
      levels[(n - 16) % 6],
    ]
    else => panic("the shaded map doesn't use the terminal's own colors")
  }
}

// What a learner would call a color on the map before the storm.
pub type Terrain = green | tan | white | water | pink | gray

pub fn terrain(color: tui.Color) -> Terrain {
  [red, green, blue] = channels(color)
  if red == green == blue {
    return if red >= 225 { :white } else { :gray }
  }

  if blue > red and blue >= green { return :water }
  if green > red { return :green }

  // From orange to yellow, green is at least halfway from blue to red.
  if 2 * green >= red + blue { :tan } else { :pink }
}
