// Helpers for tests that play the exercise.
import ./grid { Cell, Direction, column, row }

// The steps of a shortest walk between two cells.
pub fn directions(from: Cell, to: Cell) -> List<Direction> {
  var steps = List<Direction>(), dx = column(to) - column(from), dy = row(to) - row(from)
  while Direction.all.first_where(way => (way.dx, way.dy) == (dx.sign(), dy.sign())) is some(step) {
    steps.push(step)
    dx -= step.dx
    dy -= step.dy
  }

  steps
}
