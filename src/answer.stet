// Works out where to plant flags for a perfect score.
import ./grid { Area, Cell, Direction, neighbor }
import ./rope

const clockwise: [Direction; 8] = [
  :north,
  :northeast,
  :east,
  :southeast,
  :south,
  :southwest,
  :west,
  :northwest,
]

// Returns flags whose loop from the gauge encloses exactly the catchment. It's none if the gauge
// isn't on the catchment's rim, or if following the rim doesn't work, as when there's a hole.
pub fn perfect_flags(catchment: Area, gauge: Cell) -> List<Cell>? {
  claim if result is some(flags) { rope.enclosure(rope.around(gauge, flags)) == catchment }

  flags = corners(try trace_rim(catchment, gauge))
  if rope.enclosure(rope.around(gauge, flags)) != catchment { return none }
  flags
}

// Walks clockwise along the area's outermost cells, from `start` until it's back there, keeping the
// outside on its left hand. This is Moore's contour tracing.
fn trace_rim(area: Area, start: Cell) -> List<Cell>? {
  if not area[start] { return none }
  var outside = try [0, 2, 4, 6].first_where(bearing => step_within(area, start, bearing) is none)
  var rim: List<Cell> = [start], here = start
  loop {
    turn = try [1, 2, 3, 4, 5, 6, 7].first_where(
      turn => step_within(area, here, outside + turn) is not none
    )
    bearing = outside + turn
    here = try step_within(area, here, bearing)
    rim.push(here)
    if here == start { return rim }

    // The last cell that was found to be outside, as it's seen from the new one.
    outside = (bearing + if bearing % 2 == 0 { 6 } else { 5 }) % 8
  }
}

// A bearing counts eighths of a turn from north.
fn step_within(area: Area, cell: Cell, bearing: Int) -> Cell? {
  next = try neighbor(cell, clockwise[bearing % 8])
  if area[next] { next } else { none }
}

// The cells between a path's ends where a rope has to bend to follow it exactly.
fn corners(path: [Cell]) -> List<Cell> {
  var found = List<Cell>(), from = 0
  loop {
    var to = path.size - 1
    while rope.stretch(path[from], path[to]) != path[from..=to] { to -= 1 }
    if to == path.size - 1 { return found }
    found.push(path[to])
    from = to
  }
}
