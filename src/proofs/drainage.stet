// Why the tilts never add up to a meter, so that tilting a flat doesn't raise its level.
part of drainage

// An inland cell has a neighbor that's as low as `lowest_around` says, and none that's lower.
spec fn lowest_neighbor(surface: Surface, cell: Cell) -> Cell {
  require not is_on_edge(cell)
  claim surface[result] == lowest_around(surface, cell)

  lowest = lowest_around(surface, cell)
  (above, below) = (cell - grid.columns, cell + grid.columns)
  if surface[above - 1] == lowest { return above - 1 }
  if surface[above] == lowest { return above }
  if surface[above + 1] == lowest { return above + 1 }
  if surface[below - 1] == lowest { return below - 1 }
  if surface[below] == lowest { return below }
  if surface[below + 1] == lowest { return below + 1 }
  if surface[cell - 1] == lowest { cell - 1 } else { cell + 1 }
}

proof fn no_neighbor_is_lower(surface: Surface, cell: Cell, other: Cell) {
  require not is_on_edge(cell), steps_between(cell, other) == 1
  claim lowest_around(surface, cell) <= surface[other]
}

spec fn count_below(surface: [Elevation], limit: Int) -> Int {
  surface.count(elevation => elevation < limit)
}

proof fn count_below_grows(surface: [Elevation], at: Int, limit: Int) {
  require 0 <= at < surface.size, surface[at] < limit
  claim count_below(surface, surface[at]) < count_below(surface, limit) <= surface.size
}

// Each tilt under a cell's water is one more cell that lies lower, and the map has too few of those
// to make up a meter.
proof fn tilt_is_short(drainage: Drainage, cell: Cell) {
  spec surface = drainage.surface

  decreases surface[cell]

  claim surface[cell] % tilts_per_meter <= count_below(surface, surface[cell])
  claim surface[cell] == drainage.heights[cell] * tilts_per_meter
    or surface[cell] % tilts_per_meter > 0

  prove is_settled(surface, drainage.heights, cell)
  if surface[cell] > drainage.heights[cell] * tilts_per_meter {
    next = lowest_neighbor(surface, cell)
    prove surface[cell] == surface[next] + 1
    tilt_is_short(drainage, next)
    count_below_grows(surface, next, surface[cell])
    count_below_grows(surface, cell, surface[cell] + 1)
  }
}

proof fn pond_is_no_higher_than_neighbor(drainage: Drainage, cell: Cell, other: Cell) {
  require steps_between(cell, other) <= 1
  claim drainage.level(cell) <= max(drainage.heights[cell], drainage.level(other))

  tilt_is_short(drainage, cell)
  prove is_settled(drainage.surface, drainage.heights, cell)
  if not is_on_edge(cell) and other != cell { no_neighbor_is_lower(drainage.surface, cell, other) }
}
