// The lemmas behind drainage's claims: why tilting a flat never raises its level, and why the
// search in `downstream` finds the way that the rule prefers.
part of drainage

// A neighbor that's as low as `lowest_around` says.
spec fn lowest_neighbor(surface: Surface, cell: Cell) -> Cell {
  require not is_on_edge(cell)
  claim surface[result] == lowest_around(surface, cell)

  lowest = lowest_around(surface, cell)
  (above, below) = (cell - grid.columns, cell + grid.columns)
  if surface[above - 1] == lowest { return above - 1 }
  if surface[above] == lowest { return above }
  if surface[above + 1] == lowest { return above + 1 }
  if surface[below - 1] == lowest { return below - 1 }
  if surface[below] == lowest { return below }
  if surface[below + 1] == lowest { return below + 1 }
  if surface[cell - 1] == lowest { cell - 1 } else { cell + 1 }
}

spec fn count_below(surface: [Elevation], limit: Int) -> Int {
  surface.count(elevation => elevation < limit)
}

proof fn count_below_grows(surface: [Elevation], at: Int, limit: Int) {
  require 0 <= at < surface.size, surface[at] < limit
  claim count_below(surface, surface[at]) < count_below(surface, limit) <= surface.size
}

// Each tilt under a cell's water is one more cell that lies lower, and the map has too few of those
// to make up a meter.
proof fn tilt_is_short(drainage: Drainage, cell: Cell) {
  spec surface = drainage.surface

  decreases surface[cell]

  claim surface[cell] % tilts_per_meter <= count_below(surface, surface[cell])
  claim surface[cell] == drainage.heights[cell] * tilts_per_meter
    or surface[cell] % tilts_per_meter > 0

  if surface[cell] > drainage.heights[cell] * tilts_per_meter {
    next = lowest_neighbor(surface, cell)

    // Water that's above its ground stands just one tilt over its lowest neighbor.
    prove surface[cell] == surface[next] + 1
    tilt_is_short(drainage, next)
    count_below_grows(surface, next, surface[cell])

    // The cell isn't below itself, so the count is short of a meter.
    count_below_grows(surface, cell, surface[cell] + 1)
  }
}

proof fn pond_is_no_higher_than_neighbor(drainage: Drainage, cell: Cell, other: Cell) {
  require steps_between(cell, other) <= 1
  claim drainage.level(cell) <= max(drainage.heights[cell], drainage.level(other))

  tilt_is_short(drainage, cell)
}

// The square root of 2 isn't a fraction, so a diagonal is never exactly as steep as a straight way.
proof fn no_square_is_twice_another(a: Int, b: Int) {
  require a >= 0, b >= 0, a * a == 2 * b * b
  decreases b
  claim a == 0 and b == 0

  // Any such pair would give a smaller one.
  if b > 0 { no_square_is_twice_another(2 * b - a, a - b) }
}

// `steepness` orders the ways down as the rule does.
proof fn steepness_follows_rule(drainage: Drainage, cell: Cell, one: Cell, other: Cell) {
  require steps_between(cell, one) == 1, steps_between(cell, other) == 1
  require drainage.surface[one] < drainage.surface[cell]
  claim if drainage.surface[other] >= drainage.surface[cell] {
    drainage.prefers(cell, one, other)
  } else if drainage.steepness(cell, one) == drainage.steepness(cell, other) {
    drainage.prefers(cell, one, other) == (turn(cell, one) < turn(cell, other))
  } else {
    drainage.prefers(cell, one, other)
      == (drainage.steepness(cell, one) > drainage.steepness(cell, other))
  }

  (a, b) =
    (drainage.level(cell) - drainage.level(one), drainage.level(cell) - drainage.level(other))
  prove a >= 0
  prove squared_distance(cell, one) is 1 | 2
  if b >= 0 {
    if a * a == 2 * b * b { no_square_is_twice_another(a, b) }
    if b * b == 2 * a * a { no_square_is_twice_another(b, a) }
    prove if a * a == b * b { a == b }
  }
}

// Two ways down are equally steep just when `steepness` gives them the same slope.
proof fn steepness_finds_ties(drainage: Drainage, cell: Cell, one: Cell, other: Cell) {
  require steps_between(cell, one) == 1, steps_between(cell, other) == 1
  require drainage.level(one) <= drainage.level(cell), drainage.level(other) <= drainage.level(cell)
  claim (drainage.steepness(cell, one).0 == drainage.steepness(cell, other).0)
    == (drainage.squared_fall(cell, one) * squared_distance(cell, other)
      == drainage.squared_fall(cell, other) * squared_distance(cell, one))

  prove squared_distance(cell, one) is 1 | 2
}

// One turn of the search in `downstream`, where `best` is `cell` until a way down has been found.
proof fn takes_the_preferred(drainage: Drainage, cell: Cell, best: Cell, next: Cell) {
  require steps_between(cell, next) == 1
  require best == cell
    or (steps_between(cell, best) == 1
      and drainage.surface[best] < drainage.surface[cell]
      and turn(cell, best) < turn(cell, next))

  spec is_taken = drainage.surface[next] < drainage.surface[cell]
    and (best == cell or drainage.steepness(cell, next) > drainage.steepness(cell, best))
  claim if best != cell {
    if is_taken { drainage.prefers(cell, next, best) } else { drainage.prefers(cell, best, next) }
  }

  claim every other: Cell {
    if is_taken
        and steps_between(cell, other) == 1
        and (drainage.surface[other] >= drainage.surface[cell]
          or (best != cell and drainage.prefers(cell, best, other))) {
      drainage.prefers(cell, next, other)
    }
  } by {
    steepness_follows_rule(drainage, cell, next, other)
  }

  if best != cell { steepness_follows_rule(drainage, cell, best, next) }
}
