// Where water runs. Cups, streams and the storm all take their routes from here.
//
// Hollows are filled to their lowest rim, which turns them into flats. Each flat is then tilted
// very slightly toward its nearest outlet, so that every inland cell has a lower neighbor. This is
// the method of Planchon and Darboux.
import ./grid { Cell, Direction, Heights, cell_count, is_on_edge, neighbor, steps_between }

part proofs/drainage

// A surface is measured in units of the tilt, which is the fall of one step across a flat. No flat
// is long enough for those to add up to a meter.
const tilts_per_meter = cell_count
const above_all_ground = (grid.max_height + 1) * tilts_per_meter

type Surface = [Elevation; cell_count]
type Elevation = Int where 0 <= it <= above_all_ground + cell_count

pub type Drainage { pub readonly heights: Heights, surface: Surface }
  claim covers(@surface, @heights)
  claim has_no_pit(@surface)
  claim every cell in 0..cell_count { is_settled(@surface, @heights, cell) }

spec fn covers(surface: Surface, heights: Heights) -> Bool {
  every cell in 0..cell_count { surface[cell] >= heights[cell] * tilts_per_meter }
}

spec fn has_no_pit(surface: Surface) -> Bool {
  every cell in 0..cell_count {
    is_on_edge(cell) or lowest_around(surface, cell) < surface[cell]
  }
}

// The water on this cell can fall no further.
spec fn is_settled(surface: Surface, heights: Heights, cell: Cell) -> Bool {
  surface[cell] <= heights[cell] * tilts_per_meter
    or (not is_on_edge(cell) and surface[cell] <= lowest_around(surface, cell) + 1)
}

spec fn has_dry_edge(surface: Surface, heights: Heights) -> Bool {
  every cell in 0..cell_count {
    if is_on_edge(cell) { surface[cell] == heights[cell] * tilts_per_meter }
  }
}

// The lowest of an inland cell's eight neighbors.
fn lowest_around(surface: Surface, cell: Cell) -> Elevation {
  require not is_on_edge(cell)

  (above, below) = (cell - grid.columns, cell + grid.columns)
  north = min(surface[above - 1], min(surface[above], surface[above + 1]))
  south = min(surface[below - 1], min(surface[below], surface[below + 1]))
  min(min(north, south), min(surface[cell - 1], surface[cell + 1]))
}

// Floods the whole map, and then lets the water down until it can fall no further.
pub fn Drainage.new(heights: Heights) -> Drainage {
  claim terminates
  claim result.heights == heights

  var surface: Surface = [0; cell_count]
  for cell in 0..cell_count { surface[cell] = flooded(heights, cell) }

  var is_falling = true
  while is_falling {
    decreases surface.sum() + Int(is_falling)

    // Water could drain from every cell at any stage. Letting it down only makes the routes truer.
    invariant covers(surface, heights) and has_no_pit(surface) and has_dry_edge(surface, heights)
    invariant is_falling or every cell in 0..cell_count { is_settled(surface, heights, cell) }

    spec volume = surface.sum()
    is_falling = false
    for cell in 0..cell_count {
      invariant surface.sum() + Int(is_falling) <= volume
      invariant is_falling or every done in 0..cell { is_settled(surface, heights, done) }

      if let_down(edit surface, heights, cell) { is_falling = true }
    }
  }

  Drainage { heights, surface }
}

// The first flood slopes to the west, so that it has no pit either.
fn flooded(heights: Heights, cell: Cell) -> Elevation {
  if is_on_edge(cell) { heights[cell] * tilts_per_meter } else { above_all_ground + cell }
}

// Lowers the water on one cell to the ground, or to just above its lowest neighbor. Returns whether
// it fell.
fn let_down(edit surface: Surface, heights: Heights, cell: Cell) -> Bool {
  proved require covers(surface, heights), has_no_pit(surface), has_dry_edge(surface, heights)
  claim covers(surface, heights) and has_no_pit(surface) and has_dry_edge(surface, heights)
  claim result or (surface == old surface and is_settled(surface, heights, cell))
  claim surface.sum() + Int(result) <= (old surface).sum()

  if is_on_edge(cell) { return false }
  settled = max(heights[cell] * tilts_per_meter, lowest_around(surface, cell) + 1)
  if settled >= surface[cell] { return false }
  surface[cell] = settled
  true
}

// The height of the ground in meters, or of the pond that fills it if it's in a hollow.
pub fn Drainage.level(self, cell: Cell) -> Int {
  claim result >= @heights[cell]

  @surface[cell] / tilts_per_meter
}

pub fn Drainage.is_pond(self, cell: Cell) -> Bool { @level(cell) > @heights[cell] }

// Whether water has to cross level ground, or a pond, to leave this cell.
pub fn Drainage.is_flat(self, cell: Cell) -> Bool {
  @downstream(cell) is some(next) and @level(next) == @level(cell)
}

// The neighbor that this cell's water runs to, or none at the map's edge.
pub fn Drainage.downstream(self, cell: Cell) -> Cell? {
  claim (result is none) == is_on_edge(cell)
  claim if result is some(next) { steps_between(cell, next) == 1 }
  claim if result is some(next) { @surface[next] < @surface[cell] }
  claim if result is some(next) {
    every other: Cell {
      if steps_between(cell, other) == 1 and other != next { @prefers(cell, next, other) }
    }
  }

  if is_on_edge(cell) { return none }
  var best = cell
  for done, direction in Direction.all {
    invariant best == cell
      or (steps_between(cell, best) == 1
        and @surface[best] < @surface[cell]
        and turn(cell, best) < done)
    invariant every other: Cell {
      if steps_between(cell, other) == 1 and turn(cell, other) < done and other != best {
        if best == cell { @surface[other] >= @surface[cell] } else { @prefers(cell, best, other) }
      }
    }

    next = neighbor(cell, direction) else panic("an inland cell has all eight neighbors")
    proof takes_the_preferred(self, cell, best, next)
    is_steeper = best == cell or @steepness(cell, next) > @steepness(cell, best)
    if @surface[next] < @surface[cell] and is_steeper { best = next }
  }

  best
}

// The way that this cell's water goes, if another way down is just as steep.
pub fn Drainage.tied_way(self, cell: Cell) -> Direction? {
  claim if result is some(way) { neighbor(cell, way) == @downstream(cell) }
  claim (result is not none)
    == (@downstream(cell) is some(taken) and any other: Cell {
      steps_between(cell, other) == 1
        and other != taken
        and @level(other) < @level(cell)
        and @squared_fall(cell, other) * squared_distance(cell, taken)
          == @squared_fall(cell, taken) * squared_distance(cell, other)
    })

  next = try @downstream(cell)
  prove every other: Cell {
    if steps_between(cell, other) == 1 and @level(other) < @level(cell) {
      (@steepness(cell, other).0 == @steepness(cell, next).0)
        == (@squared_fall(cell, other) * squared_distance(cell, next)
          == @squared_fall(cell, next) * squared_distance(cell, other))
    }
  } by {
    steepness_finds_ties(self, cell, other, next)
  }

  is_tied = Direction.all.any(way => {
    neighbor(cell, way) is some(other)
      and other != next
      and @level(other) < @level(cell)
      and @steepness(cell, other).0 == @steepness(cell, next).0
  })

  if is_tied {
    Direction.all.first_where(way => neighbor(cell, way) == next)
  } else {
    none
  }
}

// Whether water on `from` would sooner run to one neighbor than to another. This is the rule as
// NOTES.md gives it.
spec fn Drainage.prefers(self, from: Cell, one: Cell, other: Cell) -> Bool {
  opaque

  lead = @squared_fall(from, one) * squared_distance(from, other)
    - @squared_fall(from, other) * squared_distance(from, one)
  if lead != 0 { return lead > 0 }
  if @steps_off_flat(one) != @steps_off_flat(other) {
    return @steps_off_flat(one) < @steps_off_flat(other)
  }

  turn(from, one) < turn(from, other)
}

// It's negative for a climb.
spec fn Drainage.squared_fall(self, from: Cell, to: Cell) -> Int {
  fall = @level(from) - @level(to)
  fall * fall.abs()
}

spec fn squared_distance(from: Cell, to: Cell) -> Int {
  (grid.column(to) - grid.column(from)).abs() + (grid.row(to) - grid.row(from)).abs()
}

// `tilt_counts_steps_off_flat` proves that this is what its name says.
spec fn Drainage.steps_off_flat(self, cell: Cell) -> Int { @surface[cell] % tilts_per_meter }

// A neighbor's place in the order N, E, S, W, NE, SE, SW, NW.
spec fn turn(from: Cell, to: Cell) -> Int {
  match (grid.column(to) - grid.column(from), grid.row(to) - grid.row(from)) {
    (0, -1) => 0
    (1, 0) => 1
    (0, 1) => 2
    (-1, 0) => 3
    (1, -1) => 4
    (1, 1) => 5
    (-1, 1) => 6
    else => 7
  }
}

// Orders the ways down from a cell: by their slope, and then by the tilt. A diagonal step is √2
// times as long, so this compares twice the square of the slope, which is a whole number.
fn Drainage.steepness(self, from: Cell, to: Cell) -> (Int, Int) {
  fall = @level(from) - @level(to)
  is_diagonal = grid.column(from) != grid.column(to) and grid.row(from) != grid.row(to)
  (fall * fall * if is_diagonal { 1 } else { 2 }, @surface[from] - @surface[to])
}

// Every cell that water poured on `start` runs over, in order.
pub fn Drainage.route(self, start: Cell) -> List<Cell> {
  claim never panics
  claim terminates
  claim result.size > 0 and result[0] == start and is_on_edge(result[result.size - 1])
  claim every i in 1..result.size { @downstream(result[i - 1]) == result[i] }
  claim every i in 1..result.size { steps_between(result[i - 1], result[i]) == 1 }

  // The water never runs uphill, and never comes back to a cell.
  claim every i in 1..result.size { @level(result[i]) <= @level(result[i - 1]) }
  claim every cell in result { @level(cell) <= @level(start) }
  claim every j in 0..result.size {
    every i in 0..j { result[i] != result[j] }
  }

  var route: List<Cell> = [start], here = start
  while @downstream(here) is some(next) {
    decreases @surface[here]
    invariant route.size > 0 and route[0] == start and route[route.size - 1] == here
    invariant every j in 0..route.size {
      every i in 0..j { @surface[route[i]] > @surface[route[j]] }
    }

    route.push(next)
    here = next
  }

  route
}

// Each cell of the path is next to the one before, and the last is on the map's edge.
spec fn is_way_out(path: [Cell]) -> Bool {
  path.size > 0
    and is_on_edge(path[path.size - 1])
    and every i in 1..path.size { steps_between(path[i - 1], path[i]) <= 1 }
}

// A hollow fills no higher than its lowest rim: however you walk out from a cell, you cross ground
// that's at least as high as its water.
pub proof fn fills_no_higher_than_any_rim(drainage: Drainage, path: [Cell]) {
  require is_way_out(path)
  claim any rim in path { drainage.heights[rim] >= drainage.level(path[0]) }

  if path.size > 1 {
    fills_no_higher_than_any_rim(drainage, path[1..])
    pond_is_no_higher_than_neighbor(drainage, path[0], path[1])
  }
}

// And it fills no lower: its water runs out over no ground that's higher than itself.
pub proof fn runs_over_no_higher_ground(drainage: Drainage, start: Cell) {
  claim is_way_out(drainage.route(start))
  claim every cell in drainage.route(start) { drainage.heights[cell] <= drainage.level(start) }
}

// A way off a flat is a cell that's on the edge, or has a lower neighbor. Any other cell is one
// step further from one than the nearest of its level neighbors is.
pub proof fn tilt_counts_steps_off_flat(drainage: Drainage, cell: Cell) {
  spec steps = drainage.steps_off_flat(cell)
  claim (steps == 0)
    == (is_on_edge(cell) or any other: Cell {
      steps_between(cell, other) == 1 and drainage.level(other) < drainage.level(cell)
    })

  claim every other: Cell {
    if steps_between(cell, other) == 1 and drainage.level(other) == drainage.level(cell) {
      steps <= drainage.steps_off_flat(other) + 1
    }
  }

  claim steps == 0 or any other: Cell {
    steps_between(cell, other) == 1
      and drainage.level(other) == drainage.level(cell)
      and steps == drainage.steps_off_flat(other) + 1
  }
}
