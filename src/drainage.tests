import random
import ./grid { cell_at, columns, rows }
import ./hills

type Variety = Int where 1 <= it <= 30

fn land(height_at: fn(Int, Int) -> grid.Height) -> Heights {
  var heights: Heights = [0; cell_count]
  for cell in 0..cell_count { heights[cell] = height_at(grid.column(cell), grid.row(cell)) }
  heights
}

// A plain model of filling: raises the sea to each height in turn, and notes when it reaches each
// cell.
fn spill_levels(heights: Heights) -> Map<Cell, Int> {
  var levels = Map<Cell, Int>()
  for sea in Set.of(heights).keys().sorted() {
    var wet = levels.keys()
    for cell in 0..cell_count {
      if is_on_edge(cell) and heights[cell] == sea {
        levels[cell] = sea
        wet.push(cell)
      }
    }

    while wet.pop() is some(cell) {
      for next in Direction.all.filter_map(direction => neighbor(cell, direction)) {
        if heights[next] <= sea and not levels.has(next) {
          levels[next] = sea
          wet.push(next)
        }
      }
    }
  }

  levels
}

fn slope(levels: Map<Cell, Int>, from: Cell, to: Cell) -> F64 {
  (dx, dy) = (grid.column(to) - grid.column(from), grid.row(to) - grid.row(from))
  F64(levels[from] - levels[to]) / F64(dx * dx + dy * dy).sqrt()
}

// N, E, S, W, NE, SE, SW, NW. It's written out here, so that a change to Direction can't change it.
const compass = [(0, -1), (1, 0), (0, 1), (-1, 0), (1, -1), (1, 1), (-1, 1), (-1, -1)]

fn cells_around(cell: Cell) -> List<Cell> {
  compass.filter_map(
    ((dx, dy)) => cell_at(
      try grid.Column.of(grid.column(cell) + dx),
      try grid.Row.of(grid.row(cell) + dy),
    )
  )
}

// How far each cell is from a way off its flat, by a search that spreads out from the ways off.
fn steps_off_flats(levels: Map<Cell, Int>) -> Map<Cell, Int> {
  var steps = Map<Cell, Int>(), pending = Deque<Cell>()
  for cell in 0..cell_count {
    if is_on_edge(cell) or cells_around(cell).any(other => levels[other] < levels[cell]) {
      steps[cell] = 0
      pending.push_back(cell)
    }
  }

  while pending.pop_front() is some(cell) {
    for other in cells_around(cell) {
      if levels[other] == levels[cell] and not steps.has(other) {
        steps[other] = steps[cell] + 1
        pending.push_back(other)
      }
    }
  }

  steps
}

// Compares every cell's way down with the one that NOTES.md gives.
fn expect_definite_routes(heights: Heights) {
  drainage = Drainage.new(heights)
  levels = spill_levels(heights)
  steps = steps_off_flats(levels)
  for cell in 0..cell_count {
    if is_on_edge(cell) { continue }
    ranked = cells_around(cell).sorted_by(next => (-slope(levels, cell, next), steps[next]))
    expect drainage.downstream(cell) == ranked[0]
    expect drainage.is_pond(cell) == (levels[cell] > heights[cell])
    expect drainage.is_flat(cell) == (steps[cell] > 0)
  }
}

test "water runs straight down a plane" {
  drainage = Drainage.new(land((_, y) => 10 * y))
  expect drainage.route(cell_at(7, 3)) == [3, 2, 1, 0].map(y => cell_at(7, y))
}

test "water poured on the edge has already left the map" {
  drainage = Drainage.new(land((_, y) => 10 * y))
  expect drainage.route(cell_at(7, rows - 1)) == [cell_at(7, rows - 1)]
}

test "a diagonal has to fall √2 times as far to be as steep" {
  (fall, expected) = each((14, cell_at(6, 5)), (15, cell_at(6, 6)))
  drainage = Drainage.new(land((x, y) => match (x, y) {
    (5, 5) => 100
    (6, 5) => 90
    (6, 6) => 100 - fall
    else => if x > 6 { 0 } else { 200 }
  }))

  expect drainage.downstream(cell_at(5, 5)) == expected
}

test "on a flat, water takes a shortest way off" {
  height = each(0, 500, grid.max_height)
  drainage = Drainage.new(land((_, _) => height))
  for cell in 0..cell_count {
    (x, y) = (grid.column(cell), grid.row(cell))
    expect drainage.route(cell).size == 1 + min(min(x, columns - 1 - x), min(y, rows - 1 - y))
    expect not drainage.is_pond(cell)
  }
}

test "a hollow fills, and spills over its lowest rim" {
  notch = cell_at(columns - 1, 4)
  var heights = land((x, y) => if is_on_edge(cell_at(x, y)) { 90 } else { x })
  heights[notch] = 89
  drainage = Drainage.new(heights)
  for cell in 0..cell_count {
    if is_on_edge(cell) { continue }
    expect drainage.route(cell).last() == notch
    expect drainage.is_pond(cell) and drainage.level(cell) == 89
  }
}

test "the longest winding flat is still level" {
  drainage = Drainage.new(land((x, y) => {
    is_gap = x == if y % 4 == 0 { 1 } else { columns - 2 }
    is_floor = not is_on_edge(cell_at(x, y)) and (y % 2 == 1 or is_gap)
    if is_floor or (x, y) == (0, 1) { 5 } else { 6 }
  }))

  route = drainage.route(cell_at(1, rows - 2))
  expect route.size > 250 and route.all(cell => drainage.level(cell) == 5)
}

// Few different heights make many flats and ties, and more make many hollows.
test "on any land, ponds and slopes match a plain model" (seed: u32, variety: Variety) {
  var rng = random.new(seed)
  heights = land((_, _) => rng.below(variety) * (grid.max_height / variety))
  drainage = Drainage.new(heights)
  levels = spill_levels(heights)
  for cell in 0..cell_count {
    expect drainage.level(cell) == levels[cell]
    next = drainage.downstream(cell) else continue
    for other in Direction.all.filter_map(direction => neighbor(cell, direction)) {
      expect slope(levels, cell, next) >= slope(levels, cell, other)
    }
  }
}

test "equal ways down are taken in the order N, E, S, W, NE, SE, SW, NW" {
  (first, end) = each((0, 4), (1, 4), (2, 4), (3, 4), (4, 8), (5, 8), (6, 8), (7, 8))

  // Each low neighbor has a ditch of its own that falls away from the summit, so none is on a flat.
  var heights = land((x, y) => if (x - 15).abs() <= 2 and (y - 10).abs() <= 2 { 100 } else { 0 })
  for (dx, dy) in compass[first..end] {
    heights[cell_at(15 + dx, 10 + dy)] = 90
    heights[cell_at(15 + 2 * dx, 10 + 2 * dy)] = 80
  }

  (dx, dy) = compass[first]
  expect Drainage.new(heights).downstream(cell_at(15, 10)) == cell_at(15 + dx, 10 + dy)
}

test "of two equal slopes onto a flat, water takes the one that's nearer a way off" {
  var heights = land((_, _) => 10)
  heights[cell_at(15, 17)] = 20
  expect Drainage.new(heights).downstream(cell_at(15, 17)) == cell_at(15, 18)
}

test "on any land, each cell drains by the one definite route" (seed: u32, variety: Variety) {
  var rng = random.new(seed)
  step = each(1, grid.max_height / variety)
  expect_definite_routes(land((_, _) => rng.below(variety) * step))
}

test "on generated hills, each cell drains by the one definite route" (seed: u32) {
  var rng = random.new(seed)
  expect_definite_routes(hills.generate(edit rng))
}
