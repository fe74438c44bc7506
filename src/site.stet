// The place where an exercise is set: some hills, and a gauge on one of their streams.
import random
import ./answer
import ./drainage { Drainage }
import ./grid { Area, Cell, cell_count, column, columns, row, rows }
import ./hills
import ./rope

pub const flags_in_bundle = 30

// With fewer flags, the rope would only run out and back.
pub const fewest_flags = 2

// A catchment is worth walking if it has this many cells, and leaves room for other valleys.
const smallest_catchment = 130
const largest_catchment = 240

// A stream shows on the map where the rain of this many cells has gathered.
const stream_flow = 14

pub type Site {
  pub readonly seed: u32,
  pub readonly drainage: Drainage,
  pub readonly gauge: Cell,
  pub readonly streams: Area,
  // Where to plant flags for a perfect score.
  pub readonly answer: List<Cell>,
}
  // The flags in the bundle are enough to enclose exactly the catchment.
  claim fewest_flags <= @answer.size <= flags_in_bundle and is_plantable(@gauge, @answer)
  claim rope.enclosure(rope.around(@gauge, @answer)) == catchment_of(@drainage, @gauge)
  // The gauge is on dry ground, below a catchment that's worth walking.
  claim @drainage.level(@gauge) == @drainage.heights[@gauge]
  claim smallest_catchment <= cells_drained(@drainage, @gauge) <= largest_catchment
  claim every cell in 0..cell_count {
    @streams[cell] == (cells_drained(@drainage, cell) >= stream_flow)
  }

// The number of cells whose rain runs over this one, counting its own.
spec fn cells_drained(drainage: Drainage, cell: Cell) -> Int {
  drained_from(drainage, cell, cell_count)
}

// The same, but only for the rain on the map's first so many cells.
spec fn drained_from(drainage: Drainage, cell: Cell, sources: Int) -> Int {
  require 0 <= sources <= cell_count

  if sources == 0 { return 0 }
  drained_from(drainage, cell, sources - 1) + Int(drainage.route(sources - 1).has(cell))
}

// No flag is on the gauge, or on the same cell as the flag before it.
pub spec fn is_plantable(gauge: Cell, flags: [Cell]) -> Bool {
  not flags.has(gauge) and every i in 1..flags.size { flags[i] != flags[i - 1] }
}

// Makes hills until some have a good place for a gauge. Most do.
pub fn Site.new(seed: u32) -> Site {
  claim result.seed == seed

  var rng = random.new(seed)
  loop {
    if place_gauge(seed, Drainage.new(hills.generate(edit rng))) is some(site) { return site }
  }
}

// Puts the gauge as far down the largest stream as it can go, on dry land and clear of the edge.
fn place_gauge(seed: u32, drainage: Drainage) -> Site? {
  flow = flows(drainage)
  spots = grid.all_cells.filter(cell => is_well_inland(cell) and not drainage.is_pond(cell))
  gauge = try spots.max_by(cell => flow[cell])
  if not smallest_catchment <= flow[gauge] <= largest_catchment { return none }

  flags = try answer.perfect_flags(catchment_of(drainage, gauge), gauge)
  if not can_close_loop(gauge, flags) { return none }
  Site {
    seed,
    drainage,
    gauge,
    streams: grid.area_where(cell => flow[cell] >= stream_flow),
    answer: flags,
  }
}

// Whether the rules would let her plant all these flags, and then close her loop.
fn can_close_loop(gauge: Cell, flags: [Cell]) -> Bool {
  claim result == (fewest_flags <= flags.size <= flags_in_bundle and is_plantable(gauge, flags))

  if not fewest_flags <= flags.size <= flags_in_bundle or flags.has(gauge) { return false }
  for i in 1..flags.size {
    if flags[i] == flags[i - 1] { return false }
  }

  true
}

fn is_well_inland(cell: Cell) -> Bool {
  2 <= column(cell) < columns - 2 and 2 <= row(cell) < rows - 2
}

// For each cell, the number of cells whose rain runs over it.
fn flows(drainage: Drainage) -> [Int; cell_count] {
  claim every cell in 0..cell_count { result[cell] == cells_drained(drainage, cell) }

  var flow = [0; cell_count]
  for source in 0..cell_count {
    invariant every cell in 0..cell_count { flow[cell] == drained_from(drainage, cell, source) }

    spec earlier = flow
    route = drainage.route(source)
    for step, cell in route {
      invariant every other in 0..cell_count {
        flow[other] == earlier[other] + Int(route[..step].has(other))
      }

      flow[cell] += 1
    }
  }

  flow
}

// All the land whose rain runs past the gauge.
pub fn catchment_of(drainage: Drainage, gauge: Cell) -> Area {
  claim every cell in 0..cell_count { result[cell] == drainage.route(cell).has(gauge) }

  grid.area_where(cell => drainage.route(cell).has(gauge))
}
