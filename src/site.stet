// The place where an exercise is set: some hills, and a gauge on one of their streams.
import random
import ./answer
import ./drainage { Drainage }
import ./grid { Area, Cell, cell_count, column, columns, row, rows }
import ./hills
import ./rope

pub const flags_in_bundle = 30

// A catchment is worth walking if it has this many cells, and leaves room for other valleys.
const smallest_catchment = 130
const largest_catchment = 240

// A stream shows on the map where the rain of this many cells has gathered.
const stream_flow = 14

pub type Site {
  pub readonly seed: u32,
  pub readonly drainage: Drainage,
  pub readonly gauge: Cell,
  pub readonly streams: Area,
  // Where to plant flags for a perfect score.
  pub readonly answer: List<Cell>,
}
  // The flags in the bundle are enough to enclose exactly the catchment.
  claim @answer.size <= flags_in_bundle
  claim rope.enclosure(rope.around(@gauge, @answer)) == catchment_of(@drainage, @gauge)

// Makes hills until some have a good place for a gauge. Most do.
pub fn Site.new(seed: u32) -> Site {
  var rng = random.new(seed)
  loop {
    if place_gauge(seed, Drainage.new(hills.generate(edit rng))) is some(site) { return site }
  }
}

// Puts the gauge as far down the largest stream as it can go, on dry land and clear of the edge.
fn place_gauge(seed: u32, drainage: Drainage) -> Site? {
  flow = flows(drainage)
  spots = grid.all_cells.filter(cell => is_well_inland(cell) and not drainage.is_pond(cell))
  gauge = try spots.max_by(cell => flow[cell])
  if not smallest_catchment <= flow[gauge] <= largest_catchment { return none }

  flags = try answer.perfect_flags(catchment_of(drainage, gauge), gauge)
  if flags.size > flags_in_bundle { return none }
  Site {
    seed,
    drainage,
    gauge,
    streams: grid.area_where(cell => flow[cell] >= stream_flow),
    answer: flags,
  }
}

fn is_well_inland(cell: Cell) -> Bool {
  2 <= column(cell) < columns - 2 and 2 <= row(cell) < rows - 2
}

// For each cell, the number of cells whose rain runs over it.
fn flows(drainage: Drainage) -> [Int; cell_count] {
  var flow = [0; cell_count]
  for source in 0..cell_count {
    for cell in drainage.route(source) { flow[cell] += 1 }
  }

  flow
}

// All the land whose rain runs past the gauge.
pub fn catchment_of(drainage: Drainage, gauge: Cell) -> Area {
  claim every cell in 0..cell_count { result[cell] == drainage.route(cell).has(gauge) }

  grid.area_where(cell => drainage.route(cell).has(gauge))
}
