import codec
import sha256

// A plain model of a catchment, which spreads upstream from its outlet and never asks for a route.
fn land_upstream(site: Site, outlet: Cell) -> Set<Cell> {
  var found = Set<Cell>(), pending: List<Cell> = [outlet]
  while pending.pop() is some(cell) {
    found.add(cell)
    for other in grid.Direction.all.filter_map(direction => grid.neighbor(cell, direction)) {
      if site.drainage.downstream(other) == cell { pending.push(other) }
    }
  }

  found
}

test "the gauge is on a stream, below a catchment that's worth walking" (seed: u32) {
  site = Site.new(seed)
  upstream = land_upstream(site, site.gauge)
  expect catchment_of(site.drainage, site.gauge) == grid.area_where(cell => upstream.has(cell))
  expect 130 <= upstream.size <= 240
  expect site.streams[site.gauge] and not site.drainage.is_pond(site.gauge)
}

test "a stream shows just where the rain of 14 cells has gathered" (seed: u32) {
  site = Site.new(seed)
  expect site.streams == grid.area_where(cell => land_upstream(site, cell).size >= 14)
}

test "a catchment may have 130 or 240 cells, but not 129 or 241" {
  (seed, size, is_offered) =
    each((207, 129, false), (108, 130, true), (74, 240, true), (1599, 241, false))
  var rng = random.new(seed)
  drainage = Drainage.new(hills.generate(edit rng))
  expect flows(drainage).has(size)
  expect place_gauge(0, drainage).map(site => land_upstream(site, site.gauge).size)
    == if is_offered { some(size) } else { none }
}

test "an answer that she couldn't plant is turned down" {
  expect can_close_loop(0, [1, 2]) and can_close_loop(0, [1, 2, 1])
  expect can_close_loop(0, grid.all_cells[1..=30]) and not can_close_loop(0, grid.all_cells[1..=31])
  expect not can_close_loop(0, []) and not can_close_loop(0, [1])
  expect not can_close_loop(0, [1, 0, 2]) and not can_close_loop(0, [1, 2, 2])
}

test "a seed always makes the same site" {
  expect Site.new(3) == Site.new(3) and Site.new(3).drainage != Site.new(4).drainage
}

// Stands for the heights and the gauges of all these hills.
fn fingerprint(seeds: [u32]) -> Text {
  sites = seeds.map(seed => Site.new(seed))
  described = sites.map(site => "{site.gauge} {site.drainage.heights}").join("\n")
  codec.hex(sha256.sha256(described)[..8])
}

fn gauge_and_land(seed: u32) -> (Int, Int, Text) {
  gauge = Site.new(seed).gauge
  (column(gauge), row(gauge), fingerprint([seed]))
}

// A class shares its hills by their number, so a change that fails these two tests gives its
// students different land. The first land that's made for number 16 has no place for a gauge.
test gauge_and_land {
  0          => (2, 16, "d3fb36cebe9791c6")
  1          => (20, 2, "f255c6644eb2de1c")
  16         => (11, 2, "f81293d960a888ce")
  42         => (5, 2, "0ca8995047c05a64")
  9999       => (28, 6, "9cf577973be2f2f5")
  4294967295 => (10, 2, "d98e29098c8b6c12")
}

test "the first hundred hills never change" {
  expect fingerprint(List.filled_by(100, seed => u32(seed))) == "b65d6cac592a9e02"
}

test "most hills have a place for a gauge, so a search for one is short" {
  var rng = random.new(1), usable = 0
  for _ in 0..100 {
    if place_gauge(0, Drainage.new(hills.generate(edit rng))) is not none { usable += 1 }
  }

  expect usable > 50
}
