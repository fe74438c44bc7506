// A plain model of a catchment, which spreads upstream from the gauge and never asks for a route.
fn land_upstream(site: Site) -> Set<Cell> {
  var found = Set<Cell>(), pending: List<Cell> = [site.gauge]
  while pending.pop() is some(cell) {
    found.add(cell)
    for other in grid.Direction.all.filter_map(direction => grid.neighbor(cell, direction)) {
      if site.drainage.downstream(other) == cell { pending.push(other) }
    }
  }

  found
}

test "the gauge is on a stream, below a catchment that's worth walking" (seed: u32) {
  site = Site.new(seed)
  upstream = land_upstream(site)
  expect catchment_of(site.drainage, site.gauge) == grid.area_where(cell => upstream.has(cell))
  expect 130 <= upstream.size <= 240
  expect site.streams[site.gauge] and not site.drainage.is_pond(site.gauge)
}

test "a seed always makes the same site" {
  expect Site.new(3) == Site.new(3) and Site.new(3).drainage != Site.new(4).drainage
}

test "most hills have a place for a gauge, so a search for one is short" {
  var rng = random.new(1), usable = 0
  for _ in 0..100 {
    if place_gauge(0, Drainage.new(hills.generate(edit rng))) is not none { usable += 1 }
  }

  expect usable > 50
}
