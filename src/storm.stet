// The storm as it's shown: a drop falls on every cell, and they all run along their routes
// together. A cell's verdict appears once its own drop has passed the gauge or left the map.
import ./grid { Area, Cell, cell_count }
import ./site { Site }

// For this many steps, the rain is still in the air.
const falling_steps = 14

pub type Storm { routes: Frozen<List<List<Cell>>>, gauge: Cell, age: Size = 0 }

// Each cell's drop takes the route that a cup would on these hills.
pub spec fn Storm.falls_on(self, site: Site) -> Bool {
  @gauge == site.gauge
    and @routes.size == cell_count
    and every cell in 0..cell_count { @routes[cell] == site.drainage.route(cell) }
}

pub fn Storm.new(site: Site) -> Storm {
  claim result.falls_on(site)

  Storm {
    routes: Frozen.of(List.filled_by(cell_count, cell => site.drainage.route(cell))),
    gauge: site.gauge,
  }
}

pub fn Storm.tick(edit self) { @age += 1 }

// How many cells each drop has run, or none while the rain is falling.
fn Storm.distance(self) -> Size? { Size.of(@age - falling_steps) }

pub fn Storm.is_over(self) -> Bool {
  @distance() is some(run) and @routes.all(route => run >= route.size)
}

// Slanting streaks, which move down and to the west.
pub fn Storm.rain(self) -> Area {
  grid.area_where(cell => {
    (x, y) = (grid.column(cell) + @age, grid.row(cell) - @age)
    @distance() is none and (x * x + 5 * x * y + 3 * y * y + y).floor_mod(13) < 2
  })
}

// The cells that have a drop on them now.
pub fn Storm.drops(self) -> Area {
  var drops: Area = [false; cell_count]
  run = @distance() else return drops
  for route in @routes {
    if route.get(run) is some(cell) { drops[cell] = true }
  }

  drops
}

pub fn Storm.is_decided(self, cell: Cell) -> Bool {
  @distance() is some(run) and (run >= @routes[cell].size or @has_reached_gauge(cell))
}

pub fn Storm.drops_gauged(self) -> Int { grid.all_cells.count(cell => @has_reached_gauge(cell)) }

fn Storm.has_reached_gauge(self, cell: Cell) -> Bool {
  @distance() is some(run) and @routes[cell].first_items(run + 1).has(@gauge)
}

test "the gauge counts one drop for each cell of its catchment" {
  place = Site.new(each(1, 2, 3))
  var storm = Storm.new(place)
  expect storm.drops_gauged() == 0 and not grid.all_cells.any(cell => storm.is_decided(cell))
  while not storm.is_over() { storm.tick() }

  expect grid.all_cells.all(cell => storm.is_decided(cell)) and not storm.drops().has(true)
  expect storm.drops_gauged()
    == site.catchment_of(place.drainage, place.gauge).count(drains => drains)
}

test "rain lands on every cell, and each drop then moves one cell downstream" {
  place = Site.new(1)
  var storm = Storm.new(place)
  while storm.rain().has(true) { storm.tick() }
  expect not storm.drops().has(false)

  while not storm.is_over() {
    before = storm.drops()
    reached = grid.all_cells
      .filter(cell => before[cell])
      .filter_map(cell => place.drainage.downstream(cell))
    storm.tick()
    expect storm.drops() == grid.area_where(cell => reached.has(cell))
  }
}
