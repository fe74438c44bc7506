// Makes hills by growing valleys first, and raising the ground between them. That leaves ridges
// that a person can follow, which random bumps seldom do on so small a map.
//
// Nothing here says where water goes. Drainage works that out from the heights alone.
import math { pi }
import random { Rng }
import shading
import ./grid { Heights, cell_count, columns, rows }

// Distances are in cells, and heights are roughly in meters.
const valley_spacing = 3.6
const valley_gradient = 12.0
const hillside_gradient = 62.0
const lowland_gradient = 30.0
const roughness = 70.0

// The finished hills are stretched to this range. Their heights are rounded to the step, which
// leaves small flats on gentle ground.
pub const lowest = 100
pub const highest = 595
const height_step = 5

data Point { x: F64, y: F64 }

// A spot on the floor of a valley.
data Floor { at: Point, height: F64 }

// Smooth noise from -0.5 to 0.5.
data Noise { origin: Point, wavelength: F64 }

fn Noise.new(edit rng: Rng, wavelength: F64) -> Noise {
  Noise { origin: Point { x: 1000.0 * rng.float(), y: 1000.0 * rng.float() }, wavelength }
}

fn Noise.at(self, point: Point) -> F64 {
  (x, y) = (@origin.x + point.x / @wavelength, @origin.y + point.y / @wavelength)
  F64(shading.noise(shading.vec2(F32(x), F32(y)))) - 0.5
}

fn Point.distance(self, other: Point) -> F64 { (@x - other.x).hypot(@y - other.y) }

fn Point.toward(self, other: Point, share: F64) -> Point {
  Point { x: @x + (other.x - @x) * share, y: @y + (other.y - @y) * share }
}

fn center_of(cell: grid.Cell) -> Point {
  Point { x: F64(grid.column(cell)), y: F64(grid.row(cell)) }
}

fn between(edit rng: Rng, low: F64, high: F64) -> F64 { low + (high - low) * rng.float() }

// A random point that's at least `margin` from the map's edge.
fn inland_point(edit rng: Rng, margin: F64) -> Point {
  x = between(edit rng, margin, F64(columns - 1) - margin)
  Point { x, y: between(edit rng, margin, F64(rows - 1) - margin) }
}

fn edge_point(edit rng: Rng) -> Point {
  point = inland_point(edit rng, 0.0)
  match rng.below(4) {
    0 => Point { ..point, x: 0.0 }
    1 => Point { ..point, x: F64(columns - 1) }
    2 => Point { ..point, y: 0.0 }
    else => Point { ..point, y: F64(rows - 1) }
  }
}

pub fn generate(edit rng: Rng) -> Heights {
  floors = grow_valleys(edit rng)
  foot = Noise.new(edit rng, wavelength: 6.0)
  bumps = Noise.new(edit rng, wavelength: 3.5)
  var ground = List.filled_by(cell_count, cell => {
    point = center_of(cell)
    min(above_valleys(floors, point), above_lowlands(foot, point)) + roughness * bumps.at(point)
  })

  level_plateau(edit ground, inland_point(edit rng, 4.0))
  for _ in 0..2 { dig_hollow(edit ground, inland_point(edit rng, 3.0)) }
  to_heights(ground)
}

// One trunk valley reaches the middle of the map, and a few rivals start from the edge. Each new
// branch then joins whichever valley is nearest.
fn grow_valleys(edit rng: Rng) -> List<Floor> {
  var floors: List<Floor> = [Floor { at: edge_point(edit rng), height: 100.0 }]
  cut_valley(edit floors, edit rng, floors[0], inland_point(edit rng, 8.0))
  for _ in 0..14 {
    mouth = edge_point(edit rng)
    if nearest(floors, mouth).at.distance(mouth) > 2.0 * valley_spacing {
      floors.push(Floor { at: mouth, height: between(edit rng, 120.0, 240.0) })
    }
  }

  for _ in 0..120 {
    head = inland_point(edit rng, 3.0)
    junction = nearest(floors, head)
    if valley_spacing < junction.at.distance(head) < 2.0 * valley_spacing {
      cut_valley(edit floors, edit rng, junction, head)
    }
  }

  floors
}

fn nearest(floors: [Floor], point: Point) -> Floor {
  floors.min_by(floor => floor.at.distance(point)) else panic("the trunk valley is cut first")
}

// Cuts a gently bowed valley that climbs from `mouth` to `head`.
fn cut_valley(edit floors: List<Floor>, edit rng: Rng, mouth: Floor, head: Point) {
  length = mouth.at.distance(head)
  bow = between(edit rng, -0.18, 0.18)
  steps = (2.0 * length).ceil().to_int() else panic("a valley's length isn't a number")
  for step in 1..=steps {
    share = F64(step) / F64(steps)
    straight = mouth.at.toward(head, share)
    aside = bow * (pi * share).sin()
    at = Point {
      x: straight.x - aside * (head.y - mouth.at.y),
      y: straight.y + aside * (head.x - mouth.at.x),
    }

    floors.push(Floor { at, height: mouth.height + valley_gradient * length * share })
  }
}

// The ground rises from every valley floor. Where two of those slopes meet, there's a ridge. The
// floors are rounded, since a sharp one would become a string of puddles on the grid.
fn above_valleys(floors: [Floor], point: Point) -> F64 {
  heights =
    floors.map(floor => floor.height + hillside_gradient * floor.at.distance(point).hypot(0.9))
  heights.min() else panic("the trunk valley is cut first")
}

// The ground also rises from lowlands around the map, whose foot wanders so that the outer ridges
// don't follow the map's frame.
fn above_lowlands(foot: Noise, point: Point) -> F64 {
  (half_width, half_height) = (F64(columns - 1) / 2.0, F64(rows - 1) / 2.0)
  outward = (point.x / half_width - 1.0).hypot(point.y / half_height - 1.0)
  inland = 0.75 * half_height * (1.0 - outward) + 4.0 * foot.at(point)
  340.0 + inland * if inland > 0.0 { hillside_gradient } else { lowland_gradient }
}

// Cuts the top off the highest ground near a point.
fn level_plateau(edit ground: List<F64>, point: Point) {
  near = grid.all_cells.filter(cell => center_of(cell).distance(point) < 4.0)
  summit = near.map(cell => ground[cell]).max() else panic("the point is on the map")
  for cell in near { ground[cell] = min(ground[cell], summit - 45.0) }
}

fn dig_hollow(edit ground: List<F64>, point: Point) {
  for cell, edit height in ground {
    height -= 80.0 * max(1.0 - (center_of(cell).distance(point) / 2.0).powi(2), 0.0)
  }
}

fn to_heights(ground: [F64]) -> Heights {
  (some(bottom), some(top)) = (ground.min(), ground.max()) else panic("the map has cells")
  var heights: Heights = [0; cell_count]
  for cell, height in ground {
    steps = (height - bottom) / (top - bottom) * F64((highest - lowest) / height_step)
    heights[cell] = lowest + height_step * (steps.round().to_int() else panic("the land is flat"))
  }

  heights
}
