// A shaded picture of the land, with two by two pixels for each cell.
import colors { ColorSupport }
import ./grid { Cell, cell_at, column, row }
import ./hills
import ./paint { Paint, hex }
import ./site { Site }

pub const width = 2 * grid.columns
const height = 2 * grid.rows

pub const water = hex(0x2f7fd6)

// From the valleys to the summits. They get steadily lighter, so ridges stand out to any eye.
const tints = [
  hex(0x1b6428),
  hex(0x40803a),
  hex(0x6f9a4b),
  hex(0xa9b661),
  hex(0xd9c385),
  hex(0xecdcba),
  hex(0xffffff),
]

// Those of a terminal's 256 colors that pass for the tints. Left to choose from them all, it would
// round a dark green to gray, and a pale tan to pink.
const tints_of_256: List<Paint> = [
  hex(0x005f00),
  hex(0x008700),
  hex(0x5f8700),
  hex(0x5f875f),
  hex(0x5faf5f),
  hex(0x87af5f),
  hex(0xafaf5f),
  hex(0xafaf87),
  hex(0xd7af87),
  hex(0xd7d787),
  hex(0xd7d7af),
  hex(0xe4e4e4),
  hex(0xeeeeee),
  hex(0xffffff),
]

const oklab_of_256: List<(F64, F64, F64)> = tints_of_256.map(color => color.to_oklab())

// Land is drawn in its exact colors, or in the nearest of `tints_of_256`.
pub type Shades = exact | rounded

pub table shades_for(palette: ColorSupport) -> Shades {
  :ansi256                                      => :rounded
  :true_color or :ansi16 or :no_color or :plain => :exact
}

pub fn Shades.of_land(self, land: Paint) -> Paint {
  match self {
    :exact => land
    :rounded => rounded(land)
  }
}

// One color to stand for two pixels. A blend of two rounded ones would leave the scale again.
pub fn Shades.blend(self, upper: Paint, lower: Paint) -> Paint {
  match self {
    :exact => upper.mix(lower, 0.5)
    :rounded => upper
  }
}

// The picture is also kept rounded to 256 colors, since that's slow to do for every frame.
pub type Relief { pixels: List<Paint>, rounded_pixels: List<Paint> }

pub fn Relief.new(site: Site) -> Relief {
  var pixels = List.filled_by(width * height, at => ground(site, at % width, at / width))
  for cell in grid.all_cells {
    if not site.streams[cell] { continue }

    // A stream joins the northwest pixels of the cells that it runs over. On the edge, it ends.
    next = site.drainage.downstream(cell) else cell
    for (a, b) in [(cell, cell), (cell, next), (next, next)] {
      pixels[(row(a) + row(b)) * width + column(a) + column(b)] = water
    }
  }

  rounded_pixels = pixels.map(pixel => if pixel == water { water } else { rounded(pixel) })
  Relief { pixels, rounded_pixels }
}

// The upper and lower pixels in the left (0) or right (1) half of a cell.
pub fn Relief.half(self, cell: Cell, side: Int, shades: Shades = :exact) -> (Paint, Paint) {
  upper = 2 * row(cell) * width + 2 * column(cell) + side
  pixels = if shades is :rounded { @rounded_pixels[..] } else { @pixels[..] }
  (pixels[upper], pixels[upper + width])
}

// The color for a height, where 0 is the lowest ground and 1 is the highest.
pub fn tint(share: F64) -> Paint {
  position = share * F64(tints.size - 1)
  below = position.floor().to_int_clamped(0, tints.size - 2)
  tints[below].mix(tints[below + 1], position - F64(below))
}

// The nearest color for this land on a terminal with 256. Lightness counts double, since that's
// what shows ridges and valleys.
fn rounded(land: Paint) -> Paint {
  (lightness, a, b) = land.to_oklab()
  nearest = oklab_of_256.find_min_by(other => {
    (2.0 * (other.0 - lightness)).powi(2) + (other.1 - a).powi(2) + (other.2 - b).powi(2)
  }) else panic("the list isn't empty")

  tints_of_256[nearest]
}

fn ground(site: Site, x: Int, y: Int) -> Paint {
  if site.drainage.is_pond(cell_at(x / 2, y / 2)) { return water }

  (east, south) = (F64(x) / 2.0 - 0.25, F64(y) / 2.0 - 0.25)
  base = tint((level_at(site, east, south) - F64(hills.lowest)) / F64(hills.highest - hills.lowest))

  // The light comes from the northwest, as it does on printed maps.
  rise = level_at(site, east + 0.3, south + 0.3) - level_at(site, east - 0.3, south - 0.3)
  light = (rise / 60.0).tanh()
  if light > 0.0 {
    base.mix(paint.white, 0.08 * light)
  } else {
    base.mix(paint.black, -0.25 * light)
  }
}

// The level between cells' centers. Past the outermost centers, it stays as it is there.
fn level_at(site: Site, east: F64, south: F64) -> F64 {
  (x, y) = (east.clamp(0.0, F64(grid.columns - 1)), south.clamp(0.0, F64(grid.rows - 1)))
  (left, top) =
    (x.floor().to_int_clamped(0, grid.columns - 2), y.floor().to_int_clamped(0, grid.rows - 2))
  var level = 0.0
  for corner_y in top..=top + 1 {
    for corner_x in left..=left + 1 {
      weight = (1.0 - (x - F64(corner_x)).abs()) * (1.0 - (y - F64(corner_y)).abs())
      level += weight * F64(site.drainage.level(cell_at(corner_x, corner_y)))
    }
  }

  level
}

test "higher ground is always lighter" {
  for step in 0..100 {
    (low, high) = (tint(F64(step) / 100.0), tint(F64(step + 1) / 100.0))
    expect low.red + low.green + low.blue < high.red + high.green + high.blue
  }
}

test "water is drawn on every stream and pond, even at the map's edge, and nowhere else" {
  site = Site.new(each(1, 2, 3))
  relief = Relief.new(site)
  for cell in grid.all_cells {
    expect (relief.half(cell, 0).0 == water) == (site.streams[cell] or site.drainage.is_pond(cell))
  }
}

test "each dry pixel has the tint of the land around it, give or take its shade" {
  site = Site.new(each(1, 2, 3))
  relief = Relief.new(site)
  for cell in grid.all_cells {
    expect level_at(site, F64(column(cell)), F64(row(cell))) == F64(site.drainage.level(cell))

    near = grid.all_cells.filter(other => grid.steps_between(cell, other) <= 1)
    shares = near.map(other => F64(site.drainage.level(other) - 100) / 495.0).sorted()
    darkest = tint(shares[0]).mix(paint.black, 0.25)
    lightest = tint(shares[shares.size - 1]).mix(paint.white, 0.08)
    (left, right) = (relief.half(cell, 0), relief.half(cell, 1))
    for pixel in [left.0, left.1, right.0, right.1] {
      expect pixel == water or darkest.red <= pixel.red <= lightest.red
    }
  }
}
