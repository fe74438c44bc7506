// The colors of the shaded map: before the storm, in it, and while she mends.
import colors
import extra/tui
import ../fieldwork { Flags, StormAge, channels, rectangle, terrain }
import ../grid { Cell, Direction, cell_at }
import ../site { Site }
import ./player { Halves, Player }

// The colors of the ground on a cell, which a mark with a badge hides.
fn ground_colors(halves: Halves) -> List<tui.Color> {
  var found = List<tui.Color>()
  for half in halves {
    if half.text == "▀" { found.push(half.style.color) }
    if half.text is not "@" | "G" | "⚑" | "Y" | "N" | "♦" { found.push(half.style.background) }
  }

  found
}

// What a learner would call a color. The land under the clouds or outside the loop is duller.
pub type Hue = blue | red | yellow | dull

fn hue(color: tui.Color) -> Hue {
  :rgb(red, green, blue) = color else return :dull
  if red >= 200 and green <= 110 and blue <= 110 { return :red }
  if red >= 200 and green >= 170 and blue <= 70 { return :yellow }
  if Int(blue) - red >= 50 and green >= 110 { :blue } else { :dull }
}

pub fn ground_hues(halves: Halves) -> Set<Hue> {
  Set.of(ground_colors(halves).map(color => hue(color)))
}

// The hue that README.md promises a cell, once `rectangle` has been closed on hills 1.
pub fn hue_earned(site: Site, cell: Cell) -> Hue {
  is_enclosed = 4 <= grid.column(cell) <= 20 and 2 <= grid.row(cell) <= 12
  match (is_enclosed, site.drainage.route(cell).has(site.gauge)) {
    (true, true) => :blue
    (true, false) => :red
    (false, true) => :yellow
    (false, false) => :dull
  }
}

// From 0 for black to 1 for white.
fn lightness(color: tui.Color) -> F64 {
  [red, green, blue] = channels(color)
  colors.rgb(u8(red), u8(green), u8(blue)).to_oklab().0
}

fn luminance(color: tui.Color) -> F64 {
  light = channels(color).map(value => colors.srgb_to_linear(F64(value) / 255.0))
  0.2126 * light[0] + 0.7152 * light[1] + 0.0722 * light[2]
}

// WCAG's ratio, where 4.5 is enough for small text.
fn contrast(style: tui.Style) -> F64 {
  (one, other) = (luminance(style.color) + 0.05, luminance(style.background) + 0.05)
  max(one / other, other / one)
}

test "the map shows each cell's relief in its place, and the legend explains the marks" {
  player = Player.new()
  map = player.map()
  for cell in grid.all_cells {
    if cell == player.app.survey.site.gauge { continue }
    for side in 0..2 {
      (upper, lower) = player.app.relief.half(cell, side)
      style = map[cell][side].style
      expect style.color == upper.color() and style.background == lower.color()
    }
  }

  for entry in ["@ you", "G gauge", "⚑ flag", "● rope", "Y ran to gauge", "N ran elsewhere"] {
    expect player.sees(entry)
  }
}

test "with 256 colors, land runs from green through tan to white, even under a rope or a trail" (
  seed: u32,
  flags: Flags,
) {
  set_time_limit(120s)
  var player = Player.new(seed, palette: :ansi256)
  for flag in flags {
    player.go_to(flag)
    player.press("fc")
  }

  player.round_colors()
  map = player.map()
  site = player.app.survey.site
  for cell in grid.all_cells {
    near = [cell] + Direction.all.filter_map(direction => grid.neighbor(cell, direction))
    levels = near.map(other => site.drainage.level(other))
    for ground in ground_colors(map[cell]) {
      expect terrain(ground) is not :pink | :gray
      match terrain(ground) {
        :green => expect levels.any(level => level < 450)
        :tan => expect levels.any(level => level > 250)
        :white => expect levels.any(level => level > 500)
        :water => expect near.any(other => site.streams[other] or site.drainage.is_pond(other))
        :pink | :gray => {}
      }
    }

    if (site.streams[cell] or site.drainage.is_pond(cell)) and map[cell][0].text == "▀" {
      expect terrain(map[cell][0].style.color) is :water
    }
  }
}

test "with 256 colors, the scale runs from green through tan to white in the map's own colors" {
  var player = Player.new(palette: :ansi256)
  player.round_colors()
  scale = player.characters()[20][67..74].map(swatch => swatch.style.background)
  expect scale.map(color => terrain(color)) == [:green, :green, :green, :tan, :tan, :tan, :white]
  expect every i in 1..scale.size { lightness(scale[i - 1]) < lightness(scale[i]) }

  on_map = player.map().flat_map(halves => ground_colors(halves))
  expect scale[..6].all(color => on_map.has(color))
}

// Of the neighbors that differ clearly in `full`, how many differ the same way in `rounded`.
fn slopes_shown(full: [Halves], rounded: [Halves]) -> Int {
  var shown = 0
  for cell in grid.all_cells {
    for direction in [Direction.east, :south] {
      next = grid.neighbor(cell, direction) else continue
      [real, seen] = [full, rounded].map(map => {
        lightness(map[next][1].style.background) - lightness(map[cell][1].style.background)
      }) else panic("there are two maps")

      if real.abs() > 0.03 and real * seen > 0.0 { shown += 1 }
    }
  }

  shown
}

test "with 256 colors, as many slopes show as the nearest of all 256 would show" (seed: u32) {
  set_time_limit(120s)
  var plain = Player.new(seed), player = Player.new(seed, palette: :ansi256)
  full = plain.map()
  plain.round_colors()
  player.round_colors()
  expect slopes_shown(full, player.map()) >= slopes_shown(full, plain.map())
}

test "the storm leaves correct land blue, wrong land red and missed land yellow" {
  var player = Player.new()
  player.close_loop(rectangle)
  player.skip_storm()

  // She steps off the gauge to uncover it, and showing the answer changes no color.
  player.press("k" + each("", "a"))
  map = player.map()
  for cell in grid.all_cells {
    expect ground_hues(map[cell]) == Set.of([hue_earned(player.app.survey.site, cell)])
  }

  expect Set.of(grid.all_cells.map(cell => hue_earned(player.app.survey.site, cell))).size == 4
  screen = player.characters()
  expect [10, 11, 12].map(y => hue(screen[y][63].style.background)) == [Hue.blue, :red, :yellow]
}

test "with 256 colors, the storm doesn't redden a ridge that she rightly left out" {
  var player = Player.new()
  player.close_loop(rectangle)
  player.skip_storm()
  player.round_colors()
  map = player.map()
  for cell in grid.all_cells {
    [red, green, _] = channels(map[cell][1].style.background)
    if hue_earned(player.app.survey.site, cell) is :dull { expect red <= green }
  }
}

test "the storm paints the map alike for 256 colors and for full color" {
  var full = Player.new(), few = Player.new(palette: :ansi256)
  full.close_loop(rectangle)
  few.close_loop(rectangle)
  for keys in ["", "\x1b"] {
    full.press(keys)
    few.press(keys)
    expect full.map() == few.map()
  }
}

test "with 256 colors, the scale keeps its colors though the storm repaints the map" {
  var player = Player.new(palette: :ansi256)
  scale = copy player.characters()[20][63..]
  player.close_loop(rectangle)
  expect player.characters()[20][63..] == scale
  player.skip_storm()
  expect player.characters()[20][63..] == scale
}

fn Player.check_colors(self) {
  for cell, halves in @map() {
    for ground in ground_colors(halves) {
      [red, green, blue] = channels(ground)
      match @app.verdict(cell) {
        some(:wrong) => expect red > green + 60 and red > blue + 60
        some(:missed) => expect red > blue + 100 and green > blue + 100
        some(:correct) => expect blue > red
        some(:outside) | none => expect red <= green and red <= blue
      }
    }
  }
}

test "only a mistake is ever red or yellow in the storm" (seed: u32, others: Flags, age: StormAge) {
  set_time_limit(120s)
  var player = Player.new(seed)
  player.close_loop([cell_at(0, 0), cell_at(0, 20)] + others)
  for _ in 0..age { player.app.tick() }

  // She looks partway through the storm, and again once it has passed.
  for keys in ["", "\x1b"] {
    player.press(keys)
    player.check_colors()
    player.round_colors()
    player.check_colors()
  }
}

test "while she mends, the hills have their ordinary colors, and each mark is easy to read" (
  seed: u32,
  has_few_colors: Bool,
) {
  set_time_limit(120s)
  var player = Player.new(seed, palette: if has_few_colors { :ansi256 } else { :true_color })
  if has_few_colors { player.round_colors() }
  bare = player.map()

  // One loop misses most of the catchment, and the other takes in all the rest of the map.
  corners: List<Cell> = [0, cell_at(30, 0), cell_at(30, 20), cell_at(0, 20), 0]
  player.close_loop(corners[..each(2, 5)])
  player.skip_storm()
  score = player.app.final_score() else panic("her loop is closed")
  player.press("m")
  if has_few_colors { player.round_colors() }
  map = player.map()
  var marks = 0
  for cell in grid.all_cells {
    for side, half in map[cell] {
      if half.text == "▀" { expect half == bare[cell][side] }
      if half.text is "x" | "+" {
        expect contrast(half.style) >= 4.5 and terrain(half.style.background) is not :pink | :gray
        marks += 1
      }
    }
  }

  expect marks == score.wrong + score.missed
}
