// Draws the land, and what stands on it. A cell is two characters wide, so that it looks square.
import extra/tui { Frame, Style }
import ./app { App }
import ./grid { Cell }
import ./hills
import ./marks { Mark }
import ./paint { Paint }
import ./relief { Shades }
import ./rope
import ./score { Verdict }
import ./survey { Rigging }

// At most one mark for each cell. A later mark replaces an earlier one.
type Layer = [Mark?; grid.cell_count]

const empty_layer: Layer = [none; grid.cell_count]

pub fn draw(edit frame: Frame, app: App) {
  gear = gear_marks(app)
  (cups, mistakes, storm) = (cup_marks(app), mistake_marks(app), storm_marks(app))
  for cell in grid.all_cells {
    // A cup covers the mark of a mistake, and that covers the storm's water.
    finding = cups[cell] else mistakes[cell] else storm[cell]
    shown = marks_on(cell == app.survey.walker, gear[cell], finding)
    match app.look {
      :shaded => draw_shaded(edit frame, app, cell, shown)
      :digits => draw_digit(edit frame, app, cell, shown)
    }
  }
}

fn draw_shaded(edit frame: Frame, app: App, cell: Cell, shown: [Mark]) {
  verdict = app.verdict(cell)

  // The storm mixes its own colors from the exact ones, on any terminal.
  shades: Shades = if app.survey.outcome is none { app.shades() } else { :exact }
  for side in 0..2 {
    (x, y) = (2 * grid.column(cell) + side, grid.row(cell))
    (top, bottom) = app.relief.half(cell, side, shades)
    (upper, lower) = (weathered(top, app, verdict), weathered(bottom, app, verdict))
    if shown.get(side) is some(mark) {
      frame.put(x, y, mark.glyph, mark.style(shades.blend(upper, lower), verdict))
    } else {
      frame.put(x, y, "▀", Style { color: upper.color(), background: lower.color() })
    }
  }
}

// The digit runs from 0 in the valleys to 9 on the summits, and water has a ~ before it.
fn draw_digit(edit frame: Frame, app: App, cell: Cell, shown: [Mark]) {
  site = app.survey.site
  (x, y) = (2 * grid.column(cell), grid.row(cell))
  is_wet = site.streams[cell] or site.drainage.is_pond(cell)
  if is_wet { frame.put(x, y, "~", Style { color: :blue, bold: true }) }

  digit = 10 * (site.drainage.level(cell) - hills.lowest) / (hills.highest - hills.lowest + 1)
  color: tui.Color = if app.verdict(cell) is some(:correct) { :cyan } else { :usual }
  frame.put(x + 1, y, "{digit}", Style { color, dim: digit < 4, bold: digit > 6 })

  // A lone x or + covers the digit and not the ~, so that she can see which streams she got wrong.
  left = if is_wet and shown is [only] and only.is_mistake() { x + 1 } else { x }
  for side, mark in shown { frame.put(left + side, y, mark.glyph, mark.plain_style()) }
}

// Land is dark under the clouds, until the storm gives it a color.
fn weathered(ground: Paint, app: App, verdict: Verdict?) -> Paint {
  if verdict is some(known) { return marks.stained(ground, known) }
  if app.storm is none { ground } else { ground.without_warmth().mix(paint.black, 0.45) }
}

// A cell has room for two marks. She hides her gear, and not what the water has shown there.
fn marks_on(is_walker: Bool, gear: Mark?, finding: Mark?) -> List<Mark> {
  if is_walker {
    [some(Mark.walker), finding else gear].filter_map(mark => mark)
  } else {
    [gear, finding].filter_map(mark => mark)
  }
}

// Loose rope shows where it would lie if she tied it where she stands.
fn gear_marks(app: App) -> Layer {
  survey = app.survey
  (gauge, walker) = (survey.site.gauge, survey.walker)
  rigging = if app.shows_answer {
    Rigging { laid: [[gauge] + survey.site.answer + [gauge]] }
  } else {
    survey.rigging()
  }

  var layer = empty_layer
  for post in rigging.loose_from {
    for cell in rope.stretch(post, walker) {
      if cell != walker { layer[cell] = :loose_rope }
    }
  }

  for posts in rigging.laid { mark_area(edit layer, rope.along(posts), :rope) }
  for posts in rigging.laid {
    for post in posts { layer[post] = :flag }
  }

  if survey.carried is not none { layer[walker] = :flag }
  layer[gauge] = :gauge
  layer
}

fn storm_marks(app: App) -> Layer {
  var layer = empty_layer
  if app.storm is some(storm) {
    mark_area(edit layer, storm.rain(), :rain)
    mark_area(edit layer, storm.drops(), :runoff)
  }

  layer
}

// Those that the storm has found so far or, while she mends, those that she hasn't put right.
fn mistake_marks(app: App) -> Layer {
  var layer = empty_layer
  if app.survey.unmended() is some(mistakes) {
    mark_area(edit layer, mistakes.wrong, :wrong)
    mark_area(edit layer, mistakes.missed, :missed)
  } else {
    for cell in grid.all_cells {
      if app.verdict(cell) is some(verdict) { layer[cell] = marks.for_verdict(verdict) }
    }
  }

  layer
}

// Each cup leaves a trail, and its answer where it was poured. A running cup has no answer yet.
fn cup_marks(app: App) -> Layer {
  var layer = empty_layer
  finished = app.finished_cups()
  for cup in finished { mark_trail(edit layer, cup.route) }
  if app.pouring is some(pouring) { mark_trail(edit layer, pouring.cup.route[..=pouring.step]) }
  for cup in finished {
    layer[cup.source] = if cup.reaches_gauge { :cup_in } else { :cup_out }
  }

  if app.pouring is some(pouring) { layer[pouring.cup.route[pouring.step]] = :drop }
  layer
}

fn mark_area(edit layer: Layer, area: grid.Area, mark: Mark) {
  for cell in grid.all_cells {
    if area[cell] { layer[cell] = mark }
  }
}

fn mark_trail(edit layer: Layer, route: [Cell]) {
  for i in 1..route.size {
    (from, to) = (route[i - 1], route[i])
    layer[from] = marks.trail(grid.column(to) - grid.column(from), grid.row(to) - grid.row(from))
  }
}
