// A learner at the screen, for the tests in this folder. A Session runs the view with no terminal.
import colors { ColorSupport }
import extra/term_ui as ui
import extra/tui
import ../app { App }
import ../fieldwork
import ../grid { Cell }
import ../view

pub data Player { app: App, session: ui.Session, frame: tui.Frame = tui.Frame.new((0, 0)) }

pub fn Player.new(
  seed: u32 = 1,
  size: (Int, Int) = (80, 24),
  palette: ColorSupport = :true_color,
) -> Player {
  var player = Player { app: App.new(seed, palette), session: ui.Session.new(size) }
  player.render()
  player
}

// For a test that needs a score, and doesn't mind which. She has spent a cup too.
pub fn Player.after_storm(seed: u32) -> Player {
  var player = Player.new(seed)
  player.press("c")
  player.close_loop(fieldwork.tiny_loop(player.app.survey.site.gauge))
  player.skip_storm()
  player
}

pub fn Player.render(edit self) {
  @frame = @session.render((edit provider) => with ui.View = edit provider { view.show(edit @app) })
}

// What she does

pub fn Player.press(edit self, keys: Str) {
  @session.send_keys(keys)
  @render()
}

pub fn Player.go_to(edit self, cell: Cell) {
  @press(fieldwork.keys_between(@app.survey.walker, cell))
}

pub fn Player.press_at(edit self, cell: Cell, keys: Str) {
  @go_to(cell)
  @press(keys)
}

// Plants these flags, and walks back to the gauge.
pub fn Player.walk_loop(edit self, flags: [Cell]) {
  for flag in flags { @press_at(flag, "f") }
  @go_to(@app.survey.site.gauge)
}

// Plants any further flags, and closes her loop at the gauge. The storm is then running.
pub fn Player.close_loop(edit self, flags: [Cell] = []) {
  @walk_loop(flags)
  @press("\r")
}

pub fn Player.skip_storm(edit self) { @press("\x1b") }

pub fn Player.wait_a_step(edit self) {
  @session.advance(view.water_pace)
  @render()
}

pub fn Player.wait_for_water(edit self) {
  while @app.is_animating() { @wait_a_step() }
}

// These two skip the view, since running it at each step would take most of a long test's time.
pub fn hurry_to(edit app: App, cell: Cell) {
  for direction in fieldwork.directions(app.survey.walker, cell) { app.walk(direction) }
}

pub fn plant_all(edit app: App, flags: [Cell]) {
  for flag in flags {
    hurry_to(edit app, flag)
    app.plant_flag()
  }
}

// What she sees

pub fn Player.sees(self, text: Str) -> Bool { @frame.text().contains(text) }

// The two lines under the map, as one.
pub fn Player.message(self) -> Text {
  @frame.text().lines()[21..23].map(line => line.trim()).join(" ")
}

pub fn Player.score_line(self) -> Text { @frame.text().lines()[21].trim_end() }

// Each character on the screen with its style, by row and then by column.
pub fn Player.characters(self) -> List<List<tui.Run>> {
  @frame.runs().map(line => line.flat_map(run => run.text.char_list()
    .map(char => tui.Run { text: "{char}", style: run.style })))
}

// The two characters that show a cell.
pub type Halves = List<tui.Run>

// What's drawn on each cell. Every test reads the map through this.
pub fn Player.map(self) -> List<Halves> {
  screen = @characters()
  grid.all_cells.map(cell => copy screen[grid.row(cell)][2 * grid.column(cell)..][..2])
}

// A cell's characters, leaving out the blocks that bare ground is painted with.
pub fn marks_in(halves: Halves) -> Text { halves.map(half => half.text).join("").replace("▀", "") }

pub fn Player.marks_on(self, cell: Cell) -> Text { marks_in(@map()[cell]) }

// The cells that show any of these glyphs.
pub fn Player.cells_marked(self, glyphs: Str) -> Set<Cell> {
  map = @map()
  Set.of(grid.all_cells.filter(cell => map[cell].any(half => glyphs.contains(half.text))))
}

// The cells that show a tied rope, or a post that it's tied to.
pub fn Player.rope_shown(self) -> grid.Area {
  cells = @cells_marked("●⚑G")
  grid.area_where(cell => cells.has(cell))
}

// How many cells are marked x, and how many +.
pub fn Player.mistakes_shown(self) -> (Int, Int) {
  (@cells_marked("x").size, @cells_marked("+").size)
}

// Rounds the screen's colors as a terminal with only 256 of them would show them.
pub fn Player.round_colors(edit self) {
  var terminal = tui.Pane.new(80, 24, 0)
  _ = terminal.push(@frame.runs().map(line => tui.format_runs(line, :ansi256)).join("\r\n"))
  @frame = terminal.frame(0)
}
