// The screen's layout, and what each key does.
import extra/term_ui as ui
import extra/tui { Key, Run, Style }
import ./app { App }
import ./briefing
import ./grid { Direction }
import ./map_view
import ./messages
import ./relief
import ./sidebar

const screen_columns = 80
const screen_rows = 24

// How long water takes to cross a cell.
pub const water_pace = 90ms

// The arrows, vi's keys, and the number pad with Num Lock on or off.
table keys_to_walk(direction: Direction) -> List<Key> {
  :north     => [:up, :char('k'), :char('8')]
  :east      => [:right, :char('l'), :char('6')]
  :south     => [:down, :char('j'), :char('2')]
  :west      => [:left, :char('h'), :char('4')]
  :northeast => [:page_up, :char('9')]
  :southeast => [:page_down, :char('3')]
  :southwest => [:end, :char('1')]
  :northwest => [:home, :char('7')]
}

// Whether she pressed this key, in any form that it arrives in. Use it in place of `ui.is_pressed`.
fn is_pressed(key: Key) -> Bool {
  ui.is_pressed(key) or match key {
    :enter => ui.is_pressed(:char('j'), mods: :ctrl)      // a line feed, byte 10
    :backspace => ui.is_pressed(:char('h'), mods: :ctrl)  // byte 8
    :char(letter) if letter is 'a'..='z' => ui.is_pressed(:char(letter.upper_ascii()))
    else => false
  }
}

// This runs again after every key or timer, so the state only changes inside a handler.
pub fn show(edit app: App) {
  ui.with_size((columns, rows) => {
    if columns < screen_columns or rows < screen_rows {
      ui.text("Make the window at least {screen_columns} by {screen_rows}, or press q to quit.")
    } else {
      margins = ((columns - screen_columns) / 2, (rows - screen_rows) / 2)
      ui.column(height: :fill, padding: margins, () => field(app))
      handle_keys(edit app)
      if app.is_animating() and ui.every("water", water_pace) { app.tick() }
      if app.briefing is some(page) { briefing_dialog(edit app, page) }
    }
  })

  if is_pressed(:char('q')) { ui.quit() }
}

fn field(app: App) {
  ui.row(height: :fixed(grid.rows), gap: 1, () => {
    ui.canvas(width: :fixed(relief.width), (edit frame) => map_view.draw(edit frame, app))
    ui.column(width: :fill, () => sidebar.show(app))
  })

  ui.column(height: :fixed(2), () => ui.text(messages.current(app), style: Style {
    color: if app.is_refused() { :yellow } else { :usual },
  }))

  key_row(key_hints(app))
}

// A dialog takes every key, so it has to handle q itself.
fn briefing_dialog(edit app: App, page: briefing.Page) {
  ui.dialog("briefing", page.title, width: :fixed(74), () => {
    briefing.show(page)
    if is_pressed(:enter) or is_pressed(:char(' ')) { app.briefing = page.next() }
    if is_pressed(:escape) or is_pressed(:char('?')) { app.briefing = none }
    if is_pressed(:char('q')) { ui.quit() }
  })
}

// A key, and what it does.
type Hint = (Text, Text)

fn key_hints(app: App) -> List<Hint> {
  if app.storm is not none { return [("Esc", "skip the storm"), ("q", "quit")] }

  actions: List<Hint> = if app.survey.outcome is not none {
    [("c", "cup"), ("a", "answer"), ("m", "mend"), ("r", "retry"), ("n", "next"), ("p", "previous")]
  } else if app.survey.carried is not none {
    [("g/f/Space", "set down"), ("Esc", "cancel"), ("c", "cup")]
  } else {
    [("f", "flag"), ("g", "grab"), ("d", "remove"), ("u", "undo"), ("c", "cup"), ("Enter", "close")]
  }

  [("arrows", "walk")] + actions + [("v", "view"), ("?", "help"), ("q", "quit")]
}

// The longest row only has room for one space between hints, so their keys are set apart in bold.
fn key_row(hints: [Hint]) {
  spaced_width = hints.sum(((key, meaning)) => key.size + 1 + meaning.size) + 2 * (hints.size - 1)
  gap = if spaced_width <= screen_columns { "  " } else { " " }
  var runs = List<Run>()
  for i, (key, meaning) in hints {
    if i > 0 { runs.push(Run { text: gap }) }
    runs.push(Run { text: key, style: Style { bold: true } })
    runs.push(Run { text: " {meaning}", style: Style { dim: true } })
  }

  ui.styled_text(runs)
}

fn handle_keys(edit app: App) {
  if app.storm is not none {
    if is_pressed(:escape) { app.skip_storm() }
    return
  }

  for direction in Direction.all {
    for key in keys_to_walk(direction) {
      if is_pressed(key) { app.walk(direction) }
    }
  }

  if app.survey.carried is none {
    if is_pressed(:char('f')) or is_pressed(:char(' ')) { app.plant_flag() }
    if is_pressed(:char('g')) { app.grab() }
  } else {
    for key in [Key.char('g'), :char('f'), :char(' ')] {
      if is_pressed(key) { app.set_down() }
    }

    if is_pressed(:escape) { app.cancel_grab() }
  }

  if is_pressed(:char('d')) { app.remove_flag() }
  if is_pressed(:char('u')) or is_pressed(:backspace) { app.undo() }
  if is_pressed(:char('c')) { app.pour() }
  if is_pressed(:enter) { app.close_loop() }
  if is_pressed(:char('v')) { app.toggle_look() }
  if is_pressed(:char('?')) { app.briefing = :rules }
  if is_pressed(:char('n')) { app.leave_hills(:going_on) }
  if is_pressed(:char('p')) { app.leave_hills(:going_back) }

  // These wait for the score, so that a stray key can't spoil a loop or throw it away.
  if app.survey.outcome is not none {
    if is_pressed(:char('a')) {
      app.toggle_answer()
    } else if is_pressed(:char('r')) {
      app.try_again()
    } else if is_pressed(:char('m')) {
      app.mend()
    }
  }
}
