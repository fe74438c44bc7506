// The window, the sidebar, the lines under the map and the row of keys.
import extra/tui
import ../fieldwork { rectangle }
import ../grid { Cell, cell_at }
import ../view
import ./player { Player }

test "she starts at the gauge" {
  player = Player.new(4294967295)
  expect player.marks_on(player.app.survey.site.gauge) == "@G"
  expect player.sees("Hills 4294967295") and not player.sees("…")
}

test "a large window has the map in its middle" {
  lines = Player.new(size: (101, 35)).frame.text().lines()
  expect lines[4].is_blank() and lines[5].starts_with(" ".repeat(10) + "▀")
}

test "a window that's too small says so, and only q works in it" {
  var player = Player.new(size: each((79, 24), (80, 23)))
  player.press("k")
  expect player.sees("at least 80 by 24")
    and player.app.survey.walker == player.app.survey.site.gauge
  player.press("q")
  expect player.session.has_quit()
}

test "the water waits while the window is too small" {
  var player = Player.new()
  if each(true, false) { player.close_loop(rectangle) } else { player.press("jjjc") }
  player.wait_a_step()
  before = player.app
  player.session.resize((79, 24))
  player.render()
  for _ in 0..50 { player.wait_a_step() }
  expect player.app == before

  player.session.resize((80, 24))
  player.render()
  player.wait_a_step()
  expect player.app != before
}

test "the sidebar gives the heights around her, laid out as on the map" {
  var player = Player.new()
  player.press("k".repeat(21) + "h".repeat(31) + "3")
  for y in 0..3 {
    levels = [0, 1, 2].map(x => "{player.app.survey.site.drainage.level(cell_at(x, y))}")
    expect player.sees(levels.join("  "))
  }
}

test "the sidebar puts a ~ on just the ponds, and dims just the lower neighbors" {
  var player = Player.new()
  land = player.app.survey.site.drainage
  (is_pond, is_flat) = each((true, true), (false, true), (false, false))
  here = grid.all_cells.first_where(cell => {
    not grid.is_on_edge(cell) and (land.is_pond(cell), land.is_flat(cell)) == (is_pond, is_flat)
  }) else panic("hills 1 has ponds, dry flats and slopes")

  player.go_to(here)

  screen = player.characters()
  for dy in -1..=1 {
    for dx in -1..=1 {
      cell = cell_at(grid.column(here) + dx, grid.row(here) + dy)
      shown = screen[6 + dy][68 + 5 * dx..72 + 5 * dx]
      sign = if land.level(cell) > land.heights[cell] { "~" } else { " " }
      expect shown.map(char => char.text).join("") == "{sign}{land.level(cell)}"
      expect shown[1].style.dim == (land.level(cell) < land.level(here))
      expect shown[1].style.reverse == (cell == here)
    }
  }
}

test "in the map's corner, the sidebar has no heights beyond it, and she can't slide along the edge" {
  var player = Player.new(42)
  player.go_to(cell_at(0, 0))
  beside_map = player.characters()[4..8].map(row => row[62..].map(char => char.text).join(""))
  expect beside_map.map(line => line.trim_end()) == [
    " Heights here (m)",
    "",
    "       175  150",
    "       190  170",
  ]

  player.press("l9")
  expect player.message().trim() == "That's the edge of the map."
  expect player.cells_marked("@") == Set.of([cell_at(1, 0)])
}

fn Player.message_colors(self) -> Set<tui.Color> {
  letters = @characters()[21..23].flat_map(row => row.filter(char => char.text != " "))
  Set.of(letters.map(letter => letter.style.color))
}

test "advice follows her progress in the usual color, and a refusal is yellow" {
  var player = Player.new(42)
  expect player.message()
    == "Fence in all the land whose rain runs past the gauge (G). Climb the slope beside it, and plant a flag wherever the ridge bends."
  expect player.message_colors() == Set.of([tui.Color.usual])

  player.press_at(cell_at(10, 10), "f")
  expect player.message()
    == "Follow the high ground that parts your stream from its neighbors, and come back down to the gauge on its other side."
  expect player.message_colors() == Set.of([tui.Color.usual])

  player.press("f")
  expect player.message().trim() == "The rope is already tied here. Walk on to plant the next flag."
  expect player.message_colors() == Set.of([tui.Color.yellow])
}

test "a retry's widest score fits, under the map and in the sidebar" {
  var player = Player.after_storm(1)
  player.press("r")
  is_perfect = each(true, false)
  player.close_loop(
    if is_perfect {
      player.app.survey.site.answer
    } else {
      [cell_at(30, 0), cell_at(30, 12), cell_at(0, 12), cell_at(0, 0)]
    }
  )

  player.skip_storm()
  lines = player.frame.text().lines().map(line => line.trim_end())
  expect lines[21].ends_with("% (retry)") and lines[13].ends_with(" (retry)")
  expect player.sees(if is_perfect { "Well walked!" } else { "where its rain went." })
  expect not player.sees("…")
}

test "the key row gives each key that she can use, in 80 columns" {
  working = "arrows walk f flag g grab d remove u undo c cup Enter close v view ? help q quit"
  var player = Player.new()
  for (keys, row) in [
    ("", working),
    ("jflfg", "arrows walk  g/f/Space set down  Esc cancel  c cup  v view  ? help  q quit"),
    ("g7\r", "Esc skip the storm  q quit"),
    ("\x1b", "arrows walk c cup a answer m mend r retry n next p previous v view ? help q quit"),
    ("m", working),
  ] {
    player.press(keys)
    expect player.frame.text().lines()[23].trim_end() == row
  }
}

// Loops seldom close by chance, so going home is a move of its own.
type Move = key(u8) | wait | go_to(Cell) | close_loop | resize(u8, u8)

test "any play keeps the screen whole" (seed: u32, moves: List<Move>) {
  set_time_limit(120s)
  var player = Player.new(seed)
  for move in moves {
    match move {
      :key(choice) => {
        events = player.session.active_events()
        player.session.send_event(events[choice % events.size])
      }
      :wait => player.session.advance(view.water_pace)
      :go_to(cell) => {
        player.go_to(cell)
        player.press("fc")
      }
      :close_loop => player.close_loop()
      :resize(columns, rows) => {
        player.session.resize((Int(columns), Int(rows)))
        player.render()
        player.session.resize((80, 24))
      }
    }

    player.render()
    expect not player.sees("…")
    expect player.app.briefing is not none
      or player.marks_on(player.app.survey.walker).starts_with("@")
  }
}
