// The map of height digits, which is for terminals with few colors.
import colors { ColorSupport }
import ../fieldwork { Flags, StormAge, four_flags, rectangle }
import ../grid { Cell, cell_at }
import ./player { Player, hurry_to, marks_in, plant_all }
import ./shading { hue_earned }

test "v shows each cell's height as a digit, and that lasts to the next hills" {
  var player = Player.after_storm(1)
  player.press("vn")
  site = player.app.survey.site
  for cell, halves in player.map() {
    if cell == site.gauge { continue }
    is_wet = site.streams[cell] or site.drainage.is_pond(cell)
    expect marks_in(halves)
      == "{if is_wet { "~" } else { " " }}{site.drainage.level(cell) / 50 - 2}"
  }

  player.press("v")
  expect player.frame.text() == Player.new(2).frame.text()
}

test "on the map of digits, the storm gives its verdicts in the terminal's own colors" {
  var player = Player.new()
  player.close_loop(rectangle)
  player.skip_storm()
  player.press("v")
  map = player.map()
  for cell in grid.all_cells {
    if cell == player.app.survey.site.gauge { continue }
    colors = map[cell].map(half => half.style.color)
    earned = hue_earned(player.app.survey.site, cell)
    expect colors.has(:cyan) == (earned is :blue)
    expect colors.has(:red) == (earned is :red)
    expect colors.has(:yellow) == (earned is :yellow)
  }
}

test "on the map of digits, a stream that she missed still shows, after the storm and as she mends" {
  var player = Player.new(palette: :no_color)
  player.close_loop([cell_at(18, 5), cell_at(22, 5)])
  player.skip_storm()
  player.press(each("", "m"))
  expect [(19, 6), (18, 6), (19, 5), (21, 3), (5, 6)].map(
    ((x, y)) => player.marks_on(cell_at(x, y))
  ) == ["~+", "+2", "●1", "●x", "~3"]
  expect player.map().count(halves => marks_in(halves) == "~+") == 24
}

test "on the map of digits, a stream that she wrongly enclosed still shows" {
  var player = Player.new()
  player.press("v")
  player.close_loop([cell_at(2, 2), cell_at(2, 10), cell_at(18, 10)])
  player.skip_storm()
  expect player.score_line() == "89 correctly enclosed, 74 wrongly enclosed, 123 missed. Match: 31%"
  expect [(5, 6), (4, 6), (20, 6)].map(((x, y)) => player.marks_on(cell_at(x, y)))
    == ["~x", "x4", "~+"]
}

test "on the map of digits, she mends with the storm's marks on ordinary digits" {
  var player = Player.new(palette: each(ColorSupport.ansi16, :no_color))
  bare = player.map()
  player.close_loop(four_flags)
  player.skip_storm()
  stormy = player.map()
  player.press("m")
  map = player.map()
  for cell in grid.all_cells {
    for side, half in map[cell] {
      if half.text is "x" | "+" {
        expect half == stormy[cell][side] and half.style.reverse
      } else if half.text is not "@" | "G" | "⚑" | "●" {
        expect half == bare[cell][side]
      }
    }
  }

  expect player.mistakes_shown() == (35, 32)
}

// The shaded map shows a cell's marks and no other text, so it says what the digits have to fit in.
fn Player.check_digits(self) {
  var digits = copy self
  digits.app.toggle_look()
  digits.render()
  site = @app.survey.site
  (shaded, map) = (@map(), digits.map())
  for cell in grid.all_cells {
    marks = shaded[cell].map(half => half.text).filter(glyph => glyph != "▀")
    is_wet = site.streams[cell] or site.drainage.is_pond(cell)
    digit = site.drainage.level(cell) / 50 - 2
    expect map[cell].map(half => half.text).join("") == match marks {
      [] => "{if is_wet { "~" } else { " " }}{digit}"
      [mark] if is_wet and mark is "x" | "+" => "~{mark}"
      [mark] => "{mark}{digit}"
      else => marks.join("")
    }
  }
}

test "on the map of digits, every cell shows its marks, and no lone x or + hides its water" (
  seed: u32,
  others: Flags,
  age: StormAge,
  source: Cell,
) {
  set_time_limit(120s)
  var player = Player.new(seed)
  plant_all(edit player.app, [cell_at(0, 0), cell_at(0, 20)] + others)
  hurry_to(edit player.app, player.app.survey.site.gauge)
  player.press("\r")
  for _ in 0..age { player.app.tick() }

  // She looks partway through the storm, after it, at the answer, as she mends, and at a cup.
  for keys in ["", "\x1b", "a", "m"] {
    player.press(keys)
    player.check_digits()
  }

  player.press_at(source, "c")
  player.wait_for_water()
  player.check_digits()
}
