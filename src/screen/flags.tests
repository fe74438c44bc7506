// Planting flags and laying rope, and reworking a loop with g, d and u.
import ../fieldwork { Flags, four_flags, rectangle }
import ../grid { cell_at }
import ../rope
import ./player { Player }

test "the rope runs from flag to flag, and its loose end follows her" {
  (plant, pull) = each(("f", "u"), (" ", "\x7f"))
  var player = Player.new()
  player.go_to(cell_at(5, 10))
  player.press("{plant}jj{plant}ll")
  expect [(5, 10), (5, 11), (5, 12), (6, 12), (7, 12)].map(
    ((x, y)) => player.marks_on(cell_at(x, y))
  ) == ["⚑", "●", "⚑", "○", "@"]
  expect player.sees("Flags left 28")

  player.press(pull)
  expect player.marks_on(cell_at(5, 12)) == "" and player.marks_on(cell_at(6, 11)) == "○"
  expect player.sees("Flags left 29")
}

test "a closed rectangle is drawn with all four sides" {
  var player = Player.new()
  player.close_loop(rectangle)
  player.skip_storm()
  expect player.rope_shown() == grid.area_where(cell => {
    (x, y) = (grid.column(cell), grid.row(cell))
    4 <= x <= 20 and 2 <= y <= 12 and (x is 4 | 20 or y is 2 | 12)
  })
}

test "the rope that she sees is the rope that's scored" (seed: u32, others: Flags) {
  set_time_limit(120s)
  var player = Player.new(seed)
  site = player.app.survey.site
  player.press(each("", "v"))

  // No gauge is on the edge, so the first two flags are always allowed.
  player.walk_loop([cell_at(0, 0), cell_at(0, 20)] + others)
  posts = [site.gauge] + player.app.survey.flags
  expect player.rope_shown() == rope.along(posts)

  player.close_loop()
  player.skip_storm()
  expect player.rope_shown() == rope.along(posts + [site.gauge])
  expect player.app.survey.outcome?.enclosed == rope.enclosure(player.rope_shown())

  player.press("a")
  expect rope.enclosure(player.rope_shown())
    == grid.area_where(cell => site.drainage.route(cell).has(site.gauge))
}

test "d removes a flag, the rope joins its neighbors, and u puts it back in its place" {
  var player = Player.new()
  player.walk_loop(four_flags)
  place = each(0..4)
  others = four_flags[..place] + four_flags[place + 1..]
  player.press_at(four_flags[place], "d")
  expect player.app.survey.flags == others and player.sees("Flags left 27")
  expect player.sees("back in the bundle")
  expect player.rope_shown() == rope.along([cell_at(20, 2)] + others)

  player.press(each("u", "\x7f"))
  expect player.app.survey.flags == four_flags and player.sees("Flags left 26")
  expect player.sees("back in your loop") and player.app.survey.walker == four_flags[place]
}

test "d takes the latest flag on a cell, and never leaves two in a row on one" {
  var player = Player.new()
  player.walk_loop([cell_at(10, 5), cell_at(10, 15), cell_at(10, 5), cell_at(27, 4)])
  player.press_at(cell_at(10, 15), "d")
  expect player.sees("two in a row") and player.sees("Flags left 26")
  player.press_at(cell_at(10, 5), "d")
  expect player.app.survey.flags == [cell_at(10, 5), cell_at(10, 15), cell_at(27, 4)]
  player.close_loop()
  player.skip_storm()
  expect player.score_line() == "119 correctly enclosed, 9 wrongly enclosed, 93 missed. Match: 53%"
}

test "her only flag can be removed, and undoing goes back through that to the start" {
  var player = Player.new()
  player.press("jfd")
  expect player.sees("Flags left 30")
  player.press("u")
  expect player.app.survey.flags == [cell_at(20, 3)]
  player.press("u")
  expect player.sees("Flags left 30") and player.sees("latest flag is back in the bundle")
  player.press("u")
  expect player.sees("haven't planted a flag")
}

test "a flag that's moved keeps its place, and costs no flag" {
  var player = Player.new()
  player.walk_loop(four_flags)
  player.press_at(cell_at(25, 15), "g")
  player.go_to(cell_at(22, 15))
  expect player.sees("Flags left 26") and player.message().contains("to set it down")
  player.press(each("g", "f", " "))
  expect player.app.survey.flags == [four_flags[0], four_flags[1], cell_at(22, 15), four_flags[3]]
  expect player.sees("Flags left 26") and not player.sees("set down")
  player.close_loop()
  player.skip_storm()
  expect player.score_line() == "180 correctly enclosed, 17 wrongly enclosed, 32 missed. Match: 78%"
}

test "the ropes that are tied to a carried flag follow her, and no other loose end shows" {
  var player = Player.new()
  player.walk_loop([cell_at(20, 6), cell_at(20, 10), cell_at(16, 6), cell_at(16, 2)])
  player.press(each("", "v"))
  player.press_at(cell_at(20, 10), "g")
  player.go_to(cell_at(18, 8))
  expect player.cells_marked("○") == Set.of([cell_at(19, 7), cell_at(17, 7)])
  expect player.cells_marked("●")
    == Set.of([3, 4, 5].flat_map(y => [cell_at(16, y), cell_at(20, y)]))
  expect player.cells_marked("⚑")
    == Set.of([cell_at(20, 6), cell_at(18, 8), cell_at(16, 6), cell_at(16, 2)])

  // Only one rope is tied to the last flag.
  player.press("\x1b")
  player.press_at(cell_at(16, 2), "g")
  player.go_to(cell_at(14, 6))
  expect player.cells_marked("○") == Set.of([cell_at(15, 6)])
}

test "a carried flag shows beside her, but for a cup's letter, which it stands beside once it's down" {
  (planted, tested) = (cell_at(10, 5), cell_at(13, 14))
  var player = Player.new()
  player.press_at(tested, "c")
  player.wait_for_water()
  player.press_at(planted, "fg")
  expect player.marks_on(planted) == "@⚑"
  player.go_to(tested)
  expect player.marks_on(tested) == "@Y"

  player.press("gjj")
  expect player.marks_on(tested) == "⚑Y" and player.marks_on(planted) == ""
  expect player.sees("Flags left 29")
}

test "a flag can't be set down on its neighbors or the gauge, and Esc puts it back" {
  var player = Player.new()
  player.walk_loop(four_flags)
  (gauge, before_grab) = (cell_at(20, 2), player.frame.text())
  player.press_at(cell_at(10, 15), "g")
  for cell in [cell_at(10, 5), cell_at(25, 15), gauge] {
    player.press_at(cell, "g")
    expect player.sees("can't stand on") and player.sees("g/f/Space set down")
  }

  carrying = player.app.survey
  for key in ["\r", "u", "d"] {
    player.press("jk{key}")
    expect player.sees("First set it down") and player.app.survey == carrying
  }

  player.press("\x1b")
  expect player.frame.text() == before_grab
  for (cell, key, reason) in [
    (gauge, "g", "gauge can't be moved"),
    (cell_at(15, 10), "g", "nothing to grab"),
    (cell_at(10, 12), "d", "no flag here"),
  ] {
    player.press_at(cell, key)
    expect player.sees(reason)
  }

  player.press("u")
  expect player.app.survey.flags == four_flags[..3]
}

test "a flag that's set down where it stood leaves nothing more to undo" {
  var player = Player.new()
  player.walk_loop(four_flags)
  player.press_at(cell_at(10, 15), "gjkgu")
  expect player.app.survey.flags == four_flags[..3]
}

test "cups, v, help and q work while she carries a flag, and the screen still says how to set it down" {
  var player = Player.new()
  player.walk_loop(four_flags)
  player.press_at(cell_at(10, 15), "g")
  player.press_at(cell_at(13, 14), "cv")
  player.wait_for_water()
  expect player.sees("Yes: that water") and player.sees("0 low  9 high")

  // The keys that close the briefing don't reach the flag.
  player.press("?")
  player.press(each("\x1b", "  "))
  expect player.sees("g/f/Space set down  Esc cancel") and player.app.survey.flags == four_flags
  player.press("q")
  expect player.session.has_quit()
}

// She adds a flag to the rope, moves another and removes a third.
fn Player.after_reworking() -> Player {
  var player = Player.new()
  player.walk_loop(four_flags)
  player.press_at(cell_at(10, 12), "g")
  expect player.sees("Flags left 25")
  player.press_at(cell_at(6, 12), "g")
  player.press_at(cell_at(25, 15), "g")
  player.press_at(cell_at(22, 15), "g")
  player.press_at(cell_at(10, 15), "d")
  player
}

test "a flag that's added to the rope goes between that stretch's ends" {
  var player = Player.after_reworking()
  expect player.app.survey.flags
    == [cell_at(10, 5), cell_at(6, 12), cell_at(22, 15), cell_at(27, 4)]
  expect player.sees("Flags left 26")
  player.close_loop()
  player.skip_storm()
  expect player.score_line() == "181 correctly enclosed, 19 wrongly enclosed, 31 missed. Match: 78%"
}

test "where two stretches cross, she grabs the later one" {
  var player = Player.new()
  player.walk_loop([cell_at(10, 5), cell_at(24, 15), cell_at(10, 15), cell_at(24, 5)])
  player.press_at(cell_at(17, 10), "g")
  player.press_at(cell_at(17, 13), "g")
  expect player.app.survey.flags.size == 5 and player.app.survey.flags[3] == cell_at(17, 13)
  player.close_loop()
  player.skip_storm()
  expect player.score_line() == "109 correctly enclosed, 6 wrongly enclosed, 103 missed. Match: 50%"
}

test "with an empty bundle, she can move a flag but can't grab the rope" {
  thirty = List.filled_by(30, i => four_flags[i % 2])
  var player = Player.new()
  player.walk_loop(thirty)
  player.press_at(cell_at(10, 12), "g")
  expect player.sees("bundle is empty")
  player.press_at(cell_at(10, 15), "g")
  player.press_at(cell_at(12, 15), "g")
  expect player.app.survey.flags == thirty[..29] + [cell_at(12, 15)]

  player.press("d")
  player.press_at(cell_at(10, 12), "g")
  expect player.sees("Flags left 0") and player.sees("set down")
  player.press("\x1b")
  expect player.sees("Flags left 1") and player.app.survey.flags == thirty[..29]
}

test "u takes back one change for each press, and never moves her or returns a cup" {
  var player = Player.after_reworking()
  player.press("c")
  for (flags, words) in [
    ([four_flags[0], cell_at(6, 12), four_flags[1], cell_at(22, 15), four_flags[3]][..], "removed"),
    (four_flags[..1] + [cell_at(6, 12)] + four_flags[1..], "moved is back where it stood"),
    (four_flags, "back in the bundle"),
    (four_flags[..3], "back in the bundle"),
  ] {
    player.press("u")
    expect player.app.survey.flags == flags and player.sees(words)
    expect player.sees("Flags left {30 - flags.size}") and player.sees("Cups left  9")
    expect player.app.survey.walker == cell_at(10, 15)
  }
}
