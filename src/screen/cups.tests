// Test cups: how the water runs on the map, and what she's told about it.
import ../fieldwork
import ../grid { Cell, Direction, cell_at }
import ../view
import ./player { Player }

test "a cup's drop follows its route a cell at a time, and only then gives its answer" {
  (source, badge, words) =
    each((cell_at(13, 14), "Y", "Yes: that water"), (cell_at(3, 16), "N", "No: that water"))
  var player = Player.new()
  route = player.app.survey.site.drainage.route(source)
  player.go_to(source)
  player.press("c")
  for cell in route {
    expect player.cells_marked("♦") == Set.of([cell])
    expect not player.sees(words) and not player.marks_on(source).contains(badge)
    player.wait_a_step()
  }

  expect player.sees(words) and player.sees("Cups left  9")
  expect player.marks_on(source) == "@{badge}" and player.session.next_timeout() is none
}

test "a trail's arrows lead along the route" {
  arrows = Map.of_pairs([
    ("↑", Direction.north),
    ("→", :east),
    ("↓", :south),
    ("←", :west),
    ("↗", :northeast),
    ("↘", :southeast),
    ("↙", :southwest),
    ("↖", :northwest),
  ])
  var player = Player.new()
  player.go_to(cell_at(each(4, 15, 26), each(5, 10, 15)))
  player.press("c")
  player.wait_for_water()
  route = player.app.survey.cups[0].route
  for i in 2..route.size {
    // The gauge or the rope may share the cell, and the arrow comes after it.
    arrow = player.marks_on(route[i - 1]).last_bytes("↑".size)
    expect grid.neighbor(route[i - 1], arrows[arrow]) == route[i]
  }
}

test "a cup runs on behind the briefing" {
  var player = Player.new()
  player.press_at(cell_at(13, 14), "c?")
  for _ in 0..4s.ms() / view.water_pace.ms() { player.wait_a_step() }
  expect player.sees("Press Enter to go on")

  player.press("?")
  expect player.marks_on(cell_at(13, 14)) == "@Y" and player.sees("Cups left  9")
  expect player.message()
    == "Yes: that water ran past the gauge, so the spot is in the catchment. On flat ground it took the fewest steps to a way off."
}

test "standing on her own flag doesn't hide a cup's answer" {
  var player = Player.new()
  player.go_to(cell_at(13, 14))
  player.press("fc")
  player.wait_for_water()
  expect player.marks_on(cell_at(13, 14)) == "@Y"
}

test "cups that are poured in a hurry all leave their answers, until they run out" {
  var player = Player.new()
  player.go_to(cell_at(5, 10))
  player.press("cl".repeat(10) + "c")
  expect player.sees("no cups left")
  player.wait_for_water()
  for x in 5..15 {
    expect player.marks_on(cell_at(x, 10)).replace("○", "") is "Y" | "N"
  }
}

test "a cup that's refused isn't given the answer of the one that's still running" {
  var player = Player.new()
  site = player.app.survey.site
  player.press("cj".repeat(9))
  player.go_to(cell_at(13, 14))
  player.press("c")
  player.go_to(cell_at(3, 14))
  player.press("c")
  expect player.sees("no cups left") and not site.drainage.route(cell_at(3, 14)).has(site.gauge)

  player.wait_for_water()
  expect not player.sees("the spot is in the catchment")
  expect player.sees("back at the Y")
}

test "after the storm, a free cup shows the storm's own answer until her next step" {
  (source, badge) = each((cell_at(13, 14), "Y"), (cell_at(3, 16), "N"))
  var player = Player.after_storm(1)
  player.go_to(source)
  before = player.marks_on(source)
  expect before == if badge == "Y" { "@+" } else { "@" }
  player.press("c")
  player.wait_for_water()
  expect player.marks_on(source) == "@{badge}"
  player.press("lh")
  expect player.marks_on(source) == before
}

type Stroll = List<Direction> where it.size <= 4

test "a cup's answer points to where it was poured" (seed: u32, source: Cell, stroll: Stroll) {
  set_time_limit(120s)
  var player = if each(true, false) { Player.after_storm(seed) } else { Player.new(seed) }
  player.go_to(source)
  player.press("c")
  player.press(stroll.map(way => fieldwork.key_toward(way)).join(""))
  player.wait_for_water()

  site = player.app.survey.site
  drains = site.drainage.route(source).has(site.gauge)
  badge = if drains { "Y" } else { "N" }
  is_here = player.app.survey.walker == source
  words = player.message()
  expect words.contains("spot is in the catchment") == (is_here and drains)
  expect words.contains("spot is outside") == (is_here and not drains)
  expect words.contains("back at the {badge}") == not is_here
  expect words.contains("ran past the gauge") == drains and not words.contains("…")
  expect player.marks_on(source).contains(badge)
}

test "she's told that rain on the map's edge runs off it, though the ground slopes inland" {
  var player = Player.new(11)
  site = player.app.survey.site
  (source, below) = (cell_at(5, 0), cell_at(4, 1))
  expect site.drainage.level(source) - site.drainage.level(below) == 95
  expect site.drainage.route(below).has(site.gauge)

  player.go_to(source)
  player.press("c")
  player.wait_for_water()
  expect player.sees("No: that water") and player.sees("map's edge always runs off")
  player.press("?")
  expect player.sees("map's edge always runs off")
}

test "a cup says which way it went if its steepest ways down were tied" {
  yes = "Yes: that water ran past the gauge, so the spot is in the catchment."
  no = "No: that water left the map without passing the gauge, so the spot is outside."
  (seed, source, words) = each(
    (u32(13), cell_at(4, 9), "{yes} The steepest ways down were tied, and it went east."),
    (u32(2), cell_at(3, 14), "{no} The steepest ways down were tied, and it went west."),
    (u32(1), cell_at(19, 2), yes),
  )
  var player = if each(true, false) { Player.after_storm(seed) } else { Player.new(seed) }
  player.go_to(source)
  player.press("c")
  player.wait_for_water()
  expect player.message().trim() == words
}

test "a cup tells of its tie though she has walked on" {
  var player = if each(true, false) { Player.after_storm(2) } else { Player.new(2) }
  player.go_to(cell_at(3, 14))
  player.press("cjj")
  player.wait_for_water()
  expect player.message()
    == "The cup that you poured back at the N left the map without passing the gauge. The steepest ways down were tied, and it went west."
}

test "a cup that crosses a pond says what happened there" {
  var player = Player.new()
  player.go_to(
    grid.all_cells.first_where(cell => player.app.survey.site.drainage.is_pond(cell))
      else panic("hills 1 has a pond")
  )
  player.press("c")
  player.wait_for_water()
  expect player.sees("hollow")
}

test "a cup on a dry flat says so, and one on a plain slope speaks of neither" {
  var player = Player.new()
  site = player.app.survey.site
  land = site.drainage
  on_flat = each(true, false)
  source = grid.all_cells.first_where(cell => {
    route = land.route(cell)
    route.size > 2
      and not route.any(other => land.is_pond(other) or other == site.gauge)
      and route.any(other => land.is_flat(other)) == on_flat
  }) else panic("hills 1 has flats and slopes")

  player.go_to(source)
  player.press("c")
  player.wait_for_water()
  expect player.sees("No: that water") and not player.sees("hollow")
  expect player.sees("On flat ground") == on_flat
}

test "a cup crosses a flat or pond in the fewest steps, though another way off is closer" {
  (seed, start, words) = each(
    (
      u32(893),
      [cell_at(2, 10), cell_at(2, 11), cell_at(3, 12)],
      "Yes: that water ran past the gauge, so the spot is in the catchment. On flat ground it took the fewest steps to a way off.",
    ),
    (
      u32(4329),
      [cell_at(16, 7), cell_at(17, 6), cell_at(18, 5)],
      "No: that water left the map without passing the gauge, so the spot is outside. On the way it filled a hollow, and spilled over the lowest rim.",
    ),
  )
  var player = Player.new(seed)
  player.press_at(start[0], "c")
  player.wait_for_water()
  expect player.app.survey.cups[0].route.first_items(3) == start and player.message() == words
}

test "a cup's story stops at the gauge, whatever lies below it" {
  var player = Player.new(0)
  site = player.app.survey.site
  expect site.drainage.route(site.gauge).any(cell => site.drainage.is_flat(cell))
  player.press("c")
  player.wait_for_water()
  expect player.sees("Yes: that water") and not player.sees("hollow") and not player.sees("flat")
}
