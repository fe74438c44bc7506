// The two pages that she reads before she sets out.
import ../grid { Direction }
import ../site { Site }
import ./player { Player }

// The words in the briefing's box, as one line.
fn Player.briefing(self) -> Text {
  @frame.text()
    .lines()
    .filter_map(line => line.split_text("│").get(1))
    .join(" ")
    .words()
    .list()
    .join(" ")
}

test "the briefing fits, holds her still, and closes without closing her loop" {
  var player = Player.new()
  player.press("jflf7")
  before = player.frame.text()
  player.press("?jfc")
  expect player.sees("A catchment is")
    and player.sees("Press Enter to go on")
    and not player.sees("…")
  player.press(each("\r\r", "  ", "?", "\x1b", "\rjfgd\r", "\r?", "\r\x1b"))
  expect player.frame.text() == before
}

test "q quits from the briefing" {
  var player = Player.new()
  player.press(each("?q", "?\rq"))
  expect player.session.has_quit()
}

test "the briefing gives the rules for diagonals and ties, and all the rest, in 80 by 24" {
  var player = Player.new()
  var pages = ""
  for key in ["?", "\r"] {
    player.press(key)
    pages.add(player.briefing())
    expect player.briefing().ends_with("Press Enter to go on.")

    // The box is whole, and leaves the row of keys below it in view.
    expect player.sees("╭") and player.sees("╯") and not player.sees("…") and player.sees("q quit")
  }

  for words in [
    "A catchment is all the land whose rain drains to one point.",
    "The ground under the rope counts as inside.",
    "Water takes the steepest way down.",
    "crosses a flat toward the nearest way off, and fills a hollow until it spills over the lowest rim.",
    "Rain on the map's edge always runs off it, whatever the slope.",
    "A diagonal step is about 1.4 times as long",
    "the same drop is less steep that way",
    "nearest a way off its flat or pond",
    "the first of N, E, S, W, NE, SE, SW, NW.",
    "arrows walk, as do h j k l; 7 9 1 3 go diagonally",
    "f or Space plant one of your 30 flags",
    "g grab the flag that you stand on, and carry it, or grab laid rope",
    "g, f or Space set down the flag that you're carrying",
    "Esc cancel the grab",
    "d remove the flag that you stand on",
    "u or Backspace undo your latest planting, move, addition or removal",
    "m after the storm, mend your loop as a retry",
    "n, p go on to the next hills, or back to the previous, after the storm or if you have all your flags and cups",
    "c pour one of your 10 test cups where you stand",
    "Enter back at the gauge, close the loop and call the storm",
    "v switch between shaded hills and height digits",
    "? read this again",
  ] {
    expect pages.contains(words)
  }
}

test "the briefing says that a flat is crossed in the fewest steps, and that 1.4 is for steepness" {
  var player = Player.new()
  player.press("?")
  expect player.briefing()
    .contains("on a flat or pond, \"nearest\" means the fewest steps, with a diagonal as one step.")
  expect player.briefing().contains("The 1.4 is only for steepness")
}

// How far each cell is from a way off its flat or pond, if a diagonal step has this length. It goes
// by the sidebar's heights alone, and never asks where the water runs.
fn distances_off_flat(site: Site, diagonal: F64) -> List<F64> {
  levels = grid.all_cells.map(cell => site.drainage.level(cell))
  var pending = grid.all_cells.filter(cell => Direction.all.any(way => {
    if grid.neighbor(cell, way) is some(next) { levels[next] < levels[cell] } else { true }
  }))

  var distances = List.filled(grid.cell_count, F64.infinity())
  for way_off in pending { distances[way_off] = 0.0 }
  while pending.pop() is some(cell) {
    for way in Direction.all {
      next = grid.neighbor(cell, way) else continue
      distance = distances[cell] + step_length(way, diagonal)
      if levels[next] == levels[cell] and distance < distances[next] {
        distances[next] = distance
        pending.push(next)
      }
    }
  }

  distances
}

fn step_length(way: Direction, diagonal: F64) -> F64 {
  if way.dx != 0 and way.dy != 0 { diagonal } else { 1.0 }
}

// She only knows the rules that she finds in the briefing. They have to leave her one way to pick.
test "a learner who follows the briefing can tell where any cell drains" (seed: u32) {
  var player = Player.new(seed)
  player.press("?")
  rules = player.briefing()
  diagonal = if rules.contains("√2") { 2.0.sqrt() } else { 1.0 }
  knows_of_flats = rules.contains("nearest a way off its flat or pond")
  diagonal_on_flat = if rules.contains("with a diagonal as one step") { 1.0 } else { diagonal }
  order = (rules.cut_text("the first of ").1 else "").cut('.').0.split_text(", ").list()

  land = player.app.survey.site.drainage
  off_flat = distances_off_flat(player.app.survey.site, diagonal_on_flat)
  for cell in grid.all_cells {
    if grid.is_on_edge(cell) { continue }
    ranked = Direction.all
      .map(way => {
        next = grid.neighbor(cell, way) else panic("an inland cell has all eight neighbors")
        rise = F64(land.level(next) - land.level(cell)) / step_length(way, diagonal)
        letters = ["N", "", "S"][way.dy + 1] + ["W", "", "E"][way.dx + 1]
        (
          (rise, if knows_of_flats { off_flat[next] } else { 0.0 }, order.find(letters) else 0),
          next,
        )
      })
      .sorted_by(choice => choice.0)

    expect land.downstream(cell) == ranked[0].1 and ranked[0].0 != ranked[1].0
  }
}
