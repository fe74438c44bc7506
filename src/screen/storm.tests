// The storm as it runs, the score that it leaves, and the answer.
import ../fieldwork { rectangle, small_loop }
import ../grid { cell_at }
import ./player { Player }
import ./shading { ground_hues, hue_earned }

test "a cell gets its color just when its own drop passes the gauge or leaves the map" {
  var player = Player.new()
  site = player.app.survey.site
  routes = grid.all_cells.map(cell => site.drainage.route(cell))
  earned = grid.all_cells.map(cell => hue_earned(site, cell))
  player.close_loop(rectangle)
  while player.sees("/") {
    expect grid.all_cells.all(cell => player.app.verdict(cell) is none)
    player.wait_a_step()
  }

  for steps in 0..(routes.map(route => route.size).max() else 0) {
    map = player.map()
    drops = Set.of(routes.filter_map(route => route.get(steps)))
    for cell, route in routes {
      has_run = steps >= (route.find(site.gauge) else route.size)
      expect (player.app.verdict(cell) is not none) == has_run

      // The mark of a mistake hides a drop.
      is_marked = has_run and earned[cell] is :red | :yellow
      expect map[cell].any(half => half.text == "•") == (drops.has(cell) and not is_marked)
      expect ground_hues(map[cell]).all(seen => seen == if has_run { earned[cell] } else { :dull })
    }

    gauged = routes.count(route => route.find(site.gauge) is some(at) and at <= steps)
    expect player.frame.text().lines()[21].trim_end().ends_with("at the gauge: {gauged}")
    expect not player.sees("Match")
    player.wait_a_step()
  }

  expect player.sees("Match")
}

test "the storm marks and counts just the cells that a rectangle got wrong or missed" {
  var player = Player.new()
  site = player.app.survey.site
  (x, y) = (grid.column(site.gauge), grid.row(site.gauge))
  player.press(each("", "v"))
  player.close_loop([cell_at(x, 12), cell_at(4, 12), cell_at(4, y)])
  if each(true, false) { player.wait_for_water() } else { player.skip_storm() }

  (crosses, pluses) = (player.cells_marked("x"), player.cells_marked("+"))
  var correct = 0, wrong = 0, missed = 0
  for cell in grid.all_cells {
    is_enclosed = 4 <= grid.column(cell) <= x and y <= grid.row(cell) <= 12
    drains = site.drainage.route(cell).has(site.gauge)
    expect crosses.has(cell) == (is_enclosed and not drains)
    expect pluses.has(cell) == (drains and not is_enclosed)
    if is_enclosed and drains {
      correct += 1
    } else if is_enclosed {
      wrong += 1
    } else if drains {
      missed += 1
    }
  }

  expect player.sees("{correct} correctly enclosed, {wrong} wrongly enclosed, {missed} missed.")
  percent = 100 * correct / (correct + wrong + missed)
  expect player.sees("Match: {percent}%") and player.sees("Match {percent}%")
  for (name, count) in [("correct", correct), ("x wrong", wrong), ("+ missed", missed)] {
    expect player.frame.text()
      .lines()
      .any(line => line.contains(name) and line.trim_end().ends_with(" {count}"))
  }
}

test "walking the answer ends in a storm, and a perfect score" {
  var player = Player.new()
  player.walk_loop(player.app.survey.site.answer)
  expect player.sees("Press Enter")
  player.press("\r")
  expect player.sees("/") and not player.sees("Match")
  player.wait_for_water()
  expect player.sees("0 wrongly enclosed, 0 missed. Match: 100%") and player.sees("Well walked")
}

test "a loop that's one flag short of the answer isn't called perfect" {
  var player = Player.new()
  player.close_loop(copy player.app.survey.site.answer[1..])
  player.skip_storm()
  expect player.app.final_score() is some(score) and 90 <= score.percent() < 100
  expect not player.sees("100%") and not player.sees("Well walked")
}

test "after the storm, a shows a perfect loop and then her own again" {
  var player = Player.after_storm(1)
  player.press("a")
  expect player.cells_marked("⚑") == Set.of(player.app.survey.site.answer)
  expect player.sees("This loop of {player.app.survey.site.answer.size} flags")
  player.press("a")
  expect player.cells_marked("⚑") == Set.of(player.app.survey.flags)
}

test "the answer costs no flag, and its words give way to a cup's until her next step" {
  of_answer = "This loop of 14 flags would have scored 100%. The colors are still for your own."
  var player = Player.new(42)
  player.close_loop(small_loop)
  player.wait_for_water()
  expect not player.sees("ran to gauge")

  player.press("a")
  expect player.cells_marked("⚑").size == 14 and player.sees("Flags left 28")
  expect player.message().trim() == of_answer
  player.press_at(cell_at(10, 10), "c")
  player.wait_for_water()
  expect player.message().starts_with("Yes")
  player.press("k")
  expect player.message().trim() == of_answer

  player.press("a")
  expect player.score_line() == "32 correctly enclosed, 0 wrongly enclosed, 135 missed. Match: 19%"
  player.press("m")
  expect player.sees("ran to gauge")
}
