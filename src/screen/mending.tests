// Mending a loop after its storm. Its colors are tested with the rest, in shading and digits.
import ../fieldwork { four_flags }
import ../grid { cell_at }
import ../rope
import ./player { Player }

test "m keeps her place, her view and her own flags, and gives her fresh cups" {
  var player = Player.new()
  player.walk_loop(four_flags)
  player.press("cjc")
  player.close_loop()
  player.skip_storm()
  player.press("av")
  player.press_at(cell_at(25, 15), each("m", "cm"))
  expect player.app.survey.walker == cell_at(25, 15) and player.sees("0 low  9 high")

  // She and an x fill that cell, so she steps off its flag to see it.
  player.press("j")
  expect player.cells_marked("⚑") == Set.of(four_flags) and player.sees("Cups left  10")
  expect player.sees("Mend your loop") and not player.sees("Match")
  expect ["Y", "N", "♦"].all(glyph => player.cells_marked(glyph).size == 0)

  // Until the next storm, nothing shows the answer or starts again.
  mending = player.app
  player.press("arm")
  expect player.app == mending
  player.press("n")
  expect player.app.survey == mending.survey and player.sees("throw away your flags")
}

test "while she mends, the rope is laid back to the gauge, and f adds a last flag" {
  var player = Player.new()
  player.close_loop(four_flags)
  player.skip_storm()
  player.press("m")
  player.go_to(cell_at(5, 18))
  expect player.rope_shown() == rope.around(cell_at(20, 2), four_flags)
  expect player.cells_marked("○").size == 0

  player.press_at(cell_at(24, 1), "f")
  expect player.app.survey.flags == four_flags + [cell_at(24, 1)]
  expect player.rope_shown() == rope.around(cell_at(20, 2), player.app.survey.flags)

  // The last flag is now tied to the gauge too.
  player.press("g")
  player.go_to(cell_at(24, 2))
  expect [21, 22, 23].all(x => player.marks_on(cell_at(x, 2)).starts_with("○"))
}

test "she can grab the stretch back to the gauge, mend twice, and undo across a storm" {
  var player = Player.new()
  player.close_loop(four_flags)
  player.skip_storm()
  player.press("m")
  player.press_at(cell_at(23, 3), "g")
  player.press_at(cell_at(22, 5), "g")
  expect player.app.survey.flags == four_flags + [cell_at(22, 5)]
  player.close_loop()
  player.skip_storm()
  expect player.score_line()
    == "179 correctly enclosed, 28 wrongly enclosed, 33 missed. Match: 74% (retry)"

  player.press("m")
  player.press("u")
  expect player.app.survey.flags == four_flags
  player.close_loop()
  player.skip_storm()
  (key, seed) = each(("r", u32(1)), ("n", 2))
  player.press(key)
  expect player.frame.text() == Player.new(seed).frame.text()
  player.press("u")
  expect player.sees("haven't planted a flag")
}

test "the last storm's marks stay until she mends them, and new mistakes go unmarked" {
  var player = Player.new()
  player.close_loop(four_flags)
  player.skip_storm()
  player.press(each("a", "av"))
  player.press_at(cell_at(25, 15), "m")
  expect player.mistakes_shown() == (35, 32) and player.marks_on(cell_at(24, 12)).contains("x")
  expect player.sees("x still wrong") and player.sees("+ still missed")

  player.press("g")
  player.go_to(cell_at(19, 15))
  expect player.mistakes_shown() == (35, 32)
  player.press("g")
  expect player.mistakes_shown() == (9, 32) and not player.marks_on(cell_at(24, 12)).contains("x")
  expect not player.marks_on(cell_at(21, 14)).contains("+")

  player.press("u")
  expect player.mistakes_shown() == (35, 32)
  player.press_at(cell_at(25, 15), "g")
  player.press_at(cell_at(19, 15), "g")
  player.close_loop()
  player.skip_storm()
  expect player.mistakes_shown() == (9, 42) and player.marks_on(cell_at(21, 14)).contains("+")
  expect player.score_line()
    == "170 correctly enclosed, 9 wrongly enclosed, 42 missed. Match: 76% (retry)"
}

test "a second mending has the second storm's marks" {
  var player = Player.new()
  player.close_loop(four_flags)
  player.skip_storm()
  player.press("m")
  player.press_at(cell_at(23, 3), "g")
  player.press_at(cell_at(22, 5), "g")
  expect player.mistakes_shown() == (28, 32)
  player.close_loop()
  player.skip_storm()
  player.press("m")
  expect player.mistakes_shown() == (28, 33)

  // The next storm starts with none.
  player.press("\r")
  expect player.mistakes_shown() == (0, 0)
}

test "a cup's trail and letter cover the last storm's marks" {
  var player = Player.new()
  player.close_loop(four_flags)
  player.skip_storm()
  player.press("m")
  marked = player.cells_marked("x")
  player.press_at(cell_at(24, 12), "c")
  player.wait_for_water()
  route = player.app.survey.cups[0].route
  expect player.marks_on(route[0]) == "@N" and marked.has(route[1])
  expect player.cells_marked("x") == marked.difference(Set.of(route[..route.size - 1]))
}
