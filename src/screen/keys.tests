// Which keys work when, the forms that they arrive in, and what a refused one says.
import ../app { App }
import ../fieldwork { rectangle }
import ../grid { cell_at }
import ./player { Player }

test "each key walks its own way" {
  (keys, dx, dy) = each(
    ("\x1b[Ak8", 0, -3),
    ("\x1b[Bj2", 0, 3),
    ("\x1b[Cl6", 3, 0),
    ("\x1b[Dh4", -3, 0),
    ("\x1b[5~9", 2, -2),
    ("\x1b[6~3", 2, 2),
    ("\x1b[F1", -2, 2),
    ("\x1b[H7", -2, -2),
  )
  var player = Player.new()
  player.press("k".repeat(21) + "h".repeat(31) + "33333" + keys)
  expect player.marks_on(cell_at(5 + dx, 5 + dy)) == "@"
}

test "the edge of the map stops her, and the warning goes at her next step" {
  var player = Player.new()
  player.press("k".repeat(21))
  expect player.sees("edge of the map")
  player.press("j")
  expect not player.sees("edge of the map")
}

test "a key that's refused is explained, and costs her nothing" {
  (earlier, key, reason) = each(
    ("kk", "k", "edge of the map"),
    ("", "f", "already tied here"),
    ("jfk", "f", "already tied here"),
    ("jf", "f", "already tied here"),
    ("j" + "jfkf".repeat(15) + "h", "f", "bundle is empty"),
    ("f", "u", "haven't planted a flag"),
    ("jc", "u", "haven't planted a flag"),
    ("jjfk", "d", "no flag here"),
    ("jfjfkfj", "d", "two in a row"),
    ("jflf7\r\x1b", "d", "loop is closed"),
    ("jflf7\r\x1b", "g", "loop is closed"),
    ("jfjj", "g", "nothing to grab"),
    ("jfkkf2", "g", "gauge can't be moved"),
    ("jjfkgj", "f", "can't stand on"),
    ("jfjfgk", " ", "can't stand on"),
    ("jfjfg", "d", "First set it down"),
    ("jfjfg", "\x7f", "First set it down"),
    ("cj".repeat(10), "c", "no cups left"),
    ("jf", "\r", "at least two flags"),
    ("jfk", "\r", "at least two flags"),
    ("jfjf", "\r", "Walk back to the gauge"),
    ("jf\rjf", "\r", "Walk back to the gauge"),
    ("jflf7\r\x1b", "u", "loop is closed"),
    ("jflf7\r\x1b", "\r", "loop is closed"),
    ("jf", "p", "throw away your flags"),
    ("jc", "p", "spent a cup"),
    ("jfc", "p", "spent a cup"),
  )
  var player = Player.new()
  player.press(earlier)
  before = player
  player.press(key)
  expect player.sees(reason) and player.app.survey == before.app.survey and player.app.storm is none

  // The map and the sidebar are as they were.
  expect player.frame.text().lines()[..21] == before.frame.text().lines()[..21]
}

test "before the storm, nothing gives the answer away or throws her loop away" {
  var player = Player.new()
  player.press("jfj")
  (before, survey) = (player.frame.text(), player.app.survey)
  player.press("arm")
  expect player.frame.text() == before
  player.press("n")
  expect player.app.survey == survey and player.sees("throw away your flags")
}

test "keys wait for the storm to pass, and then cups are free" {
  var player = Player.new()
  player.walk_loop([cell_at(5, 5), cell_at(5, 9)])
  player.press("c\r\rjc")
  expect player.app.survey.walker == player.app.survey.site.gauge and player.app.pouring is none
  player.wait_for_water()
  player.press("jc".repeat(11))
  player.wait_for_water()
  expect player.sees("that water") and player.sees("Cups left  plenty")
}

test "while the storm runs, only Esc and q work" {
  var player = Player.new()
  player.close_loop(rectangle)
  before = player.app
  for key in "kjlh12346789f gduc\r\x7fv?armnp".chars {
    player.press("{key}")
    expect player.app == before
  }

  player.press("q")
  expect player.session.has_quit()
}

// Between them, these let each key do all that it can.
table Stage    | turns: List<Text>    | columns: Int {
  at_start     | []                   | 80
  on_bare_land | ["jfj"]              | 80
  on_flag      | ["jflf"]             | 80
  carrying     | ["jflfgl"]           | 80
  at_gauge     | ["jflf7"]            | 80
  in_storm     | ["jflf7\r"]          | 80
  after_storm  | ["jflf7\r\x1b"]      | 80
  mending      | ["jflf7\r\x1b", "m"] | 80
  first_page   | ["jflf7?"]           | 80
  second_page  | ["jflf7?\r"]         | 80
  too_small    | []                   | 79
}

// The key in README.md that a byte stands for, if there is one.
fn key_meant(byte: u8) -> u8? {
  match byte {
    10 => '\r'
    8 => 127
    _ if "hjkl12346789f gducarmnpv?q\r\x7f\x1b".has(byte.lower_ascii()) => byte.lower_ascii()
    else => none
  }
}

fn Player.effect_of(self, keys: Str) -> (App, Bool) {
  var player = copy self
  player.press(keys)
  (player.app, player.session.has_quit())
}

test "at any stage, each byte does just what its key does, and any other does nothing" {
  set_time_limit(120s)
  stage = each(Stage.all)
  var player = Player.new(size: (stage.columns, 24))
  for keys in stage.turns { player.press(keys) }
  nothing = player.effect_of("")

  // Byte 3 is Ctrl-C, which ends the program.
  bytes = List.filled_by(128, code => u8(code)).filter(byte => byte != 3)
  misread = bytes.filter(byte => {
    meant = if key_meant(byte) is some(key) { player.effect_of("{Char(key)}") } else { nothing }
    player.effect_of("{Char(byte)}") != meant
  })

  expect misread.map(byte => Int(byte)) == []

  // Right after Esc, it's a key with Alt.
  expect bytes.all(byte => byte == 27 or player.effect_of("\x1b{Char(byte)}") == nothing)
}
