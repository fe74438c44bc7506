// Starting afresh: on the same hills with r, or on others with n and p.
import ../fieldwork { small_loop }
import ../grid { Cell, cell_at }
import ./player { Player }

// The number of the hills that the sidebar names, and where she's drawn on them.
fn Player.whereabouts(self) -> (Int?, Set<Cell>) {
  (@frame.text().lines()[0].words().last()?.to_int(), @cells_marked("@"))
}

fn Player.is_at(self, hills: Int, x: Int, y: Int) -> Bool {
  @whereabouts() == (some(hills), Set.of([cell_at(x, y)]))
}

test "after the storm, r and n start afresh" {
  (seed, key, next) = each((u32(1), "r", u32(1)), (1, "n", 2), (4294967295, "n", 0))
  var player = Player.after_storm(seed)
  player.press("ac{key}")
  expect player.frame.text() == Player.new(next).frame.text()
}

test "after the storm, p leaves her flags, cups, marks and the answer behind" {
  var player = Player.new(42)
  player.press("c")
  player.close_loop(small_loop)
  player.skip_storm()
  expect player.score_line() == "32 correctly enclosed, 0 wrongly enclosed, 135 missed. Match: 19%"
  player.press(each("ap", "acp"))
  expect player.is_at(41, 21, 2) and player.sees("Flags left 30") and player.sees("Cups left  10")
  expect player.characters() == Player.new(41).characters()
  player.press("u")
  expect player.sees("haven't planted a flag")
}

test "p goes back though she has walked about, and she arrives at the gauge" {
  var player = Player.new(2)
  player.press("lllp")
  expect player.is_at(1, 20, 2) and player.frame.text() == Player.new(1).frame.text()
}

test "n takes back one p too many, and goes on though she has walked about" {
  var player = Player.new(0)
  player.press("pllln")
  expect player.is_at(0, 2, 16) and player.characters() == Player.new(0).characters()
  player.press("nn")
  expect player.is_at(2, 2, 13)
}

test "before hills 0 come the last, and p goes further back each time" {
  var player = Player.new(0)
  player.press("p")
  expect player.is_at(4294967295, 10, 2)
  player.press("p")
  expect player.is_at(4294967294, 2, 12)
  player.close_loop(small_loop)
  player.skip_storm()
  expect player.score_line() == "18 correctly enclosed, 0 wrongly enclosed, 128 missed. Match: 12%"
}

test "hills are the same by their number, by n and by p" (seed: u32) {
  set_time_limit(120s)
  by_number = Player.new(seed)
  var by_n = Player.after_storm(seed -% 1), by_p = Player.new(seed +% 1)
  by_n.press("n")
  by_p.press("p")
  for player in [by_n, by_p] {
    expect player.app.survey == by_number.app.survey
    expect player.characters() == by_number.characters()
  }
}

test "p is refused while she has a flag out, even in her hand, or has spent a cup" {
  var player = Player.new(3)
  player.press_at(cell_at(10, 10), "fp")
  expect player.sees("throw away your flags")
    and player.cells_marked("⚑") == Set.of([cell_at(10, 10)])
  player.press("gp")
  expect player.sees("throw away your flags") and player.sees("g/f/Space set down")
  player.press("\x1b")
  player.press("up")
  expect player.is_at(2, 2, 13)

  player.press_at(cell_at(10, 10), "cp")
  expect player.sees("spent a cup") and player.app.pouring is not none
  player.wait_for_water()
  player.press("p")
  expect player.sees("spent a cup") and player.sees("Cups left  9") and player.is_at(2, 10, 10)
}

test "n is refused while she has a flag out, even in her hand, or has spent a cup" {
  for_flags = "Going on to the next hills would throw away your flags. First close your loop, or return them all to the bundle."
  for_cup =
    "You've spent a cup on this loop, and going on would throw it away. Close your loop first."
  var player = Player.new(42)
  player.press_at(cell_at(10, 10), "fn")
  expect player.message() == for_flags and player.cells_marked("⚑") == Set.of([cell_at(10, 10)])
  player.press("gn")
  expect player.message() == for_flags and player.sees("g/f/Space set down")
  player.press("\x1b")
  player.press("ucn")
  expect player.message() == for_cup and player.app.pouring is not none
  player.wait_for_water()
  player.press("n")
  expect player.message() == for_cup and player.sees("Cups left  9") and player.is_at(42, 10, 10)
}

test "while she mends, n and p are refused until she has pulled up every flag" {
  (key, hills) = each(("p", u32(1)), ("n", 3))
  var player = Player.new(2)
  player.press("c")
  player.close_loop(small_loop)
  player.skip_storm()
  expect player.score_line() == "21 correctly enclosed, 0 wrongly enclosed, 152 missed. Match: 12%"
  player.press("m{key}")
  expect player.sees("throw away your flags") and player.cells_marked("⚑") == Set.of(small_loop)
  expect player.mistakes_shown() == (0, 152)

  for flag in small_loop { player.press_at(flag, "d") }
  player.press(key)
  expect player.characters() == Player.new(hills).characters()
    and player.app.survey.history.is_empty()
}

test "n and p do nothing in the storm or the briefing, and then keep her view" {
  (key, hills) = each(("p", u32(2)), ("n", 4))
  var player = Player.new(3)
  player.press("v")
  player.walk_loop(small_loop)
  player.press("\r{key}")
  player.wait_for_water()
  expect player.score_line() == "18 correctly enclosed, 0 wrongly enclosed, 214 missed. Match: 7%"
  for keys in ["?", "\r"] {
    player.press(keys)
    before = player.app
    player.press(key)
    expect player.app == before and player.sees("Press Enter to go on")
  }

  player.press("\r{key}")
  expect player.whereabouts() == Player.new(hills).whereabouts()
  expect player.sees("0 low  9 high") and not player.sees("▀")
  expect player.app.briefing is none
}

// Things that she does by the gauge. Each leaves her standing on it.
table Deed   | keys: Str {
  plant      | "jfk"
  grab       | "jgk"
  remove     | "jdk"
  undo       | "u"
  pour       | "c"
  close_loop | "jflf7\r"
  score      | "jflf7\r\x1b"
  mend       | "m"
  escape     | "\x1b"
  help       | "?"
  go_back    | "p"
}

type Deeds = List<Deed> where it.size <= 10

// The two ways to leave these hills.
table Departure | key: Str | way_back: Str | hills_on: Int | words: Str {
  on            | "n"      | "p"           | 1             | "going on"
  back          | "p"      | "n"           | -1            | "going back"
}

// What the key has to do is judged by the screen that she pressed it on.
fn Player.check_departure(self, departure: Departure) {
  hills = @app.survey.site.seed +% u32.wrap(departure.hills_on)
  var after = copy self
  after.press(departure.key)
  if @sees("skip the storm") or @sees("Press Enter to go on") {
    expect after.app == @app
  } else if @sees("Match") or (@sees("Flags left 30") and @sees("Cups left  10")) {
    expect after.app.survey.site.seed == hills
    expect after.frame.text() == Player.new(hills).frame.text()
    after.press(departure.way_back)
    expect after.app.survey.site == @app.survey.site
  } else {
    expect after.app.survey == @app.survey and after.app.pouring == @app.pouring
    words = after.message().lower_ascii()
    expect words.contains("would throw") and words.contains("spent a cup") != @sees("Cups left  10")
    expect Departure.all.all(other => words.contains(other.words) == (other == departure))
  }
}

test "whatever she has done, n and p either take her where she can come back from, or say why not" (
  seed: u32,
  deeds: Deeds,
  departure: Departure,
) {
  set_time_limit(120s)
  var player = Player.new(seed)
  player.check_departure(departure)
  for deed in deeds {
    player.press(deed.keys)
    player.check_departure(departure)
  }
}
