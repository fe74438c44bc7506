import ./fieldwork { Flags, four_flags, small_loop }
import ./grid { Cell, cell_at }
import ./rope
import ./site { Site }
import ./screen/player { Player, hurry_to, plant_all }

test "after the storm, r and n start afresh" {
  (seed, key, next) = each((u32(1), "r", u32(1)), (1, "n", 2), (4294967295, "n", 0))
  var player = Player.after_storm(seed)
  player.press("ac{key}")
  expect player.frame.text() == Player.new(next).frame.text()
}

test "m keeps her place, her view and her own flags, and gives her fresh cups" {
  var player = Player.new()
  player.walk_loop(four_flags)
  player.press("cjc")
  player.close_loop()
  player.skip_storm()
  player.press("av")
  player.press_at(cell_at(25, 15), each("m", "cm"))
  expect player.app.survey.walker == cell_at(25, 15) and player.sees("0 low  9 high")

  // She and an x fill that cell, so she steps off its flag to see it.
  player.press("j")
  expect player.cells_marked("⚑") == Set.of(four_flags) and player.sees("Cups left  10")
  expect player.sees("Mend your loop") and not player.sees("Match")
  expect ["Y", "N", "♦"].all(glyph => player.cells_marked(glyph).size == 0)

  // Until the next storm, nothing shows the answer or starts again.
  mending = player.app
  player.press("arm")
  expect player.app == mending
  player.press("n")
  expect player.app.survey == mending.survey and player.sees("throw away your flags")
}

test "while she mends, the rope is laid back to the gauge, and f adds a last flag" {
  var player = Player.new()
  player.close_loop(four_flags)
  player.skip_storm()
  player.press("m")
  player.go_to(cell_at(5, 18))
  expect player.rope_shown() == rope.around(cell_at(20, 2), four_flags)
  expect player.cells_marked("○").size == 0

  player.press_at(cell_at(24, 1), "f")
  expect player.app.survey.flags == four_flags + [cell_at(24, 1)]
  expect player.rope_shown() == rope.around(cell_at(20, 2), player.app.survey.flags)

  // The last flag is now tied to the gauge too.
  player.press("g")
  player.go_to(cell_at(24, 2))
  expect [21, 22, 23].all(x => player.marks_on(cell_at(x, 2)).starts_with("○"))
}

test "she can grab the stretch back to the gauge, mend twice, and undo across a storm" {
  var player = Player.new()
  player.close_loop(four_flags)
  player.skip_storm()
  player.press("m")
  player.press_at(cell_at(23, 3), "g")
  player.press_at(cell_at(22, 5), "g")
  expect player.app.survey.flags == four_flags + [cell_at(22, 5)]
  player.close_loop()
  player.skip_storm()
  expect player.score_line()
    == "179 correctly enclosed, 28 wrongly enclosed, 33 missed. Match: 74% (retry)"

  player.press("m")
  player.press("u")
  expect player.app.survey.flags == four_flags
  player.close_loop()
  player.skip_storm()
  (key, seed) = each(("r", u32(1)), ("n", 2))
  player.press(key)
  expect player.frame.text() == Player.new(seed).frame.text()
  player.press("u")
  expect player.sees("haven't planted a flag")
}

test "the last storm's marks stay until she mends them, and new mistakes go unmarked" {
  var player = Player.new()
  player.close_loop(four_flags)
  player.skip_storm()
  player.press(each("a", "av"))
  player.press_at(cell_at(25, 15), "m")
  expect player.mistakes_shown() == (35, 32) and player.marks_on(cell_at(24, 12)).contains("x")
  expect player.sees("x still wrong") and player.sees("+ still missed")

  player.press("g")
  player.go_to(cell_at(19, 15))
  expect player.mistakes_shown() == (35, 32)
  player.press("g")
  expect player.mistakes_shown() == (9, 32) and not player.marks_on(cell_at(24, 12)).contains("x")
  expect not player.marks_on(cell_at(21, 14)).contains("+")

  player.press("u")
  expect player.mistakes_shown() == (35, 32)
  player.press_at(cell_at(25, 15), "g")
  player.press_at(cell_at(19, 15), "g")
  player.close_loop()
  player.skip_storm()
  expect player.mistakes_shown() == (9, 42) and player.marks_on(cell_at(21, 14)).contains("+")
  expect player.score_line()
    == "170 correctly enclosed, 9 wrongly enclosed, 42 missed. Match: 76% (retry)"
}

test "a second mending has the second storm's marks" {
  var player = Player.new()
  player.close_loop(four_flags)
  player.skip_storm()
  player.press("m")
  player.press_at(cell_at(23, 3), "g")
  player.press_at(cell_at(22, 5), "g")
  expect player.mistakes_shown() == (28, 32)
  player.close_loop()
  player.skip_storm()
  player.press("m")
  expect player.mistakes_shown() == (28, 33)

  // The next storm starts with none.
  player.press("\r")
  expect player.mistakes_shown() == (0, 0)
}

test "a cup's trail and letter cover the last storm's marks" {
  var player = Player.new()
  player.close_loop(four_flags)
  player.skip_storm()
  player.press("m")
  marked = player.cells_marked("x")
  player.press_at(cell_at(24, 12), "c")
  player.wait_for_water()
  route = player.app.survey.cups[0].route
  expect player.marks_on(route[0]) == "@N" and marked.has(route[1])
  expect player.cells_marked("x") == marked.difference(Set.of(route[..route.size - 1]))
}

// A plain version of the rules for reworking a loop, from the ticket's words. A carried flag is
// kept in a draft of the loop, where it moves with her.
type Model {
  site: Site,
  flags: List<Cell> = [],
  earlier: List<List<Cell>> = [],
  draft: List<Cell>? = none,
  place: Int = 0,
  is_mending: Bool = false,
  wrong: Set<Cell> = Set(),
  missed: Set<Cell> = Set(),
}

fn Model.allows(self, flags: [Cell]) -> Bool {
  flags.size <= 30
    and not flags.has(@site.gauge)
    and every i in 1..flags.size { flags[i - 1] != flags[i] }
}

fn Model.change_to(edit self, flags: [Cell]) -> Bool {
  if not @allows(flags) { return false }
  if flags != @flags { @earlier.push(@flags) }
  @flags = copy flags
  true
}

fn Model.posts(self) -> List<Cell> {
  var posts = [@site.gauge] + @flags
  if @is_mending { posts.push(@site.gauge) }
  posts
}

fn Model.grab(edit self, here: Cell) -> Bool {
  posts = @posts()
  var draft = copy @flags, place: Int? = none
  for i, flag in @flags {
    if flag == here { place = i }
  }

  if place is none {
    for i in 1..posts.size {
      if rope.stretch(posts[i - 1], posts[i]).has(here) { place = i - 1 }
    }

    if place is some(at) { draft.insert(at, here) }
  }

  if here == @site.gauge or draft.size > 30 { return false }
  @place = place else return false
  @draft = draft
  true
}

// Returns false if the key is refused.
fn Model.press(edit self, key: Str, here: Cell) -> Bool {
  if key == "\x1b" {
    @draft = none
    return true
  }

  if edit @draft is some(draft) { draft[@place] = here }
  if @draft is some(draft) {
    if key is not "g" | "f" or not @change_to(copy draft) { return false }
    @draft = none
    return true
  }

  match key {
    "f" => @change_to(@flags + [here])
    "g" => @grab(here)
    "d" => {
      at = @flags.find_last_where(flag => flag == here) else return false
      @change_to(@flags[..at] + @flags[at + 1..])
    }
    else => {
      @flags = @earlier.pop() else return false
      true
    }
  }
}

fn Model.enclosed(self) -> Set<Cell> {
  area = rope.enclosure(rope.along([@site.gauge] + @flags + [@site.gauge]))
  Set.of(grid.all_cells.filter(cell => area[cell]))
}

fn Model.storm_and_mend(edit self) {
  catchment = Set.of(grid.all_cells.filter(cell => @site.drainage.route(cell).has(@site.gauge)))
  @wrong = @enclosed().difference(catchment)
  @missed = catchment.difference(@enclosed())
  @is_mending = true
}

// With so few spots, flags often share one, and stretches cross or lie on each other.
const spots: List<Cell> = [
  (20, 2),
  (20, 6),
  (20, 10),
  (16, 6),
  (24, 6),
  (16, 10),
  (24, 2),
  (22, 4),
].map(((x, y)) => cell_at(x, y))

type Spot = Int where 0 <= it < 8

table Tool | key: Str {
  plant    | "f"
  grab     | "g"
  remove   | "d"
  undo     | "u"
  cancel   | "\x1b"
}

type Rework = press(Spot, Tool) | carry(Spot, Spot) | storm_and_mend

fn Player.follow(edit self, edit model: Model, spot: Spot, key: Str) {
  hurry_to(edit @app, spots[spot])
  @press(key)
  is_allowed = model.press(key, spots[spot])
  if key != "\x1b" { expect @app.is_refused() == not is_allowed }
  expect @app.survey.flags == model.flags and @app.survey.walker == spots[spot]
  flags_left = 30 - (model.draft else model.flags).size
  expect @frame.text().lines()[1].trim_end().ends_with("Flags left {flags_left}")
  expect @sees("Esc cancel  ") == (model.draft is not none)
  enclosed = model.enclosed()
  expect @cells_marked("x") == model.wrong.intersection(enclosed)
  expect @cells_marked("+") == model.missed.difference(enclosed)
}

type Reworks = List<Rework> where it.size <= 30

test "any reworking agrees with a plain model, scores as if planted, and can all be undone" (
  reworks: Reworks,
  starts_full: Bool,
) {
  set_time_limit(120s)
  var player = Player.new()
  var model = Model { site: player.app.survey.site }
  bare = player.app
  first_flags = List.filled_by(if starts_full { 29 } else { 2 }, i => spots[2 + i % 3])
  plant_all(edit player.app, first_flags)
  for flag in first_flags { _ = model.press("f", flag) }

  for rework in reworks {
    match rework {
      :press(spot, tool) => player.follow(edit model, spot, tool.key)
      :carry(from, to) => for spot in [from, to] { player.follow(edit model, spot, "g") }
      :storm_and_mend => {
        hurry_to(edit player.app, model.site.gauge)
        player.press("\r")
        expect player.app.is_refused() == (model.draft is not none or model.flags.size < 2)
        if player.app.is_refused() { continue }

        player.skip_storm()
        var planted = copy bare
        plant_all(edit planted, model.flags)
        hurry_to(edit planted, model.site.gauge)
        planted.close_loop()
        expect player.app.final_score() is some(score) and planted.survey.outcome?.score == score
        player.press("m")
        model.storm_and_mend()
      }
    }
  }

  player.follow(edit model, 0, "\x1b")
  for _ in 0..=model.earlier.size { player.follow(edit model, 0, "u") }
  expect player.sees("Flags left 30") and player.app.is_refused()
}

// The number of the hills that the sidebar names, and where she's drawn on them.
fn Player.whereabouts(self) -> (Int?, Set<Cell>) {
  (@frame.text().lines()[0].words().last()?.to_int(), @cells_marked("@"))
}

fn Player.is_at(self, hills: Int, x: Int, y: Int) -> Bool {
  @whereabouts() == (some(hills), Set.of([cell_at(x, y)]))
}

test "p goes back though she has walked about, and she arrives at the gauge" {
  var player = Player.new(2)
  player.press("lllp")
  expect player.is_at(1, 20, 2) and player.frame.text() == Player.new(1).frame.text()
}

test "after the storm, p leaves her flags, cups, marks and the answer behind" {
  var player = Player.new(42)
  player.press("c")
  player.close_loop(small_loop)
  player.skip_storm()
  expect player.score_line() == "32 correctly enclosed, 0 wrongly enclosed, 135 missed. Match: 19%"
  player.press(each("ap", "acp"))
  expect player.is_at(41, 21, 2) and player.sees("Flags left 30") and player.sees("Cups left  10")
  expect player.characters() == Player.new(41).characters()
  player.press("u")
  expect player.sees("haven't planted a flag")
}

test "before hills 0 come the last, and p goes further back each time" {
  var player = Player.new(0)
  player.press("p")
  expect player.is_at(4294967295, 10, 2)
  player.press("p")
  expect player.is_at(4294967294, 2, 12)
  player.close_loop(small_loop)
  player.skip_storm()
  expect player.score_line() == "18 correctly enclosed, 0 wrongly enclosed, 128 missed. Match: 12%"
}

test "p is refused while she has a flag out, even in her hand, or has spent a cup" {
  var player = Player.new(3)
  player.press_at(cell_at(10, 10), "fp")
  expect player.sees("throw away your flags")
    and player.cells_marked("⚑") == Set.of([cell_at(10, 10)])
  player.press("gp")
  expect player.sees("throw away your flags") and player.sees("g/f/Space set down")
  player.press("\x1b")
  player.press("up")
  expect player.is_at(2, 2, 13)

  player.press_at(cell_at(10, 10), "cp")
  expect player.sees("spent a cup") and player.app.pouring is not none
  player.wait_for_water()
  player.press("p")
  expect player.sees("spent a cup") and player.sees("Cups left  9") and player.is_at(2, 10, 10)
}

test "n and p do nothing in the storm or the briefing, and then keep her view" {
  (key, hills) = each(("p", u32(2)), ("n", 4))
  var player = Player.new(3)
  player.press("v")
  player.walk_loop(small_loop)
  player.press("\r{key}")
  player.wait_for_water()
  expect player.score_line() == "18 correctly enclosed, 0 wrongly enclosed, 214 missed. Match: 7%"
  for keys in ["?", "\r"] {
    player.press(keys)
    before = player.app
    player.press(key)
    expect player.app == before and player.sees("Press Enter to go on")
  }

  player.press("\r{key}")
  expect player.whereabouts() == Player.new(hills).whereabouts()
  expect player.sees("0 low  9 high") and not player.sees("▀")
  expect player.app.briefing is none
}

test "while she mends, n and p are refused until she has pulled up every flag" {
  (key, hills) = each(("p", u32(1)), ("n", 3))
  var player = Player.new(2)
  player.press("c")
  player.close_loop(small_loop)
  player.skip_storm()
  expect player.score_line() == "21 correctly enclosed, 0 wrongly enclosed, 152 missed. Match: 12%"
  player.press("m{key}")
  expect player.sees("throw away your flags") and player.cells_marked("⚑") == Set.of(small_loop)
  expect player.mistakes_shown() == (0, 152)

  for flag in small_loop { player.press_at(flag, "d") }
  player.press(key)
  expect player.characters() == Player.new(hills).characters()
    and player.app.survey.history.is_empty()
}

test "hills are the same by their number, by n and by p" (seed: u32) {
  set_time_limit(120s)
  by_number = Player.new(seed)
  var by_n = Player.after_storm(seed -% 1), by_p = Player.new(seed +% 1)
  by_n.press("n")
  by_p.press("p")
  for player in [by_n, by_p] {
    expect player.app.survey == by_number.app.survey
    expect player.characters() == by_number.characters()
  }
}

test "n takes back one p too many, and goes on though she has walked about" {
  var player = Player.new(0)
  player.press("pllln")
  expect player.is_at(0, 2, 16) and player.characters() == Player.new(0).characters()
  player.press("nn")
  expect player.is_at(2, 2, 13)
}

test "n is refused while she has a flag out, even in her hand, or has spent a cup" {
  for_flags = "Going on to the next hills would throw away your flags. First close your loop, or return them all to the bundle."
  for_cup =
    "You've spent a cup on this loop, and going on would throw it away. Close your loop first."
  var player = Player.new(42)
  player.press_at(cell_at(10, 10), "fn")
  expect player.message() == for_flags and player.cells_marked("⚑") == Set.of([cell_at(10, 10)])
  player.press("gn")
  expect player.message() == for_flags and player.sees("g/f/Space set down")
  player.press("\x1b")
  player.press("ucn")
  expect player.message() == for_cup and player.app.pouring is not none
  player.wait_for_water()
  player.press("n")
  expect player.message() == for_cup and player.sees("Cups left  9") and player.is_at(42, 10, 10)
}

// Things that she does by the gauge. Each leaves her standing on it.
table Deed   | keys: Str {
  plant      | "jfk"
  grab       | "jgk"
  remove     | "jdk"
  undo       | "u"
  pour       | "c"
  close_loop | "jflf7\r"
  score      | "jflf7\r\x1b"
  mend       | "m"
  escape     | "\x1b"
  help       | "?"
  go_back    | "p"
}

type Deeds = List<Deed> where it.size <= 10

table Exit | key: Str | way_back: Str | hills_on: Int | words: Str {
  on       | "n"      | "p"           | 1             | "going on"
  back     | "p"      | "n"           | -1            | "going back"
}

// What the key has to do is judged by the screen that she pressed it on.
fn Player.check_exit(self, exit: Exit) {
  hills = @app.survey.site.seed +% u32.wrap(exit.hills_on)
  var after = copy self
  after.press(exit.key)
  if @sees("skip the storm") or @sees("Press Enter to go on") {
    expect after.app == @app
  } else if @sees("Match") or (@sees("Flags left 30") and @sees("Cups left  10")) {
    expect after.app.survey.site.seed == hills
    expect after.frame.text() == Player.new(hills).frame.text()
    after.press(exit.way_back)
    expect after.app.survey.site == @app.survey.site
  } else {
    expect after.app.survey == @app.survey and after.app.pouring == @app.pouring
    words = after.message().lower_ascii()
    expect words.contains("would throw") and words.contains("spent a cup") != @sees("Cups left  10")
    expect Exit.all.all(other => words.contains(other.words) == (other == exit))
  }
}

test "whatever she has done, n and p either take her where she can come back from, or say why not" (
  seed: u32,
  deeds: Deeds,
  exit: Exit,
) {
  set_time_limit(120s)
  var player = Player.new(seed)
  player.check_exit(exit)
  for deed in deeds {
    player.press(deed.keys)
    player.check_exit(exit)
  }
}
