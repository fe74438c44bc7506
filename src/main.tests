// These tests run the real main on a fake terminal. Time is simulated, so waiting takes no time.
import sockets { FakeSignals }
import system { FakeEnv, FakeLog, FakeStdin, FakeStdout }
import unix { FakeTerminal }
import extra/tui
import ./fieldwork { Terrain, terrain }
import ./grid
import ./site

with Env = FakeEnv.new(),
  Log = FakeLog.new(),
  Signals = FakeSignals.new(),
  Stdin = FakeStdin { input: [], stays_open: true },
  Stdout, Console = FakeStdout.new(),
  Terminal = FakeTerminal.new()

// Enter goes on from each of its two pages.
const briefing = "\r\r"

test "q quits, and the terminal is put back" {
  // If the q were lost, the program would rightly keep running.
  run_as_written()
  Stdin.after(1s, "{briefing}k")
  Stdin.after(2s, "q")
  expect main() == 0 and Terminal.mode is :normal
  expect Stdout.out.contains("Hills")
}

test "Ctrl-C isn't a success" {
  run_as_written()
  Stdin.after(1s, "\x03")
  expect main() == 130
}

test "the terminal is put back after SIGTERM" {
  run_as_written()  // If the signal were lost, the program would rightly keep running.
  Signals.after(1s, :term)
  _ = main()
  expect Terminal.mode is :normal and Signals.exit_signal == :term
}

test "it says so if there's no terminal" {
  Terminal.attached = false
  expect main() == 1 and Log.lines.any(line => line.contains("can't use the terminal"))
}

test "the score is left on the terminal" {
  run_as_written()
  Env.arguments = ["1"]
  Stdin.after(1s, "{briefing}jflf7\r")
  Stdin.after(20s, "q")
  expect main() == 0
  expect Stdout.out.contains(
    "Hills 1: 2 correctly enclosed, 1 wrongly enclosed, 210 missed. Match: 0%\n"
  )
}

// What the terminal showed just before the program gave it back.
fn last_screen() -> tui.Frame {
  var pane = tui.Pane.new(80, 24, 0)
  _ = pane.push(Stdout.out.cut_bytes("\x1b[?1049l").0)
  pane.frame(0)
}

// Types each of these in turn, with time for a storm to pass after each.
fn type_slowly(turns: [Str]) {
  for i, keys in turns { Stdin.after(1s + 20s * i, keys) }
}

// These close loops with flags at (18,5) and (22,5), and at (10,10) and (15,10).
const loop_on_hills_1 = "11jfllllf77k\r"
const loop_on_hills_2 = "999lllllflllllf111hhhhhhhhhh\r"

test "a retry's score says so, under the map and as printed" {
  run_as_written()
  Env.arguments = ["1"]
  (retry, mark) =
    each(("", ""), ("r{loop_on_hills_1}", " (retry)"), ("ar{loop_on_hills_1}", " (retry)"))
  type_slowly(["{briefing}{loop_on_hills_1}", retry, "q"])
  score = "11 correctly enclosed, 1 wrongly enclosed, 201 missed. Match: 5%{mark}"
  expect main() == 0 and Stdout.out.ends_with("Hills 1: {score}\n")
  expect last_screen().text().lines()[21].trim_end() == score
}

test "the hills after a retry are a first try" {
  run_as_written()
  Env.arguments = ["1"]
  type_slowly(["{briefing}{loop_on_hills_1}", "r{loop_on_hills_1}", "n{loop_on_hills_2}", "q"])
  expect main() == 0 and not last_screen().text().contains("(retry)")
  expect Stdout.out.ends_with(
    "Hills 2: 21 correctly enclosed, 0 wrongly enclosed, 152 missed. Match: 12%\n"
  )
}

// What she may do once she has a score: nothing, see the answer, pour a cup, or be refused.
table Aside | keys: Str {
  nothing   | ""
  answer    | "a"
  cup       | "c"
  refusal   | "f"
}

// How she starts her next try, and closes its loop. `any_loop` can be closed on any hills.
const any_loop = "jflf7\r"

table NextTry | keys: Text     | hills_on: Int {
  retry       | "r{any_loop}"  | 0
  mend        | "m\r"          | 0
  next_hills  | "n{any_loop}"  | 1
  back        | "p{any_loop}"  | -1
  two_back    | "pp{any_loop}" | -2
  on_and_back | "np{any_loop}" | 0
}

type Round { aside: Aside, next_try: NextTry }
type Rounds = List<Round> where it.size <= 4

test "a score is marked wherever it shows, just if she has seen those hills' storm before" (
  first: u32,
  rounds: Rounds,
  last: Aside?,
  is_interrupted: Bool,
) {
  set_time_limit(120s)
  run_as_written()
  Env.arguments = ["{first}"]

  // With no last aside, she leaves during the storm.
  var turns: List<Text> = ["{briefing}{any_loop}"], hills = first, seen = Set<u32>()
  for round in rounds {
    turns.append(["\x1b", "{round.aside.keys}{round.next_try.keys}"])
    seen.add(hills)
    hills +%= u32.wrap(round.next_try.hills_on)
  }

  if last is some(aside) { turns.append(["\x1b", aside.keys]) }
  turns.push(if is_interrupted { "\x03" } else { "q" })
  for i, keys in turns { Stdin.after(1s + 100ms * i, keys) }
  _ = main()

  ending = if seen.has(hills) { "% (retry)" } else { "%" }
  expect Stdout.out.ends_with("{ending}\n") and Stdout.out.contains("Hills {hills}: ")

  // A message can replace the score under the map, and the sidebar's is then the only one.
  lines = last_screen().text().lines().map(line => line.trim_end())
  expect lines[..21].any(line => line.contains("Match")) == (last is not none)
  expect lines[..21].any(line => line.contains("(retry)")) == (last is not none and seen.has(hills))
  if last is some(:nothing) { expect lines[21].ends_with(ending) }
}

test "no score is printed for a loop that's open" {
  run_as_written()
  Env.arguments = ["1"]
  Stdin.after(1s, "{briefing}jflf7")
  Stdin.after(30s, "q")
  expect main() == 0 and printout() == ""
}

test "random hills have a number below 10000" {
  run_as_written()
  Random.below.answer_next(9999)
  Stdin.after(1s, briefing)
  Stdin.after(2s, "q")
  expect main() == 0 and Stdout.out.contains("9999")
  expect Random.below.calls.map(call => call.args.n) == [10_000]
}

test "hills that aren't a number in range are refused" {
  Env.arguments = [each("alps", "-1", "4294967296")]
  expect main() == 2 and Terminal.mode is :normal
}

test "the map is shaded only if the terminal has the colors for it" {
  run_as_written()
  (term, no_color, is_shaded) =
    each(("xterm-256color", false, true), ("xterm-256color", true, false), ("linux", false, false))
  Env.vars["TERM"] = term
  if no_color { Env.vars["NO_COLOR"] = "1" }
  Stdin.after(1s, "q")
  expect main() == 0 and Stdout.out.contains("▀") == is_shaded
}

const no_shading = "This terminal has too few colors for shaded hills."

test "on a terminal with few colors, v is refused and the digits stay" {
  run_as_written()
  Env.arguments = ["1"]
  (term, no_color) = each(("xterm-256color", true), ("linux", false), ("xterm", false))
  Env.vars["TERM"] = term
  if no_color { Env.vars["NO_COLOR"] = "1" }
  (loop_keys, restart) = each(("", ""), (loop_on_hills_1, "r"), (loop_on_hills_1, "n"))
  type_slowly(["{briefing}{loop_keys}", "{restart}v", "q"])
  expect main() == 0 and not Stdout.out.contains("▀")
  lines = last_screen().text().lines()
  expect lines[21].trim_end() == no_shading and lines[20].contains("0 low  9 high")
}

test "with 256 colors, v gives digits, and v again gives shaded hills" {
  run_as_written()
  Env.vars["TERM"] = "xterm-256color"
  keys = each("v", "vv")
  type_slowly(["{briefing}{keys}", "q"])
  expect main() == 0 and not Stdout.out.contains("too few colors")
  screen = last_screen().text()
  expect screen.contains("▀") == (keys == "vv")
    and screen.contains("0 low  9 high") == (keys == "v")
}

// Keys that change the view or the hills. Esc skips the storm that a loop brings.
table Action | keys: Str {
  switch     | "v"
  loop_round | "jflf7\r\x1b"
  retry      | "r"
  next_hills | "n"
  go_back    | "p"
  help       | "??"
}

table TerminalKind | term: Str        | variable: Str? | has_colors: Bool {
  full_color       | "xterm"          | "COLORTERM"    | true
  colors_256       | "xterm-256color" | none           | true
  no_color         | "xterm-256color" | "NO_COLOR"     | false
  xterm            | "xterm"          | none           | false
  console          | "linux"          | none           | false
}

type Actions = List<Action> where it.size <= 6

test "whatever she presses, hills are never shaded without the colors for it" (
  kind: TerminalKind,
  actions: Actions,
) {
  set_time_limit(120s)
  run_as_written()
  Env.arguments = ["1"]
  Env.vars["TERM"] = kind.term
  if kind.variable is some(name) { Env.vars[name] = "truecolor" }
  has_colors = kind.has_colors
  turns = [briefing] + actions.map(action => action.keys) + ["v", "q"]
  for i, keys in turns { Stdin.after(1s + 100ms * i, keys) }
  expect main() == 0 and Stdout.out.contains("▀") == has_colors

  // Her last key was one more v.
  screen = last_screen().text()
  expect screen.contains(no_shading) == not has_colors
  expect screen.contains("▀")
    == (has_colors and actions.count(action => action is :switch) % 2 == 1)
}

test "with 256 colors, the valley is green and the summits have no pink rims" {
  run_as_written()
  Env.arguments = ["1"]
  Env.vars["TERM"] = "xterm-256color"
  type_slowly([briefing, "q"])
  expect main() == 0

  (x, y, allowed) = each(
    (19, 1, Set.of([Terrain.green])),
    (7, 10, Set.of([Terrain.tan, :white])),
    (19, 12, Set.of([Terrain.tan, :white])),
  )
  styles = last_screen().runs()[y].flat_map(run => run.text.char_list().map(_ => run.style))
  for style in styles[2 * x..][..2] {
    expect allowed.has(terrain(style.color)) and allowed.has(terrain(style.background))
  }
}

// On hills 1, this plants (10,5), (10,15), (25,15) and (27,4).
const four_flags: Text = "111hhhhhhhf{"j".repeat(10)}f{"l".repeat(15)}f99{"k".repeat(9)}f"

test "a loop that was reworked before the storm is printed as a first try" {
  run_as_written()
  Env.arguments = ["1"]
  type_slowly(["{briefing}{four_flags}11{"j".repeat(9)}ghhhf77{"k".repeat(11)}\r", "q"])
  expect main() == 0
  expect Stdout.out.ends_with(
    "Hills 1: 180 correctly enclosed, 17 wrongly enclosed, 32 missed. Match: 78%\n"
  )
}

test "a loop that was mended after the storm is printed as a retry" {
  run_as_written()
  Env.arguments = ["1"]
  mending = "a33333{"j".repeat(8)}mghhhhhhf9{"k".repeat(12)}\r"
  type_slowly(["{briefing}{four_flags}77hhhhh\r", mending, "q"])
  expect main() == 0
  expect Stdout.out.ends_with(
    "Hills 1: 170 correctly enclosed, 9 wrongly enclosed, 42 missed. Match: 76% (retry)\n"
  )
}

// The keys that walk from a gauge to each flag and plant it, and then come back and close the loop.
fn loop_from(gauge: (Int, Int), flags: [(Int, Int)]) -> Text {
  posts = ([gauge][..] + flags + [gauge]).map(((x, y)) => grid.cell_at(x, y))
  walks = List.filled_by(posts.size - 1, i => {
    fieldwork.directions(posts[i], posts[i + 1])
      .map(way => "{5 + way.dx - 3 * way.dy}")  // as on the number pad
      .join("")
  })

  "{walks.join("f")}\r"
}

fn small_loop_from(gauge: (Int, Int)) -> Text { loop_from(gauge, [(10, 10), (15, 10)]) }

test "a score on the previous hills is printed with their number, as a first try" {
  run_as_written()
  (start, turns, printed): (Text, List<Text>, Text) = each(
    (
      "2",
      ["lllp{four_flags}77hhhhh\r"],
      "Hills 1: 180 correctly enclosed, 35 wrongly enclosed, 32 missed. Match: 72%\n",
    ),
    (
      "42",
      ["c{small_loop_from((5, 2))}", "apu{small_loop_from((21, 2))}"],
      "Hills 41: 24 correctly enclosed, 10 wrongly enclosed, 154 missed. Match: 12%\n",
    ),
    (
      "2",
      [loop_on_hills_2, "mp\r", "p{loop_on_hills_1}"],
      "Hills 1: 11 correctly enclosed, 1 wrongly enclosed, 201 missed. Match: 5%\n",
    ),
  )
  Env.arguments = [start]
  type_slowly([briefing] + turns.map(keys => keys[..]) + ["q"])
  expect main() == 0 and Stdout.out.ends_with(printed)
}

test "p adds nothing to what's printed, and takes nothing away" {
  run_as_written()
  Env.arguments = ["3"]
  gauge = site.Site.new(3).gauge
  key = each("", "p")
  type_slowly(["{briefing}{small_loop_from((grid.column(gauge), grid.row(gauge)))}", key, "q"])
  expect main() == 0
  expect printout() == "Hills 3: 18 correctly enclosed, 0 wrongly enclosed, 214 missed. Match: 7%\n"
}

test "seeing the answer, leaving and coming back doesn't make a first try" {
  run_as_written()
  Env.arguments = ["1"]
  (away, back) = each(("an", "p"), ("ap{any_loop}", "n"), ("arp{any_loop}", "n"))
  type_slowly(["{briefing}{loop_on_hills_1}", away, "{back}{loop_on_hills_1}", "q"])
  expect main() == 0
  expect Stdout.out.ends_with(
    "Hills 1: 11 correctly enclosed, 1 wrongly enclosed, 201 missed. Match: 5% (retry)\n"
  )
}

test "hills that she passed through without a storm are still a first try" {
  run_as_written()
  Env.arguments = ["2"]
  type_slowly(["{briefing}pjfup{any_loop}", "n{loop_on_hills_1}", "q"])
  expect main() == 0
  expect Stdout.out.ends_with(
    "Hills 1: 11 correctly enclosed, 1 wrongly enclosed, 201 missed. Match: 5%\n"
  )
}

// All that the program printed once it had given the terminal back.
fn printout() -> Text {
  (Stdout.out.cut_bytes("\x1b[?1049l").1 else panic("it kept the screen")).utf8_lossy()
}

const small_loop_on_42 =
  "Hills 42: 32 correctly enclosed, 0 wrongly enclosed, 135 missed. Match: 19%"

test "a score is printed though she has gone on to another try" {
  run_as_written()
  Env.arguments = ["42"]
  type_slowly(["{briefing}{small_loop_from((5, 2))}", each("n", "p", "r", "m"), "q"])
  expect main() == 0 and printout() == "{small_loop_on_42}\n"
}

test "each loop is printed in its turn, with its own hills and its own (retry)" {
  run_as_written()
  Env.arguments = ["42"]
  (on_42, on_41) = (small_loop_from((5, 2)), small_loop_from((21, 2)))
  type_slowly(["{briefing}{on_42}", "p{on_41}", "n{on_42}", "rq"])
  expect main() == 0
  expect printout() == """
    {small_loop_on_42}
    Hills 41: 24 correctly enclosed, 10 wrongly enclosed, 154 missed. Match: 12%
    {small_loop_on_42} (retry)

    """
}

test "Ctrl-C in a mended loop's storm prints that loop and the one before" {
  run_as_written()
  Env.arguments = ["1"]
  type_slowly(["{briefing}{loop_on_hills_1}", "muu{four_flags}77hhhhh\r"])
  Stdin.after(22s, "\x03")
  expect main() == 130 and last_screen().text().contains("skip the storm")
  expect printout() == """
    Hills 1: 11 correctly enclosed, 1 wrongly enclosed, 201 missed. Match: 5%
    Hills 1: 180 correctly enclosed, 35 wrongly enclosed, 32 missed. Match: 72% (retry)

    """
}

// The line for `any_loop` on these hills, counted from their routes. Its rope fences in nothing.
fn line_for_any_loop(hills: u32, is_retry: Bool) -> Text {
  place = site.Site.new(hills)
  catchment = grid.all_cells.filter(cell => place.drainage.route(cell).has(place.gauge))
  roped = [0, grid.columns, grid.columns + 1].map(offset => place.gauge + offset)
  correct = catchment.count(cell => roped.has(cell))
  (wrong, missed) = (roped.size - correct, catchment.size - correct)
  counts = "{correct} correctly enclosed, {wrong} wrongly enclosed, {missed} missed"
  mark = if is_retry { " (retry)" } else { "" }
  "Hills {hills}: {counts}. Match: {100 * correct / (correct + wrong + missed)}%{mark}\n"
}

// What she does between closing her last loop and the program's end.
table Parting  | keys: List<Text> {
  in_storm     | []
  with_score   | ["\x1b"]
  closes_again | ["\x1b", "\r"]
  in_briefing  | ["\x1b", "?"]
  retrying     | ["\x1b", "rjflf7"]
  mending      | ["\x1b", "m"]
  gone_on      | ["\x1b", "n"]
  gone_back    | ["\x1b", "pc"]
}

type Exit = quit | ctrl_c | signal

test "however a run goes and ends, it prints each loop that she closed, once and in order" (
  first: u32,
  rounds: Rounds,
  parting: Parting,
  exit: Exit,
) {
  set_time_limit(120s)
  run_as_written()
  Env.arguments = ["{first}"]
  var turns: List<Text> = ["{briefing}{any_loop}"], hills = first, seen = Set<u32>()
  var lines = line_for_any_loop(first, false)
  for round in rounds {
    turns.append(["\x1b", "{round.aside.keys}{round.next_try.keys}"])
    seen.add(hills)
    hills +%= u32.wrap(round.next_try.hills_on)
    lines.add(line_for_any_loop(hills, seen.has(hills)))
  }

  turns.extend(parting.keys)
  for i, keys in turns { Stdin.after(1s + 100ms * i, keys) }
  end = 1s + 100ms * turns.size
  match exit {
    :quit => Stdin.after(end, "q")
    :ctrl_c => Stdin.after(end, "\x03")
    :signal => Signals.after(end, :term)
  }

  _ = main()
  expect printout() == lines
}

test "going back and on before any storm uses up no first try, and prints nothing of its own" {
  run_as_written()
  (start, keys, printed): (Text, Text, Text) = each(
    (
      "0",
      "plllnnn{small_loop_from((2, 13))}",
      "Hills 2: 21 correctly enclosed, 0 wrongly enclosed, 152 missed. Match: 12%\n",
    ),
    ("42", "pn{small_loop_from((5, 2))}", "{small_loop_on_42}\n"),
    ("42", "33333jjjfnucn", ""),
  )
  Env.arguments = [start]
  type_slowly(["{briefing}{keys}", "q"])
  expect main() == 0 and printout() == printed
}

test "she can play with Caps Lock on, a line feed for Enter and Ctrl-H for Backspace" {
  run_as_written()
  Env.arguments = ["42"]
  turns = ["\n", "\n", "LLLLLJJJJJJJJF", "\x08", "FLLLLLF", "HHHHHHHHHHKKKKKKKK\n", "N", "Q"]
  (played, sight) = each(
    (1, "(2 of 2)"),
    (2, "@G"),
    (3, "Flags left 29"),
    (4, "Flags left 30"),
    (7, "skip the storm"),
    (8, "Hills 42"),
  )
  for i, keys in turns[..played] { Stdin.after(1s + 100ms * i, keys) }

  // This ends the run where it stands, unless Q already has.
  Stdin.after(2s, "\x03")
  expect main() == if played == 8 { 0 } else { 130 }
  expect last_screen().text().contains(sight)
  expect printout() == if played >= 7 { "{small_loop_on_42}\n" } else { "" }
}
