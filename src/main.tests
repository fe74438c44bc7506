// These tests run the real main on a fake terminal. Time is simulated, so waiting takes no time.
import sockets { FakeSignals }
import system { FakeEnv, FakeLog, FakeStdin, FakeStdout }
import unix { FakeTerminal }
import extra/tui
import ./fieldwork { Terrain, four_flags, keys_along, small_loop, terrain, tiny_loop }
import ./grid { Cell, cell_at }
import ./site { Site }

with Env = FakeEnv.new(),
  Log = FakeLog.new(),
  Signals = FakeSignals.new(),
  Stdin = FakeStdin { input: [], stays_open: true },
  Stdout, Console = FakeStdout.new(),
  Terminal = FakeTerminal.new()

// Playing a run

type Stop = quit | ctrl_c | sigterm

const long_enough_for_a_storm = 20s
const a_moment = 100ms

// Runs main while she types each turn and pauses, and then stops it. Returns its exit code.
fn play(
  hills: u32?,
  turns: [Text],
  stop: Stop = :quit,
  pause: Duration = long_enough_for_a_storm,
) -> u8 {
  // If the last key or the signal were lost, the program would rightly keep running.
  run_as_written()
  if hills is some(number) { Env.arguments = ["{number}"] }
  for i, keys in turns { Stdin.after(1s + pause * i, keys) }

  end = 1s + pause * turns.size
  match stop {
    :quit => Stdin.after(end, "q")
    :ctrl_c => Stdin.after(end, "\x03")
    :sigterm => Signals.after(end, :term)
  }

  main()
}

// Enter goes on from each of its two pages.
const briefing = "\r\r"

// The keys that walk from a gauge to each flag and plant it, and then come back to close the loop.
// On the way back, she can make further stops.
fn loop_from(gauge: Cell, flags: [Cell], reworking: [(Cell, Text)] = []) -> Text {
  plantings: List<(Cell, Text)> = flags.map(flag => (flag, "f"))
  keys_along(gauge, plantings + reworking + [(gauge, "\r")])
}

fn gauge_of(hills: u32) -> Cell { Site.new(hills).gauge }

fn loop_on(hills: u32, flags: [Cell]) -> Text { loop_from(gauge_of(hills), flags) }

// A tiny loop takes the same keys from any gauge, so this can be closed on any hills.
const any_loop: Text = loop_from(0, tiny_loop(0))

// Reading what it left

const gives_terminal_back = "\x1b[?1049l"

// All that the program sent while it had the terminal.
fn drawing() -> List<u8> { copy Stdout.out.cut_bytes(gives_terminal_back).0 }

// What the terminal showed just before the program gave it back.
fn last_screen() -> tui.Frame {
  var pane = tui.Pane.new(80, 24, 0)
  _ = pane.push(drawing())
  pane.frame(0)
}

fn last_lines() -> List<Text> {
  last_screen().text().lines().map(line => "{line.trim_end()}")
}

// All that the program printed once it had given the terminal back.
fn printout() -> Text {
  (Stdout.out.cut_bytes(gives_terminal_back).1 else panic("it kept the screen")).utf8_lossy()
}

// A printout of just these lines.
fn printed(lines: [Text]) -> Text { lines.map(line => "{line}\n").join("") }

// Some loops that the tests close, and the lines that they print as first tries.
const near_gauge: List<Cell> = [cell_at(18, 5), cell_at(22, 5)]

const near_gauge_on_1 = "Hills 1: 11 correctly enclosed, 1 wrongly enclosed, 201 missed. Match: 5%"

const four_flags_on_1 =
  "Hills 1: 180 correctly enclosed, 35 wrongly enclosed, 32 missed. Match: 72%"

const small_loop_on_2 = "Hills 2: 21 correctly enclosed, 0 wrongly enclosed, 152 missed. Match: 12%"

const small_loop_on_41 =
  "Hills 41: 24 correctly enclosed, 10 wrongly enclosed, 154 missed. Match: 12%"

const small_loop_on_42 =
  "Hills 42: 32 correctly enclosed, 0 wrongly enclosed, 135 missed. Match: 19%"

fn as_retry(line: Str) -> Text { "{line} (retry)" }

// The line for `any_loop` on these hills, counted from their routes. Its rope fences in nothing.
fn any_loop_on(hills: u32) -> Text {
  place = Site.new(hills)
  catchment = grid.all_cells.filter(cell => place.drainage.route(cell).has(place.gauge))
  roped = [place.gauge] + tiny_loop(place.gauge)
  correct = catchment.count(cell => roped.has(cell))
  (wrong, missed) = (roped.size - correct, catchment.size - correct)
  counts = "{correct} correctly enclosed, {wrong} wrongly enclosed, {missed} missed"
  "Hills {hills}: {counts}. Match: {100 * correct / (correct + wrong + missed)}%"
}

// Starting and stopping

test "q quits, and the terminal is put back" {
  expect play(none, ["{briefing}k"]) == 0 and Terminal.mode is :normal
  expect last_lines()[0].contains("Hills")
}

test "Ctrl-C isn't a success" { expect play(none, [], stop: :ctrl_c) == 130 }

test "the terminal is put back after SIGTERM" {
  _ = play(none, [], stop: :sigterm)
  expect Terminal.mode is :normal and Signals.exit_signal == :term
}

test "it says so if there's no terminal" {
  Terminal.attached = false
  expect main() == 1 and Log.lines.any(line => line.contains("can't use the terminal"))
}

test "random hills have a number below 10000" {
  Random.below.answer_next(9999)
  expect play(none, [briefing]) == 0 and last_lines()[0].ends_with("Hills 9999")
  expect Random.below.calls.map(call => call.args.n) == [10_000]
}

test "hills that aren't a number in range are refused" {
  Env.arguments = [each("alps", "-1", "4294967296")]
  expect main() == 2 and Terminal.mode is :normal
}

test "the number of the hills may have leading zeros" {
  Env.arguments = ["007"]
  expect play(none, [briefing]) == 0 and last_lines()[0].ends_with("Hills 7")
}

test "a second argument is refused" {
  Env.arguments = ["1", "2"]
  expect main() == 2 and Log.lines.any(line => line.contains("too many arguments"))
}

test "CR LF is two Enters, which pass the whole briefing, but close a loop only once" {
  expect play(42, ["\r\n", "{loop_on(42, small_loop)}\n"], pause: 1s) == 0
  expect last_lines()[23].contains("skip the storm") and printout() == printed([small_loop_on_42])
}

test "she can play with Caps Lock on, a line feed for Enter and Ctrl-H for Backspace" {
  // She plants the small loop, but undoes its first flag and plants that again. Then N goes on.
  turns: List<Text> = [
    "\n", "\n", "LLLLLJJJJJJJJF", "\x08", "FLLLLLF", "HHHHHHHHHHKKKKKKKK\n", "N", "Q",
  ]
  (played, sight) = each(
    (1, "(2 of 2)"),
    (2, "@G"),
    (3, "Flags left 29"),
    (4, "Flags left 30"),
    (7, "skip the storm"),
    (8, "Hills 42"),
  )

  // Ctrl-C ends the run where it stands, unless Q already has.
  expect play(42, turns[..played], :ctrl_c, a_moment) == if played == 8 { 0 } else { 130 }
  expect last_screen().text().contains(sight)
  expect printout() == if played >= 7 { printed([small_loop_on_42]) } else { "" }
}

// The terminal's colors

fn was_ever_shaded() -> Bool { drawing().contains("▀") }

const no_shading = "This terminal has too few colors for shaded hills."

table TerminalKind | term: Str        | variable: Str? | has_colors: Bool {
  full_color       | "xterm"          | "COLORTERM"    | true
  colors_256       | "xterm-256color" | none           | true
  no_color         | "xterm-256color" | "NO_COLOR"     | false
  xterm            | "xterm"          | none           | false
  console          | "linux"          | none           | false
}

fn use_terminal(kind: TerminalKind) {
  Env.vars["TERM"] = kind.term
  if kind.variable is some(name) {
    Env.vars[name] = if kind is :no_color { "1" } else { "truecolor" }
  }
}

test "the map is shaded only if the terminal has the colors for it" {
  kind = each(TerminalKind.all)
  use_terminal(kind)
  expect play(none, []) == 0 and was_ever_shaded() == kind.has_colors
}

test "on a terminal with few colors, v is refused and the digits stay" {
  use_terminal(each(TerminalKind.no_color, :console, :xterm))
  restart = each("", "r", "n")
  first_try = if restart == "" { "" } else { loop_on(1, near_gauge) }
  expect play(1, ["{briefing}{first_try}", "{restart}v"]) == 0 and not was_ever_shaded()
  expect last_lines()[21] == no_shading and last_lines()[20].contains("0 low  9 high")
}

test "with 256 colors, v gives digits, and v again gives shaded hills" {
  use_terminal(:colors_256)
  keys = each("v", "vv")
  expect play(none, ["{briefing}{keys}"]) == 0 and not drawing().contains("too few colors")
  screen = last_screen().text()
  expect screen.contains("▀") == (keys == "vv")
    and screen.contains("0 low  9 high") == (keys == "v")
}

// Keys that change the view or the hills. Esc skips the storm that a loop brings.
table Action | keys: Text {
  switch     | "v"
  loop_round | "{any_loop}\x1b"
  retry      | "r"
  next_hills | "n"
  go_back    | "p"
  help       | "??"
}

type Actions = List<Action> where it.size <= 6

test "whatever she presses, hills are never shaded without the colors for it" (
  kind: TerminalKind,
  actions: Actions,
) {
  set_time_limit(120s)
  use_terminal(kind)
  var turns: List<Text> = [briefing]
  for action in actions + [:switch] { turns.push(action.keys) }
  expect play(1, turns, pause: a_moment) == 0 and was_ever_shaded() == kind.has_colors

  // Her last key was one more v.
  screen = last_screen().text()
  expect screen.contains(no_shading) == not kind.has_colors
  expect screen.contains("▀")
    == (kind.has_colors and actions.count(action => action is :switch) % 2 == 1)
}

test "with 256 colors, the valley is green and the summits have no pink rims" {
  use_terminal(:colors_256)
  expect play(1, [briefing]) == 0

  (x, y, allowed) = each(
    (19, 1, Set.of([Terrain.green])),
    (7, 10, Set.of([Terrain.tan, :white])),
    (19, 12, Set.of([Terrain.tan, :white])),
  )
  styles = last_screen().runs()[y].flat_map(run => run.text.char_list().map(_ => run.style))
  for style in styles[2 * x..][..2] {
    expect allowed.has(terrain(style.color)) and allowed.has(terrain(style.background))
  }
}

// Which loops are printed

test "the score is left on the terminal" {
  expect play(1, ["{briefing}{any_loop}"]) == 0
  expect printout() == "Hills 1: 2 correctly enclosed, 1 wrongly enclosed, 210 missed. Match: 0%\n"
}

test "the example in README.md prints the line that it shows" {
  turns: List<Text> = [briefing, "llllljjjjjjjjf", "lllllf", "hhhhhhhhhhkkkkkkkk", "\r"]
  expect play(42, turns) == 0 and printout() == printed([small_loop_on_42])
}

test "no score is printed for a loop that's open" {
  expect play(1, ["{briefing}{any_loop.trim_suffix("\r")}"]) == 0 and printout() == ""
}

test "a score is printed though she has gone on to another try" {
  expect play(42, ["{briefing}{loop_on(42, small_loop)}", each("n", "p", "r", "m")]) == 0
  expect printout() == printed([small_loop_on_42])
}

test "p adds nothing to what's printed, and takes nothing away" {
  expect play(3, ["{briefing}{loop_on(3, small_loop)}", each("", "p")]) == 0
  expect printout() == "Hills 3: 18 correctly enclosed, 0 wrongly enclosed, 214 missed. Match: 7%\n"
}

test "each loop is printed in its turn, with its own hills and its own (retry)" {
  (on_42, on_41) = (loop_on(42, small_loop), loop_on(41, small_loop))
  expect play(42, ["{briefing}{on_42}", "p{on_41}", "n{on_42}", "rq"]) == 0
  expect printout() == printed([small_loop_on_42, small_loop_on_41, as_retry(small_loop_on_42)])
}

test "Ctrl-C in a mended loop's storm prints that loop and the one before" {
  turns: List<Text> = ["{briefing}{loop_on(1, near_gauge)}", "\x1b", "muu{loop_on(1, four_flags)}"]
  expect play(1, turns, :ctrl_c, a_moment) == 130 and last_lines()[23].contains("skip the storm")
  expect printout() == printed([near_gauge_on_1, as_retry(four_flags_on_1)])
}

test "q prints her loops from a window that has become too small" {
  Terminal.after(50s, 40, 10)
  Signals.after(50s, :winch)
  expect play(42, ["{briefing}{loop_on(42, small_loop)}", "m\r", ""]) == 0
  expect last_screen().text().contains("Make the window")
  expect printout() == printed([small_loop_on_42, as_retry(small_loop_on_42)])
}

// Which of them are retries

test "a retry's score says so, under the map and as printed" {
  keys = loop_on(1, near_gauge)
  var lines: List<Text> = [near_gauge_on_1]
  retry = each("", "r{keys}", "ar{keys}")
  if retry != "" { lines.push(as_retry(near_gauge_on_1)) }
  expect play(1, ["{briefing}{keys}", retry]) == 0 and printout() == printed(lines)
  expect lines.last() == "Hills 1: {last_lines()[21]}"
}

test "a loop that was reworked before the storm is printed as a first try" {
  keys = loop_from(gauge_of(1), four_flags, [(cell_at(25, 15), "g"), (cell_at(22, 15), "f")])
  expect play(1, ["{briefing}{keys}"]) == 0
  expect printout()
    == "Hills 1: 180 correctly enclosed, 17 wrongly enclosed, 32 missed. Match: 78%\n"
}

test "a loop that was mended after the storm is printed as a retry" {
  mending = loop_from(gauge_of(1), [], [(cell_at(25, 15), "mg"), (cell_at(19, 15), "f")])
  expect play(1, ["{briefing}{loop_on(1, four_flags)}", "a{mending}"]) == 0
  expect printout() == printed([
    four_flags_on_1,
    "Hills 1: 170 correctly enclosed, 9 wrongly enclosed, 42 missed. Match: 76% (retry)",
  ])
}

test "the hills after a retry are a first try" {
  keys = loop_on(1, near_gauge)
  expect play(1, ["{briefing}{keys}", "r{keys}", "n{loop_on(2, small_loop)}"]) == 0
  expect not last_screen().text().contains("(retry)")
  expect printout() == printed([near_gauge_on_1, as_retry(near_gauge_on_1), small_loop_on_2])
}

test "a score on the previous hills is printed with their number, as a first try" {
  (start, turns, lines): (u32, List<Text>, List<Text>) = each(
    (2, ["lllp{loop_on(1, four_flags)}"], [four_flags_on_1]),
    (
      42,
      ["c{loop_on(42, small_loop)}", "apu{loop_on(41, small_loop)}"],
      [small_loop_on_42, small_loop_on_41],
    ),
    (
      2,
      [loop_on(2, small_loop), "mp\r", "p{loop_on(1, near_gauge)}"],
      [small_loop_on_2, as_retry(small_loop_on_2), near_gauge_on_1],
    ),
  )
  expect play(start, ["{briefing}"] + turns) == 0 and printout() == printed(lines)
}

test "seeing the answer, leaving and coming back doesn't make a first try" {
  keys = loop_on(1, near_gauge)
  (away, back, lines_away): (Text, Text, List<Text>) = each(
    ("an", "p", []),
    ("ap{any_loop}", "n", [any_loop_on(0)]),
    ("arp{any_loop}", "n", [any_loop_on(0)]),
  )
  expect play(1, ["{briefing}{keys}", away, "{back}{keys}"]) == 0
  expect printout()
    == printed([near_gauge_on_1]) + printed(lines_away + [as_retry(near_gauge_on_1)])
}

test "hills that she passed through without a storm are still a first try" {
  expect play(2, ["{briefing}pjfup{any_loop}", "n{loop_on(1, near_gauge)}"]) == 0
  expect printout() == printed([any_loop_on(0), near_gauge_on_1])
}

test "going back and on before any storm uses up no first try, and prints nothing of its own" {
  (start, keys, lines): (u32, Text, List<Text>) = each(
    (0, "plllnnn{loop_on(2, small_loop)}", [small_loop_on_2]),
    (42, "pn{loop_on(42, small_loop)}", [small_loop_on_42]),
    (42, keys_along(gauge_of(42), [(cell_at(10, 10), "fnucn")]), []),
  )
  expect play(start, ["{briefing}{keys}"]) == 0 and printout() == printed(lines)
}

// Runs of many tries, drawn at random

// What she may do once she has a score: nothing, see the answer, pour a cup, or be refused.
table Aside | keys: Str {
  nothing   | ""
  answer    | "a"
  cup       | "c"
  refusal   | "f"
}

// How she starts her next try, and closes its loop.
table NextTry | keys: Text     | hills_on: Int {
  retry       | "r{any_loop}"  | 0
  mend        | "m\r"          | 0
  next_hills  | "n{any_loop}"  | 1
  back        | "p{any_loop}"  | -1
  two_back    | "pp{any_loop}" | -2
  on_and_back | "np{any_loop}" | 0
}

type Round { aside: Aside, next_try: NextTry }
type Rounds = List<Round> where it.size <= 4

// The turns of a run, as far as its last loop's storm, and the lines that it has to print.
type Plan { turns: List<Text>, lines: List<Text> }

fn Plan.new(first: u32, rounds: Rounds) -> Plan {
  var plan = Plan { turns: ["{briefing}{any_loop}"], lines: [any_loop_on(first)] }
  var hills = first, seen = Set<u32>()
  for round in rounds {
    plan.turns.append(["\x1b", "{round.aside.keys}{round.next_try.keys}"])
    seen.add(hills)
    hills +%= u32.wrap(round.next_try.hills_on)
    line = any_loop_on(hills)
    plan.lines.push(if seen.has(hills) { as_retry(line) } else { line })
  }

  plan
}

test "a score is marked wherever it shows, just if she has seen those hills' storm before" (
  first: u32,
  rounds: Rounds,
  last: Aside?,
  stop: Stop,
) {
  set_time_limit(120s)
  var plan = Plan.new(first, rounds)

  // With no last aside, she leaves during the storm.
  if last is some(aside) { plan.turns.append(["\x1b", aside.keys]) }
  _ = play(first, plan.turns, stop, a_moment)
  expect printout() == printed(plan.lines)

  // A message can replace the score under the map, and the sidebar's is then the only one.
  (lines, last_line) = (last_lines(), plan.lines[rounds.size])
  expect lines[..21].any(line => line.contains("Match")) == (last is not none)
  expect lines[..21].any(line => line.contains("(retry)"))
    == (last is not none and last_line.ends_with("(retry)"))
  if last is some(:nothing) { expect last_line.cut_text(": ").1 == lines[21] }
}

// What she does between closing her last loop and the program's end.
table Parting  | keys: List<Text> {
  in_storm     | []
  with_score   | ["\x1b"]
  closes_again | ["\x1b", "\r"]
  in_briefing  | ["\x1b", "?"]
  retrying     | ["\x1b", "r{any_loop.trim_suffix("\r")}"]
  mending      | ["\x1b", "m"]
  gone_on      | ["\x1b", "n"]
  gone_back    | ["\x1b", "pc"]
}

test "however a run goes and ends, it prints each loop that she closed, once and in order" (
  first: u32,
  rounds: Rounds,
  parting: Parting,
  stop: Stop,
) {
  set_time_limit(120s)
  plan = Plan.new(first, rounds)
  _ = play(first, plan.turns + parting.keys, stop, a_moment)
  expect printout() == printed(plan.lines)
}
