// Compares random reworking and mending with a plain model of the rules.
import ../grid { Cell, cell_at }
import ../rope
import ../site { Site }
import ./player { Player, hurry_to, plant_all }

// The rules under "Flags and rope" in NOTES.md, and those for mending. It mustn't call Survey, or a
// slip would be in both. A carried flag is kept in a draft of the loop, where it moves with her.
type Model {
  site: Site,
  flags: List<Cell> = [],
  earlier: List<List<Cell>> = [],
  draft: List<Cell>? = none,
  place: Int = 0,
  is_mending: Bool = false,
  wrong: Set<Cell> = Set(),
  missed: Set<Cell> = Set(),
}

fn Model.allows(self, flags: [Cell]) -> Bool {
  flags.size <= 30
    and not flags.has(@site.gauge)
    and every i in 1..flags.size { flags[i - 1] != flags[i] }
}

fn Model.change_to(edit self, flags: [Cell]) -> Bool {
  if not @allows(flags) { return false }
  if flags != @flags { @earlier.push(@flags) }
  @flags = copy flags
  true
}

fn Model.posts(self) -> List<Cell> {
  var posts = [@site.gauge] + @flags
  if @is_mending { posts.push(@site.gauge) }
  posts
}

fn Model.grab(edit self, here: Cell) -> Bool {
  posts = @posts()
  var draft = copy @flags, place: Int? = none
  for i, flag in @flags {
    if flag == here { place = i }
  }

  if place is none {
    for i in 1..posts.size {
      if rope.stretch(posts[i - 1], posts[i]).has(here) { place = i - 1 }
    }

    if place is some(at) { draft.insert(at, here) }
  }

  if here == @site.gauge or draft.size > 30 { return false }
  @place = place else return false
  @draft = draft
  true
}

// Returns false if the key is refused.
fn Model.press(edit self, key: Str, here: Cell) -> Bool {
  if key == "\x1b" {
    @draft = none
    return true
  }

  if edit @draft is some(draft) { draft[@place] = here }
  if @draft is some(draft) {
    if key is not "g" | "f" or not @change_to(copy draft) { return false }
    @draft = none
    return true
  }

  match key {
    "f" => @change_to(@flags + [here])
    "g" => @grab(here)
    "d" => {
      at = @flags.find_last_where(flag => flag == here) else return false
      @change_to(@flags[..at] + @flags[at + 1..])
    }
    else => {
      @flags = @earlier.pop() else return false
      true
    }
  }
}

fn Model.enclosed(self) -> Set<Cell> {
  area = rope.enclosure(rope.along([@site.gauge] + @flags + [@site.gauge]))
  Set.of(grid.all_cells.filter(cell => area[cell]))
}

fn Model.storm_and_mend(edit self) {
  catchment = Set.of(grid.all_cells.filter(cell => @site.drainage.route(cell).has(@site.gauge)))
  @wrong = @enclosed().difference(catchment)
  @missed = catchment.difference(@enclosed())
  @is_mending = true
}

// With so few spots, flags often share one, and stretches cross or lie on each other.
const spots: List<Cell> = [
  (20, 2),
  (20, 6),
  (20, 10),
  (16, 6),
  (24, 6),
  (16, 10),
  (24, 2),
  (22, 4),
].map(((x, y)) => cell_at(x, y))

type Spot = Int where 0 <= it < 8

table Tool | key: Str {
  plant    | "f"
  grab     | "g"
  remove   | "d"
  undo     | "u"
  cancel   | "\x1b"
}

type Rework = press(Spot, Tool) | carry(Spot, Spot) | storm_and_mend

type Reworks = List<Rework> where it.size <= 30

fn Player.follow(edit self, edit model: Model, spot: Spot, key: Str) {
  hurry_to(edit @app, spots[spot])
  @press(key)
  is_allowed = model.press(key, spots[spot])
  if key != "\x1b" { expect @app.is_refused() == not is_allowed }
  expect @app.survey.flags == model.flags and @app.survey.walker == spots[spot]
  flags_left = 30 - (model.draft else model.flags).size
  expect @frame.text().lines()[1].trim_end().ends_with("Flags left {flags_left}")
  expect @sees("Esc cancel  ") == (model.draft is not none)
  enclosed = model.enclosed()
  expect @cells_marked("x") == model.wrong.intersection(enclosed)
  expect @cells_marked("+") == model.missed.difference(enclosed)
}

test "any reworking agrees with a plain model, scores as if planted, and can all be undone" (
  reworks: Reworks,
  starts_full: Bool,
) {
  set_time_limit(120s)
  var player = Player.new()
  var model = Model { site: player.app.survey.site }
  bare = player.app
  first_flags = List.filled_by(if starts_full { 29 } else { 2 }, i => spots[2 + i % 3])
  plant_all(edit player.app, first_flags)
  for flag in first_flags { _ = model.press("f", flag) }

  for rework in reworks {
    match rework {
      :press(spot, tool) => player.follow(edit model, spot, tool.key)
      :carry(from, to) => for spot in [from, to] { player.follow(edit model, spot, "g") }
      :storm_and_mend => {
        hurry_to(edit player.app, model.site.gauge)
        player.press("\r")
        expect player.app.is_refused() == (model.draft is not none or model.flags.size < 2)
        if player.app.is_refused() { continue }

        player.skip_storm()
        var planted = copy bare
        plant_all(edit planted, model.flags)
        hurry_to(edit planted, model.site.gauge)
        planted.close_loop()
        expect player.app.final_score() is some(score) and planted.survey.outcome?.score == score
        player.press("m")
        model.storm_and_mend()
      }
    }
  }

  player.follow(edit model, 0, "\x1b")
  for _ in 0..=model.earlier.size { player.follow(edit model, 0, "u") }
  expect player.sees("Flags left 30") and player.app.is_refused()
}
