// The state of the interface, and what the learner can do to it.
import colors { ColorSupport }
import ./briefing
import ./grid { Cell, Direction }
import ./relief { Relief, Shades }
import ./rope
import ./score { Score, Verdict }
import ./site { Site }
import ./storm { Storm }
import ./survey { Cup, Leaving, Outcome, Refusal, Survey, is_truthful }

// What the learner is told about her last action.
pub type Notice =
  | refused(Refusal)
  | too_few_colors
  | flag_removed
  | planting_undone
  | move_undone
  | removal_undone
  | cup_ran(Cup)

// A cup whose water is still running, and how far along its route it has come.
pub data Pouring { cup: Cup, step: Size = 0 }

// A loop that she closed, as she hands it in.
pub data ClosedLoop { seed: u32, score: Score, is_retry: Bool }

// How the land is drawn. Digits work on any terminal, and for any eyes.
pub type Look = shaded | digits

table can_shade(palette: ColorSupport) -> Bool {
  :ansi256 or :true_color        => true
  :plain or :no_color or :ansi16 => false
}

pub type App {
  pub readonly palette: ColorSupport,
  pub readonly look: Look,
  pub readonly survey: Survey,
  // Whether an earlier storm has shown her these hills' catchment.
  pub readonly is_retry: Bool = false,
  // Every loop that she has closed in this run, oldest first.
  pub readonly closed_loops: List<ClosedLoop> = [],
  pub readonly relief: Frozen<Relief>,
  pub readonly notice: Notice? = none,
  pub readonly pouring: Pouring? = none,
  // This is none again once the storm has passed.
  pub readonly storm: Storm? = none,
  pub readonly shows_answer: Bool = false,
  // The page of the briefing that she's reading.
  pub briefing: briefing.Page? = none,
}
  // However she reached these hills, they're the ones that their number makes.
  claim identical(@survey.site, Site.new(@survey.site.seed))
  // Whatever water she's shown, or told about, runs by these hills' own routes.
  claim if @pouring is some(pouring) {
    is_truthful(pouring.cup, @survey.site) and pouring.step < pouring.cup.route.size
  }
  claim if @notice is some(:cup_ran(cup)) { is_truthful(cup, @survey.site) }
  claim if @storm is some(storm) { @survey.outcome is not none and storm.falls_on(@survey.site) }
  // The hills are only shaded on a terminal that can show them.
  claim @look is :digits or @palette is :ansi256 | :true_color
  claim every method { @palette == old @palette }
  // The answer is kept from her until her loop is closed. So are a storm's marks, on a first try.
  claim not @shows_answer or @survey.outcome is not none
  claim @is_retry or @survey.last_storm is none
  // Only the ways to a new try give a cup back, swap the hills or undo a score.
  claim every method except [try_again, mend, leave_hills] {
    goes_on_from(old @survey, @survey)
      and (old @survey.outcome is none or @survey.outcome == old @survey.outcome)
  }
  // Not even those do it to an open loop that has a flag in it, or that she has spent a cup on.
  claim every method {
    if old @survey.outcome is none and not (old @survey).is_untouched() {
      goes_on_from(old @survey, @survey)
    }
  }
  // What she hands in: closing a loop adds it to her list, and nothing else changes that list.
  claim every method {
    if old @survey.outcome is none and @survey.outcome is some(outcome) {
      @closed_loops == old @closed_loops + [as_closed(@survey, outcome, @is_retry)]
    } else {
      @closed_loops == old @closed_loops
    }
  }
  // The rule for retries: each loop in that list is one just if an earlier loop was on its hills.
  claim every i in 0..@closed_loops.size {
    @closed_loops[i].is_retry == any j in 0..i { @closed_loops[j].seed == @closed_loops[i].seed }
  }
  // The try on her screen follows that rule too. While it's open, it's judged as the list's next
  // entry will be, and once it's closed, it's the list's last.
  claim match @survey.outcome {
    none => @is_retry == any closed in @closed_loops { closed.seed == @survey.site.seed }
    some(outcome) => @closed_loops.last() == as_closed(@survey, outcome, @is_retry)
  }

// She's on the same hills, and every cup that she had spent is still spent.
spec fn goes_on_from(earlier: Survey, later: Survey) -> Bool {
  earlier.cups.is_prefix_of(later.cups) and identical(later.site, earlier.site)
}

spec fn as_closed(survey: Survey, outcome: Outcome, is_retry: Bool) -> ClosedLoop {
  ClosedLoop { seed: survey.site.seed, score: outcome.score, is_retry }
}

pub fn App.new(seed: u32, palette: ColorSupport) -> App {
  claim result.survey.site.seed == seed and not result.is_retry
  claim result.palette == palette and result.closed_loops.is_empty()

  site = Site.new(seed)
  look: Look = if can_shade(palette) { :shaded } else { :digits }
  App { palette, look, relief: Frozen.of(Relief.new(site)), survey: Survey.new(site) }
}

pub fn App.shades(self) -> Shades { relief.shades_for(@palette) }

pub fn App.is_refused(self) -> Bool { @notice is some(:refused(_) | :too_few_colors) }

pub fn App.walk(edit self, direction: Direction) {
  claim if @is_refused() { identical(@survey, old @survey) }
  claim @is_refused() or grid.neighbor(old @survey.walker, direction) == @survey.walker

  @notice = none
  @survey.walk(direction) catch refusal { @notice = :refused(refusal) }
}

pub fn App.plant_flag(edit self) {
  claim if @is_refused() { identical(@survey, old @survey) }
  claim @is_refused() or @survey.flags == old @survey.flags + [old @survey.walker]

  @notice = none
  @survey.plant_flag() catch refusal { @notice = :refused(refusal) }
}

pub fn App.remove_flag(edit self) {
  claim if @is_refused() { identical(@survey, old @survey) }
  claim @is_refused() or @survey.flags.size + 1 == (old @survey.flags).size

  @notice = :flag_removed
  @survey.remove_flag() catch refusal { @notice = :refused(refusal) }
}

pub fn App.grab(edit self) {
  claim if @is_refused() { identical(@survey, old @survey) }
  claim @is_refused() or (@survey.carried is not none and @survey.flags == old @survey.flags)

  @notice = none
  @survey.grab() catch refusal { @notice = :refused(refusal) }
}

pub fn App.set_down(edit self) {
  claim if @is_refused() { identical(@survey, old @survey) }
  claim @is_refused() or (@survey.carried is none and @survey.flags.has(old @survey.walker))

  @notice = none
  @survey.set_down() catch refusal { @notice = :refused(refusal) }
}

pub fn App.cancel_grab(edit self) {
  claim @survey.carried is none and @survey.flags == old @survey.flags

  @notice = none
  @survey.cancel_grab()
}

pub fn App.undo(edit self) {
  claim if @is_refused() { identical(@survey, old @survey) }
  claim @is_refused() or @survey.history + [@survey.flags] == old @survey.history

  flags_before = @survey.flags.size
  @survey.undo() catch refusal {
    @notice = :refused(refusal)
    return
  }

  @notice = what_was_undone(flags_before, @survey.flags.size)
}

// Her history doesn't say what kind each change was, so that's inferred from the count of flags
// before and after the undo. A flag that was added to the rope counts as planted.
fn what_was_undone(flags_before: Size, flags_after: Size) -> Notice {
  if flags_after < flags_before { return :planting_undone }
  if flags_after == flags_before { :move_undone } else { :removal_undone }
}

pub fn App.pour(edit self) {
  claim if @is_refused() { identical(@survey, old @survey) }
  claim @is_refused()
    or (@pouring is some(pouring)
      and pouring.cup.source == old @survey.walker
      and pouring.step == 0)

  @notice = none
  cup = @survey.pour() catch refusal {
    @notice = :refused(refusal)
    return
  }

  @pouring = Pouring { cup }
}

// The cups whose whole trails are on the map. After the storm, a trail only stays until her next
// key.
pub fn App.finished_cups(self) -> List<Cup> {
  claim every cup in result { is_truthful(cup, @survey.site) }
  claim if @survey.outcome is none {
    every cup in @survey.cups { result.has(cup) == (cup.source != @pouring?.cup.source) }
  }

  if @survey.outcome is none {
    return @survey.cups.filter(cup => cup.source != @pouring?.cup.source)
  }

  if @notice is some(:cup_ran(cup)) { [cup] } else { [] }
}

pub fn App.close_loop(edit self) {
  claim if @is_refused() { identical(@survey, old @survey) }
  claim @is_refused() or (@storm is not none and @survey.flags == old @survey.flags)

  @notice = none
  @survey.close_loop() catch refusal {
    @notice = :refused(refusal)
    return
  }

  outcome = @survey.outcome else panic("a closed loop has been scored")
  @closed_loops.push(ClosedLoop {
    seed: @survey.site.seed,
    score: outcome.score,
    is_retry: @is_retry,
  })

  @pouring = none
  @storm = Storm.new(@survey.site)
}

pub fn App.skip_storm(edit self) { @storm = none }

pub fn App.toggle_look(edit self) {
  claim (@look != old @look) == (@palette is :ansi256 | :true_color)
  claim @look != old @look or @notice is some(:too_few_colors)
  claim identical(@survey, old @survey)

  if can_shade(@palette) {
    @look = if @look is :shaded { :digits } else { :shaded }
  } else {
    @notice = :too_few_colors
  }
}

pub fn App.toggle_answer(edit self) {
  proved require @survey.outcome is not none

  @notice = none
  @shows_answer = not @shows_answer
}

// A new try starts at the gauge of the hills with some number, or from the loop that she closed.
type Start = at_gauge(u32) | from_closed_loop

// Every try after the first is made here. A field that has to last the whole run is carried over
// below, and any other goes back to its default.
fn App.with_new_try(take self, start: Start) -> App {
  proved require start is :at_gauge(_) or @survey.outcome is not none

  last_seed = @survey.site.seed
  survey = match start {
    :at_gauge(hills) => Survey.new(Site.new(hills))
    :from_closed_loop => @survey.reopened()
  }

  seed = survey.site.seed
  App {
    palette: @palette,
    look: @look,
    is_retry: @closed_loops.any(closed => closed.seed == seed),
    closed_loops: @closed_loops,
    relief: if seed == last_seed { @relief } else { Frozen.of(Relief.new(survey.site)) },
    survey,
  }
}

// She sees the map in this look, with no briefing or answer over it.
spec fn App.shows_map_in(self, look: Look) -> Bool {
  @look == look and @briefing is none and not @shows_answer
}

pub fn App.try_again(edit self) {
  proved require @survey.outcome is not none
  claim @is_retry and @shows_map_in(old @look)
  claim identical(@survey, Survey.new(old @survey.site))

  self = @with_new_try(:at_gauge(@survey.site.seed))
}

pub fn App.mend(edit self) {
  proved require @survey.outcome is not none
  claim @is_retry and @shows_map_in(old @look)
  claim @survey.outcome is none and @survey.last_storm == old @survey.outcome
  claim @survey.flags == old @survey.flags and @survey.history == old @survey.history
  claim @survey.walker == old @survey.walker and @survey.cups.is_empty()
  claim identical(@survey.site, old @survey.site)

  self = @with_new_try(:from_closed_loop)
}

// The hills go on in order, so a class that starts together stays together.
pub fn App.leave_hills(edit self, way: Leaving) {
  claim @is_refused() == (old @survey.outcome is none and not (old @survey).is_untouched())
  claim if @is_refused() {
    identical(self, App { ..old self, notice: @notice })
  } else {
    identical(@survey, Survey.new(@survey.site))
      and @shows_map_in(old @look)
      and @is_retry == any closed in old @closed_loops { closed.seed == @survey.site.seed }
  }

  claim @is_refused() or match way {
    :going_on => is_next(old @survey.site.seed, @survey.site.seed)
    :going_back => is_next(@survey.site.seed, old @survey.site.seed)
  }

  if @survey.reason_not_to_leave(way) is some(refusal) {
    @notice = :refused(refusal)
    return
  }

  seed = match way {
    :going_on => @survey.site.seed +% 1
    :going_back => @survey.site.seed -% 1
  }

  self = @with_new_try(:at_gauge(seed))
}

// After the last hills come the first again.
spec fn is_next(earlier: u32, later: u32) -> Bool { later == (Int(earlier) + 1) % (1 << 32) }

// The score, which is kept back while the storm is running.
pub fn App.final_score(self) -> Score? {
  if @storm is none { @survey.outcome?.score } else { none }
}

// What the storm has shown about this cell so far.
pub fn App.verdict(self, cell: Cell) -> Verdict? {
  claim (result is not none)
    == (@survey.outcome is not none
      and if @storm is some(storm) { storm.is_decided(cell) } else { true })

  // It agrees with her rope, and with any cup that she pours there, before the storm or after.
  claim if result is some(verdict) {
    (verdict is :correct | :wrong)
      == rope.enclosure(rope.around(@survey.site.gauge, @survey.flags))[cell]
  }

  claim if result is some(verdict) {
    (verdict is :correct | :missed) == @survey.site.drainage.route(cell).has(@survey.site.gauge)
  }

  outcome = try @survey.outcome
  if @storm is some(storm) and not storm.is_decided(cell) { return none }
  outcome.verdict(cell)
}

pub fn App.is_animating(self) -> Bool { @pouring is not none or @storm is not none }

// Moves the running water on by one cell.
pub fn App.tick(edit self) {
  if edit @storm is some(storm) {
    storm.tick()
    if storm.is_over() { @storm = none }
  }

  if edit @pouring is some(pouring) {
    pouring.step += 1
    if pouring.step == pouring.cup.route.size {
      @notice = :cup_ran(pouring.cup)
      @pouring = none
    }
  }
}
