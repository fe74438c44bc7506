// The rules of the exercise. This module knows nothing about the screen.
import ./grid { Area, Cell, Direction, cell_count }
import ./rope
import ./score { Score, Verdict }
import ./site { Site, catchment_of, fewest_flags, flags_in_bundle, is_plantable }

part proofs/survey

pub const cups_in_canteen = 10

pub type Refusal =
  | edge_of_map
  | loop_is_closed
  | out_of_flags
  | rope_is_tied_here
  | nothing_to_undo
  | no_flag_here
  | neighbors_would_meet
  | gauge_is_fixed
  | nothing_to_grab
  | hands_are_full
  | hands_are_empty
  | cannot_set_down_here
  | out_of_cups
  | away_from_gauge
  | too_few_flags
  | would_lose_cups(Leaving)
  | would_lose_flags(Leaving)

// She can leave these hills for the next or for the previous.
pub type Leaving = going_on | going_back

// Where the water from one cup ran.
pub data Cup { source: Cell, route: List<Cell>, reaches_gauge: Bool }

// What the storm showed.
pub data Outcome { enclosed: Area, catchment: Area, score: Score }

pub fn Outcome.verdict(self, cell: Cell) -> Verdict {
  score.verdict(@enclosed[cell], @catchment[cell])
}

// Land that a loop encloses and shouldn't, and land that it should enclose and doesn't.
pub data Mistakes { wrong: Area, missed: Area }

// A flag in her hand, and its place in the loop's order. A new one has come from the bundle.
pub data Grab { place: Size, is_new: Bool }

// The flags that come before the one in her hand, and those that come after it.
fn Grab.before(self, flags: [Cell]) -> [Cell] { flags[..@place] }

fn Grab.after(self, flags: [Cell]) -> [Cell] {
  if @is_new { flags[@place..] } else { flags[@place + 1..] }
}

// How her rope lies. Each length that's laid is given by its posts, and from some posts it runs
// loose to wherever she stands.
pub data Rigging { laid: List<List<Cell>>, loose_from: List<Cell> = [] }

pub type Survey {
  pub readonly site: Site,
  pub readonly walker: Cell,
  pub readonly flags: List<Cell> = [],
  // Her flags as they stood before each change that she can undo, oldest first.
  pub readonly history: List<List<Cell>> = [],
  // A grab leaves `flags` as they were, until she sets the flag down.
  pub readonly carried: Grab? = none,
  // The cups that were poured before the loop was closed.
  pub readonly cups: List<Cup> = [],
  pub readonly outcome: Outcome? = none,
  // What the last storm showed, if she has opened that loop again to mend it.
  pub readonly last_storm: Outcome? = none,
}
  claim @flags.size <= flags_in_bundle and @cups.size <= cups_in_canteen
  claim is_plantable(@site.gauge, @flags) and (@outcome is none or @flags.size >= fewest_flags)
  claim every earlier in @history {
    earlier.size <= flags_in_bundle and is_plantable(@site.gauge, earlier)
  }
  claim if @carried is some(grab) {
    @outcome is none and grab.place < @flags.size + Int(grab.is_new) <= flags_in_bundle
  }
  claim every cup in @cups { is_truthful(cup, @site) }
  claim if @outcome is some(outcome) { is_fair(outcome, @site, @flags) }
  claim if @last_storm is some(last) { is_catchment(last.catchment, @site) }
  // No move gives a cup back or swaps the hills, and once the loop is closed she can only walk.
  claim every method {
    (old @cups).is_prefix_of(@cups) and identical(@site, old @site)
  }
  claim every method {
    old @outcome is none or identical(self, Survey { ..old self, walker: @walker })
  }
  claim every method { @last_storm == old @last_storm }
  // Each change to her flags leaves one step to undo, and nothing else does.
  claim every method except [undo] {
    @history == if @flags == old @flags { old @history } else { old @history + [old @flags] }
  }

pub spec fn is_truthful(cup: Cup, site: Site) -> Bool {
  cup.route == site.drainage.route(cup.source) and cup.reaches_gauge == cup.route.has(site.gauge)
}

spec fn is_fair(outcome: Outcome, site: Site, flags: [Cell]) -> Bool {
  outcome.enclosed == rope.enclosure(rope.around(site.gauge, flags))
    and outcome.score.correct > 0
    and outcome.score == score.tally(outcome.enclosed, outcome.catchment)
    and is_catchment(outcome.catchment, site)
}

spec fn is_catchment(area: Area, site: Site) -> Bool {
  every cell in 0..cell_count { area[cell] == site.drainage.route(cell).has(site.gauge) }
}

pub fn Survey.new(take site: Site) -> Survey { Survey { walker: site.gauge, site } }

// A new try at the same hills, with fresh cups, that starts from the loop that she closed.
pub fn Survey.reopened(take self) -> Survey {
  proved require @outcome is not none
  claim identical(result, Survey { ..self, cups: [], outcome: none, last_storm: @outcome })

  Survey { ..self, cups: [], outcome: none, last_storm: @outcome }
}

pub fn Survey.is_mending(self) -> Bool { @last_storm is not none and @outcome is none }

pub fn Survey.flags_left(self) -> Int {
  claim result >= 0

  flags_in_bundle - @flags.size - Int(@carried?.is_new == true)
}

pub fn Survey.cups_left(self) -> Int { cups_in_canteen - @cups.size }

// Where the loose end of the rope is tied.
fn Survey.last_post(self) -> Cell { @flags.last() else @site.gauge }

// Once she has closed her loop, its rope runs on to the gauge, and it stays so while she mends.
fn Survey.is_tied_back(self) -> Bool { @outcome is not none or @is_mending() }

// What the laid rope is tied to, in order.
fn Survey.posts(self) -> List<Cell> {
  if @is_tied_back() { [@site.gauge] + @flags + [@site.gauge] } else { [@site.gauge] + @flags }
}

// A flag in her hand parts the rope, and each side runs loose to her. Otherwise only its far end
// can be loose.
pub fn Survey.rigging(self) -> Rigging {
  posts = @posts()
  grab = @carried else return Rigging {
    laid: [posts],
    loose_from: if @is_tied_back() { [] } else { [@last_post()] },
  }

  (before, after) = (posts[..1] + grab.before(posts[1..]), copy grab.after(posts[1..]))
  loose_from = before.last_items(1) + after.first_items(1)
  Rigging { laid: [before, after], loose_from }
}

pub fn Survey.has_tested(self, cell: Cell) -> Bool { @cups.any(cup => cup.source == cell) }

// Her flags can be changed, and her loop closed, while it's open and her hands are free.
pub spec fn Survey.is_free_to_work(self) -> Bool { @outcome is none and @carried is none }

fn Survey.reason_not_to_work(self) -> Refusal? {
  if @outcome is not none { return :loop_is_closed }
  if @carried is not none { :hands_are_full } else { none }
}

pub fn Survey.walk(edit self, direction: Direction) {
  claim succeeds == (grid.neighbor(old @walker, direction) is not none)
  claim if succeeds { grid.neighbor(old @walker, direction) == @walker }
  claim identical(self, Survey { ..old self, walker: @walker })
  claim if fails { identical(self, old self) }

  @walker = grid.neighbor(@walker, direction) else fail Refusal.edge_of_map
}

pub fn Survey.plant_flag(edit self) {
  claim succeeds
    == ((old self).is_free_to_work()
      and (old @flags).size < flags_in_bundle
      and (old @flags).last() != @walker
      and @walker != @site.gauge)
  claim if succeeds { @flags == old @flags + [@walker] } else { identical(self, old self) }
  claim identical(self, Survey { ..old self, flags: @flags, history: @history })

  if @reason_not_to_work() is some(refusal) { fail refusal }
  if @walker == @last_post() or @walker == @site.gauge { fail Refusal.rope_is_tied_here }
  if @flags_left() == 0 { fail Refusal.out_of_flags }
  @history.push(@flags)
  @flags.push(@walker)
}

// Where the latest of the flags that she's standing on comes in the loop's order.
fn Survey.flag_here(self) -> Size? {
  claim if result is some(place) {
    is_latest_on(@walker, @flags, place)
  } else {
    not @flags.has(@walker)
  }

  @flags.find_last_where(flag => flag == @walker)
}

spec fn is_latest_on(cell: Cell, flags: [Cell], place: Int) -> Bool {
  0 <= place < flags.size
    and flags[place] == cell
    and every later in place + 1..flags.size { flags[later] != cell }
}

// Returns the flag that she's standing on to the bundle.
pub fn Survey.remove_flag(edit self) {
  spec here = (old self).flag_here()
  claim succeeds
    == ((old self).is_free_to_work()
      and here is some(place)
      and is_plantable(@site.gauge, (old @flags)[..place] + (old @flags)[place + 1..]))
  claim if succeeds and here is some(place) {
    @flags == (old @flags)[..place] + (old @flags)[place + 1..]
  } else {
    identical(self, old self)
  }

  claim identical(self, Survey { ..old self, flags: @flags, history: @history })

  if @reason_not_to_work() is some(refusal) { fail refusal }
  place = @flag_here() else fail Refusal.no_flag_here
  if place > 0 and @flags.get(place + 1) == @flags[place - 1] { fail Refusal.neighbors_would_meet }
  @history.push(@flags)
  _ = @flags.remove(place)
}

// Picks up the flag that she's standing on, or else takes a new one to the rope under her.
pub fn Survey.grab(edit self) {
  claim succeeds
    == ((old self).is_free_to_work()
      and (@flags.has(@walker)
        or (@walker != @site.gauge
          and rope.is_strung_over(@posts(), @walker)
          and @flags.size < flags_in_bundle)))
  claim if succeeds {
    @carried is some(grab)
      and grab.is_new == not @flags.has(@walker)
      and if grab.is_new {
        rope.latest_stretch_over(@posts(), @walker) == grab.place
      } else {
        is_latest_on(@walker, @flags, grab.place)
      }
  } else {
    identical(self, old self)
  }

  claim identical(self, Survey { ..old self, carried: @carried })

  if @reason_not_to_work() is some(refusal) { fail refusal }
  if @flag_here() is some(place) {
    @carried = Grab { place, is_new: false }
    return
  }

  if @walker == @site.gauge { fail Refusal.gauge_is_fixed }
  place = rope.latest_stretch_over(@posts(), @walker) else fail Refusal.nothing_to_grab
  if @flags_left() == 0 { fail Refusal.out_of_flags }
  @carried = Grab { place, is_new: true }
}

// Plants the flag in her hand where she stands, in its own place in the loop's order.
pub fn Survey.set_down(edit self) {
  claim succeeds
    == (old @carried is some(grab)
      and is_plantable(@site.gauge, with_flag_at(@walker, grab, old @flags)))
  claim if succeeds and old @carried is some(grab) {
    @carried is none and @flags == with_flag_at(@walker, grab, old @flags)
  } else {
    identical(self, old self)
  }

  claim identical(self, Survey { ..old self, flags: @flags, history: @history, carried: @carried })

  grab = @carried else fail Refusal.hands_are_empty
  (before, after) = (grab.before(@flags), grab.after(@flags))
  if @walker == @site.gauge or before.last() == @walker or after.first() == @walker {
    fail Refusal.cannot_set_down_here
  }

  reworked = before + [@walker] + after
  if reworked != @flags { @history.push(replace(edit @flags, reworked)) }
  @carried = none
}

spec fn with_flag_at(cell: Cell, grab: Grab, flags: [Cell]) -> [Cell] {
  flags[..grab.place] + [cell] + flags[grab.place + Int(not grab.is_new)..]
}

pub fn Survey.cancel_grab(edit self) {
  claim identical(self, Survey { ..old self, carried: none })

  @carried = none
}

// Takes back her latest change to the flags, from wherever she stands.
pub fn Survey.undo(edit self) {
  claim succeeds == ((old self).is_free_to_work() and (old @history).size > 0)
  claim if succeeds { @history + [@flags] == old @history } else { identical(self, old self) }
  claim identical(self, Survey { ..old self, flags: @flags, history: @history })

  if @reason_not_to_work() is some(refusal) { fail refusal }
  @flags = @history.pop() else fail Refusal.nothing_to_undo
}

// Pours a cup where she stands. That's free on a cell that she has tested, and after the storm.
pub fn Survey.pour(edit self) -> Cup {
  spec is_free = (old @outcome) is not none or any cup in old @cups { cup.source == old @walker }
  claim succeeds == (is_free or (old @cups).size < cups_in_canteen)
  claim if succeeds { result.source == @walker and is_truthful(result, @site) }
  claim if succeeds and not is_free {
    @cups == old @cups + [result]
  } else {
    identical(self, old self)
  }

  claim identical(self, Survey { ..old self, cups: @cups })

  route = @site.drainage.route(@walker)
  cup = Cup { source: @walker, reaches_gauge: route.has(@site.gauge), route }
  if @outcome is none and not @has_tested(@walker) {
    if @cups_left() == 0 { fail Refusal.out_of_cups }
    @cups.push(cup)
  }

  cup
}

// Ties the rope back to the gauge, which brings the storm.
pub fn Survey.close_loop(edit self) {
  claim succeeds
    == ((old self).is_free_to_work() and @walker == @site.gauge and @flags.size >= fewest_flags)
  claim if succeeds { @outcome is not none } else { identical(self, old self) }
  claim identical(self, Survey { ..old self, outcome: @outcome })

  if @reason_not_to_close() is some(refusal) { fail refusal }
  @outcome = judge_loop(@site, @flags)
}

pub fn Survey.reason_not_to_close(self) -> Refusal? {
  if @reason_not_to_work() is some(refusal) { return refusal }
  if @flags.size < fewest_flags { return :too_few_flags }
  if @walker != @site.gauge { :away_from_gauge } else { none }
}

// She has no flag standing or in her hand, and has spent no cup.
pub spec fn Survey.is_untouched(self) -> Bool {
  @flags.is_empty() and @carried is none and @cups.is_empty()
}

// She may leave a loop that's closed, or one that has cost her nothing. A spent cup is given as the
// reason first, since pulling up her flags wouldn't help then.
pub fn Survey.reason_not_to_leave(self, way: Leaving) -> Refusal? {
  if @outcome is not none { return none }
  if @cups_left() < cups_in_canteen { return :would_lose_cups(way) }
  if @flags_left() < flags_in_bundle { :would_lose_flags(way) } else { none }
}

// While she mends, the last storm's mistakes that her loop would still make if it were closed now.
// New ones are left out, or she could find the catchment's edge by trying flags.
pub fn Survey.unmended(self) -> Mistakes? {
  claim (result is not none) == (@last_storm is not none and @outcome is none)
  spec loop_now = rope.enclosure(rope.around(@site.gauge, @flags))
  claim if result is some(marked) and @last_storm is some(last) {
    every cell in 0..cell_count {
      marked.wrong[cell] == (last.enclosed[cell] and not last.catchment[cell] and loop_now[cell])
        and marked.missed[cell]
          == (last.catchment[cell] and not last.enclosed[cell] and not loop_now[cell])
    }
  }

  // A mark never contradicts a cup, or sends her to mend what's right.
  claim if result is some(marked) {
    every cell in 0..cell_count {
      if marked.wrong[cell] or marked.missed[cell] {
        marked.missed[cell] == @site.drainage.route(cell).has(@site.gauge)
          and marked.wrong[cell] == loop_now[cell]
      }
    }
  }

  if @outcome is not none { return none }
  last = try @last_storm
  enclosed = rope.enclosure(rope.around(@site.gauge, @flags))
  Mistakes {
    wrong: grid.area_where(cell => last.verdict(cell) is :wrong and enclosed[cell]),
    missed: grid.area_where(cell => last.verdict(cell) is :missed and not enclosed[cell]),
  }
}

// Rains on every cell, and judges the loop by where the rain goes.
fn judge_loop(site: Site, flags: [Cell]) -> Outcome {
  claim is_fair(result, site, flags)

  enclosed = rope.enclosure(rope.around(site.gauge, flags))
  catchment = catchment_of(site.drainage, site.gauge)

  // So the match always has something to divide by.
  prove enclosed[site.gauge] and catchment[site.gauge]
  Outcome { enclosed, catchment, score: score.tally(enclosed, catchment) }
}

pub proof fn storm_agrees_with_cups(survey: Survey) {
  claim if survey.outcome is some(outcome) {
    every cup in survey.cups { cup.reaches_gauge == outcome.catchment[cup.source] }
  }
}
