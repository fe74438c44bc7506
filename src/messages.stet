// What the two lines under the map say.
import ./app { App }
import ./grid
import ./score { Score }
import ./survey { Cup, Refusal, Survey }

pub fn current(app: App) -> Text {
  match app.notice {
    some(:refused(refusal)) => explain(refusal)
    some(:too_few_colors) => "This terminal has too few colors for shaded hills."
    some(:flag_removed) => "That flag is back in the bundle."
    some(:planting_undone) => "Your latest flag is back in the bundle."
    some(:move_undone) => "The flag that you moved is back where it stood."
    some(:removal_undone) => "The flag that you removed is back in your loop."
    some(:cup_ran(cup)) => describe_cup(cup, app.survey)
    none if app.pouring is not none => "Watch where the water runs."
    none if app.storm is some(storm) =>
      "A drop falls on every cell. Drops counted at the gauge: {storm.drops_gauged()}"
    none if app.shows_answer => "This loop of {app.survey.site.answer.size} flags would have scored 100%. The colors are still for your own."
    none if app.final_score() is some(score) => "{summary(score, app.is_retry)}\n{lesson(score)}"
    none => advice(app.survey)
  }
}

fn advice(survey: Survey) -> Str {
  if survey.carried is not none {
    "You're carrying a flag. Walk to where it belongs, and press g, f or Space to set it down. Esc cancels the grab."
  } else if survey.is_mending() {
    "Mend your loop: g grabs a flag or the rope, and d removes a flag. Then press Enter at the gauge to call a new storm."
  } else if survey.flags.is_empty() {
    "Fence in all the land whose rain runs past the gauge (G). Climb the slope beside it, and plant a flag wherever the ridge bends."
  } else if survey.reason_not_to_close() is none {
    "You're back at the gauge. Press Enter to close your loop and call the storm."
  } else {
    "Follow the high ground that parts your stream from its neighbors, and come back down to the gauge on its other side."
  }
}

pub fn summary(score: Score, is_retry: Bool) -> Text {
  mark = if is_retry { " (retry)" } else { "" }
  "{score.correct} correctly enclosed, {score.wrong} wrongly enclosed, {score.missed} missed. Match: {score.percent()}%{mark}"
}

fn lesson(score: Score) -> Str {
  if score.percent() == 100 {
    "That's the watershed, cell for cell. Well walked!"
  } else {
    "Cups are free now. Pour one on an x or a + to see where its rain went."
  }
}

// She may have walked on while the cup ran, and mustn't take its answer for where she stands now.
table cup_verdict(is_at_source: Bool, reaches_gauge: Bool) -> Str {
  true  | true  => "Yes: that water ran past the gauge, so the spot is in the catchment."
  true  | false => "No: that water left the map without passing the gauge, so the spot is outside."
  false | true  => "The cup that you poured back at the Y ran past the gauge."
  false | false => "The cup that you poured back at the N left the map without passing the gauge."
}

fn describe_cup(cup: Cup, survey: Survey) -> Text {
  verdict = cup_verdict(survey.walker == cup.source, cup.reaches_gauge)
  site = survey.site
  drainage = site.drainage
  before_gauge = cup.route[..cup.route.find(site.gauge) else cup.route.size - 1]
  if grid.is_on_edge(cup.source) {
    "{verdict} Rain on the map's edge always runs off it, whatever the slope."
  } else if drainage.tied_way(cup.source) is some(way) {
    "{verdict} The steepest ways down were tied, and it went {way.name}."
  } else if before_gauge.any(cell => drainage.is_pond(cell)) {
    "{verdict} On the way it filled a hollow, and spilled over the lowest rim."
  } else if before_gauge.any(cell => drainage.is_flat(cell)) {
    "{verdict} On flat ground it took the fewest steps to a way off."
  } else {
    verdict
  }
}

table explain(refusal: Refusal) -> Str {
  :edge_of_map                   => "That's the edge of the map."
  :loop_is_closed                => "Your loop is closed, and the storm has judged it."
  :out_of_flags                  => "Your bundle is empty. Pull up a flag, or walk back to the gauge and close the loop."
  :rope_is_tied_here             => "The rope is already tied here. Walk on to plant the next flag."
  :nothing_to_undo               => "You haven't planted a flag."
  :no_flag_here                  => "There's no flag here to remove."
  :neighbors_would_meet          => "Removing this flag would leave two in a row on one spot. Remove one of those first."
  :nothing_to_grab               => "There's nothing to grab here. Stand on a flag, or on rope that's laid (●)."
  :gauge_is_fixed                => "The gauge can't be moved. Stand on a flag or on the rope to grab it."
  :hands_are_full                => "You're carrying a flag. First set it down with g, f or Space, or cancel with Esc."
  :hands_are_empty               => "You aren't carrying a flag."
  :cannot_set_down_here          => "A flag can't stand on the gauge, or on the flag just before or after it. Walk on to set it down, or cancel with Esc."
  :out_of_cups                   => "You have no cups left. The heights around you show which way is down."
  :away_from_gauge               => "Walk back to the gauge (G) to close your loop."
  :too_few_flags                 => "Plant at least two flags before you close your loop."
  :would_lose_cups(:going_on)    => "You've spent a cup on this loop, and going on would throw it away. Close your loop first."
  :would_lose_cups(:going_back)  => "You've spent a cup on this loop, and going back would throw it away. Close your loop first."
  :would_lose_flags(:going_on)   => "Going on to the next hills would throw away your flags. First close your loop, or return them all to the bundle."
  :would_lose_flags(:going_back) => "Going back would throw away your flags. First close your loop, or put them all back in the bundle."
}
