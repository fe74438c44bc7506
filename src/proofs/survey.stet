// Plays the exercise by the learner's own moves, to prove that any hills can be solved, and that
// reworking gives her no loop that she couldn't have planted. The program never calls this.
part of survey

// She can walk to each flag of the answer and plant it, come back and close her loop. No move is
// refused, and she scores 100%.
pub fn play_answer(site: Site) -> Score? {
  claim succeeds and result is some(score) and score.percent() == 100

  plant_and_close(site, site.answer).outcome?.score
}

// However she came by a closed loop, she could have planted it flag by flag on a first try. No move
// would have been refused, and the storm would have shown just the same.
pub fn replant(reworked: Survey) -> Survey {
  require reworked.outcome is not none
  claim succeeds and result.flags == reworked.flags and result.outcome == reworked.outcome

  plant_and_close(reworked.site, reworked.flags)
}

fn plant_and_close(site: Site, flags: [Cell]) -> Survey {
  proved require fewest_flags <= flags.size <= flags_in_bundle and is_plantable(site.gauge, flags)
  claim succeeds and identical(result.site, site) and result.flags == flags
  claim succeeds and result.outcome == judge_loop(site, flags)

  var survey = Survey.new(site)
  for planted, flag in flags {
    invariant survey.flags == flags[..planted]

    walk_to(edit survey, flag)
    survey.plant_flag()
  }

  walk_to(edit survey, site.gauge)
  survey.close_loop()
  survey
}

fn walk_to(edit survey: Survey, goal: Cell) {
  claim terminates
  claim succeeds and identical(survey, Survey { ..old survey, walker: goal })

  while survey.walker != goal {
    decreases (grid.column(goal) - grid.column(survey.walker)).abs()
      + (grid.row(goal) - grid.row(survey.walker)).abs()

    survey.walk(toward(survey.walker, goal))
  }
}

fn toward(from: Cell, to: Cell) -> Direction {
  if grid.column(to) > grid.column(from) { return :east }
  if grid.column(to) < grid.column(from) { return :west }
  if grid.row(to) > grid.row(from) { :south } else { :north }
}
