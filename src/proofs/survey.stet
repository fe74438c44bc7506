// Plays the exercise by the learner's own moves, to prove that any hills can be solved. The program
// never calls this.
part of survey

// She can walk to each flag of the answer and plant it, come back and close her loop. No move is
// refused, and she scores 100%.
pub fn play_answer(site: Site) -> Score? {
  claim succeeds and result is some(score) and score.percent() == 100

  var survey = Survey.new(site)
  for planted, flag in site.answer {
    invariant survey.flags == site.answer[..planted]

    walk_to(edit survey, flag)
    survey.plant_flag()
  }

  walk_to(edit survey, site.gauge)
  survey.close_loop()
  survey.outcome?.score
}

fn walk_to(edit survey: Survey, goal: Cell) {
  claim terminates
  claim succeeds and identical(survey, Survey { ..old survey, walker: goal })

  while survey.walker != goal {
    decreases (grid.column(goal) - grid.column(survey.walker)).abs()
      + (grid.row(goal) - grid.row(survey.walker)).abs()

    survey.walk(toward(survey.walker, goal))
  }
}

fn toward(from: Cell, to: Cell) -> Direction {
  if grid.column(to) > grid.column(from) { return :east }
  if grid.column(to) < grid.column(from) { return :west }
  if grid.row(to) > grid.row(from) { :south } else { :north }
}
