import ./fieldwork
import ./grid { cell_at }

fn Survey.go_to(edit self, cell: Cell) {
  for direction in fieldwork.directions(@walker, cell) { @walk(direction) }
}

fn Survey.walk_loop(edit self, flags: [Cell]) {
  for flag in flags {
    @go_to(flag)
    @plant_flag()
  }

  @go_to(@site.gauge)
  @close_loop()
}

test "walking the answer scores 100%" (seed: u32) {
  site = Site.new(seed)
  var survey = Survey.new(site)
  survey.walk_loop(site.answer)
  size = catchment_of(site.drainage, site.gauge).count(drains => drains)
  expect survey.outcome?.score == Score { correct: size, wrong: 0, missed: 0 }
}

test "fencing the whole map misses nothing, and is wrong about all the rest" {
  var survey = Survey.new(Site.new(1))
  (east, south) = (grid.columns - 1, grid.rows - 1)
  survey.walk_loop([0, cell_at(east, 0), cell_at(east, south), cell_at(0, south), 0])
  size = catchment_of(survey.site.drainage, survey.site.gauge).count(drains => drains)
  expect survey.outcome?.score == Score { correct: size, wrong: cell_count - size, missed: 0 }
}

test "there are ten cups, and watching one again is free" {
  var survey = Survey.new(Site.new(1))
  for x in 0..10 {
    survey.go_to(cell_at(x, 10))
    expect survey.pour() == survey.pour() and survey.cups_left() == 9 - x
  }

  survey.walk(:north)
  expect survey.pour() fails :out_of_cups
  survey.walk(:south)
  expect survey.pour() == survey.cups[9]
}

test "there are thirty flags, and one that's pulled up can be planted again" {
  var survey = Survey.new(Site.new(1))
  expect survey.undo() fails :nothing_to_undo
  for x in 0..30 {
    survey.go_to(cell_at(x, 0))
    survey.plant_flag()
  }

  survey.walk(:east)
  expect survey.plant_flag() fails :out_of_flags
  survey.undo()
  survey.plant_flag()
  expect survey.flags.last() == cell_at(30, 0)
  expect survey.walk(:east) fails :edge_of_map
}

test "a loop closes only at the gauge, with two flags, and then stays as it is" {
  var survey = Survey.new(Site.new(1))
  expect survey.plant_flag() fails :rope_is_tied_here
  survey.walk(:north)
  survey.plant_flag()
  expect survey.plant_flag() fails :rope_is_tied_here
  expect survey.close_loop() fails :too_few_flags
  survey.walk(:east)
  survey.plant_flag()
  expect survey.close_loop() fails :away_from_gauge
  survey.walk(:southwest)
  survey.close_loop()

  survey.walk(:south)
  expect survey.plant_flag() fails :loop_is_closed
  expect survey.undo() fails :loop_is_closed
  expect survey.close_loop() fails :loop_is_closed
}

test "after the storm, a free cup on any cell agrees with it" {
  var survey = Survey.new(Site.new(each(1, 2, 3)))
  survey.walk_loop([0, 1])
  for cell in 0..cell_count {
    survey.go_to(cell)
    cup = survey.pour()
    expect survey.outcome is some(outcome) and outcome.catchment[cell] == cup.reaches_gauge
  }

  expect survey.cups_left() == 10
}
