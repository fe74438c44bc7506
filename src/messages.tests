import ./site { Site }

// She's taught that water takes the steepest way down, so any other first step needs a reason. The
// gauge's own cup doesn't, since it has its answer before it moves.
test "a cup that doesn't start downhill says why" (seed: u32) {
  site = Site.new(seed)
  survey = Survey.new(site)
  land = site.drainage
  for source in grid.all_cells {
    route = land.route(source)
    words = describe_cup(Cup { source, route, reaches_gauge: route.has(site.gauge) }, survey)
    expect words.contains("edge") == (route.size == 1)
    if route.get(1) is some(next)
        and land.level(next) >= land.level(source)
        and source != site.gauge {
      expect words.contains("hollow") or words.contains("flat ground")
    }
  }
}
