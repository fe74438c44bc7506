import ./site { Site }

// She's taught that water takes the steepest way down, so any other first step needs a reason. The
// gauge's own cup doesn't, since it has its answer before it moves.
test "a cup that doesn't start downhill says why" (seed: u32) {
  site = Site.new(seed)
  survey = Survey.new(site)
  land = site.drainage
  for source in grid.all_cells {
    route = land.route(source)
    words = describe_cup(Cup { source, route, reaches_gauge: route.has(site.gauge) }, survey)
    expect words.contains("edge") == (route.size == 1)
    if route.get(1) is some(next)
        and land.level(next) >= land.level(source)
        and source != site.gauge {
      expect words.contains("hollow") or words.contains("flat ground")
    }
  }
}

// How steeply each lower neighbor falls away, by the heights that the sidebar gives.
fn slopes_down(site: Site, cell: grid.Cell) -> List<F64> {
  slopes = grid.Direction.all.filter_map(way => {
    fall = site.drainage.level(cell) - site.drainage.level(try grid.neighbor(cell, way))
    F64(fall) / F64(way.dx * way.dx + way.dy * way.dy).sqrt()
  })

  slopes.filter(slope => slope > 0.0)
}

fn compass_word(from: grid.Cell, to: grid.Cell) -> Text {
  ["north", "", "south"][grid.row(to) - grid.row(from) + 1]
    + ["west", "", "east"][grid.column(to) - grid.column(from) + 1]
}

test "a cup's remark is true of its route, and tells of any tie at its start" (seed: u32) {
  site = Site.new(seed)
  survey = Survey.new(site)
  land = site.drainage
  for source in grid.all_cells {
    route = land.route(source)
    slopes = slopes_down(site, source)
    steps = route.find(site.gauge) else route.size - 1
    remark = if route.size == 1 {
      " Rain on the map's edge always runs off it, whatever the slope."
    } else if slopes.count(slope => slopes.all(other => other <= slope)) > 1 {
      " The steepest ways down were tied, and it went {compass_word(source, route[1])}."
    } else if any i in 0..steps { land.level(route[i]) > land.heights[route[i]] } {
      " On the way it filled a hollow, and spilled over the lowest rim."
    } else if any i in 0..steps { land.level(route[i]) == land.level(route[i + 1]) } {
      " On flat ground it took the fewest steps to a way off."
    } else {
      ""
    }

    drains = route.has(site.gauge)
    expect describe_cup(Cup { source, route, reaches_gauge: drains }, survey)
      == cup_verdict(source == site.gauge, drains) + remark
  }
}
