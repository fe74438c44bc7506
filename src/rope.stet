// The rope that's strung from post to post, and the land that it fences in.
import ./grid { Area, Cell, cell_at, cell_count, column, columns, is_on_edge, row, steps_between }

// The cells under a straight rope, with both of its ends.
pub fn stretch(from: Cell, to: Cell) -> List<Cell> {
  claim never panics
  claim terminates
  claim result.size > 0 and result[0] == from and result[result.size - 1] == to
  claim every i in 1..result.size { steps_between(result[i - 1], result[i]) <= 1 }

  // It makes no detour, and never strays more than half a cell from the straight line.
  claim result.size == steps_between(from, to) + 1
  claim every step, cell in result { is_on_line(cell, from, to, step) }

  steps = steps_between(from, to)
  if steps == 0 { return [from] }
  var cells: List<Cell> = [from]
  for step in 0..steps {
    invariant cells.size == step + 1 and cells[0] == from
    invariant column(cells[step]) == part_way(column(from), column(to), step, steps)
    invariant row(cells[step]) == part_way(row(from), row(to), step, steps)
    invariant every i in 1..cells.size { steps_between(cells[i - 1], cells[i]) <= 1 }
    invariant every i, cell in cells { is_on_line(cell, from, to, i) }

    proof moves_by_one(column(from), column(to), step, steps)
    proof moves_by_one(row(from), row(to), step, steps)
    x = part_way(column(from), column(to), step + 1, steps)
    y = part_way(row(from), row(to), step + 1, steps)
    cells.push(cell_at(x, y))
  }

  cells
}

// Whether the straight line between two cells' centers is over `cell` after this many of its steps.
spec fn is_on_line(cell: Cell, from: Cell, to: Cell, step: Int) -> Bool {
  steps = steps_between(from, to)
  is_nearest(column(cell), column(from), column(to), step, steps)
    and is_nearest(row(cell), row(from), row(to), step, steps)
}

spec fn is_nearest(at: Int, from: Int, to: Int, step: Int, steps: Int) -> Bool {
  2 * ((at - from) * steps - (to - from) * step).abs() <= steps
}

// The nearest whole number to `step / steps` of the way. A half rounds up, whichever end the rope
// starts from, so walking a loop backward lays the same rope.
fn part_way(from: Int, to: Int, step: Int, steps: Int) -> Int {
  require from >= 0, to >= 0, 0 <= step <= steps, steps > 0
  claim min(from, to) <= result <= max(from, to)
  claim if step == 0 { result == from }
  claim if step == steps { result == to }
  claim is_nearest(result, from, to, step, steps)

  (2 * (from * (steps - step) + to * step) + steps) / (2 * steps)
}

proof fn moves_by_one(from: Int, to: Int, step: Int, steps: Int) {
  require 0 <= from < cell_count, 0 <= to < cell_count, 0 <= step < steps < cell_count
  require (to - from).abs() <= steps
  claim (part_way(from, to, step + 1, steps) - part_way(from, to, step, steps)).abs() <= 1
}

// Whether this cell has one of the posts on it, or lies on the stretch from one to the next.
pub spec fn is_strung_over(posts: [Cell], cell: Cell) -> Bool {
  posts.has(cell) or any i in 1..posts.size { stretch(posts[i - 1], posts[i]).has(cell) }
}

// The cells under a rope that runs to each of the posts in turn.
pub fn along(posts: [Cell]) -> Area {
  claim every post in posts { result[post] }
  claim every cell in 0..cell_count { result[cell] == is_strung_over(posts, cell) }

  var rope: Area = [false; cell_count]
  for i, post in posts {
    invariant every cell in 0..cell_count { rope[cell] == is_strung_over(posts[..i], cell) }

    for cell in stretch(posts[max(i - 1, 0)], post) { rope[cell] = true }
  }

  rope
}

// The last of the stretches that lie on this cell, by the position of the post that it starts from.
pub fn latest_stretch_over(posts: [Cell], cell: Cell) -> Size? {
  claim if result is some(start) {
    start + 1 < posts.size and stretch(posts[start], posts[start + 1]).has(cell)
  }

  claim every i in 1..posts.size {
    if stretch(posts[i - 1], posts[i]).has(cell) { result is some(start) and i - 1 <= start }
  }

  for i in reverse 1..posts.size {
    if stretch(posts[i - 1], posts[i]).has(cell) { return i - 1 }
  }

  none
}

// The cells under a closed loop, which runs from the gauge to each flag and back.
pub fn around(gauge: Cell, flags: [Cell]) -> Area {
  claim result[gauge] and every flag in flags { result[flag] }
  claim every cell in 0..cell_count {
    result[cell] == is_strung_over([gauge] + flags + [gauge], cell)
  }

  var posts: List<Cell> = [gauge]
  posts.extend(flags)
  posts.push(gauge)
  along(posts)
}

// Whether there's no way to walk out of this area, or off the map, without stepping on the rope. A
// walk has no diagonal steps, which could slip between two cells of a slanting rope.
pub spec fn is_fenced(area: Area, rope: Area) -> Bool {
  every cell in 0..cell_count {
    if area[cell] and not rope[cell] {
      not is_on_edge(cell)
        and area[cell - 1]
        and area[cell + 1]
        and area[cell - columns]
        and area[cell + columns]
    }
  }
}

pub spec fn is_within(part: Area, whole: Area) -> Bool {
  every cell in 0..cell_count {
    if part[cell] { whole[cell] }
  }
}

// The land that the rope lies on or fences in. It doesn't matter if the rope crosses itself.
pub fn enclosure(rope: Area) -> Area {
  claim never panics
  claim terminates
  claim is_within(rope, result) and is_fenced(result, rope)
  claim every area: Area {
    if is_fenced(area, rope) { is_within(area, result) }
  }

  var inside: Area = [true; cell_count]
  while open_up(edit inside, rope) {
    decreases inside.count(is_inside => is_inside)
  }

  inside
}

// Takes the exposed cells out of `inside`, and returns whether there were any.
fn open_up(edit inside: Area, rope: Area) -> Bool {
  claim result or is_fenced(inside, rope)
  claim inside.count(is_inside => is_inside) + Int(result)
    <= (old inside).count(is_inside => is_inside)
  claim if is_within(rope, old inside) { is_within(rope, inside) }
  claim every area: Area {
    if is_fenced(area, rope) and is_within(area, old inside) { is_within(area, inside) }
  }

  var has_changed = false
  for cell in 0..cell_count {
    if is_exposed(rope, inside, cell) {
      inside[cell] = false
      has_changed = true
    }
  }

  has_changed
}

// Whether a cell that still counts as inside is open to the outside.
fn is_exposed(rope: Area, inside: Area, cell: Cell) -> Bool {
  if rope[cell] or not inside[cell] { return false }
  is_on_edge(cell)
    or not (inside[cell - 1]
      and inside[cell + 1]
      and inside[cell - columns]
      and inside[cell + columns])
}
