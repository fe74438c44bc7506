// Draws the northwest corner of the land that a loop encloses.
fn picture(corners: [(grid.Column, grid.Row)], width: grid.Column, height: grid.Row) -> List<Text> {
  posts = corners.map(((x, y)) => cell_at(x, y))
  rope = along(posts + [posts[0]])
  inside = enclosure(rope)
  List.filled_by(height, y => {
    cells = List.filled_by(width, x => cell_at(x, y))
    cells.map(cell => if rope[cell] { "#" } else if inside[cell] { "o" } else { "." }).join("")
  })
}

test "a slanting rope doesn't leak" {
  expect picture([(2, 0), (4, 2), (2, 4), (0, 2)], 6, 5) == [
    "..#...",
    ".#o#..",
    "#ooo#.",
    ".#o#..",
    "..#...",
  ]
}

test "both halves of a figure eight are enclosed" {
  expect picture([(0, 0), (6, 6), (6, 0), (0, 6)], 7, 4) == [
    "#.....#",
    "##...##",
    "#o#.#o#",
    "#oo#oo#",
  ]
}

test "a bay that's open to the edge isn't enclosed" {
  expect picture([(0, 0), (2, 2), (4, 0), (4, 4), (0, 4)], 5, 5) == [
    "#...#",
    "##.##",
    "#o#o#",
    "#ooo#",
    "#####",
  ]
}

test "a loop with no width encloses only its rope" {
  expect picture([(0, 0), (4, 2)], 5, 3) == ["#....", ".##..", "...##"]
  expect picture([(1, 0)], 3, 2) == [".#.", "..."]
}

test "a loop around the whole map encloses all of it" {
  last = cell_count - 1
  expect enclosure(along([0, columns - 1, last, last - columns + 1, 0])).all(is_inside => is_inside)
}

test "a stretch is straight, and the same from either end" (from: Cell, to: Cell) {
  cells = stretch(from, to)
  expect cells.reversed() == stretch(to, from)

  (dx, dy) = (column(to) - column(from), row(to) - row(from))
  for cell in cells {
    area = (column(cell) - column(from)) * dy - (row(cell) - row(from)) * dx
    expect 2 * area.abs() <= max(dx.abs(), dy.abs())
  }
}

// The textbook test for a point in a polygon: does a ray to the east cross an odd number of sides?
fn is_in_polygon(cell: Cell, posts: [Cell]) -> Bool {
  var is_inside = false
  for i in 1..posts.size {
    (a, b) = (posts[i - 1], posts[i])
    if (row(a) > row(cell)) == (row(b) > row(cell)) { continue }
    share = F64(row(cell) - row(a)) / F64(row(b) - row(a))
    crossing = F64(column(a)) + share * F64(column(b) - column(a))
    if crossing > F64(column(cell)) { is_inside = not is_inside }
  }

  is_inside
}

test "a loop encloses every cell whose center is in its polygon" (first: Cell, rest: List<Cell>) {
  posts = [first] + rest + [first]
  inside = enclosure(along(posts))
  for cell in 0..cell_count {
    if is_in_polygon(cell, posts) { expect inside[cell] }
  }
}

test "a triangle encloses nothing else but its rope" (a: Cell, b: Cell, c: Cell) {
  posts = [a, b, c, a]
  rope = along(posts)
  inside = enclosure(rope)
  for cell in 0..cell_count {
    expect inside[cell] == (rope[cell] or is_in_polygon(cell, posts))
  }
}
