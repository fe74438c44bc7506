import ./grid { cell_at, cell_count }

// The area that's drawn with #, in the map's northwest corner.
fn area_of(picture: [Str]) -> Area {
  var area: Area = [false; cell_count]
  for y, line in picture {
    for x, mark in line.bytes { area[cell_at(x, y)] = mark == '#' }
  }

  area
}

test "a rectangle needs a flag at each corner" {
  expect perfect_flags(area_of(["####", "####", "####"]), cell_at(1, 0))
    == [cell_at(3, 0), cell_at(3, 2), cell_at(0, 2), cell_at(0, 0)]
}

test "the rope goes out along a spur and back" {
  expect perfect_flags(area_of(["###...", "######", "###..."]), cell_at(0, 0)) is some(flags)
    and flags.has(cell_at(5, 1))
}

test "the rope crosses a diagonal neck" {
  expect perfect_flags(area_of(["##..", "##..", "..##", "..##"]), cell_at(0, 0)) is not none
}

test "there's no answer around a hole, or from a gauge that isn't on the rim" {
  expect perfect_flags(area_of(["###", "#.#", "###"]), cell_at(0, 0)) is none
  expect perfect_flags(area_of(["###", "###", "###"]), cell_at(1, 1)) is none
  expect perfect_flags(area_of(["###", "###", "###"]), cell_at(5, 5)) is none
}

test "tracing any area ends, and stays inside it" (marks: [Bool; 25]) {
  picture = marks.chunks(5).map(line => line.map(mark => if mark { "#" } else { "." }).join(""))
  area = area_of(picture.map(line => line[..]))
  for start in 0..cell_count {
    if trace_rim(area, start) is some(rim) { expect rim.all(cell => area[cell]) }
  }
}
