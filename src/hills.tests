import ./drainage { Drainage }

fn hills_from(seed: u32) -> Heights {
  var rng = random.new(seed)
  generate(edit rng)
}

test "a seed always makes the same hills, and another seed makes others" {
  expect hills_from(7) == hills_from(7) and hills_from(7) != hills_from(8)
}

test "the hills span the whole range of heights" (seed: u32) {
  heights = hills_from(seed)
  expect heights.min() == lowest and heights.max() == highest
}

test "nearly all hills have a pond, and dry ground with no way down" {
  var with_both = 0
  for seed in 0..50 {
    drainage = Drainage.new(hills_from(u32(seed)))
    cells = grid.all_cells
    has_flat = cells.any(cell => drainage.is_flat(cell) and not drainage.is_pond(cell))
    if has_flat and cells.any(cell => drainage.is_pond(cell)) { with_both += 1 }
  }

  expect with_both >= 45
}
