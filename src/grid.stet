// The map's cells, and how they adjoin.

// A cell is drawn two characters wide, so this leaves room for a sidebar on an 80 by 24 terminal.
pub const columns = 31
pub const rows = 21
pub const cell_count = columns * rows

// Cells are numbered row by row, from the northwest corner.
pub type Cell = Int where 0 <= it < cell_count
pub type Column = Int where 0 <= it < columns
pub type Row = Int where 0 <= it < rows

// The height of each cell, in meters.
pub type Heights = [Height; cell_count]
pub type Height = Int where 0 <= it <= max_height
pub const max_height = 999

// A set of cells.
pub type Area = [Bool; cell_count]

pub const all_cells: List<Cell> = List.filled_by(cell_count, cell => cell)

pub inline fn area_where(belongs: fn(Cell) -> Bool) -> Area {
  var area: Area = [false; cell_count]
  for cell in 0..cell_count { area[cell] = belongs(cell) }

  area
}

pub table Direction | dx: Int | dy: Int {
  north             | 0       | -1
  east              | 1       | 0
  south             | 0       | 1
  west              | -1      | 0
  northeast         | 1       | -1
  southeast         | 1       | 1
  southwest         | -1      | 1
  northwest         | -1      | -1
}

pub fn cell_at(x: Column, y: Row) -> Cell {
  claim column(result) == x and row(result) == y

  y * columns + x
}

pub fn column(cell: Cell) -> Column { cell % columns }

pub fn row(cell: Cell) -> Row { cell / columns }

pub fn is_on_edge(cell: Cell) -> Bool {
  column(cell) == 0 or column(cell) == columns - 1 or row(cell) == 0 or row(cell) == rows - 1
}

// The number of steps between two cells, where a step may be diagonal.
pub fn steps_between(a: Cell, b: Cell) -> Int {
  max((column(a) - column(b)).abs(), (row(a) - row(b)).abs())
}

// Returns none if the step would leave the map.
pub fn neighbor(cell: Cell, direction: Direction) -> Cell? {
  claim if result is some(next) { steps_between(cell, next) == 1 }
  claim result is not none or is_on_edge(cell)
  spec x = column(cell) + direction.dx
  spec y = row(cell) + direction.dy
  claim (result is not none) == (0 <= x < columns and 0 <= y < rows)
  claim if result is some(next) { column(next) == x and row(next) == y }

  cell_at(try Column.of(column(cell) + direction.dx), try Row.of(row(cell) + direction.dy))
}

test "a step never wraps around the map" {
  expect neighbor(cell_at(columns - 1, 3), :east) is none
  expect neighbor(cell_at(0, 3), :southwest) is none
  expect neighbor(cell_at(4, 0), :north) is none
  expect neighbor(cell_at(4, rows - 1), :south) is none
  expect neighbor(cell_at(4, 3), :northeast) == cell_at(5, 2)
}
