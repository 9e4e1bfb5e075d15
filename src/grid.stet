// The hillside's shape. It's a grid of square metres between canyon walls, with the springs in its
// top row and a river below its last.

pub const width = 25
pub const hill_rows = 20
pub const spot_count = width * hill_rows
pub const cell_count = spot_count + width

// Cells are numbered row by row from the top left. A spot is a cell of the hillside, and the other
// cells are the river.
pub type Cell = Int where 0 <= it < cell_count
pub type Spot = Int where 0 <= it < spot_count

// North is uphill.
pub table Direction | arrow: Str {
  south             | "v"
  west              | "<"
  east              | ">"
  north             | "^"
}

pub fn is_river(cell: Cell) -> Bool { cell >= spot_count }

// Returns none at a wall.
pub fn neighbor(cell: Cell, direction: Direction) -> Cell? {
  match direction {
    :south => if cell + width < cell_count { cell + width } else { none }
    :west => if cell % width > 0 { cell - 1 } else { none }
    :east => if cell % width < width - 1 { cell + 1 } else { none }
    :north => if cell >= width { cell - width } else { none }
  }
}

// Returns `start` and every cell that can be reached from it through cells that belong.
pub fn region(start: Cell, belongs: pure fn(Cell) -> Bool) -> List<Cell> {
  var found: List<Cell> = [start], is_found = [false; cell_count], searched = 0
  is_found[start] = true
  while searched < found.size {
    cell = found[searched]
    for direction in Direction.all {
      next = neighbor(cell, direction) else continue
      if not is_found[next] and belongs(next) {
        is_found[next] = true
        found.push(next)
      }
    }

    searched += 1
  }

  found
}

pub fn column_name(column: Int) -> Text { "{Char(u8(Int('A') + column))}" }

// A spot's name is its column's letter and its row's number, from A1 to Y20.
pub fn name(spot: Spot) -> Text { "{column_name(spot % width)}{spot / width + 1}" }

pub fn parse_spot(text: Str) -> Spot? {
  letter = try text.bytes.first()
  column = Int(letter.lower_ascii()) - Int('a')
  row = try text.bytes[1..].parse_digits(10)
  if 0 <= column < width and 1 <= row <= hill_rows { (Int(row) - 1) * width + column } else { none }
}
