// The hillside's shape. It's a grid of square metres between canyon walls, with the springs in its
// top row and a river below its last.

pub const width = 25
pub const hill_rows = 20
pub const spot_count = width * hill_rows
pub const cell_count = spot_count + width

// Cells are numbered row by row from the top left. A spot is a cell of the hillside, and the other
// cells are the river.
pub type Cell = Int where 0 <= it < cell_count
pub type Spot = Int where 0 <= it < spot_count

// North is uphill.
pub table Direction | arrow: Str {
  south             | "v"
  west              | "<"
  east              | ">"
  north             | "^"
}

pub fn is_river(cell: Cell) -> Bool { cell >= spot_count }

// Whether two cells share a side.
pub spec fn touches(a: Int, b: Int) -> Bool {
  b == a + width
    or a == b + width
    or (b == a + 1 and b % width != 0)
    or (a == b + 1 and a % width != 0)
}

pub spec fn is_path(cells: [Cell]) -> Bool {
  cells.size > 0 and every at in 1..cells.size { touches(cells[at - 1], cells[at]) }
}

// Whether each cell after the first touches an earlier one.
pub spec fn is_connected(cells: [Cell]) -> Bool {
  every at in 1..cells.size {
    any earlier in 0..at { touches(cells[earlier], cells[at]) }
  }
}

// If an area's edge doesn't pass between any of some connected cells, it has all of them or none.
pub proof fn all_or_none(cells: [Cell], area: [Cell]) {
  require is_connected(cells)
  require every a in cells {
    every b in cells {
      if touches(a, b) { area.has(a) == area.has(b) }
    }
  }

  claim every cell in cells { area.has(cell) == area.has(cells[0]) }

  if cells.size > 1 { all_or_none(cells[..cells.size - 1], area) }
}

pub proof fn neighbors_are_all_that_touch(a: Cell, b: Cell) {
  claim touches(a, b) == Direction.all.any(direction => neighbor(a, direction) == b)
}

// Returns none at a wall.
pub fn neighbor(cell: Cell, direction: Direction) -> Cell? {
  claim if result is some(next) { touches(cell, next) }

  match direction {
    :south => if cell + width < cell_count { cell + width } else { none }
    :west => if cell % width > 0 { cell - 1 } else { none }
    :east => if cell % width < width - 1 { cell + 1 } else { none }
    :north => if cell >= width { cell - width } else { none }
  }
}

// Returns `start` and every cell that can be reached from it through cells that belong.
pub fn region(start: Cell, belongs: pure fn(Cell) -> Bool) -> List<Cell> {
  claim terminates
  claim result.size > 0 and result[0] == start and is_connected(result)
  claim every cell in result { cell == start or belongs(cell) }
  claim every i in 0..result.size {
    every j in 0..i { result[i] != result[j] }
  }

  claim every cell in result {
    every next in 0..cell_count {
      if touches(cell, next) and belongs(next) { result.has(next) }
    }
  }

  var found: List<Cell> = [start], is_found = [false; cell_count], searched = 0
  is_found[start] = true
  while searched < found.size {
    decreases is_found.count(each => not each) + found.size - searched
    invariant 0 <= searched <= found.size and found.size > 0 and found[0] == start
    invariant every c in 0..cell_count { is_found[c] == found.has(c) }
    invariant is_connected(found)
    invariant every c in found { c == start or belongs(c) }
    invariant every i in 0..found.size {
      every j in 0..i { found[i] != found[j] }
    }

    invariant every i in 0..searched {
      every c in 0..cell_count {
        if touches(found[i], c) and belongs(c) { is_found[c] }
      }
    }

    cell = found[searched]
    for direction in Direction.all {
      next = neighbor(cell, direction) else continue
      if not is_found[next] and belongs(next) {
        is_found[next] = true
        found.push(next)
      }
    }

    searched += 1
  }

  found
}

pub fn column_name(column: Int) -> Text { "{Char(u8(Int('A') + column))}" }

// A spot's name is its column's letter and its row's number, from A1 to Y20.
pub fn name(spot: Spot) -> Text { "{column_name(spot % width)}{spot / width + 1}" }

pub fn parse_spot(text: Str) -> Spot? {
  letter = try text.bytes.first()
  column = Int(letter.lower_ascii()) - Int('a')
  row = try text.bytes[1..].parse_digits(10)
  if 0 <= column < width and 1 <= row <= hill_rows { (Int(row) - 1) * width + column } else { none }
}
