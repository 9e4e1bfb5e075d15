// Makes the bare rock of a new hillside.
import random
import ./grid { cell_count, hill_rows, spot_count, width }
import ./water { Heights }

const foot_height = 100
const fall_per_row = 11
const swale_spacing = 4
const swale_height = 40
const roughness = 6
const hollow_count = 14
const hollow_depth = 40

// Returns a slope with swales and hollows in it. The same seed always gives the same one.
pub fn bedrock(seed: Int) -> Heights {
  var rng = random.new(seed), heights = [0; cell_count]
  knots = List.filled_by(
    hill_rows / swale_spacing + 2,
    _ => List.filled_by(width / swale_spacing + 2, _ => rng.below(swale_height)),
  )

  // The hollows begin below the springs, so that nobody starts in one.
  hollows = List.filled_by(hollow_count, _ => (rng.below(width), rng.between(4, hill_rows - 3)))
  for spot in 0..spot_count {
    (column, row) = (spot % width, spot / width)
    dip = hollows.map(hollow => dip_at(column - hollow.0, row - hollow.1)).max() else 0
    slope = foot_height + (hill_rows - row) * fall_per_row
    heights[spot] = slope + between_knots(knots, column, row) - dip + rng.below(roughness)
  }

  heights
}

// Blends the four knots around a spot.
fn between_knots(knots: [List<Int>], column: Int, row: Int) -> Int {
  (left, top) = (column / swale_spacing, row / swale_spacing)
  above = blend(knots[top][left], knots[top][left + 1], column % swale_spacing)
  below = blend(knots[top + 1][left], knots[top + 1][left + 1], column % swale_spacing)
  blend(above, below, row % swale_spacing)
}

fn blend(from: Int, to: Int, steps: Int) -> Int { from + (to - from) * steps / swale_spacing }

// How far a hollow lowers the rock this far from its middle. It's wider than it is long.
fn dip_at(across: Int, down: Int) -> Int {
  max(hollow_depth - 5 * across * across - 12 * down * down, 0)
}
