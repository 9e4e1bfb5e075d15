// The six springs, each known by the color that it stains stone.
import ./grid { Spot }

// Players are given the springs in this order, from the middle of the hillside outward, so that
// even two of them soon meet.
pub table Color | letter: Str | spring: Spot {
  rust          | "R"         | 10
  jade          | "J"         | 14
  gold          | "G"         | 6
  blue          | "B"         | 18
  plum          | "P"         | 2
  teal          | "T"         | 22
}

pub const color_count = 6

// An amount of each color's minerals, in the order of the colors.
pub type Minerals = [Size; color_count]

pub const no_minerals: Minerals = [0; color_count]
