// The six springs, each known by the color that it stains stone.

// Players are given the springs in this order, from the middle of the hillside outward, so that
// even two of them soon meet.
pub table Color | letter: Str {
  rust          | "R"
  jade          | "J"
  gold          | "G"
  blue          | "B"
  plum          | "P"
  teal          | "T"
}

pub const color_count = 6

// An amount of each color's minerals, in the order of the colors.
pub type Minerals = [Size; color_count]

pub const no_minerals: Minerals = [0; color_count]
