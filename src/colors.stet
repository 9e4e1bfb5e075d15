// The six springs, each known by the color that it stains stone.
import ./grid { Spot }

// Players are given the springs in this order, from the middle of the hillside outward, so that
// even two of them soon meet. The shades are of a terminal's 256 colors.
pub table Color | letter: Str | spring: Spot | dry_shade: u8 | pool_shade: u8 {
  rust          | "R"         | 10           | 209           | 124
  jade          | "J"         | 14           | 114           | 28
  gold          | "G"         | 6            | 221           | 136
  blue          | "B"         | 18           | 111           | 25
  plum          | "P"         | 2            | 176           | 90
  teal          | "T"         | 22           | 116           | 30
}

pub const color_count = 6

// An amount of each color's minerals, in the order of the colors.
pub type Minerals = [Size; color_count]

pub const no_minerals: Minerals = [0; color_count]
