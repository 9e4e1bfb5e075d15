// The six springs, each known by the color that it stains stone.

// Players are given the springs in this order, from the middle of the hillside outward, so that
// even two of them soon meet.
pub table Color | letter: Str {
  rust          | "R"
  jade          | "J"
  gold          | "G"
  blue          | "B"
  plum          | "P"
  teal          | "T"
}
