// Draws the hillside as text. Each spot takes three columns: its owner, its water and a mark.
import ./colors { Color }
import ./grid { Spot, hill_rows, width }
import ./hillside { Hillside }
import ./water { Current }

pub const legend = """
  Stone: a color's letter, or . for bare rock
  Water: 1-9 pool depth in cm (+ is deeper), v < > ^ running, ~ awash
  Marks: * spring, ! spillway, & both, # twig, t or c a twig or chip due at dawn
  """

// With `ansi`, a spot's background has its owner's color too, and is darker under a pool.
pub type Style = plain | ansi

const ansi_reset = "\u{1b}[0m"

pub fn draw(hill: Hillside, style: Style) -> Text {
  currents = hill.water.currents()
  spillways = hill.water.spillways()
  var map = "  "
  for column in 0..width { map.add(" {grid.column_name(column)} ") }
  for row in 0..hill_rows {
    map.add("\n{"{row + 1}".pad_start(2)} ")
    for spot in row * width..(row + 1) * width {
      if style is :ansi { map.add(ansi_colors(hill, spot)) }
      map.add(hill.owner(spot)?.letter else ".")
      map.add(water_sign(hill, spot, currents[spot]))
      map.add(mark(hill, spot, spillways.has(spot)))
    }

    if style is :ansi { map.add(ansi_reset) }
  }

  map.lines().map(line => line.trim_end()).join("\n")
}

fn ansi_colors(hill: Hillside, spot: Spot) -> Text {
  (black, white, dry_rock, pool_rock) = (16, 231, 251, 241)
  owner = hill.owner(spot)
  if hill.water.depth[spot] > 0 {
    "\u{1b}[38;5;{white};48;5;{owner?.pool_shade else pool_rock}m"
  } else {
    "\u{1b}[38;5;{black};48;5;{owner?.dry_shade else dry_rock}m"
  }
}

fn water_sign(hill: Hillside, spot: Spot, current: Current?) -> Text {
  centimetres = hill.water.depth[spot].ceil_div(10)
  if centimetres > 9 { return "+" }
  if centimetres > 0 { return "{centimetres}" }
  if current is some(running) { return running.direction.arrow }
  if hill.water.is_wet[spot] { "~" } else { " " }
}

fn mark(hill: Hillside, spot: Spot, is_spillway: Bool) -> Str {
  if hill.work_at(spot) is some(work) {
    return if work.tool is :twig { "t" } else { "c" }
  }

  if Color.all.any(color => color.spring == spot) {
    return if is_spillway { "&" } else { "*" }
  }

  if is_spillway { return "!" }
  if hill.cores[spot].has_bare_twig() { "#" } else { " " }
}
