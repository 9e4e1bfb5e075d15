// Describes one spot: what's on its surface, and what's under it.
import ./colors { Color, Minerals }
import ./grid { Cell, Spot, hill_rows, width }
import ./hillside { Hillside }
import ./minerals
import ./stone { Core, Layer }
import ./water { Current, Water }

pub fn look(hill: Hillside, spot: Spot) -> Text {
  core = hill.cores[spot]
  surface = if core.owner() is some(color) { "{color.name} stone" } else { "bare rock" }
  twig = if core.has_bare_twig() { " under a twig" } else { "" }
  var lines: List<Text> = [
    "{grid.name(spot)} is {surface}{twig}, {core.height()} mm above the river.",
  ]
  if hill.water.is_wet[spot] { lines += water_lines(hill, spot) } else { lines.push("It's dry.") }
  if core.crust.sum() > 0 {
    progress = 100 * core.crust.sum() / stone.crust_per_step
    lines.push("Its next stone is {progress}% formed: {shares(core.crust)}.")
  }

  lines.push("Heights in mm, with ~ for the surface of a pool:")
  (lines + heights_around(hill.water, spot)).join("\n")
}

fn water_lines(hill: Hillside, spot: Spot) -> List<Text> {
  depth = hill.water.depth[spot]
  current = hill.water.currents()[spot]
  state: Text = if depth > 0 {
    "Water stands {depth} mm deep. {describe_pool(hill.water, spot)}"
  } else if current is some(Current { litres, direction, .. }) {
    "It's crossed by {litres.with_noun("litre", "litres")} a day, running {direction.name}."
  } else {
    "It's just awash."
  }

  tint = hill.tints[spot]
  growth = minerals.sediment(tint, minerals.thickness(depth, current)).sum()
  if growth == 0 { return [state, "The water's minerals are spent."] }
  [
    state,
    "The water leaves {(F64(growth) / 1000.0).to_fixed(2)} mm of stone a day: {shares(tint)}.",
  ]
}

fn describe_pool(water: Water, spot: Spot) -> Text {
  body = water.bodies().first_where(cells => cells.has(spot)) else panic("a pool is wet")
  spillways = water.spillways()
  outlets = body.filter(cell => spillways.has(cell)).sorted().map(cell => grid.name(cell))
  size = body.count(cell => water.depth[cell] > 0).with_noun("spot", "spots")
  spill: Text = if outlets.is_empty() { "isn't spilling" } else { "spills at {outlets.join(", ")}" }
  "The pool covers {size}, and {spill}."
}

// Lists the colors in a mix, from the strongest, apart from any whose share rounds to 0%.
fn shares(mix: Minerals) -> Text {
  Color.all
    .filter(color => percent_of(mix, color) > 0)
    .sorted_by(color => -mix[Int(color)])
    .map(color => "{color.name} {percent_of(mix, color)}%")
    .join(", ")
}

// Rounds to the nearest.
fn percent_of(mix: Minerals, color: Color) -> Int {
  total = mix.sum()
  (100 * mix[Int(color)] + total / 2) / total
}

const reach = 3

// Returns a table of the levels that water would meet within `reach` of a spot.
fn heights_around(water: Water, spot: Spot) -> List<Text> {
  (left, right) = (max(spot % width - reach, 0), min(spot % width + reach, width - 1))
  (top, bottom) = (max(spot / width - reach, 0), min(spot / width + reach, hill_rows - 1))
  var header = "  "
  for column in left..=right { header.add("{grid.column_name(column).pad_start(5)}  ") }

  var lines: List<Text> = [header.trim_end()]
  for row in top..=bottom {
    var line = "{row + 1}".pad_start(2)
    for cell in row * width + left..=row * width + right {
      level = "{if water.depth[cell] > 0 { "~" } else { "" }}{water.level(cell)}"
      line.add((if cell == spot { "[{level}]" } else { "{level} " }).pad_start(7))
    }

    lines.push(line.trim_end())
  }

  lines
}

// Lists every layer that a spot has had, from the newest. `name_of` names a color's player.
pub fn core_sample(core: Core, spot: Spot, name_of: fn(Color) -> Text) -> Text {
  var lines: List<Text> = ["Core sample at {grid.name(spot)}, from the top:"]
  for layer in reverse core.layers {
    what = match layer.material {
      :stone(color) => "{color.name} stone from {name_of(color)}"
      :twig(color) => "twig from {name_of(color)}"
    }

    lines.push("{millimetres(layer.left)} {what}, {days_of(layer)}{chipping_of(layer)}")
  }

  lines.push("{millimetres(core.bedrock)} bedrock")
  lines.join("\n")
}

fn millimetres(height: Int) -> Text { "{height} mm ".pad_start(9) }

fn days_of(layer: Layer) -> Text {
  if layer.first_day == layer.last_day { return "day {layer.first_day}" }
  "days {layer.first_day}-{layer.last_day}"
}

fn chipping_of(layer: Layer) -> Text {
  if layer.left < layer.laid { " ({layer.laid - layer.left} mm chipped away)" } else { "" }
}
