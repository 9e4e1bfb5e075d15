test "a core sample lists past owners, even those who were chipped away" {
  var core = Core(100)
  for day in 1..=6 { core.deposit([4000, 0, 0, 0, 0, 0], day) }
  core.deposit([0, 4000, 0, 0, 0, 0], 9)
  core.chip()
  core.lay_twig(:jade, 11)
  expect core_sample(core, 0, color => if color is :rust { "ann" } else { "bo" }) == """
    Core sample at A1, from the top:
       20 mm  twig from bo, day 11
        0 mm  jade stone from bo, day 9 (4 mm chipped away)
        8 mm  rust stone from ann, days 1-6 (16 mm chipped away)
      100 mm  bedrock
    """
}

test "every spot of a grown hillside can be described, in words that suit it" {
  var hill = Hillside(2)
  for day in 1..=150 { hill.pass_day(day, Color.all) }
  for spot in 0..grid.spot_count {
    text = look(hill, spot)
    depth = hill.water.depth[spot]
    expect text.starts_with("{grid.name(spot)} is {hill.owner(spot)?.name else "bare"} ")
    expect text.contains("It's dry.") == not hill.water.is_wet[spot]
    expect text.contains("Water stands {depth} mm deep.") == (depth > 0)
    expect text.contains("{hill.water.level(spot)}]")
  }
}

test "a mix is listed from its strongest color" {
  expect shares([1, 0, 2, 0, 0, 0]) == "gold 67%, rust 33%"
}

test "each figure that look gives is the spot's own" {
  var hill = Hillside(2)
  for day in 1..=150 { hill.pass_day(day, Color.all) }
  water = hill.water
  for spot, core in hill.cores {
    text = look(hill, spot)
    expect text.contains(", {water.ground[spot]} mm above the river.")
    if core.crust.sum() > 0 {
      expect text.contains("is {core.crust.sum() / 40}% formed: {shares(core.crust)}.")
    }

    if text.contains("The water leaves") {
      expect text.contains("of stone a day: {shares(hill.tints[spot])}.")
    }

    runs = water.runs.filter(run => run.from == spot and water.level(run.to) < water.level(spot))
    if water.depth[spot] > 0 {
      expect text.contains(plain_pool(water, spot))
    } else if not runs.is_empty() {
      expect text.contains("crossed by {runs.sum(run => run.litres)} litre")
      for (word, offset) in [("north", -width), ("west", -1), ("east", 1), ("south", width)] {
        if runs.all(run => run.to == spot + offset) { expect text.contains("running {word}.") }
      }
    }
  }
}

fn plain_pool(water: Water, spot: Spot) -> Text {
  pool = grid.region(spot, cell => water.level(cell) == water.level(spot)).sorted()
  size = pool.count(cell => water.ground[cell] < water.level(spot)).with_noun("spot", "spots")
  rims = pool.filter(cell => water.runs.any(run => run.from == cell and not pool.has(run.to)))
  if rims.is_empty() { return "covers {size}, and isn't spilling." }
  "covers {size}, and spills at {rims.map(rim => grid.name(rim)).join(", ")}."
}

test "the heights around a spot are under their own columns and rows, and stop at the walls" {
  var ground = [0; grid.cell_count]
  for spot in 0..grid.spot_count { ground[spot] = 100 * (spot / width + 1) + spot % width }
  expect heights_around(Water(ground), 1) == [
    "      A      B      C      D      E",
    " 1   100   [101]   102    103    104",
    " 2   200    201    202    203    204",
    " 3   300    301    302    303    304",
    " 4   400    401    402    403    404",
  ]
}

test "by the next dawn, each spot gains the stone that look said, and a new layer has that date" {
  var hill = Hillside(2)
  for day in 1..=150 { hill.pass_day(day, Color.all) }
  var next = copy hill
  next.pass_day(151, Color.all)
  expect hill.water.depth.any(depth => depth > 30) and next.water.ground != hill.water.ground

  for spot, core in hill.cores {
    said = look(hill, spot).cut_text("The water leaves ").1 else "0"
    millimetres = said.cut(' ').0.to_float() else panic("no figure in {said}")
    grown = next.cores[spot]
    gain = 1000 * (grown.height() - core.height()) + grown.crust.sum() - core.crust.sum()

    // The figure is rounded by up to 5 micrometres. When stone sets, so is each color's crust by 1.
    expect (F64(gain) - 1000.0 * millimetres).abs() <= 11.0
    if grown.height() > core.height() { expect grown.layers.last()?.last_day == 151 }
  }
}

test "a color that has faded to 0% isn't listed" {
  var hill = Hillside(1)
  spot = grid.parse_spot("J8") else panic("that's a spot")
  for day in 1..=39 { hill.pass_day(day, [:rust, :jade]) }
  expect look(hill, spot).contains("The water leaves 0.08 mm of stone a day: rust 99%, jade 1%.")

  hill.pass_day(40, [:rust, :jade])
  expect look(hill, spot).contains("Its next stone is 83% formed: rust 76%, jade 24%.")
  expect look(hill, spot).contains("The water leaves 0.08 mm of stone a day: rust 100%.")
}

test "a mix lists just the colors that round to 1% or more, each at its share of the whole" (
  amounts: [u8; 6],
  strongest: Color,
  extra: u16,
) {
  var mix = colors.no_minerals
  for at, amount in amounts { mix[at] = amount }
  mix[Int(strongest)] += Int(extra) + 1

  text = shares(mix)
  for color in Color.all {
    percent = (F64(100 * mix[Int(color)]) / F64(mix.sum())).round()
    expect text.contains(color.name) == (percent >= 1.0)
    if percent >= 1.0 { expect text.contains("{color.name} {percent}%") }
  }
}

test "half a percent rounds up, and a color that's left out still counts in the whole" {
  expect shares([199, 1, 0, 0, 0, 0]) == "rust 100%, jade 1%"
  expect shares([200, 1, 0, 0, 0, 0]) == "rust 100%"
  expect shares([980, 4, 4, 4, 4, 4]) == "rust 98%"
}
