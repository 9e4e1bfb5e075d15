import ./grid { width }

fn after_days(seed: Int, days: Int, flowing: [Color]) -> Hillside {
  var hill = Hillside(seed)
  for day in 1..=days { hill.pass_day(day, flowing) }
  hill
}

test "a lone spring stains its stream, and nothing has another color" {
  hill = after_days(each(1..4), 30, [:jade])
  expect hill.owner(Color.jade.spring) == :jade and hill.territory(:jade) >= 10
  expect hill.cores.all(core => core.layers.all(layer => layer.material == :stone(:jade)))
  expect hill.water.supplied == 3000
}

test "a stream dams its own route, and goes elsewhere" {
  early = after_days(each(1..4), 2, [:rust])
  var late = copy early
  for day in 3..=200 { late.pass_day(day, [:rust]) }

  spots = List.filled_by(spot_count, spot => spot)
  expect spots.any(spot => early.water.is_wet[spot] and not late.water.is_wet[spot])
  expect late.territory(:rust) > 2 * spots.count(spot => early.water.is_wet[spot])
}

test "in a year, the springs build pools where the bare rock held no water" {
  seed = each(1..4)
  bare = Hillside(seed).water
  rain = List.filled_by(spot_count, spot => Source { spot, litres: 500 })
  hollows = bare.next_day(bare.ground, rain)
  terraces = after_days(seed, 360, Color.all).water
  spots = List.filled_by(spot_count, spot => spot)
  expect spots.count(spot => terraces.depth[spot] >= 10 and hollows.depth[spot] == 0) >= 30
}

test "new rock is above the river, and its top row is above its foot" (seed: Int) {
  ground = Hillside(seed).water.ground
  expect ground[..spot_count].all(height => height > 0)
  for column in 0..width { expect ground[column] > ground[spot_count - width + column] }
}

// On this hillside, rust's stream begins by running straight down column K.
fn k(row: Int) -> Spot { (row - 1) * width + 10 }

test "a twig turns a stream aside at dawn, and claims nothing" {
  var hill = after_days(1, 2, [:rust])
  hill.add_plan(:jade, [Move { tool: :twig, spot: k(4) }])
  expect hill.water.is_wet[k(4)]
  hill.pass_day(3, [:rust])
  expect not hill.water.is_wet[k(4)] and hill.cores[k(4)].has_bare_twig()
  expect hill.owner(k(4)) is none and hill.planned.is_empty()
}

test "a notch draws a stream toward it" {
  var hill = after_days(1, 2, [:rust])
  hill.add_plan(:rust, [Move { tool: :chip, spot: k(4) + 1 }])
  expect not hill.water.is_wet[k(4) + 1]
  hill.pass_day(3, [:rust])
  expect hill.water.depth[k(4) + 1] > 0
}

test "a spot takes one piece of work a day, and can't be chipped down to the river" {
  var hill = Hillside(1)
  chip = Move { tool: :chip, spot: k(20) }
  while hill.cores[k(20)].height() > 20 {
    hill.add_plan(:rust, [chip])
    expect hill.add_plan(:rust, [chip]) fails :busy_at(_)
    hill.pass_day(1, [])
  }

  expect hill.add_plan(:rust, [chip]) fails :too_low_at(_)
  expect hill.water.ground[k(20)] > 0
}

test "a plan is refused for its first move that can't be made, and then changes nothing" {
  var hill = Hillside(1)
  chip = Move { tool: :chip, spot: k(20) }
  twig = Move { tool: :twig, spot: k(20) }
  other = Move { tool: :chip, spot: k(4) }
  while hill.cores[k(20)].height() > 20 {
    hill.add_plan(:rust, [chip])
    hill.pass_day(1, [])
  }

  before = copy hill
  expect refusal_of(edit hill, [other, chip, other])
    == "a notch at K20 would reach the level of the river."
  expect refusal_of(edit hill, [other, other, chip]) == "K4 is in your plan twice."
  expect refusal_of(edit hill, [twig, chip]) == "K20 is in your plan twice."
  expect hill == before

  hill.add_plan(:rust, [twig])
  expect refusal_of(edit hill, [other, chip]) == "someone is already working at K20 today."
}

fn refusal_of(edit hill: Hillside, moves: [Move]) -> Text? {
  hill.add_plan(:rust, moves) catch reason { return reason.message() }
  none
}
