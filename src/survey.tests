test "a core sample lists past owners, even those who were chipped away" {
  var core = Core(100)
  for day in 1..=6 { core.deposit([4000, 0, 0, 0, 0, 0], day) }
  core.deposit([0, 4000, 0, 0, 0, 0], 9)
  core.chip()
  core.lay_twig(:jade, 11)
  expect core_sample(core, 0, color => if color is :rust { "ann" } else { "bo" }) == """
    Core sample at A1, from the top:
       20 mm  twig from bo, day 11
        0 mm  jade stone from bo, day 9 (4 mm chipped away)
        8 mm  rust stone from ann, days 1-6 (16 mm chipped away)
      100 mm  bedrock
    """
}

test "every spot of a grown hillside can be described, in words that suit it" {
  var hill = Hillside(2)
  for day in 1..=150 { hill.pass_day(day, Color.all) }
  for spot in 0..grid.spot_count {
    text = look(hill, spot)
    depth = hill.water.depth[spot]
    expect text.starts_with("{grid.name(spot)} is {hill.owner(spot)?.name else "bare"} ")
    expect text.contains("It's dry.") == not hill.water.is_wet[spot]
    expect text.contains("Water stands {depth} mm deep.") == (depth > 0)
    expect text.contains("{hill.water.level(spot)}]")
  }
}

test "a mix is listed from its strongest color" {
  expect shares([1, 0, 2, 0, 0, 0]) == "gold 67%, rust 33%"
}
