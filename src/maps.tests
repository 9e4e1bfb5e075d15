// The three columns that show a spot.
fn signs_at(map: Str, spot: Spot) -> Text {
  line = map.lines()[1 + spot / width].pad_end(80)
  line[3 + 3 * (spot % width)..][..3]
}

test "the map fits a terminal, and shows each spot's owner, depth and spillway" {
  var hill = Hillside(1)
  for day in 1..=200 { hill.pass_day(day, Color.all) }
  map = draw(hill, :plain)
  expect map.lines().size == 21 and map.lines().all(line => line.size < 80)
  expect map.starts_with("   A  B  C ") and map.contains("!")

  spillways = hill.water.spillways()
  for spot in 0..grid.spot_count {
    signs = signs_at(map, spot)
    expect signs[..1] == (hill.owner(spot)?.letter else ".")
    expect (signs[1] != ' ') == hill.water.is_wet[spot]
    depth = hill.water.depth[spot]
    if 0 < depth <= 90 { expect signs[1..2] == "{(depth + 9) / 10}" }
    if spot >= width { expect (signs[2] == '!') == spillways.has(spot) }
  }
}

test "a colored map has the same signs, and each row ends its colors" {
  var hill = Hillside(1)
  for day in 1..=50 { hill.pass_day(day, Color.all) }
  plain = draw(hill, :plain).lines().map(line => "{line}")
  colored = draw(hill, :ansi)
  for row, line in colored.lines() {
    pieces = line.split_text("\u{1b}[").list()
    signs = pieces[0] + pieces[1..].map(piece => piece.cut('m').1 else "").join("")
    expect signs.trim_end() == plain[row]
    expect row == 0 or line.ends_with(ansi_reset)
  }

  expect colored.contains("48;5;{Color.rust.dry_shade}mR")
}
