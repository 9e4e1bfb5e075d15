import ./hillside { Move }

// The three columns that show a spot.
fn signs_at(map: Str, spot: Spot) -> Text {
  line = map.lines()[1 + spot / width].pad_end(80)
  line[3 + 3 * (spot % width)..][..3]
}

test "the map fits a terminal, and shows each spot's owner, depth and spillway" {
  var hill = Hillside(1)
  for day in 1..=200 { hill.pass_day(day, Color.all) }
  map = draw(hill, :plain)
  expect map.lines().size == 21 and map.lines().all(line => line.size < 80)
  expect map.starts_with("   A  B  C ") and map.contains("!")

  spillways = hill.water.spillways()
  for spot in 0..grid.spot_count {
    signs = signs_at(map, spot)
    expect signs[..1] == (hill.owner(spot)?.letter else ".")
    expect (signs[1] != ' ') == hill.water.is_wet[spot]
    depth = hill.water.depth[spot]
    if 0 < depth <= 90 { expect signs[1..2] == "{(depth + 9) / 10}" }
    expect (signs[2] is '!' | '&') == spillways.has(spot)
  }
}

test "a colored map has the same signs, and each row ends its colors" {
  var hill = Hillside(1)
  for day in 1..=50 { hill.pass_day(day, Color.all) }
  plain = draw(hill, :plain).lines().map(line => "{line}")
  colored = draw(hill, :ansi)
  for row, line in colored.lines() {
    pieces = line.split_text("\u{1b}[").list()
    signs = pieces[0] + pieces[1..].map(piece => piece.cut('m').1 else "").join("")
    expect signs.trim_end() == plain[row]
    expect row == 0 or line.ends_with(ansi_reset)
  }

  expect colored.contains("48;5;{Color.rust.dry_shade}mR")
  expect colored.contains("48;5;{Color.rust.pool_shade}mR1")
}

test "an arrow points to the neighbor that got the most of a spot's water" {
  var hill = Hillside(each(1..3)), arrows = Set<Text>()
  for day in 1..=360 {
    hill.pass_day(day, Color.all)
    if day % 5 != 0 { continue }
    map = draw(hill, :plain)
    for spot in 0..grid.spot_count {
      if hill.water.depth[spot] > 0 { continue }
      sign = signs_at(map, spot)[1..2]
      level = hill.water.level(spot)
      runs = hill.water.runs.filter(run => run.from == spot and hill.water.level(run.to) < level)
      if runs.is_empty() {
        expect sign == if hill.water.is_wet[spot] { "~" } else { " " }
        continue
      }

      arrows.add(sign)
      pointed_at = spot + match sign {
        "<" => -1
        ">" => 1
        "^" => -width
        "v" => width
        else => panic("{grid.name(spot)} has running water, but shows `{sign}`")
      }

      for run in runs {
        expect litres_to(pointed_at, runs) >= litres_to(run.to, runs)
      }
    }
  }

  expect arrows.size == 4  // It takes most of a season to be sure of a stream that runs north.
}

fn litres_to(cell: Int, runs: [water.Run]) -> Int {
  runs.filter(run => run.to == cell).sum(run => run.litres)
}

test "a pool's depth is rounded up to a centimetre, and shows as + beyond nine" {
  // Rust's spring fills a deep shaft, which then dries by a millimetre a day.
  var hill = Hillside(1)
  shaft = Color.rust.spring
  for day in 1..=7 {
    hill.add_plan(:rust, [Move { tool: :chip, spot: shaft }])
    hill.pass_day(day, [:rust])
  }

  var signs = Map<Int, Text>()
  for day in 8..150 {
    hill.pass_day(day, [])
    signs[hill.water.depth[shaft]] = signs_at(draw(hill, :plain), shaft)[1..2]
  }

  depths = [0, 1, 10, 11, 80, 81, 90, 91, 100, 101, 120]
  expect depths.map(depth => signs[depth]).join("") == " 112899++++"
}

test "a move's mark shows until dawn, even on a spring, and a spring's hides a twig's" {
  var hill = Hillside(1)
  hill.add_plan(:jade, [Move { tool: :twig, spot: 0 }])
  hill.add_plan(:jade, [Move { tool: :chip, spot: 1 }])
  hill.add_plan(:jade, [Move { tool: :twig, spot: 2 }])
  expect top_marks(hill) == "tct   *   *   *   *   *  "
  hill.pass_day(1, [])
  expect top_marks(hill) == "# *   *   *   *   *   *  "
}

fn top_marks(hill: Hillside) -> Text {
  map = draw(hill, :plain)
  List.filled_by(width, spot => "{signs_at(map, spot)[2..]}").join("")
}

test "a spillway at a spring shows on the map" {
  // These make a hollow at J1, which rust's spring fills until it spills back over the spring.
  var hill = Hillside(1)
  hill.add_plan(:rust, [Move { tool: :chip, spot: 9 }])
  hill.add_plan(:rust, [Move { tool: :twig, spot: 9 + width }])
  hill.pass_day(1, [:rust])
  expect hill.water.spillways().has(Color.rust.spring)
  expect signs_at(draw(hill, :plain), Color.rust.spring) == ".v&"
}

test "through a season, the map marks every spillway and every spring, and nothing else as one" {
  var hill = Hillside(each(1..3)), shared_spots = 0
  for day in 1..=360 {
    // Each spring gets a dammed hollow beside it now and then.
    if day % 10 == 0 {
      spring = Color.all[day / 10 % 6].spring
      hill.add_plan(:rust, [Move { tool: :chip, spot: spring - 1 }])
      hill.add_plan(:rust, [Move { tool: :twig, spot: spring - 1 + width }])
    }

    hill.pass_day(day, Color.all)
    (map, spillways) = (draw(hill, :plain), hill.water.spillways())
    for spot in 0..grid.spot_count {
      (sign, is_spring) = (signs_at(map, spot)[2], Color.all.any(color => color.spring == spot))
      expect (sign is '!' | '&', sign is '*' | '&') == (spillways.has(spot), is_spring)
      if is_spring and spillways.has(spot) { shared_spots += 1 }
    }
  }

  expect shared_spots > 0
}
