import random
import ./grid { hill_rows, spot_count, width }

// A hillside that's one channel down column A, between high banks. The channel has these heights
// from the top, and then falls to the river.
fn channel(heights: [Int]) -> Heights {
  var ground = [9999; cell_count]
  for row in 0..hill_rows {
    ground[row * width] = heights.get(row) else (hill_rows - row)
  }

  for cell in spot_count..cell_count { ground[cell] = 0 }
  ground
}

fn Water.fed(self, row: Int, litres: Litres) -> Water {
  @next_day(@ground, [Source { spot: row * width, litres }])
}

fn Water.depths(self, rows: Int) -> List<Int> { List.filled_by(rows, row => @depth[row * width]) }

test "a hollow fills to its rim before anything spills" {
  dry = Water(channel([100, 104, 110]))
  expect dry.fed(0, 3).depths(3) == [3, 0, 0]
  expect dry.fed(0, 16).depths(3) == [10, 6, 0] and dry.fed(0, 16).drained == 0
  expect dry.fed(0, 17).depths(3) == [10, 6, 0] and dry.fed(0, 17).drained == 1
}

test "a pool spills at its lowest rim, even if that's uphill of the other" {
  water = Water(channel([50, 108, 100, 110])).fed(2, 20)
  expect water.depths(4) == [12, 0, 8, 0] and water.drained == 0
}

test "rims of the same height share the spill" {
  water = Water(channel([50, 110, 100, 110])).fed(2, 30)
  expect water.depths(4) == [10, 0, 10, 0] and water.drained == 10
}

test "two pools join at one level, and part again as they dry" {
  var water = Water(channel([100, 105, 102, 150])).fed(0, 5 + 3 + 3 * 2)
  expect water.depths(3) == [7, 2, 5]
  for _ in 0..3 { water = water.next_day(water.ground, []) }
  expect water.depths(3) == [4, 0, 2] and water.evaporated == 8
}

test "water that can't raise the whole pool is kept" {
  water = Water(channel([100, 100, 100, 150])).fed(1, 8)
  expect water.depths(3) == [2, 2, 2] and water.stored() == 8
}

test "a notch drains a pool, apart from what an inner ridge holds back" {
  full = Water(channel([100, 110, 100, 120])).fed(0, 50)
  expect full.depths(4) == [20, 10, 20, 0]
  expect full.next_day(channel([100, 110, 100, 105]), []).depths(4) == [10, 0, 5, 0]
}

test "raising the edge of a pool pushes its water inward, and not over the rim" {
  pool = Water(channel([100, 110, 120])).fed(0, 20)
  expect pool.depths(3) == [15, 5, 0]
  after = pool.next_day(channel([100, 140, 120]), [])
  expect after.depths(3) == [18, 0, 0] and after.drained == 0
}

test "a full pool and its spillway are one body, and the stream below has a current" {
  water = Water(channel([100, 104, 110, 70])).fed(0, 50)
  expect water.bodies()[0].sorted() == [0, width, 2 * width]
  expect water.bodies()[1] == [3 * width]
  expect water.spillways().keys() == [2 * width]
  expect Water(water.ground).fed(0, 15).spillways().is_empty()
  expect water.currents()[0] is none
  expect water.currents()[2 * width] == Current { litres: 34, direction: :south, fall: 40 }
}

// High banks everywhere, but for these spots.
fn carved(heights: [(Str, Int)]) -> Heights {
  var ground = [0; cell_count]
  for spot in 0..spot_count { ground[spot] = 9999 }
  for (name, height) in heights { ground[spot_named(name)] = height }
  ground
}

fn spot_named(name: Str) -> Spot { grid.parse_spot(name) else panic("{name} isn't a spot") }

fn spring_at(name: Str, litres: Litres) -> Source { Source { spot: spot_named(name), litres } }

test "a stream passes a pool whose surface is above another way down, however deep its bed" {
  ground = carved([("A19", 100), ("B19", 140), ("C19", 120), ("C20", 110)])
  pool = Water(ground).next_day(ground, [spring_at("A19", 30)])
  after = pool.next_day(ground, [spring_at("B19", 5)])
  expect after.drained == 5 and after.stored() == 29
}

test "a spillway that also fed its pool has a current of just what spilled" {
  // The spring's 100 litres run into the hollow at A19, and 60 come back over it.
  ground = carved([("A19", 100), ("B19", 140), ("C19", 120), ("C20", 110)])
  water = Water(ground).next_day(ground, [spring_at("B19", 100)])
  expect water.spillways().keys() == [spot_named("B19")]
  expect water.currents()[spot_named("B19")] == Current { litres: 60, direction: :east, fall: 20 }
}

test "streams that meet are divided as one" {
  fork: List<(Str, Int)> = [("B19", 150), ("A19", 140), ("C19", 140), ("A20", 9), ("C20", 9)]
  ground = carved(fork + [("B17", 170), ("B18", 160)])
  water = Water(ground).next_day(ground, [spring_at("B17", 1), spring_at("B18", 1)])
  expect (water.crossing("A19"), water.crossing("C19")) == (1, 1)
}

fn Water.crossing(self, name: Str) -> Litres { @currents()[spot_named(name)]?.litres else 0 }

test "a rim with two ways down gets no more of a spill than a rim with one" {
  rims: List<(Str, Int)> = [("C19", 150), ("E19", 150)]
  ground = carved(rims + [("D19", 100), ("B19", 140), ("B20", 130), ("C20", 140), ("E20", 140)])
  water = Water(ground).next_day(ground, [spring_at("D19", 50 + 60)])
  expect (water.crossing("C19"), water.crossing("E19")) == (30, 30)
}

test "a wide pool that drops by a millimetre shares that between its rims" {
  var ground = carved([("A20", 150), ("C20", 150)])
  for spot in spot_named("A19")..=spot_named("T19") { ground[spot] = 100 }
  full = Water(ground).next_day(ground, [spring_at("A19", 1000)])
  for rim in ["A20", "C20"] { ground[spot_named(rim)] = 148 }
  water = full.next_day(ground, [])
  expect (water.crossing("A20"), water.crossing("C20")) == (10, 10)
}

// ## Rough ground

fn rough_ground(edit rng: random.Rng, roughness: Int, slope: Int) -> Heights {
  var ground = [0; cell_count]
  for spot in 0..spot_count {
    ground[spot] = 1 + (hill_rows - spot / width) * slope + rng.below(roughness)
  }

  ground
}

// A slow model of how high water can stand on each cell: the least height that it must cross on
// any way to the river.
fn brim_levels(ground: Heights) -> Heights {
  var brim = [Int.max_value(); cell_count], has_changed = true
  for cell in spot_count..cell_count { brim[cell] = 0 }
  while has_changed {
    has_changed = false
    for spot in reverse 0..spot_count {
      for next in Direction.all.filter_map(direction => neighbor(spot, direction)) {
        if max(ground[spot], brim[next]) < brim[spot] {
          brim[spot] = max(ground[spot], brim[next])
          has_changed = true
        }
      }
    }
  }

  brim
}

type Roughness = Int where 1 <= it <= 40
type Slope = Int where 0 <= it <= 10

test "a downpour fills every hollow exactly to its lowest outlet" (
  seed: u32,
  roughness: Roughness,
  slope: Slope,
) {
  var rng = random.new(seed)
  ground = rough_ground(edit rng, roughness, slope)
  rain = List.filled_by(spot_count, spot => Source { spot, litres: 300 })
  water = Water(ground).next_day(ground, rain)
  brim = brim_levels(ground)
  for cell in 0..cell_count { expect water.level(cell) == brim[cell] }
  expect water.swell.sum() == 0
}

// The proof about spills would say nothing if real ones didn't meet its condition.
test "each spillway has a spill of the kind that's proved" {
  var rng = random.new(each(1..6))
  ground = rough_ground(edit rng, 20, 5)
  water = Water(ground).next_day(ground, List.filled_by(width, spot => Source { spot, litres: 60 }))
  expect water.spillways().size >= 10
  for rim in water.spillways() {
    pool = grid.region(rim, cell => water.level(cell) == water.level(rim))
    pooled = pool.first_where(cell => water.depth[cell] > 0) else panic("a spillway has a pool")
    expect water.runs.any(run => run.from == rim and water.is_spill(run, pooled))
  }
}

test "on shifting ground, all water is counted and comes to rest" (
  seed: u32,
  roughness: Roughness,
  slope: Slope,
) {
  var rng = random.new(seed)
  var water = Water(rough_ground(edit rng, roughness, slope)), supplied = 0
  for _ in 0..4 {
    var ground = copy water.ground
    for _ in 0..100 { ground[rng.below(spot_count)] += rng.below(20) }
    sources = List.filled_by(6, _ => Source { spot: rng.below(spot_count), litres: rng.below(400) })
    supplied += sources.sum(source => source.litres)
    water = water.next_day(ground, sources)

    expect water.stored() + water.evaporated + water.drained == supplied
    for run in water.runs { expect water.level(run.from) >= water.level(run.to) }
    for cell in 0..cell_count {
      if water.held_at(cell) == 0 { continue }
      for next in Direction.all.filter_map(direction => neighbor(cell, direction)) {
        expect water.level(next) >= water.level(cell)
      }

      // The swell is in a hollow with no outlet, and is too little to raise it.
      if water.swell[cell] == 0 { continue }
      flat = grid.region(cell, other => water.level(other) == water.level(cell))
      expect flat.sum(member => water.swell[member]) < flat.size
      expect not water.runs.any(run => flat.has(run.from) and not flat.has(run.to))
    }
  }
}

// How high the water must still stand on a cell, if the ground in and around its pool is as it was.
fn sure_level(before: Water, ground: Heights, cell: Cell) -> Int {
  if before.depth[cell] == 0 { return ground[cell] }
  pool = grid.region(cell, other => before.depth[other] > 0)
  is_untouched = (pool + pool.flat_map(neighbors)).all(near => ground[near] == before.ground[near])
  if is_untouched { before.level(cell) - 1 } else { ground[cell] }
}

fn neighbors(cell: Cell) -> List<Cell> {
  Direction.all.filter_map(direction => neighbor(cell, direction))
}

fn Water.litres_along(self, way: Run) -> Litres {
  @runs.filter(run => run.from == way.from and run.to == way.to).sum(run => run.litres)
}

// Levels only rise as water arrives, so a neighbor that ends the day lower was lower all along.
test "running water picks its lowest neighbor, and goes by a pool's surface" (
  seed: u32,
  roughness: Roughness,
  slope: Slope,
) {
  var rng = random.new(seed), ground = rough_ground(edit rng, roughness, slope)
  rain = List.filled_by(spot_count, spot => Source { spot, litres: rng.below(roughness) })
  before = Water(ground).next_day(ground, rain)
  for _ in 0..30 {
    spot = rng.below(spot_count)
    ground[spot] += if ground[spot] > 20 and rng.chance(0.5) { -20 } else { 20 }
  }

  sources = List.filled_by(6, _ => Source { spot: rng.below(spot_count), litres: 100 })
  after = before.next_day(ground, sources)
  springless = before.next_day(ground, [])
  for run in after.runs {
    // A spring's water also meets the pools that were disturbed, once they have settled.
    met = if after.litres_along(run) > springless.litres_along(run) {
      springless.level(run.to)
    } else {
      sure_level(before, ground, run.to)
    }

    for other in neighbors(run.from) { expect after.level(other) >= met }
  }
}

test "the currents of each pool or stream add up to the water that it lost downhill" (
  seed: u32,
  roughness: Roughness,
  slope: Slope,
) {
  var rng = random.new(seed)
  ground = rough_ground(edit rng, roughness, slope)
  sources = List.filled_by(20, _ => Source { spot: rng.below(spot_count), litres: rng.below(200) })
  water = Water(ground).next_day(ground, sources)
  currents = water.currents()
  for body in water.bodies() {
    given = sources.filter(source => body.has(source.spot)).sum(source => source.litres)
    inflow = water.runs.filter(run => body.has(run.to) and not body.has(run.from))
    lost = given + inflow.sum(run => run.litres) - body.sum(cell => water.held_at(cell))
    expect body.sum(cell => currents[cell]?.litres else 0) == lost
  }
}

// A pool along row 18, with a drawn floor. Each of `rims` is a column where a channel of this
// height leads from it to row 20, and there one, two or three ways lead down to the river's level.
fn pool_with_rims(seed: u32, rims: [Int], rim_height: Int) -> Heights {
  var rng = random.new(seed), ground = carved([])
  for column in 0..width { ground[17 * width + column] = 100 + rng.below(40) }
  for column in rims {
    lip = 19 * width + column
    (ground[lip - width], ground[lip]) = (rim_height, rim_height)
    for side in [lip - 1, lip + 1] {
      if rng.chance(0.5) { ground[side] = 0 }
    }
  }

  ground
}

type RimCount = Int where 2 <= it <= 6
type Notch = Int where 0 <= it <= 20

test "rims that tie get the same share of a spill, to within a litre" (
  seed: u32,
  count: RimCount,
  notch: Notch,
) {
  var rng = random.new(seed)
  rims = List.filled_by(count, at => 1 + 4 * at)
  high = pool_with_rims(seed, rims, 170)
  full = Water(high).next_day(high, [spring_at("A18", 5000)])

  // Either the rims are cut or springs flow, since each of those is a spill of its own.
  springs = List.filled_by(if notch > 1 { 0 } else { 6 }, _ => Source {
    spot: 17 * width + rng.below(width),
    litres: 10 + rng.below(100),
  })

  currents = full.next_day(pool_with_rims(seed, rims, 170 - notch), springs).currents()
  shares = rims.map(column => currents[19 * width + column]?.litres else 0).sorted()
  expect shares[0] > 0 and shares[count - 1] - shares[0] <= 1
}
