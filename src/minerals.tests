import random
import ./grid { hill_rows, spot_count, width }
import ./water { Heights, Source }

// Columns A to C fall toward the river, and everything else is a high bank. From row 2, B is lower
// than A and C, so their streams meet in it.
fn gully() -> Heights {
  var ground = [9999; cell_count]
  for row in 0..hill_rows {
    for column in 0..3 { ground[row * width + column] = 1000 - 10 * row }
    ground[row * width + 1] += if row == 0 { 100 } else { -50 }
  }

  for cell in spot_count..cell_count { ground[cell] = 0 }
  ground
}

type Scene { water: Water, tints: Tints = no_tints() }

fn Scene.pass_day(edit self, springs: [Spring]) {
  sources = springs.map(spring => Source { spot: spring.spot, litres: spring.litres })
  after = @water.next_day(@water.ground, sources)
  @tints = mix(@water, @tints, springs, after)
  @water = after
}

test "streams keep their colors until they meet, and then mix by volume" {
  var scene = Scene { water: Water(gully()) }
  scene.pass_day([
    Spring { spot: 0, color: :rust, litres: 30 },
    Spring { spot: 2, color: :jade, litres: 10 },
  ])
  expect scene.tints[width] == [9801, 0, 0, 0, 0, 0]
  expect scene.tints[width + 2] == [0, 9801, 0, 0, 0, 0]
  expect scene.tints[width + 1] == [7277, 2425, 0, 0, 0, 0]
  expect scene.tints[1] == no_minerals
}

test "a rival's stream takes over a pool gradually, and all of the pool at once" {
  var ground = gully()
  for column in 0..3 { ground[4 * width + column] = 985 }
  var scene = Scene { water: Water(ground) }
  for _ in 0..10 {
    scene.pass_day([Spring { spot: 0, color: :rust, litres: 50 }])
  }

  rival = [Spring { spot: 2, color: :jade, litres: 50 }]
  far_side = 3 * width
  scene.pass_day(rival)
  expect scene.tints[far_side][0] > scene.tints[far_side][1] > 0
  for _ in 0..10 { scene.pass_day(rival) }
  expect scene.tints[far_side][1] > scene.tints[far_side][0] > 0
  expect scene.tints[far_side] == scene.tints[2 * width + 1]
}

fn stream(litres: Litres, fall: Int) -> Size {
  thickness(0, Current { litres, direction: :south, fall })
}

test "a steep lip grows faster than a gentle stream, and that faster than a pool's floor" {
  expect growth(stream(100, 80)) > growth(stream(100, 10))
  expect growth(stream(20, 10)) > growth(stream(100, 10))
  expect growth(stream(100, 10)) > growth(thickness(1, none))
  expect growth(thickness(1, none)) > growth(thickness(50, none)) > 0
}

// ## Drawn hillsides

type Roughness = Int where 1 <= it <= 30
type Slope = Int where 0 <= it <= 8

data Day { before: Scene, springs: List<Spring>, after: Scene }

// Six days on ground that shifts, so that pools join, split and are breached. The springs are
// anywhere, and some are dry or a mere trickle.
fn drawn_days(seed: u32, roughness: Roughness, slope: Slope) -> List<Day> {
  var rng = random.new(seed), ground = [0; cell_count], days = List<Day>()
  for spot in 0..spot_count {
    ground[spot] = 500 + (hill_rows - spot / width) * slope + rng.below(roughness)
  }

  spots = Color.all.map(_ => rng.below(spot_count))
  var scene = Scene { water: Water(ground) }
  for _ in 0..6 {
    for _ in 0..60 { ground[rng.below(spot_count)] += rng.below(21) - 10 }
    springs = Color.all.map(color => {
      most = if rng.chance(0.3) { 3 } else { 300 }
      Spring { spot: spots[Int(color)], color, litres: rng.below(most) }
    })

    sources = springs.map(spring => Source { spot: spring.spot, litres: spring.litres })
    water = scene.water.next_day(ground, sources)
    after = Scene { tints: mix(scene.water, scene.tints, springs, water), water }
    days.push(Day { before: scene, springs, after })
    scene = after
  }

  days
}

// The wet cells beside this one at its level. The models use neither `bodies` nor `grid.region`.
fn level_with(water: Water, cell: Cell) -> List<Int> {
  [cell - width, cell - 1, cell + 1, cell + width].filter(next => {
    0 <= next < cell_count
      and (next % width - cell % width).abs() <= 1
      and water.is_wet[next]
      and water.level(next) == water.level(cell)
  })
}

fn spread(starts: [Int], onward: fn(Int) -> List<Int>) -> List<Int> {
  var reached = Set.of(starts).keys(), at = 0
  while at < reached.size {
    for next in onward(reached[at]) { reached.push_unique(next) }
    at += 1
  }

  reached
}

// The model follows one spring's water from day to day, and never looks at a tint.
test "a color reaches only where its own water went" (
  seed: u32,
  roughness: Roughness,
  slope: Slope,
  color: Color,
) {
  var reached = List<Int>()
  for day in drawn_days(seed, roughness, slope) {
    (water, spring) = (day.after.water, day.springs[Int(color)])
    reached.retain(cell => day.before.water.held_at(cell) > 0)
    if spring.litres > 0 { reached.push(spring.spot) }
    reached = spread(reached, cell => {
      level_with(water, cell) + water.runs.filter(run => run.from == cell).map(run => Int(run.to))
    })

    for cell, tint in day.after.tints { expect tint[Int(color)] == 0 or reached.has(cell) }
  }
}

test "each spot's water is 99% as strong as the average of all that went into its body" (
  seed: u32,
  roughness: Roughness,
  slope: Slope,
) {
  for day in drawn_days(seed, roughness, slope) {
    var checked = Set<Int>()
    for cell, tint in day.after.tints {
      if not day.after.water.is_wet[cell] {
        expect tint == no_minerals
      } else if not checked.has(cell) {
        body = spread([cell], member => level_with(day.after.water, member))
        expected = Color.all.map(color => plain_strength(day, body, color))
        for member in body {
          expect day.after.tints[member].map(each => Int(each)) == expected
        }

        checked.extend(body)
      }
    }
  }
}

fn plain_strength(day: Day, body: [Int], color: Color) -> Int {
  held = body.map(cell => (day.before.water.held_at(cell), day.before.tints[cell][Int(color)]))
  springs = day.springs.filter(spring => body.has(spring.spot))
  inflows = day.after.water.runs.filter(run => body.has(run.to) and not body.has(run.from))

  litres =
    held.sum(each => each.0) + springs.sum(spring => spring.litres) + inflows.sum(run => run.litres)
  load = held.sum(each => each.0 * each.1)
    + springs.sum(spring => if spring.color == color { spring.litres * 10_000 } else { 0 })
    + inflows.sum(run => run.litres * day.after.tints[run.from][Int(color)])
  load * 99 / (litres * 100)
}
