import ./grid { hill_rows, spot_count, width }
import ./water { Heights, Source }

// Columns A to C fall toward the river, and everything else is a high bank. From row 2, B is lower
// than A and C, so their streams meet in it.
fn gully() -> Heights {
  var ground = [9999; cell_count]
  for row in 0..hill_rows {
    for column in 0..3 { ground[row * width + column] = 1000 - 10 * row }
    ground[row * width + 1] += if row == 0 { 100 } else { -50 }
  }

  for cell in spot_count..cell_count { ground[cell] = 0 }
  ground
}

type Scene { water: Water, tints: Tints = no_tints() }

fn Scene.pass_day(edit self, springs: [Spring]) {
  sources = springs.map(spring => Source { spot: spring.spot, litres: spring.litres })
  after = @water.next_day(@water.ground, sources)
  @tints = mix(@water, @tints, springs, after)
  @water = after
}

test "streams keep their colors until they meet, and then mix by volume" {
  var scene = Scene { water: Water(gully()) }
  scene.pass_day([
    Spring { spot: 0, color: :rust, litres: 30 },
    Spring { spot: 2, color: :jade, litres: 10 },
  ])
  expect scene.tints[width] == [9801, 0, 0, 0, 0, 0]
  expect scene.tints[width + 2] == [0, 9801, 0, 0, 0, 0]
  expect scene.tints[width + 1] == [7277, 2425, 0, 0, 0, 0]
  expect scene.tints[1] == no_minerals
}

test "a rival's stream takes over a pool gradually, and all of the pool at once" {
  var ground = gully()
  for column in 0..3 { ground[4 * width + column] = 985 }
  var scene = Scene { water: Water(ground) }
  for _ in 0..10 {
    scene.pass_day([Spring { spot: 0, color: :rust, litres: 50 }])
  }

  rival = [Spring { spot: 2, color: :jade, litres: 50 }]
  far_side = 3 * width
  scene.pass_day(rival)
  expect scene.tints[far_side][0] > scene.tints[far_side][1] > 0
  for _ in 0..10 { scene.pass_day(rival) }
  expect scene.tints[far_side][1] > scene.tints[far_side][0] > 0
  expect scene.tints[far_side] == scene.tints[2 * width + 1]
}

fn stream(litres: Litres, fall: Int) -> Size {
  thickness(0, Current { litres, direction: :south, fall })
}

test "a steep lip grows faster than a gentle stream, and that faster than a pool's floor" {
  expect growth(stream(100, 80)) > growth(stream(100, 10))
  expect growth(stream(20, 10)) > growth(stream(100, 10))
  expect growth(stream(100, 10)) > growth(thickness(1, none))
  expect growth(thickness(1, none)) > growth(thickness(50, none)) > 0
}
