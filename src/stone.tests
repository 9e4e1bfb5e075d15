fn only(color: Color, amount: Size) -> Minerals {
  var minerals = no_minerals
  minerals[Int(color)] = amount
  minerals
}

fn Core.grow(edit self, color: Color, millimetres: Int) {
  for day in 0..millimetres { @deposit(only(color, crust_per_layer), day) }
}

test "a spot changes hands only when a whole layer has set" {
  var core = Core(100)
  core.deposit(only(:jade, 999), 1)
  expect core.owner() is none and core.height() == 100
  core.deposit(only(:jade, 1), 2)
  expect core.owner() == :jade and core.height() == 101
  core.deposit(only(:gold, 700), 3)
  expect core.owner() == :jade
  core.deposit(only(:gold, 700), 4)
  expect core.owner() == :gold and core.crust == only(:gold, 400)
}

test "a mixed layer goes to whoever gave most of it, and a tie stays with the owner" {
  var core = Core(100)
  core.deposit([300, 0, 0, 0, 400, 300], 1)
  expect core.owner() == :plum
  core.deposit([500, 0, 0, 0, 500, 0], 2)
  expect core.owner() == :plum
  core.deposit([0, 500, 500, 0, 0, 0], 3)
  expect core.owner() == :jade
}

test "a notch uncovers an older owner, and the core remembers the newer one" {
  var core = Core(100)
  core.grow(:rust, 40)
  core.grow(:blue, 10)
  core.chip()
  expect core.owner() == :rust and core.height() == 120
  expect core.layers.map(layer => (layer.material, layer.laid, layer.left))
    == [(:stone(:rust), 40, 20), (:stone(:blue), 10, 0)]

  core.chip()
  expect core.owner() is none and core.height() == 90
}

type Action = grow(Color, u8) | twig(Color) | chip

// The model is a stack with an entry for each millimetre, which is none for a twig's.
test "a core agrees with a plain stack" (actions: List<Action>) {
  var core = Core(0), stack = List<Color?>(), bedrock = 0, suppliers = Set<Color>()
  for action in actions {
    match action {
      :grow(color, millimetres) => {
        core.grow(color, millimetres)
        stack.grow_by(millimetres, color)
        if millimetres > 0 { suppliers.add(color) }
      }
      :twig(color) => {
        core.lay_twig(color, 0)
        stack.grow_by(30, none)
      }
      :chip => {
        core.chip()
        for _ in 0..30 {
          if stack.pop() is none { bedrock -= 1 }
        }
      }
    }

    expect core.height() == bedrock + stack.size
    expect core.owner() == stack.filter_map(entry => entry).last()
    expect core.has_bare_twig() == (stack.last() is some(none))
    for color in Color.all {
      expect core.layers.any(layer => layer.material == :stone(color)) == suppliers.has(color)
    }
  }
}
