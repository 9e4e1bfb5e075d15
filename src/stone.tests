fn only(color: Color, amount: Size) -> Minerals {
  var minerals = no_minerals
  minerals[Int(color)] = amount
  minerals
}

fn Core.grow(edit self, color: Color, steps: Int) {
  for day in 0..steps { @deposit(only(color, crust_per_step), day) }
}

test "a spot changes hands only when a whole layer has set" {
  var core = Core(100)
  core.deposit(only(:jade, 3999), 1)
  expect core.owner() is none and core.height() == 100
  core.deposit(only(:jade, 1), 2)
  expect core.owner() == :jade and core.height() == 104
  core.deposit(only(:gold, 2800), 3)
  expect core.owner() == :jade
  core.deposit(only(:gold, 2800), 4)
  expect core.owner() == :gold and core.crust == only(:gold, 1600)
}

test "a mixed layer goes to whoever gave most of it, and a tie stays with the owner" {
  var core = Core(100)
  core.deposit([1200, 0, 0, 0, 1600, 1200], 1)
  expect core.owner() == :plum
  core.deposit([2000, 0, 0, 0, 2000, 0], 2)
  expect core.owner() == :plum
  core.deposit([0, 2000, 2000, 0, 0, 0], 3)
  expect core.owner() == :jade
}

test "a notch uncovers an older owner, and the core remembers the newer one" {
  var core = Core(100)
  core.grow(:rust, 8)
  core.grow(:blue, 2)
  core.chip()
  expect core.owner() == :rust and core.height() == 120
  expect core.layers.map(layer => (layer.material, layer.laid, layer.left))
    == [(:stone(:rust), 32, 20), (:stone(:blue), 8, 0)]

  core.chip()
  expect core.owner() is none and core.height() == 100
  core.chip()
  expect core.height() == 80
}

test "a twig or a notch clears the crust" {
  var core = Core(100)
  core.deposit(only(:jade, 3999), 1)
  if each(false, true) { core.chip() } else { core.lay_twig(:rust, 2) }
  expect core.crust == no_minerals
}

test "a notch has to leave a millimetre above the river" {
  expect Core(21).can_be_chipped() and not Core(20).can_be_chipped()
}

type Action = grow(Color, u8) | twig(Color) | chip

// The model is a stack with an entry for each millimetre, which is none for a twig's.
test "a core agrees with a plain stack" (actions: List<Action>) {
  var core = Core(0), stack = List<Color?>(), bedrock = 0, suppliers = Set<Color>()
  for action in actions {
    match action {
      :grow(color, steps) => {
        core.grow(color, steps)
        stack.grow_by(4 * Int(steps), color)
        if steps > 0 { suppliers.add(color) }
      }
      :twig(color) => {
        core.lay_twig(color, 0)
        stack.grow_by(20, none)
      }
      :chip => {
        core.chip()
        for _ in 0..20 {
          if stack.pop() is none { bedrock -= 1 }
        }
      }
    }

    expect core.height() == bedrock + stack.size
    expect core.owner() == stack.filter_map(entry => entry).last()
    expect core.has_bare_twig() == (stack.last() is some(none))
    for color in Color.all {
      expect core.layers.any(layer => layer.material == :stone(color)) == suppliers.has(color)
    }
  }
}
