// The rock under one spot, layer by layer, and who owns it. Heights are in millimetres.
import server/store
import ./colors { Color, Minerals, no_minerals }

pub const twig_height = 20
pub const notch_depth = 20

// Minerals settle as a crust, in micrometres, which sets as stone once it's this thick. With
// thinner steps, rims stay so level that water sheets over all of them, and there's little to
// steer.
pub const stone_step = 4
pub const crust_per_step = 1000 * stone_step

// Each has the color of the player who supplied it.
pub type Material = stone(Color) | twig(Color)

// A layer stays in its core after it's chipped away, with nothing `left`.
pub data Layer { material: Material, first_day: Size, last_day: Size, laid: Size, left: Size }

fn Layer.new(material: Material, day: Size, laid: Size) -> Layer {
  Layer { material, first_day: day, last_day: day, laid, left: laid }
}

// The color of a layer's stone, unless it's a twig or is gone.
fn Layer.stain(self) -> Color? {
  if @material is :stone(color) and @left > 0 { color } else { none }
}

pub type Core {
  pub readonly bedrock: Int,
  pub readonly layers: List<Layer> = [],       // From the oldest to the newest.
  pub readonly crust: Minerals = no_minerals,  // What has settled but hasn't set.
}
  // **A core never forgets a past owner.**
  claim every method { remembers(self, old self) }

pub Core is store.Row

// Whether `now` still lists every layer that `before` did, with its supplier and its first day.
pub spec fn remembers(now: Core, before: Core) -> Bool {
  now.layers.size >= before.layers.size and every at, layer in before.layers {
    now.layers[at].material == layer.material
      and now.layers[at].first_day == layer.first_day
      and now.layers[at].laid >= layer.laid
  }
}

// Whether a color has no more of the crust than it had, and has no new stone unless it had some.
pub spec fn gains_nothing(color: Color, now: Core, before: Core) -> Bool {
  now.crust[Int(color)] <= before.crust[Int(color)]
    and (before.crust[Int(color)] > 0
      or laid_by(color, now.layers) == laid_by(color, before.layers))
}

spec fn laid_by(color: Color, layers: [Layer]) -> Int {
  layers.sum(layer => if layer.material == :stone(color) { layer.laid } else { 0 })
}

pub spec fn twigs_by(color: Color, core: Core) -> Int {
  core.layers.count(layer => layer.material == :twig(color))
}

// The same as `height`, but for any numbers.
pub spec fn top_of(core: Core) -> Int { core.bedrock + core.layers.sum(layer => layer.left) }

spec fn has_stone(layers: [Layer]) -> Bool {
  layers.any(layer => layer.material is :stone(_) and layer.left > 0)
}

pub fn Core.new(bedrock: Int) -> Core { Core { bedrock } }

pub fn Core.height(self) -> Int {
  claim result == top_of(self)

  @bedrock + @layers.sum(layer => layer.left)
}

// A spot belongs to whoever supplied its top layer of stone. Twigs don't count.
pub fn Core.owner(self) -> Color? {
  // **Territory belongs to whoever supplied the top layer of stone.**
  claim (result is not none) == has_stone(@layers)
  claim if result is some(owner) {
    any at, layer in @layers {
      layer.material == :stone(owner) and layer.left > 0 and not has_stone(@layers[at + 1..])
    }
  }

  for layer in reverse @layers {
    if layer.stain() is some(color) { return color }
  }

  none
}

// Whether there's a twig on top that no stone has covered yet.
pub fn Core.has_bare_twig(self) -> Bool {
  @layers.last_where(layer => layer.left > 0)?.material is some(:twig(_))
}

// Returns the color with the most minerals. A tie goes to `holder`, or else to the earlier color.
pub fn main_supplier(minerals: Minerals, holder: Color?) -> Color {
  claim every color in Color.all { minerals[Int(color)] <= minerals[Int(result)] }
  claim if holder is some(color) and minerals[Int(color)] == minerals[Int(result)] {
    result == color
  }

  var best = holder else Color.rust
  for color in Color.all {
    if minerals[Int(color)] > minerals[Int(best)] { best = color }
  }

  best
}

// Adds a day's minerals to the crust, and sets it as stone if there's enough.
pub fn Core.deposit(edit self, minerals: Minerals, day: Size) {
  // Nobody takes a spot without supplying the most of its new stone.
  claim if (old @crust).sum() + minerals.sum() < crust_per_step {
    @layers == old @layers and @bedrock == old @bedrock
  } else {
    top_of(self) == top_of(old self) + stone_step
      and @owner() is some(owner)
      and every color in Color.all {
        (old @crust)[Int(color)] + minerals[Int(color)]
          <= (old @crust)[Int(owner)] + minerals[Int(owner)]
      }
  }

  claim every color: Color {
    if minerals[Int(color)] == 0 { gains_nothing(color, self, old self) }
  }

  claim every color: Color { twigs_by(color, self) == twigs_by(color, old self) }

  for at, amount in minerals { @crust[at] += amount }
  total = @crust.sum()
  if total < crust_per_step { return }

  @add_stone(main_supplier(@crust, @owner()), day)
  for edit amount in @crust { amount = amount * (total - crust_per_step) / total }
}

fn Core.add_stone(edit self, color: Color, day: Size) {
  if edit @layers.last() is some(top) and top.material == :stone(color) and top.left == top.laid {
    top.laid += stone_step
    top.left += stone_step
    top.last_day = day
  } else {
    @layers.push(Layer(:stone(color), day, stone_step))
  }
}

// The twig buries the loose crust, so the stone that covers it starts afresh.
pub fn Core.lay_twig(edit self, by: Color, day: Size) {
  claim top_of(self) == top_of(old self) + twig_height and @owner() == old @owner()
  claim every color: Color {
    twigs_by(color, self) == twigs_by(color, old self) + if color == by { 1 } else { 0 }
  }

  claim every color: Color { gains_nothing(color, self, old self) }

  @crust = no_minerals
  @layers.push(Layer(:twig(by), day, twig_height))
}

// A notch has to stay above the river, which is at height 0.
pub fn Core.can_be_chipped(self) -> Bool { @height() > notch_depth }

// Cuts a notch from the top, through stone and twigs alike, and then into the bedrock.
pub fn Core.chip(edit self) {
  claim top_of(self) == top_of(old self) - notch_depth
  claim every color: Color { twigs_by(color, self) == twigs_by(color, old self) }
  claim every color: Color { gains_nothing(color, self, old self) }

  @crust = no_minerals
  var to_cut = notch_depth
  for at in reverse 0..@layers.size {
    cut = min(to_cut, @layers[at].left)
    @layers[at].left -= cut
    to_cut -= cut
  }

  @bedrock -= to_cut
}
