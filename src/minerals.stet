// Whose minerals are in the water, and how much stone they leave.
import ./colors { Color, Minerals, color_count, no_minerals }
import ./grid { Cell, Spot, cell_count }
import ./water { Current, Litres, Run, Water }

// ## Tints

// A cell's tint is the strength of each color in its water. It's full at the spring.
pub type Tints = List<Minerals> where it.size == cell_count

pub fn no_tints() -> Tints { List.filled(cell_count, no_minerals) }

pub const full_strength = 10_000

// Water keeps this percentage of its strength for each step that it falls and each day that it
// stands. So where two equal streams meet, the fresher one supplies more.
const percent_kept = 99

pub data Spring { spot: Spot, color: Color, litres: Litres }

type Blend { litres: Litres = 0, load: Minerals = no_minerals }

fn Blend.add(edit self, litres: Litres, tint: Minerals) {
  claim every color in 0..color_count { @load[color] == (old @load)[color] + litres * tint[color] }

  @litres += litres
  for at, strength in tint { @load[at] += litres * strength }
}

fn Blend.add_springs(edit self, springs: [Spring], cell: Cell) {
  claim @litres >= old @litres
  claim every spring in springs {
    if spring.spot == cell { @litres >= spring.litres }
  }

  claim every color in 0..color_count {
    if every spring in springs { spring.spot != cell or Int(spring.color) != color } {
      @load[color] == (old @load)[color]
    }
  }

  for spring in springs {
    if spring.spot == cell { @add(spring.litres, fresh_tint(spring.color)) }
  }
}

fn Blend.add_runs(edit self, runs: [Run], tints: [Minerals]) {
  require tints.size == cell_count
  claim @litres >= old @litres and every run in runs { @litres >= run.litres }
  claim every color in 0..color_count {
    if every run in runs { tints[run.from][color] == 0 } { @load[color] == (old @load)[color] }
  }

  for run in runs { @add(run.litres, tints[run.from]) }
}

fn Blend.tint(self) -> Minerals {
  proved require @litres > 0
  claim every color in 0..color_count {
    if @load[color] == 0 { result[color] == 0 }
  }

  var tint = no_minerals
  for at in 0..color_count { tint[at] = @load[at] * percent_kept / (100 * @litres) }
  tint
}

// Whether each area that's wet in `after` had some water to wet it.
spec fn is_fed(before: Water, springs: [Spring], after: Water) -> Bool {
  water.are_real(after.runs, after.ground, after.is_wet) and every area: List<Cell> {
    if after.is_cut_off(area)
        and (every cell in area { before.depth[cell] + before.swell[cell] == 0 })
        and (every spring in springs { spring.litres == 0 or not area.has(spring.spot) }) {
      every cell in area { not after.is_wet[cell] }
    }
  }
}

// Here a color is its position among the colors.
pub spec fn lacks(tints: Tints, area: [Cell], color: Int) -> Bool {
  every cell in area { tints[cell].get(color) == 0 }
}

// Whether an area held none of a color, has no spring of it, and got no water from elsewhere.
spec fn is_beyond(
  color: Int,
  area: [Cell],
  before: Water,
  old_tints: Tints,
  springs: [Spring],
  after: Water,
) -> Bool {
  after.is_cut_off(area)
    and held_none(before, old_tints, area, color)
    and has_no_spring(area, springs, color)
}

spec fn has_no_spring(area: [Cell], springs: [Spring], color: Int) -> Bool {
  every spring in springs { Int(spring.color) != color or not area.has(spring.spot) }
}

pub spec fn held_none(today: Water, tints: Tints, area: [Cell], color: Int) -> Bool {
  every cell in area {
    today.depth[cell] + today.swell[cell] == 0 or tints[cell].get(color) == 0
  }
}

// Returns the tints of `after`, which is `before` a day later. Each body of water is a mix of what
// it held, what its springs gave and what ran into it from the bodies above.
pub fn mix(before: Water, old_tints: Tints, springs: [Spring], after: Water) -> Tints {
  proved require is_fed(before, springs, after)
  claim every area: List<Cell> {
    every color in 0..color_count {
      if is_beyond(color, area, before, old_tints, springs, after) { lacks(result, area, color) }
    }
  }

  inflows = falls_by_cell(after)
  var tints = no_tints()
  for body in after.bodies() {
    invariant every area: List<Cell> {
      every color in 0..color_count {
        if is_beyond(color, area, before, old_tints, springs, after) { lacks(tints, area, color) }
      }
    }

    blend = gather(body, before, old_tints, springs, inflows, tints)
    prove blend.litres > 0 or after.is_cut_off(body)
    prove every area: List<Cell> {
      if after.is_whole(area) {
        every c in body { area.has(c) == area.has(body[0]) }
      }
    } by {
      grid.all_or_none(body, area)
    }

    prove every area: List<Cell> {
      every color in 0..color_count {
        if is_beyond(color, area, before, old_tints, springs, after) and area.has(body[0]) {
          blend.load[color] == 0
        }
      }
    }

    tint = blend.tint()
    for cell in body { tints[cell] = tint }
  }

  tints
}

// Returns all that went into a body. `tints` has today's for the bodies above it.
fn gather(
  body: [Cell],
  before: Water,
  old_tints: Tints,
  springs: [Spring],
  inflows: Map<Cell, List<Run>>,
  tints: [Minerals],
) -> Blend {
  require tints.size == cell_count
  claim every cell in body { result.litres >= before.depth[cell] + before.swell[cell] }
  claim every spring in springs {
    if body.has(spring.spot) { result.litres >= spring.litres }
  }

  claim every cell in body {
    if inflows.get(cell) is some(runs) {
      every run in runs { result.litres >= run.litres }
    }
  }

  claim every color in 0..color_count {
    if held_none(before, old_tints, body, color)
        and has_no_spring(body, springs, color)
        and every cell in body {
          if inflows.get(cell) is some(runs) {
            every run in runs { tints[run.from][color] == 0 }
          }
        } {
      result.load[color] == 0
    }
  }

  var blend = Blend {}
  for cell in body {
    blend.add(before.held_at(cell), old_tints[cell])
    blend.add_springs(springs, cell)
    if inflows.get(cell) is some(runs) { blend.add_runs(runs, tints) }
  }

  blend
}

// Returns the runs that fell into each cell from a higher body.
fn falls_by_cell(today: Water) -> Map<Cell, List<Run>> {
  claim every run in today.runs {
    if today.level(run.from) > today.level(run.to) { result.has(run.to) }
  }

  claim every cell, falls in result {
    falls.size > 0 and every run in falls { run.to == cell and today.runs.has(run) }
  }

  today.runs.filter(run => today.has_fallen(run)).group_by(run => run.to)
}

fn fresh_tint(color: Color) -> Minerals {
  var tint = no_minerals
  tint[Int(color)] = full_strength
  tint
}

// ## Stone

// The film of moving water on level ground, in micrometres. No current is thicker.
const calm_film = 4000

// A current's thickness squared, in micrometres, is this times its litres over its fall. It's a
// setting of the game: a spring's 100 litres run about 2.3 mm thick down the bare slope, which
// falls 11 mm a row, and 1 mm thick over a 60 mm step.
const film_scale = 600_000

// Returns how thick a wet cell's water is, in micrometres. A current is thinner the less it carries
// and the further it falls.
pub fn thickness(depth: Litres, current: Current?) -> Size {
  // Water that's running downhill is never thicker than water that stands.
  claim if current is not none { result <= calm_film } else { result >= calm_film + depth }

  if current is some(Current { litres, fall, .. }) {
    return min((litres * film_scale / fall).isqrt(), calm_film)
  }

  depth * 1000 + calm_film
}

// Returns the micrometres of stone that a day of full-strength water leaves. It falls off sharply,
// so that a steep step outgrows the gentle one above it, and dams it.
pub fn growth(water_thickness: Size) -> Size {
  80 + 2_000_000_000 / (2_000_000 + water_thickness * water_thickness)
}

// Returns the micrometres of each color that a day of this water leaves.
pub fn sediment(tint: Minerals, water_thickness: Size) -> Minerals {
  claim every at in 0..color_count {
    result[at] == growth(water_thickness) * tint[at] / full_strength
  }

  var settled = no_minerals
  for at, strength in tint {
    settled[at] = growth(water_thickness) * strength / full_strength
  }

  settled
}

// **Water leaves the most stone where it runs thin.**
pub proof fn thinner_water_leaves_no_less(tint: Minerals, thin: Size, thick: Size, color: Color) {
  require thin <= thick
  claim sediment(tint, thin)[Int(color)] >= sediment(tint, thick)[Int(color)]

  prove thin * thin <= thick * thick
}

pub proof fn only_its_own_water_leaves_a_color(
  tint: Minerals,
  water_thickness: Size,
  color: Color,
) {
  require tint[Int(color)] == 0
  claim sediment(tint, water_thickness)[Int(color)] == 0
}
