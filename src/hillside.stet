// The stone and the water together, and what a day does to them.
import server/store
import ./colors { Color, no_minerals }
import ./grid { Spot, cell_count, spot_count }
import ./minerals { Spring, Tints }
import ./stone { Core }
import ./terrain
import ./water { Heights, Source, Water }

pub const litres_per_spring = 100

pub type Hillside {
  pub readonly cores: List<Core>,  // One for each spot.
  pub readonly water: Water,
  pub readonly tints: Tints = [no_minerals; cell_count],
}

pub Hillside is store.Row

pub fn Hillside.new(seed: Int) -> Hillside {
  cores = terrain.bedrock(seed)[..spot_count].map(height => Core(height))
  Hillside { water: Water(ground_of(cores)), cores }
}

// The river is at height 0.
fn ground_of(cores: [Core]) -> Heights {
  var ground = [0; cell_count]
  for spot, core in cores { ground[spot] = core.height() }
  ground
}

pub fn Hillside.owner(self, spot: Spot) -> Color? { @cores[spot].owner() }

pub fn Hillside.territory(self, color: Color) -> Size {
  @cores.count(core => core.owner() == color)
}

// Yesterday's water leaves its stone, and then today's finds its way over the new ground.
pub fn Hillside.pass_day(edit self, day: Size, flowing: [Color]) {
  leave_stone(edit @cores, @water, @tints, day)

  springs = flowing.map(color => Spring { spot: color.spring, color, litres: litres_per_spring })
  sources = springs.map(spring => Source { spot: spring.spot, litres: spring.litres })
  today = @water.next_day(ground_of(@cores), sources)
  @tints = minerals.mix(@water, @tints, springs, today)
  @water = today
}

fn leave_stone(edit cores: [Core], yesterday: Water, tints: Tints, day: Size) {
  currents = yesterday.currents()
  for spot in 0..spot_count {
    if not yesterday.is_wet[spot] { continue }
    thickness = minerals.thickness(yesterday.depth[spot], currents[spot])
    cores[spot].deposit(minerals.sediment(tints[spot], thickness), day)
  }
}
