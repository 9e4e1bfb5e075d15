// The stone and the water together, and what a day does to them.
import server/store
import ./colors { Color, no_minerals }
import ./grid { Cell, Spot, cell_count, spot_count }
import ./minerals { Spring, Tints }
import ./refusal { Refusal }
import ./stone { Core }
import ./terrain
import ./water { Heights, Source, Water }

pub const litres_per_spring = 100

pub type Tool = twig | chip

pub data Move { tool: Tool, spot: Spot }

// A player's move. It's carried out at dawn, just before the water flows, so the water always suits
// the ground.
pub data Work {
  by: Color,
  tool: Tool,
  spot: Spot,
  first_spot: Spot? = none,  // Where its plan begins. Only older saves leave it out.
}

// A plan is the moves that one command asked for, even if that's just one. It's known by its first
// spot, and a move that was saved without that is a plan by itself.
pub fn Work.plan_id(self) -> Spot { @first_spot else @spot }

pub type Hillside {
  pub readonly cores: List<Core>,  // One for each spot.
  pub readonly water: Water,
  pub readonly tints: Tints = minerals.no_tints(),
  pub readonly planned: List<Work> = [],
}
  claim @cores.size == spot_count
  // No spot has two moves due.
  // allow(slow-guard): six players can afford at most 60 moves for one dawn
  claim every at, work in @planned {
    every earlier in 0..at { @planned[earlier].spot != work.spot }
  }
  // A plan holds its first spot for as long as it's due, so no other plan can get the same id.
  // allow(slow-guard): six players can afford at most 60 moves for one dawn
  claim every work in @planned {
    any first in @planned {
      first.spot == work.plan_id() and first.plan_id() == first.spot and first.by == work.by
    }
  }
  // **Whatever is done, a plan's moves all stay due, or none does.**
  claim every pub method {
    every work in old @planned {
      every other in old @planned {
        if other.plan_id() == work.plan_id() { @planned.has(other) == @planned.has(work) }
      }
    }
  }

pub Hillside is store.Row

pub fn Hillside.new(seed: Int) -> Hillside {
  cores = terrain.bedrock(seed)[..spot_count].map(height => Core(height))
  Hillside { water: Water(ground_of(cores)), cores }
}

// The river is at height 0.
fn ground_of(cores: [Core]) -> Heights {
  claim every spot, core in cores { result.get(spot) == core.height() }

  var ground = [0; cell_count]
  for spot, core in cores { ground[spot] = core.height() }
  ground
}

pub fn Hillside.owner(self, spot: Spot) -> Color? { @cores[spot].owner() }

pub fn Hillside.territory(self, color: Color) -> Size {
  @cores.count(core => core.owner() == color)
}

pub fn Hillside.work_at(self, spot: Spot) -> Work? {
  @planned.first_where(work => work.spot == spot)
}

pub spec fn work_of(by: Color, moves: [Move]) -> [Work] {
  moves.map(move => Work { by, tool: move.tool, spot: move.spot, first_spot: moves.first()?.spot })
}

// Whether each move has a free spot to itself, and no notch would reach the river.
pub spec fn Hillside.has_room_for(self, moves: [Move]) -> Bool {
  every at, move in moves {
    (move.tool is :twig or stone.top_of(@cores[move.spot]) > stone.notch_depth)
      and @planned.all(work => work.spot != move.spot)
      and every earlier in 0..at { moves[earlier].spot != move.spot }
  }
}

// Plans all of the moves, or none.
pub fn Hillside.add_plan(edit self, by: Color, moves: [Move]) fails Refusal {
  claim succeeds == (old self).has_room_for(moves)
  claim @planned == if succeeds { old @planned + work_of(by, moves) } else { old @planned }

  for at, move in moves {
    spot = move.spot
    if moves[..at].any(earlier => earlier.spot == spot) { fail Refusal.twice_at(spot) }
    if @work_at(spot) is not none { fail Refusal.busy_at(spot) }
    if move.tool is :chip and not @cores[spot].can_be_chipped() { fail Refusal.too_low_at(spot) }
  }

  first_spot = moves.first()?.spot
  @planned += moves.map(move => Work { by, tool: move.tool, spot: move.spot, first_spot })
}

// Takes back the whole of a color's plan that has work at a spot, and returns it in its order.
pub fn Hillside.remove_plan(edit self, by: Color, spot: Spot) -> List<Work> fails Refusal {
  claim succeeds == (old @planned).any(work => work.spot == spot and work.by == by)
  claim if succeeds {
    is_taken_back(spot, result, old @planned, @planned) and result.all(work => work.by == by)
  } else {
    @planned == old @planned
  }

  claim if succeeds { @planned.all(work => work.spot != spot) }
  claim if succeeds {
    every color: Color {
      (old @planned).count(work => work.by == color)
        == @planned.count(work => work.by == color) + if color == by { result.size } else { 0 }
    }
  }

  id = @planned.first_where(work => work.spot == spot and work.by == by)?.plan_id()
    else fail Refusal.nothing_due(spot)
  undone = @planned.filter(work => work.plan_id() == id)
  @planned.retain(work => work.plan_id() != id)
  undone
}

// Whether `undone` is all of the plan that had work at a spot, and everything else is still due.
pub spec fn is_taken_back(spot: Int, undone: [Work], before: [Work], now: [Work]) -> Bool {
  any named in before {
    named.spot == spot
      and undone == before.filter(work => work.plan_id() == named.plan_id())
      and now == before.filter(work => work.plan_id() != named.plan_id())
  }
}

// Whether each spot has got just the twigs that were planned for it, each in its planner's name.
// Its height has changed by just the planned work, and perhaps one step of new stone.
pub spec fn is_carried_out(planned: [Work], before: [Core], now: [Core]) -> Bool {
  now.size == before.size and every spot, core in now {
    grown = stone.top_of(core) - stone.top_of(before[spot]) - planned_rise(planned, spot)
    (grown == 0 or grown == stone.stone_step) and every color: Color {
      stone.twigs_by(color, core)
        == stone.twigs_by(color, before[spot]) + planned_twigs(planned, spot, color)
    }
  }
}

spec fn planned_twigs(planned: [Work], spot: Int, color: Color) -> Int {
  planned.count(work => work.spot == spot and work.tool is :twig and work.by == color)
}

spec fn planned_rise(planned: [Work], spot: Int) -> Int {
  planned.sum(work => if work.spot != spot {
    0
  } else if work.tool is :twig {
    stone.twig_height
  } else {
    -stone.notch_depth
  })
}

// Yesterday's water leaves its stone, the planned work is done, and then today's water finds its
// way over the new ground.
pub fn Hillside.pass_day(edit self, day: Size, flowing: [Color]) {
  // The water rests on the stone that players see, and the only new water is the springs'.
  claim every spot, core in @cores { @water.ground[spot] == core.height() }
  claim @water.supplied == old @water.supplied + litres_per_spring * flowing.size
  claim every spot, core in @cores { stone.remembers(core, (old @cores)[spot]) }

  // **A color reaches only where its own water went.**
  claim every area: List<Cell> {
    every color: Color {
      if @water.is_cut_off(area)
          and minerals.held_none(old @water, old @tints, area, Int(color))
          and not (flowing.has(color) and area.has(color.spring)) {
        minerals.lacks(@tints, area, Int(color))
      }
    }
  }

  // **It stains only the spots that its water lay on.**
  claim every spot, core in @cores {
    every color: Color {
      if not (old @water).is_wet[spot] or (old @tints)[spot][Int(color)] == 0 {
        stone.gains_nothing(color, core, (old @cores)[spot])
      }
    }
  }

  // **Each planned move is made once, in its planner's name, and no other is.**
  claim is_carried_out(old @planned, old @cores, @cores) and @planned.is_empty()

  leave_stone(edit @cores, @water, @tints, day)
  carry_out(edit @cores, @planned, day)
  @planned.clear()

  springs = flowing.map(color => Spring { spot: color.spring, color, litres: litres_per_spring })
  sources = springs.map(spring => Source { spot: spring.spot, litres: spring.litres })
  today = @water.next_day(ground_of(@cores), sources)
  @tints = minerals.mix(@water, @tints, springs, today)
  @water = today
}

fn leave_stone(edit cores: [Core], yesterday: Water, tints: Tints, day: Size) {
  require cores.size == spot_count
  claim every spot, core in cores { stone.remembers(core, (old cores)[spot]) }
  claim every spot, core in cores {
    every color: Color {
      if not yesterday.is_wet[spot] or tints[spot][Int(color)] == 0 {
        stone.gains_nothing(color, core, (old cores)[spot])
      }
    }
  }

  claim is_carried_out([], old cores, cores)

  currents = yesterday.currents()
  for spot in 0..spot_count {
    if not yesterday.is_wet[spot] { continue }
    thickness = minerals.thickness(yesterday.depth[spot], currents[spot])
    cores[spot].deposit(minerals.sediment(tints[spot], thickness), day)
  }
}

fn carry_out(edit cores: [Core], planned: [Work], day: Size) {
  claim every spot, core in cores { stone.remembers(core, (old cores)[spot]) }
  claim every spot, core in cores {
    every color: Color { stone.gains_nothing(color, core, (old cores)[spot]) }
  }

  claim every spot, core in cores {
    stone.top_of(core) == stone.top_of((old cores)[spot]) + planned_rise(planned, spot)
  }

  claim every spot, core in cores {
    every color: Color {
      stone.twigs_by(color, core)
        == stone.twigs_by(color, (old cores)[spot]) + planned_twigs(planned, spot, color)
    }
  }

  for work in planned {
    match work.tool {
      :twig => cores[work.spot].lay_twig(work.by, day)
      :chip => cores[work.spot].chip()
    }
  }
}
