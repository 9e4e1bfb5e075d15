// The water on the hillside, as it's saved, and what can be read from it. Heights are in
// millimetres and water is in litres, so a litre covers one cell to a depth of one millimetre.
part flow, proofs/water

import server/store
import ./grid { Cell, Direction, Spot, cell_count, neighbor, touches }

pub type Litres = Int where it >= 0
pub type Heights = [Int; cell_count]

pub type Depths = [Litres; cell_count]

// Water that ran from one cell into the next.
pub data Run { from: Cell, direction: Direction, to: Cell, litres: Litres }

pub type Water {
  pub readonly ground: Heights,
  pub readonly depth: Depths = [0; cell_count],
  // Water that's too little to raise all of its pool by a millimetre. It's kept for the next day.
  pub readonly swell: Depths = [0; cell_count],
  // Where water stood or ran on the latest day, and how it moved.
  pub readonly is_wet: [Bool; cell_count] = [false; cell_count],
  pub readonly runs: List<Run> = [],
  pub readonly supplied: Litres = 0,
  pub readonly evaporated: Litres = 0,
  pub readonly drained: Litres = 0,
}
  // **No water appears or vanishes.**
  claim @supplied == @depth.sum() + @swell.sum() + @evaporated + @drained
  // **A pool is level, and never above its rim.**
  claim is_at_rest(@ground, @depth)
  // **Water never runs uphill.**
  claim are_downhill(@ground, @depth, @runs)

pub Water is store.Row

pub fn Water.new(ground: Heights) -> Water { Water { ground } }

// The height of a cell's water, or of its ground if no water stands there.
pub fn Water.level(self, cell: Cell) -> Int { @ground[cell] + @depth[cell] }

pub fn Water.held_at(self, cell: Cell) -> Litres { @depth[cell] + @swell[cell] }

pub fn Water.stored(self) -> Litres { @depth.sum() + @swell.sum() }

// Whether a run ended below the level that it left. A run into a pool that then rose to meet it
// doesn't count, since that water may have come back the same way.
pub fn Water.has_fallen(self, run: Run) -> Bool { @level(run.from) > @level(run.to) }

// Returns the bodies of water, from the highest to the lowest. A body is wet cells that touch at
// one level, such as a pool with its spillways, or one step of a stream.
pub fn Water.bodies(self) -> List<List<Cell>> {
  claim every body in result { @is_body(body) }

  var bodies = List<List<Cell>>(), is_placed = [false; cell_count]
  for start in 0..cell_count {
    if is_placed[start] or not @is_wet[start] { continue }
    body = grid.region(start, cell => @is_wet[cell] and @level(cell) == @level(start))
    for cell in body { is_placed[cell] = true }
    bodies.push(body)
  }

  bodies.sort_by(body => -@level(body[0]))
  bodies
}

// Returns the rim cells over which a pool spilled on the latest day.
pub fn Water.spillways(self) -> Set<Cell> {
  pools = @bodies().filter(body => body.any(cell => @depth[cell] > 0))
  in_pools = Set.of(pools.flat_map(pool => pool))
  spills = @runs.filter(run => in_pools.has(run.from) and @has_fallen(run))
  Set.of(spills.map(run => run.from))
}

pub type Fall = Int where it > 0

// The water that falls from a cell, which way most of it goes, and how far it falls there.
pub data Current { litres: Litres, direction: Direction, fall: Fall }

// Returns each cell's current. There's none where it's dry or where water stands.
pub fn Water.currents(self) -> List<Current?> {
  // **A current points the way that some water went, and that's downhill.**
  claim result.size == cell_count and every cell, current in result {
    if current is some(Current { direction, fall, .. }) {
      fall > 0 and any run in @runs {
        run.from == cell and run.direction == direction and fall == @level(cell) - @level(run.to)
      }
    }
  }

  falls = @runs.filter(run => @has_fallen(run)).group_by(run => run.from)
  prove every cell, runs in falls {
    every run in runs { run.from == cell and @runs.has(run) }
  }

  List.filled_by(cell_count, cell => @current_of(try falls.get(cell)))
}

// `falls` are the runs that fell from one cell.
fn Water.current_of(self, falls: [Run]) -> Current? {
  claim if result is some(current) {
    any run in falls {
      current.direction == run.direction and current.fall == @level(run.from) - @level(run.to)
    }
  }

  main = try falls.max_by(way => falls.filter(run => run.to == way.to).sum(run => run.litres))
  Current {
    litres: falls.sum(run => run.litres),
    direction: main.direction,
    fall: @level(main.from) - @level(main.to),
  }
}
