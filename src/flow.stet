// Where the water goes in a day.
//
// The water that can still stand on that day's ground stays where it is. The rest comes loose and
// finds a new place, and then so does what the springs give. So there's no special case for pools
// that join, split or are breached, and a stream meets each pool at its surface.
part of water

// What a day takes from each cell that holds water.
pub const evaporation = 1

pub data Source { spot: Spot, litres: Litres }

// Returns the water a day later, when the ground has become `ground`.
pub fn Water.next_day(self, ground: Heights, sources: [Source]) -> Water {
  claim result.ground == ground
  claim result.supplied == @supplied + sources.sum(source => source.litres)
  claim result.evaporated == @evaporated + @evaporation_below(cell_count)
  claim result.drained == @drained + into_river(result.runs)
  claim are_real(result.runs, ground, result.is_wet)
  claim every cell in 0..cell_count {
    result.is_wet[cell] or result.depth[cell] + result.swell[cell] == 0
  }

  // Nothing is wet unless water was there already, or came from a spring or from elsewhere.
  claim every area: List<Cell> {
    if result.is_cut_off(area)
        and (every cell in area { @depth[cell] + @swell[cell] == 0 })
        and (every source in sources { source.litres == 0 or not area.has(source.spot) }) {
      every cell in area { not result.is_wet[cell] }
    }
  }

  // **Each pool, stream and dry spot has all its own water accounted for.** It holds what the sun
  // left it, plus what its springs gave and what ran in, less what ran out.
  claim every area: List<Cell> {
    if result.is_whole(area) {
      result.held_in(area)
        == @kept_below(cell_count, area) + given_to(area, sources) + net_inflow(area, result.runs)
    }
  }

  // **A hollow that's below its rim doesn't leak,** whatever the runs say.
  claim every area: List<Cell> {
    if result.is_below_its_rim(area) {
      result.held_in(area) >= @kept_below(cell_count, area) + given_to(area, sources)
    }
  } by {
    nothing_runs_over_a_higher_rim(result, area)
  }

  var kept: Depths = [0; cell_count], supplied = @supplied, evaporated = @evaporated
  for cell in 0..cell_count {
    invariant kept.sum() + evaporated == @evaporated + @depth[..cell].sum() + @swell[..cell].sum()
    invariant every c in 0..cell_count {
      kept[c] == if c < cell { max(@depth[c] + @swell[c] - evaporation, 0) } else { 0 }
    }

    lost = min(@held_at(cell), evaporation)
    evaporated += lost
    kept[cell] = @held_at(cell) - lost
  }

  var flow = Flow(ground, kept)
  prove every area: List<Cell> { flow.account(area) == @kept_below(cell_count, area) }

  // Yesterday's water settles first, so that the springs' finds each pool at its new level.
  flow.settle()
  spec settled = flow
  for at, source in sources {
    invariant supplied == @supplied + sources[..at].sum(each => each.litres)
    invariant flow.is_sound()
    invariant flow.runs == settled.runs and flow.keeps_bodies_of(settled)
    invariant every c in 0..cell_count {
      if every each in sources { each.litres == 0 or each.spot != c } {
        flow.is_wet[c] == settled.is_wet[c]
      }
    }

    invariant every area: List<Cell> {
      flow.account(area) == settled.account(area) + given_to(area, sources[..at])
    }

    supplied += source.litres
    flow.pour(source.spot, source.litres)
  }

  flow.settle()
  Water {
    ground,
    depth: flow.depth,
    swell: flow.loose,
    is_wet: flow.is_wet,
    runs: flow.runs,
    supplied,
    evaporated,
    drained: @drained + flow.drained,
  }
}

// A cell with loose water, and its level when that arrived.
data Waiting { cell: Cell, level: Int }

// Whether `a` moves before `b`. The cells are swapped so that, at one level, the lower number goes
// first. Ties are then settled by the map, from its top left, and not by the order of arrival.
fn is_higher(a: Waiting, b: Waiting) -> Bool { (a.level, b.cell) > (b.level, a.cell) }

data Step { from: Cell, direction: Direction, to: Cell }

type Flow {
  ground: Heights,
  depth: Depths = [0; cell_count],
  loose: Depths = [0; cell_count],  // Water that has yet to find its place.
  waiting: Heap<Waiting> = Heap(),
  is_wet: [Bool; cell_count] = [false; cell_count],
  runs: List<Run> = [],
  drained: Litres = 0,
}

// Begins a day with this much water on each cell. What can't stand there is loose.
fn Flow.new(ground: Heights, litres: Depths) -> Flow {
  claim result.ground == ground and result.runs.is_empty()
  claim result.is_sound() and result.total() == litres.sum()
  claim every cell in 0..cell_count { result.is_wet[cell] == (litres[cell] > 0) }
  claim every area: List<Cell> { result.account(area) == within(area, litres) }

  depth = standing(ground, litres)
  var flow = Flow { ground, depth }
  for cell in 0..cell_count {
    invariant flow.ground == ground and flow.depth == depth
    invariant every c in 0..cell_count {
      flow.loose[c] == (if c < cell { litres[c] - depth[c] } else { 0 })
        and flow.is_wet[c] == (c < cell and litres[c] > 0)
    }

    flow.is_wet[cell] = litres[cell] > 0
    flow.pour(cell, litres[cell] - depth[cell])
  }

  flow
}

// Returns how much of each cell's water can stay, with nothing beside it below its surface.
fn standing(ground: Heights, litres: Depths) -> Depths {
  claim terminates
  claim is_at_rest(ground, result)
  claim every cell in 0..cell_count { result[cell] <= litres[cell] }

  var depth = copy litres
  loop {
    decreases depth.sum()

    // Lowering one cell can expose the next, so this goes on until nothing changes.
    spec before = depth
    var has_fallen = false
    for cell in 0..cell_count {
      invariant if has_fallen { depth.sum() < before.sum() } else { depth == before }
      invariant has_fallen or every a in 0..cell {
        every b in 0..cell_count {
          if depth[a] > 0 and touches(a, b) { ground[a] + depth[a] <= ground[b] + depth[b] }
        }
      }

      held = held_by_neighbors(ground, depth, cell)
      if held < depth[cell] {
        depth[cell] = held
        has_fallen = true
      }
    }

    if not has_fallen { return depth }
  }
}

// Returns how much of a cell's depth is no higher than its lowest neighbor.
fn held_by_neighbors(ground: Heights, depth: Depths, cell: Cell) -> Litres {
  claim every next in 0..cell_count {
    if result > 0 and touches(cell, next) { ground[cell] + result <= ground[next] + depth[next] }
  }

  var held = depth[cell]
  for direction in Direction.all {
    next = neighbor(cell, direction) else continue
    held = min(held, max(ground[next] + depth[next] - ground[cell], 0))
  }

  held
}

fn Flow.level(self, cell: Cell) -> Int { @ground[cell] + @depth[cell] }

fn Flow.pour(edit self, cell: Cell, litres: Litres) {
  claim @total() == (old self).total() + litres

  if litres == 0 { return }
  @put_down(cell, litres)
  @is_wet[cell] = true
  @waiting.push(Waiting { cell, level: @level(cell) }, is_higher)
}

// Adds to a cell's loose water, without giving it a turn to move.
fn Flow.put_down(edit self, cell: Cell, litres: Litres) {
  claim every area: List<Cell> {
    @account(area) == (old self).account(area) + if area.has(cell) { litres } else { 0 }
  } by {
    one_cell_changed(old @loose, @loose, cell)
  }

  claim @energy() == (old self).energy() + litres * @head(cell) by {
    energy_changed(@ground, @depth, old @loose, @loose, cell)
  }

  @loose[cell] += litres
}

// Takes up a cell's loose water.
fn Flow.lift(edit self, cell: Cell) -> Litres {
  claim every area: List<Cell> {
    @account(area) == (old self).account(area) - if area.has(cell) { result } else { 0 }
  } by {
    one_cell_changed(old @loose, @loose, cell)
  }

  claim @energy() == (old self).energy() - result * @head(cell) by {
    energy_changed(@ground, @depth, old @loose, @loose, cell)
  }

  replace(edit @loose[cell], 0)
}

// Takes up the loose water of some cells at one level.
fn Flow.lift_all(edit self, cells: [Cell]) -> Litres {
  proved require cells.size > 0, every cell in cells { @level(cell) == @level(cells[0]) }
  claim @loose.sum() + result == (old @loose).sum()
  claim every cell in 0..cell_count { @loose[cell] <= (old @loose)[cell] }
  claim @energy() == (old self).energy() - result * @head(cells[0])
  claim every area: List<Cell> {
    if every cell in cells { area.has(cell) == area.has(cells[0]) } {
      @account(area) == (old self).account(area) - if area.has(cells[0]) { result } else { 0 }
    }
  }

  var litres = 0
  for cell in cells {
    invariant litres >= 0 and @loose.sum() + litres == (old @loose).sum()

    litres += @lift(cell)
  }

  litres
}

// The highest water goes first, so that streams have merged before they're followed further.
fn Flow.settle(edit self) {
  proved require @is_sound()
  claim terminates
  claim @is_sound() and @total() == (old self).total()
  claim @keeps_bodies_of(old self) and @only_spread_from(old self)
  claim every area: List<Cell> {
    if @is_whole(area) { @account(area) == (old self).account(area) }
  }

  while @waiting.pop(is_higher) is some(next) {
    // Each turn settles some water, lowers some, or leaves one cell fewer waiting.
    decreases (@loose.sum(), @energy(), @waiting.size)
    invariant @keeps_bodies_of(old self) and @only_spread_from(old self)

    // Water enters or leaves a body only by a recorded run.
    invariant every area: List<Cell> {
      if @is_whole(area) { @account(area) == (old self).account(area) }
    }

    if @loose[next.cell] > 0 { @move_on(next.cell) }
  }
}

// Loose water runs downhill if it can. Otherwise it spreads over its flat, and leaves by that
// flat's outlets or, if there are none, raises it.
fn Flow.move_on(edit self, cell: Cell) {
  proved require @is_sound(), @loose[cell] > 0
  claim (@loose.sum(), @energy(), @waiting.size)
    <= ((old @loose).sum(), (old self).energy(), old @waiting.size)
  claim @is_sound() and @total() == (old self).total()
  claim @keeps_bodies_of(old self) and @only_spread_from(old self)
  claim every area: List<Cell> {
    if @is_whole(area) { @account(area) == (old self).account(area) }
  }

  litres = @lift(cell)
  downhill = @steps_down(cell)
  if not downhill.is_empty() { return @share_out(downhill, litres) }

  flat = @flat_around(cell)
  for member in flat { @is_wet[member] = true }
  prove every member in flat { @is_wet[member] }
  prove every area: List<Cell> {
    if @is_whole(area) {
      every member in flat { area.has(member) == area.has(cell) }
    }
  } by {
    grid.all_or_none(flat, area)
  }

  // The flat's water moves as one, so that it's divided only once. A rim's own runs straight on.
  pooled = litres + @lift_all(flat.filter(member => @steps_down(member).is_empty()))

  // Gathering it changes nothing that's counted, since all of it was at one level.
  prove @loose.sum() + pooled == (old @loose).sum()
  prove @energy() + pooled * @head(cell) == (old self).energy()

  outlets = flat.flat_map(member => @steps_down(member))
  if not outlets.is_empty() { return @share_out(outlets, pooled) }

  @fill(flat, pooled)
}

// Returns the cells that are connected to `start` at its level. For a pool, that's the water and
// any rim that it has just reached.
fn Flow.flat_around(self, start: Cell) -> List<Cell> {
  grid.region(start, cell => @level(cell) == @level(start))
}

// Returns the steps to a cell's lowest neighbors, if they're below it.
fn Flow.steps_down(self, from: Cell) -> List<Step> {
  claim every step in result { step.from == from and @goes_down(step) }
  claim if result.is_empty() {
    every next in 0..cell_count {
      if touches(from, next) { @level(next) >= @level(from) }
    }
  }

  var steps = List<Step>(), lowest = @level(from) - 1
  for direction in Direction.all {
    to = neighbor(from, direction) else continue
    if @level(to) < lowest {
      steps.clear()
      lowest = @level(to)
    }

    if @level(to) == lowest { steps.push(Step { from, direction, to }) }
  }

  steps
}

// Sends water down some steps from one level.
fn Flow.share_out(edit self, steps: [Step], litres: Litres) {
  require steps.size > 0
  proved require @is_sound(), every step in steps { @is_wet[step.from] and @goes_down(step) }
  proved require every step in steps { @head(step.from) == @head(steps[0].from) }
  claim @loose.sum() <= (old @loose).sum() + litres
  claim @energy() <= (old self).energy() + litres * (@head(steps[0].from) - 1)
  claim @is_sound() and @total() == (old self).total() + litres
  claim @keeps_bodies_of(old self) and @only_spread_from(old self)
  claim every area: List<Cell> {
    if every step in steps { area.has(step.from) == area.has(steps[0].from) } {
      @account(area) == (old self).account(area) + if area.has(steps[0].from) { litres } else { 0 }
    }
  }

  shares = shares_of(steps, litres)
  spec var left: Int = litres
  for at, step in steps {
    invariant @is_sound() and @total() + left == (old self).total() + litres
    invariant left == litres - shares[..at].sum()
    invariant @energy() <= (old self).energy() + (litres - left) * (@head(steps[0].from) - 1)
    invariant @keeps_bodies_of(old self) and @only_spread_from(old self)
    invariant every area: List<Cell> {
      if every each in steps { area.has(each.from) == area.has(steps[0].from) } {
        @account(area)
          == (old self).account(area) + if area.has(steps[0].from) { litres - left } else { 0 }
      }
    }

    share = shares[at]
    spec left -= share
    if share > 0 {
      @runs.push(Run { from: step.from, direction: step.direction, to: step.to, litres: share })
      if grid.is_river(step.to) { @drained += share } else { @pour(step.to, share) }
    }
  }
}

// Returns the litres for each step. Each rim gets an even share, however many steps it has.
fn shares_of(steps: [Step], litres: Litres) -> List<Litres> {
  require steps.size > 0
  claim result.size == steps.size and result.sum() == litres

  rims = steps.chunks_by(step => step.from)
  portions = divide(litres, rims.size)
  var shares = List<Litres>()
  for at, rim in rims {
    invariant shares.size == rims[..at].sum(each => each.size)

    shares += divide(portions[at], rim.size)
  }

  shares
}

// Divides water as evenly as whole litres allow.
fn divide(litres: Litres, count: Size) -> List<Litres> {
  require count > 0
  claim result.size == count and result.sum() == litres
  claim every share in result { litres / count <= share <= litres / count + 1 }

  List.filled_by(count, at => litres / count + if at < litres % count { 1 } else { 0 })
}

// Raises a flat that has no outlet, with all the water that was loose on it. It stops at the lowest
// rim.
fn Flow.fill(edit self, flat: [Cell], litres: Litres) {
  proved require @is_sound(), @is_hollow(flat), every cell in flat { @is_wet[cell] }
  claim (@loose.sum(), @energy(), @waiting.size)
    <= (
      (old @loose).sum() + litres,
      (old self).energy() + litres * (old self).head(flat[0]),
      old @waiting.size,
    )
  claim @is_sound() and @total() == (old self).total() + litres
  claim @keeps_bodies_of(old self) and @only_spread_from(old self)
  claim every area: List<Cell> {
    if every cell in flat { area.has(cell) == area.has(flat[0]) } {
      @account(area) == (old self).account(area) + if area.has(flat[0]) { litres } else { 0 }
    }
  }

  rise = @room_to_rise(flat, litres / flat.size)
  for at, cell in flat {
    invariant @depth.sum() == (old @depth).sum() + rise * at
    invariant every c in 0..cell_count {
      @depth[c] == (old @depth)[c] + if flat[..at].has(c) { rise } else { 0 }
    }

    invariant every area: List<Cell> {
      if every c in flat { area.has(c) == area.has(flat[0]) } {
        within(area, @depth)
          == within(area, old @depth) + if area.has(flat[0]) { rise * at } else { 0 }
      }
    }

    spec before = @depth
    @depth[cell] += rise
    proof one_cell_changed(before, @depth, cell)
  }

  prove @is_sound()

  // A flat that rose may have reached a rim, so what's left gets another turn. If it didn't rise,
  // there's too little to raise it, and more turns would go on forever. That stays as its swell.
  left = litres - rise * flat.size
  if rise > 0 { @pour(flat[0], left) } else { @put_down(flat[0], left) }
}

// Returns how far a flat can rise, up to `most`, before it reaches its lowest rim.
fn Flow.room_to_rise(self, flat: [Cell], most: Litres) -> Litres {
  claim result <= most
  claim every cell in flat {
    every next in 0..cell_count {
      if touches(cell, next) and @level(next) > @level(cell) {
        @level(cell) + result <= @level(next)
      }
    }
  }

  var room = most
  for cell in flat {
    for direction in Direction.all {
      next = neighbor(cell, direction) else continue
      if @level(next) > @level(cell) { room = min(room, @level(next) - @level(cell)) }
    }
  }

  room
}
