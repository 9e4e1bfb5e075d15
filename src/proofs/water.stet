// The terms that the claims about water use, and what their proofs keep track of.
part of water

// ## What follows for pools

pub proof fn joined_pools_share_one_level(water: Water, a: Cell, b: Cell) {
  require touches(a, b), water.depth[a] > 0, water.depth[b] > 0
  claim water.level(a) == water.level(b)
}

// Whether a run fell away from the level of the pool that covers `pooled`. A spill is recorded from
// the rim that it crosses, so it doesn't start at a cell that has any depth.
fn Water.is_spill(self, run: Run, pooled: Cell) -> Bool {
  @runs.has(run)
    and @depth[pooled] > 0
    and @level(pooled) == @level(run.from)
    and @level(run.from) > @level(run.to)
}

// A pool that spills stands exactly as high as the rim that it crosses. Every other way from the
// pool to somewhere lower, however long, is over ground that's at least as high.
pub proof fn a_pool_spills_only_at_its_lowest_outlet(water: Water, spill: Run, way: [Cell]) {
  require grid.is_path(way), water.is_spill(spill, way[0])
  claim water.level(way[0]) == water.ground[spill.from]
  claim if way.any(cell => water.level(cell) < water.level(way[0])) {
    way.any(cell => water.ground[cell] >= water.ground[spill.from])
  }

  // A way that stays below the rim never leaves the pool.
  if way.all(cell => water.ground[cell] < water.ground[spill.from]) {
    prove every at in 0..way.size { water.level(way[at]) == water.level(way[0]) }
  }
}

// ## Water at rest and on the move

// Nothing that touches standing water is lower than its surface.
spec fn is_at_rest(ground: Heights, depth: Depths) -> Bool {
  every a in 0..cell_count {
    every b in 0..cell_count {
      if depth[a] > 0 and touches(a, b) { ground[a] + depth[a] <= ground[b] + depth[b] }
    }
  }
}

// This goes by the levels at the end of the day, when a pool may have risen to meet its inflow.
spec fn are_downhill(ground: Heights, depth: Depths, runs: [Run]) -> Bool {
  every run in runs {
    touches(run.from, run.to)
      and ground[run.from] + depth[run.from] >= ground[run.to] + depth[run.to]
  }
}

// Whether each run takes some water from a wet cell onto lower ground, in the direction it names.
pub spec fn are_real(runs: [Run], ground: Heights, is_wet: [Bool; cell_count]) -> Bool {
  every run in runs {
    run.litres > 0
      and is_wet[run.from]
      and ground[run.from] > ground[run.to]
      and neighbor(run.from, run.direction) == run.to
  }
}

spec fn into_river(runs: [Run]) -> Int {
  runs.sum(run => if run.to >= grid.spot_count { run.litres } else { 0 })
}

spec fn Flow.total(self) -> Int { @depth.sum() + @loose.sum() + @drained }

spec fn Flow.is_sound(self) -> Bool {
  is_at_rest(@ground, @depth)
    and are_downhill(@ground, @depth, @runs)
    and are_real(@runs, @ground, @is_wet)
    and @drained == into_river(@runs)
    and every cell in 0..cell_count { @is_wet[cell] or @depth[cell] + @loose[cell] == 0 }
}

spec fn Flow.goes_down(self, step: Step) -> Bool {
  neighbor(step.from, step.direction) == step.to
    and touches(step.from, step.to)
    and @level(step.to) < @level(step.from)
}

// Whether these are different cells at one level, and all that surrounds them is higher.
spec fn Flow.is_hollow(self, flat: [Cell]) -> Bool {
  flat.size > 0
    and (every i in 0..flat.size {
      every j in 0..i { flat[i] != flat[j] }
    })
    and (every cell in flat { @level(cell) == @level(flat[0]) })
    and every cell in flat {
      every next in 0..cell_count {
        if touches(cell, next) { flat.has(next) or @level(next) > @level(cell) }
      }
    }
}

// ## Areas

// An area is whole if it has all of each body of water, or none. A pool with its spillways is one.
spec fn splits_no_body(
  area: [Cell],
  ground: Heights,
  depth: Depths,
  is_wet: [Bool; cell_count],
) -> Bool {
  every a in 0..cell_count {
    every b in 0..cell_count {
      if touches(a, b)
          and is_wet[a]
          and is_wet[b]
          and ground[a] + depth[a] == ground[b] + depth[b] {
        area.has(a) == area.has(b)
      }
    }
  }
}

pub spec fn Water.is_whole(self, area: [Cell]) -> Bool {
  splits_no_body(area, @ground, @depth, @is_wet)
}

pub spec fn Water.is_body(self, cells: [Cell]) -> Bool {
  cells.size > 0 and grid.is_connected(cells) and @is_whole(cells) and every cell in cells {
    @is_wet[cell] and @ground[cell] + @depth[cell] == @ground[cells[0]] + @depth[cells[0]]
  }
}

// Whether an area is on the hillside, and each step out of it is onto ground above its water.
spec fn Water.is_below_its_rim(self, area: [Cell]) -> Bool {
  every cell in area {
    cell < grid.spot_count and every rim in 0..cell_count {
      if touches(cell, rim) and not area.has(rim) { @ground[cell] + @depth[cell] < @ground[rim] }
    }
  }
}

// Whether no water from elsewhere ran into an area, or joined its own, on the latest day.
pub spec fn Water.is_cut_off(self, area: [Cell]) -> Bool {
  @is_whole(area) and none_enters(area, @runs)
}

spec fn none_enters(area: [Cell], runs: [Run]) -> Bool {
  every run in runs {
    if area.has(run.to) { area.has(run.from) }
  }
}

// ## Where the water went

spec fn within(area: [Cell], litres: Depths) -> Int {
  opaque
  range_list(0, cell_count).sum(cell => share_of(area, litres, cell))
}

spec fn share_of(area: [Cell], litres: Depths, cell: Int) -> Int {
  if 0 <= cell < cell_count and area.has(cell) { litres[cell] } else { 0 }
}

// What ran into an area, less what ran out of it. The river keeps nothing.
spec fn net_inflow(area: [Cell], runs: [Run]) -> Int {
  runs.sum(
    run => (if area.has(run.to) and run.to < grid.spot_count { run.litres } else { 0 })
      - if area.has(run.from) { run.litres } else { 0 }
  )
}

spec fn Water.held_in(self, area: [Cell]) -> Int { within(area, @depth) + within(area, @swell) }

// What a day's evaporation leaves in the cells of an area that are numbered below `end`.
spec fn Water.kept_below(self, end: Int, area: [Cell]) -> Int {
  range_list(0, end)
    .sum(cell => max(share_of(area, @depth, cell) + share_of(area, @swell, cell) - evaporation, 0))
}

spec fn given_to(area: [Cell], sources: [Source]) -> Int {
  sources.sum(source => if area.has(source.spot) { source.litres } else { 0 })
}

spec fn Water.evaporation_below(self, end: Int) -> Int {
  range_list(0, end)
    .sum(cell => min((@depth.get(cell) else 0) + (@swell.get(cell) else 0), evaporation))
}

// What an area holds, less what has run into it. Moving water about leaves this alone.
spec fn Flow.account(self, area: [Cell]) -> Int {
  within(area, @depth) + within(area, @loose) - net_inflow(area, @runs)
}

// Whether wet cells have stayed wet, and level neighbors have stayed level. So during a day, bodies
// join and never part.
spec fn Flow.keeps_bodies_of(self, earlier: Flow) -> Bool {
  (every cell in 0..cell_count {
    if earlier.is_wet[cell] { @is_wet[cell] }
  })
    and every a in 0..cell_count {
      every b in 0..cell_count {
        if touches(a, b)
            and earlier.ground[a] + earlier.depth[a] == earlier.ground[b] + earlier.depth[b] {
          @ground[a] + @depth[a] == @ground[b] + @depth[b]
        }
      }
    }
}

spec fn Flow.is_whole(self, area: [Cell]) -> Bool { splits_no_body(area, @ground, @depth, @is_wet) }

proof fn one_cell_changed(before: Depths, after: Depths, cell: Cell) {
  require every other in 0..cell_count { other == cell or after[other] == before[other] }
  claim every area: List<Cell> {
    within(area, after)
      == within(area, before) + if area.has(cell) { after[cell] - before[cell] } else { 0 }
  } by {
    sum_differs_at(
      range_list(0, cell_count),
      cell,
      c => share_of(area, after, c),
      c => share_of(area, before, c),
    )
  }
}

proof fn nothing_runs_over_a_higher_rim(water: Water, area: [Cell]) {
  require water.is_below_its_rim(area)
  claim water.is_whole(area) and net_inflow(area, water.runs) >= 0
}

// ## Why a cell is wet

spec fn Flow.is_dry(self, area: [Cell]) -> Bool {
  every cell in area { not @is_wet[cell] }
}

// Whether each dry area that no water has reached is still dry.
spec fn Flow.only_spread_from(self, earlier: Flow) -> Bool {
  earlier.runs.is_prefix_of(@runs) and every area: List<Cell> {
    if earlier.is_dry(area) and @is_whole(area) and none_enters(area, @runs) { @is_dry(area) }
  }
}

// ## Why the water settles

// A cell's level, measured from below any ground.
spec fn head(ground: Heights, depth: Depths, cell: Int) -> Int {
  claim result >= 0

  (ground.get(cell) else 0) + (depth.get(cell) else 0) - Int.min_value()
}

spec fn energy_at(ground: Heights, depth: Depths, loose: Depths, cell: Int) -> Int {
  claim result >= 0

  (loose.get(cell) else 0) * head(ground, depth, cell)
}

spec fn energy_of(ground: Heights, depth: Depths, loose: Depths) -> Int {
  opaque

  claim result >= 0

  range_list(0, cell_count).sum(cell => energy_at(ground, depth, loose, cell))
}

spec fn Flow.head(self, cell: Cell) -> Int { head(@ground, @depth, cell) }

// The loose water's potential energy.
spec fn Flow.energy(self) -> Int { energy_of(@ground, @depth, @loose) }

proof fn energy_changed(ground: Heights, depth: Depths, before: Depths, after: Depths, cell: Cell) {
  require every other in 0..cell_count { other == cell or after[other] == before[other] }
  claim energy_of(ground, depth, after)
    == energy_of(ground, depth, before) + (after[cell] - before[cell]) * head(ground, depth, cell)

  sum_differs_at(
    range_list(0, cell_count),
    cell,
    c => energy_at(ground, depth, after, c),
    c => energy_at(ground, depth, before, c),
  )
}
