// What the proofs about a day's flow keep track of.
part of water

// ## Where the water went

// What an area holds, less what has run into it. Moving water about leaves this alone.
spec fn Flow.account(self, area: [Cell]) -> Int {
  within(area, @depth) + within(area, @loose) - net_inflow(area, @runs)
}

// Whether wet cells have stayed wet, and level neighbors have stayed level. So during a day, bodies
// join and never part.
spec fn Flow.keeps_bodies_of(self, earlier: Flow) -> Bool {
  (every cell in 0..cell_count {
    if earlier.is_wet[cell] { @is_wet[cell] }
  })
    and every a in 0..cell_count {
      every b in 0..cell_count {
        if touches(a, b)
            and earlier.ground[a] + earlier.depth[a] == earlier.ground[b] + earlier.depth[b] {
          @ground[a] + @depth[a] == @ground[b] + @depth[b]
        }
      }
    }
}

spec fn Flow.is_whole(self, area: [Cell]) -> Bool { splits_no_body(area, @ground, @depth, @is_wet) }

proof fn one_cell_changed(before: Depths, after: Depths, cell: Cell) {
  require every other in 0..cell_count { other == cell or after[other] == before[other] }
  claim every area: List<Cell> {
    within(area, after)
      == within(area, before) + if area.has(cell) { after[cell] - before[cell] } else { 0 }
  } by {
    sum_differs_at(
      range_list(0, cell_count),
      cell,
      c => share_of(area, after, c),
      c => share_of(area, before, c),
    )
  }
}

proof fn nothing_runs_over_a_higher_rim(water: Water, area: [Cell]) {
  require water.is_below_its_rim(area)
  claim water.is_whole(area) and net_inflow(area, water.runs) >= 0
}

// ## Why a cell is wet

spec fn Flow.is_dry(self, area: [Cell]) -> Bool {
  every cell in area { not @is_wet[cell] }
}

// Whether each dry area that no water has reached is still dry.
spec fn Flow.only_spread_from(self, earlier: Flow) -> Bool {
  earlier.runs.is_prefix_of(@runs) and every area: List<Cell> {
    if earlier.is_dry(area) and @is_whole(area) and none_enters(area, @runs) { @is_dry(area) }
  }
}

// ## Why the water settles

// A cell's level, measured from below any ground.
spec fn head(ground: Heights, depth: Depths, cell: Int) -> Int {
  claim result >= 0

  (ground.get(cell) else 0) + (depth.get(cell) else 0) - Int.min_value()
}

spec fn energy_at(ground: Heights, depth: Depths, loose: Depths, cell: Int) -> Int {
  claim result >= 0

  (loose.get(cell) else 0) * head(ground, depth, cell)
}

spec fn energy_of(ground: Heights, depth: Depths, loose: Depths) -> Int {
  opaque

  claim result >= 0

  range_list(0, cell_count).sum(cell => energy_at(ground, depth, loose, cell))
}

spec fn Flow.head(self, cell: Cell) -> Int { head(@ground, @depth, cell) }

// The loose water's potential energy.
spec fn Flow.energy(self) -> Int { energy_of(@ground, @depth, @loose) }

proof fn energy_changed(ground: Heights, depth: Depths, before: Depths, after: Depths, cell: Cell) {
  require every other in 0..cell_count { other == cell or after[other] == before[other] }
  claim energy_of(ground, depth, after)
    == energy_of(ground, depth, before) + (after[cell] - before[cell]) * head(ground, depth, cell)

  sum_differs_at(
    range_list(0, cell_count),
    cell,
    c => energy_at(ground, depth, after, c),
    c => energy_at(ground, depth, before, c),
  )
}
