// What the proofs about a day's flow keep track of.
part of water

// ## Where the water went

// What an area holds, less what has run into it. Moving water about leaves this alone.
spec fn Flow.account(self, area: [Cell]) -> Int {
  within(area, @depth) + within(area, @loose) - net_inflow(area, @runs)
}

// Whether wet cells have stayed wet, and level neighbors have stayed level. So during a day, bodies
// join and never part.
spec fn Flow.keeps_bodies_of(self, earlier: Flow) -> Bool {
  (every cell in 0..cell_count {
    if earlier.is_wet[cell] { @is_wet[cell] }
  })
    and every a in 0..cell_count {
      every b in 0..cell_count {
        if touches(a, b)
            and earlier.ground[a] + earlier.depth[a] == earlier.ground[b] + earlier.depth[b] {
          @ground[a] + @depth[a] == @ground[b] + @depth[b]
        }
      }
    }
}

spec fn Flow.is_whole(self, area: [Cell]) -> Bool { splits_no_body(area, @ground, @depth, @is_wet) }

proof fn one_cell_changed(before: Depths, after: Depths, cell: Cell) {
  require every other in 0..cell_count { other == cell or after[other] == before[other] }
  claim every area: List<Cell> {
    within(area, after)
      == within(area, before) + if area.has(cell) { after[cell] - before[cell] } else { 0 }
  } by {
    sum_differs_at(
      range_list(0, cell_count),
      cell,
      c => share_of(area, after, c),
      c => share_of(area, before, c),
    )
  }
}

proof fn nothing_runs_over_a_higher_rim(water: Water, area: [Cell]) {
  require water.is_below_its_rim(area)
  claim water.is_whole(area) and net_inflow(area, water.runs) >= 0

  prove every run in water.runs {
    if area.has(run.from) { area.has(run.to) and run.to < grid.spot_count }
  }
}
