// Finds the blocks that clash without comparing every pair. Blocks are added from the lowest up. A
// block clashes if, once all that start below its end have been added, a rival's passes its start
// in one of its cells.
import ./block { Cell, Hertz }
import ./packed { PackedCells }

// Rivals are on different sides. A block that isn't asked about only matters to those that are.
pub data SweptBlock { side: Int, is_asked: Bool, low_hz: Hertz, high_hz: Hertz, cells: PackedCells }

// How high the blocks in one cell go. `side` holds the highest, and `others_hz` is for the rest.
data Reach { side: Int, high_hz: Hertz, others_hz: Hertz } where others_hz <= high_hz

fn Reach.add(edit self, side: Int, high_hz: Hertz) {
  claim every asker: Int {
    @of_rivals(asker) == max((old self).of_rivals(asker), if asker == side { 0 } else { high_hz })
  }

  if side == @side {
    self = Reach { ..self, high_hz: max(@high_hz, high_hz) }
  } else {
    self = if high_hz > @high_hz {
      Reach { side, high_hz, others_hz: @high_hz }
    } else {
      Reach { ..self, others_hz: max(@others_hz, high_hz) }
    }
  }
}

fn Reach.of_rivals(self, side: Int) -> Hertz {
  if side == @side { @others_hz } else { @high_hz }
}

// Where the block at `at` starts or ends.
data Edge { hz: Hertz, is_start: Bool, at: Size }

// They're lowest first, and an end comes before a start that it touches.
fn edges_of(blocks: [SweptBlock]) -> List<Edge> {
  var edges = List<Edge>()
  for at, each in blocks {
    edges.push(Edge { hz: each.low_hz, is_start: true, at })
    if each.is_asked { edges.push(Edge { hz: each.high_hz, is_start: false, at }) }
  }

  edges.sort_by(edge => (edge.hz, edge.is_start))
  edges
}

// It only looks at the cells that it watches, which go up to `last_cell`.
data Sweep { last_cell: Cell, reaches: Map<Cell, Reach> = Map() }

// If that makes over `max_cells`, the higher ones are left to another sweep, to save memory.
fn Sweep.watch(edit self, asked: SweptBlock, max_cells: Size) {
  last_cell = @last_cell
  asked.cells.each_up_to(last_cell, cell => {
    @reaches[cell] = Reach { side: asked.side, high_hz: 0, others_hz: 0 }
  })

  if @reaches.size <= max_cells { return }
  middle = @reaches.keys().sorted()[max_cells / 2]
  @reaches.retain((cell, _) => cell <= middle)
  @last_cell = middle
}

fn Sweep.add(edit self, added: SweptBlock) {
  last_cell = @last_cell
  added.cells.each_up_to(last_cell, cell => {
    if edit @reaches.get(cell) is some(reach) { reach.add(added.side, added.high_hz) }
  })
}

fn Sweep.clashes(self, asked: SweptBlock) -> Bool {
  var found = false
  asked.cells.each_up_to(@last_cell, cell => {
    found =
      found or @reaches.get(cell) is some(reach) and reach.of_rivals(asked.side) > asked.low_hz
  })

  found
}

const blocks_per_pause = 100

// Says of each block whether it's asked about and clashes. Each sweep takes the lowest cells that
// are left, and then drops them, so more sweeps don't mean reading a cell more often. `pause` is
// called between short stretches of work.
pub fn clashing<E>(
  take blocks: List<SweptBlock>,
  max_cells: Size,
  pause: fn() fails E,
) -> List<Bool> {
  edges = edges_of(blocks)
  var found = List.filled(blocks.size, false), width = Int.max_value()
  loop {
    first_cell = blocks
        .filter_map(each => if each.is_asked { each.cells.first() } else { none })
        .min()
      else return found
    var sweep = Sweep { last_cell: first_cell + min(width, Int.max_value() - first_cell) }
    for i, each in blocks {
      if i % blocks_per_pause == 0 { pause() }
      if each.is_asked { sweep.watch(each, max_cells) }
    }

    for i, edge in edges {
      if i % blocks_per_pause == 0 { pause() }
      if edge.is_start {
        sweep.add(blocks[edge.at])
      } else if sweep.clashes(blocks[edge.at]) {
        found[edge.at] = true
      }
    }

    if sweep.last_cell == Int.max_value() { return found }
    for i in 0..blocks.size {
      if i % blocks_per_pause == 0 { pause() }
      blocks[i].cells.drop_up_to(sweep.last_cell)
    }

    // The next stretch of the map is likely to be as full as this one.
    width = if sweep.reaches.size < max_cells / 4 {
      Int.max_value()
    } else {
      sweep.last_cell - first_cell
    }
  }
}
