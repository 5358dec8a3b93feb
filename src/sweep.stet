// Finds the blocks that clash without comparing every pair. Blocks are added from the lowest up. A
// block clashes if, once all that start below its end have been added, a rival's passes its start
// in one of its cells.
import ./block { Block, Cell, Hertz }

// How high the blocks in one cell go. `side` holds the highest, and `others_hz` is for the rest.
data Reach { side: Int, high_hz: Hertz, others_hz: Hertz } where others_hz <= high_hz

fn Reach.add(edit self, side: Int, high_hz: Hertz) {
  claim every asker: Int {
    @of_rivals(asker) == max((old self).of_rivals(asker), if asker == side { 0 } else { high_hz })
  }

  if side == @side {
    self = Reach { ..self, high_hz: max(@high_hz, high_hz) }
  } else {
    self = if high_hz > @high_hz {
      Reach { side, high_hz, others_hz: @high_hz }
    } else {
      Reach { ..self, others_hz: max(@others_hz, high_hz) }
    }
  }
}

fn Reach.of_rivals(self, side: Int) -> Hertz {
  if side == @side { @others_hz } else { @high_hz }
}

// It only looks at the cells from `first_cell` to `last_cell`. Rivals are on different sides.
pub type Sweep {
  first_cell: Cell,
  pub readonly last_cell: Cell = Int.max_value(),
  reaches: Map<Cell, Reach> = Map(),
}

pub fn Sweep.new(first_cell: Cell) -> Sweep { Sweep { first_cell } }

pub fn Sweep.add(edit self, side: Int, added: Block) {
  for cell in added.cells.value {
    if @first_cell <= cell <= @last_cell {
      edit reach = @reaches.get_or_insert(cell, Reach { side, high_hz: 0, others_hz: 0 })
      reach.add(side, added.high_hz)
    }
  }
}

pub fn Sweep.clashes(self, side: Int, asked: Block) -> Bool {
  asked.cells.value.any(cell => {
    @reaches.get(cell) is some(reach) and reach.of_rivals(side) > asked.low_hz
  })
}

// If it knows of over `max_cells`, this leaves the higher ones to another sweep, to save memory.
pub fn Sweep.limit(edit self, max_cells: Size) {
  if @reaches.size <= max_cells { return }
  last_cell = @reaches.keys().sorted()[max_cells / 2]
  @reaches.retain((cell, _) => cell <= last_cell)
  @last_cell = last_cell
}
