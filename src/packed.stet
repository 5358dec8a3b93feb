// A block's cells in a byte or two each, so that a whole register's fit in memory.
import leb128
import ./block { Cell }

// `steps` has the distance from each cell to the next. A step of 1 is followed by how many more of
// those there are in a row.
pub type PackedCells { steps: List<u8>, start: Place }

// `cell` is none after the last.
data Place { cell: Cell?, at: Int = 0, ones_left: u64 = 0 }

// The cells have to be in order.
pub fn PackedCells.new(cells: [Cell]) -> PackedCells {
  var steps = List<u8>(), i = 1
  while i < cells.size {
    (step, from) = (cells[i] - cells[i - 1], i + 1)
    leb128.put(edit steps, u64(step))
    i = from
    if step == 1 {
      while i < cells.size and cells[i] - cells[i - 1] == 1 { i += 1 }
      leb128.put(edit steps, u64(i - from))
    }
  }

  // The copy has no spare room.
  PackedCells { steps: copy steps[..], start: Place { cell: cells.first() } }
}

pub fn PackedCells.first(self) -> Cell? { @start.cell }

pub fn PackedCells.each_up_to(self, last: Cell, visit: fn(Cell)) {
  var place = @start
  while place.cell is some(cell) and cell <= last {
    visit(cell)
    place.advance(@steps)
  }
}

pub fn PackedCells.drop_up_to(edit self, last: Cell) {
  while @start.cell is some(cell) and cell <= last { @start.advance(@steps) }
}

inline fn Place.advance(edit self, steps: [u8]) {
  cell = @cell else return
  if @ones_left > 0 {
    @ones_left -= 1
    @cell = cell + 1
  } else if leb128.read(steps, edit @at) is some(step) {
    if step == 1 {
      @ones_left = leb128.read(steps, edit @at) else panic("a count follows a 1")
    }

    @cell = cell + Int(step)
  } else {
    @cell = none
  }
}
