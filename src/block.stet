// A block is a frequency range over a set of map cells.
import json { Json }
import sql { Row }

// Radio spectrum ends at 3,000 GHz.
pub const max_hertz = 3_000_000_000_000
pub type Hertz = Int where 0 <= it <= max_hertz

// A cell's number on the regulator's map.
pub type Cell = Int where 0 <= it
pub type Cells = List<Cell> where 1 <= it.size <= 10_000, "must have 1 to 10,000 cells"

pub type Link = unpaired | uplink | downlink
pub Link is Json
pub Link is Row

// `cells` is stored as JSON, because server/db_group can't save an array.
pub data Block { link: Link = :unpaired, low_hz: Hertz, high_hz: Hertz, cells: json.AsText<Cells> }
  where low_hz < high_hz, "must have low_hz below high_hz"

pub Block is Json
pub Block is Row

pub fn Block.width_hz(self) -> Int { @high_hz - @low_hz }

// A range of frequencies over a range of cells.
pub data Extent { first_cell: Cell, last_cell: Cell, low_hz: Hertz, high_hz: Hertz }

// The block's cells have to be in order.
pub fn Block.extent(self) -> Extent {
  cells = @cells.value
  Extent {
    first_cell: cells[0],
    last_cell: cells[cells.size - 1],
    low_hz: @low_hz,
    high_hz: @high_hz,
  }
}

pub fn Extent.widen_to(edit self, other: Extent) {
  @first_cell = min(@first_cell, other.first_cell)
  @last_cell = max(@last_cell, other.last_cell)
  @low_hz = min(@low_hz, other.low_hz)
  @high_hz = max(@high_hz, other.high_hz)
}

// Returns the block with its cells in order and listed once, so that equal blocks look the same.
pub fn Block.normalized(self) -> Block {
  claim is_kept_as(self, result)

  var cells = @cells.value.sorted()
  cells.dedup()
  Block { ..self, cells: json.AsText<Cells>(cells) }
}

// Whether `kept` has just the link, edges and cells that were sent, with each cell once and in
// order.
pub spec fn is_kept_as(sent: Block, kept: Block) -> Bool {
  kept.link == sent.link
    and kept.low_hz == sent.low_hz
    and kept.high_hz == sent.high_hz
    and (every cell in sent.cells.value { kept.cells.value.has(cell) })
    and (every cell in kept.cells.value { sent.cells.value.has(cell) })
    and (every i in 1..kept.cells.value.size { kept.cells.value[i - 1] < kept.cells.value[i] })
}
