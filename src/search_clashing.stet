// Answers a search's `clashing=true`.
import sql
import server/db { Tx }
import ./access { Asked, Held, Reader }
import ./batches
import ./block { Block, Extent }
import ./packed { PackedCells }
import ./sweep
import ./sweep { Candidate }

const max_cells_per_sweep = 500_000

// Each of these is another look in the index of extents.
const max_areas = 16

// Returns the ids of the blocks in `found` that clash, apart from rivals'.
pub fn among(reader: Reader, edit tx: Tx, found: sql.Rows<Asked>) -> List<Text> {
  var loaded = Loaded {}, positions = List<Size>(), extents = List<Extent>()
  asked = access.list_asked(edit tx, found)
  read_each(edit tx, asked, (holder, each) => {
    positions.push(loaded.blocks.size)
    extents.push(each.extent())
    loaded.add(holder, each, is_asked: true)
  })

  areas = areas_around(extents)
  is_loaded = Set.of(asked.map(each => each.id[..]))
  var others = access.list_near(reader, edit tx, areas)
  others.retain(each => not is_loaded.has(each.id))
  read_each(edit tx, others, (holder, each) => loaded.add(holder, each, is_asked: false))

  clashes = sweep_with_pauses(edit tx, take loaded.blocks)
  var ids = List<Text>()
  for i, each in asked {
    if clashes[positions[i]] { ids.push(each.id) }
  }

  ids
}

// The blocks to sweep. Each holder's are on one side.
data Loaded { blocks: List<Candidate> = [], sides: Map<Text?, Int> = Map() }

fn Loaded.add(edit self, holder: Text?, added: Block, is_asked: Bool) {
  @blocks.push(Candidate {
    side: @sides.get_or_insert(holder, @sides.size),
    is_asked,
    low_hz: added.low_hz,
    high_hz: added.high_hz,
    cells: PackedCells(added.cells.value),
  })
}

// Reads the blocks, and visits each with its holder, in the order of the list.
fn read_each(edit tx: Tx, listed: [Held], visit: fn(Text?, Block)) {
  for batch in batches.split(listed, each => each.bytes) {
    found = access.in_use(edit tx, batch.map(each => each.id))
    positions = Map.of_pairs(List.filled_by(found.size, i => (copy found[i].id, i)))
    for each in batch {
      at = positions.get(each.id) else panic("a search reads one snapshot")
      visit(each.holder, found[at].block)
    }
  }
}

// Returns a few extents that hold all of these, and little of the map between them.
fn areas_around(take extents: List<Extent>) -> List<Extent> {
  extents.sort_by(each => each.first_cell)
  var areas = List<Extent>()
  for i, each in extents {
    if i % extents.size.ceil_div(max_areas) == 0 { areas.push(each) }
    areas[areas.size - 1].widen_to(each)
  }

  areas
}

// A statement gives other requests their turns, and keeps Postgres from ending the transaction for
// being idle.
fn sweep_with_pauses(edit tx: Tx, take blocks: List<Candidate>) -> List<Bool> {
  var paused = Clock.monotonic()
  sweep.clashing(blocks, max_cells_per_sweep, () => {
    if Clock.monotonic() - paused < 10ms { return }
    _ = tx.one<Int>("select 1")
    paused = Clock.monotonic()
  })
}
