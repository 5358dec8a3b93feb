// Answers a search's `clashing=true`.
import sql { Row }
import server/db { Tx }
import ./access { Entry, Reader }
import ./batches
import ./block { Block, Extent }
import ./database
import ./holding { Status }
import ./packed { PackedCells }
import ./sweep
import ./sweep { SweptBlock }

const max_cells_per_sweep = 500_000

// Each of these is another look in the index of extents.
const max_areas = 16

// An entry that meets the search's other conditions.
pub data Matched is Row { id: Text, cells: Text, status: Status, holder: Text? }

// Returns a condition that picks the blocks in `matched` that clash, apart from rivals'.
pub fn among(reader: Reader, edit tx: Tx, matched: sql.Rows<Matched>) -> sql.Where<Entry> {
  ids = clashing_ids(reader, edit tx, matched)

  // The subquery hides how many ids there are, so that Postgres always hashes them.
  "(id in (select unnest((select {ids}::text[])))) is true"
}

fn clashing_ids(reader: Reader, edit tx: Tx, matched: sql.Rows<Matched>) -> List<Text> {
  var loaded = Loaded {}, positions = List<Size>(), extents = List<Extent>()
  asked = list_asked(edit tx, matched)
  read_each(reader, edit tx, asked, (holder, each) => {
    positions.push(loaded.blocks.size)
    extents.push(each.extent())
    loaded.add(holder, each, is_asked: true)
  })

  areas = areas_around(extents)
  is_loaded = Set.of(asked.map(each => each.id[..]))
  var others = list_near(reader, edit tx, areas)
  others.retain(each => not is_loaded.has(each.id))
  read_each(reader, edit tx, others, (holder, each) => loaded.add(holder, each, is_asked: false))

  clashes = sweep_with_pauses(edit tx, take loaded.blocks)
  var ids = List<Text>()
  for i, each in asked {
    if clashes[positions[i]] { ids.push(each.id) }
  }

  ids
}

// An active block that hasn't been read yet. `bytes` is the size of its cells. An operator can't
// tell its rivals apart, so theirs have no `holder`.
data SizedEntry is Row { id: Text, bytes: Int, holder: Text? }

// Lists each block in `matched` that's active and isn't a rival's.
fn list_asked(edit tx: Tx, matched: sql.Rows<Matched>) -> List<SizedEntry> {
  tx.all<SizedEntry>("""
    select id, holder, octet_length(cells) as bytes from {matched} found
    where status = 'active' and holder is not null
    """)
}

// Lists each active block that could overlap any of the areas.
fn list_near(reader: Reader, edit tx: Tx, areas: [Extent]) -> List<SizedEntry> {
  boxes = areas.map(area => database.box_of(area))
  tx.all<SizedEntry>("""
    select id, holder, octet_length(cells) as bytes from {access.entries(reader)} nearby
    where extent && any({boxes}::text[]::box[])
    """)
}

// The blocks to sweep. Each holder's are on one side.
data Loaded { blocks: List<SweptBlock> = [], sides: Map<Text?, Int> = Map() }

fn Loaded.add(edit self, holder: Text?, added: Block, is_asked: Bool) {
  @blocks.push(SweptBlock {
    side: @sides.get_or_insert(holder, @sides.size),
    is_asked,
    low_hz: added.low_hz,
    high_hz: added.high_hz,
    cells: PackedCells(added.cells.value),
  })
}

// Reads the blocks, and visits each with its holder, in the order of the list.
fn read_each(reader: Reader, edit tx: Tx, listed: [SizedEntry], visit: fn(Text?, Block)) {
  for batch in batches.split(listed, each => each.bytes) {
    found = batches.load(edit tx, access.occupancy(reader), batch.map(each => each.id))
    positions = Map.of_pairs(List.filled_by(found.size, i => (copy found[i].id, i)))
    for each in batch {
      at = positions.get(each.id) else panic("a search reads one snapshot")
      visit(each.holder, found[at].block)
    }
  }
}

// Returns a few extents that hold all of these, and little of the map between them.
fn areas_around(take extents: List<Extent>) -> List<Extent> {
  extents.sort_by(each => each.first_cell)
  var areas = List<Extent>()
  for i, each in extents {
    if i % extents.size.ceil_div(max_areas) == 0 { areas.push(each) }
    areas[areas.size - 1].widen_to(each)
  }

  areas
}

// A statement gives other requests their turns, and keeps Postgres from ending the transaction for
// being idle.
fn sweep_with_pauses(edit tx: Tx, take blocks: List<SweptBlock>) -> List<Bool> {
  var paused = Clock.monotonic()
  sweep.clashing(blocks, max_cells_per_sweep, () => {
    if Clock.monotonic() - paused < 10ms { return }
    _ = tx.one<Int>("select 1")
    paused = Clock.monotonic()
  })
}
