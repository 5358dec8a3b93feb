// Looks through the register for clashes.
import error
import json
import sql
import server/db { Tx }
import server/http
import ./access { Asked, Held, HoldingKey, Listed, Reader }
import ./block { Block, Extent }
import ./clash { Gain, Taken }
import ./packed { PackedCells }
import ./sweep
import ./sweep { Candidate }

// Fails if a licence has gained spectrum that a rival holds. It has been saved, but not committed,
// and `before` and `after` are the blocks that it had and has in use.
//
// The long look takes no lock, so that a slow one holds up no rival. Only what was granted
// meanwhile is looked at under the lock.
pub fn refuse_new(edit tx: Tx, key: HoldingKey, before: Map<Text, Block>, after: Map<Text, Block>) {
  // An amendment that gains nothing is still a grant. It may have replaced a block that a rival had
  // listed and not yet read.
  if after == before { return }
  lowest_cell = after.map((_, each) => each.cells.value[0]).min() else return

  gain = Gain(before.values(), after.values())

  // Where spectrum is crowded, the lowest cell is nearly always refused, and that saves reading the
  // many blocks that are near the others.
  if access.is_crowded(edit tx, key) {
    early = first_taken(edit tx, key, gain, access.rivals_in(edit tx, key, lowest_cell))
    if early?.cell == lowest_cell { refuse(early) }
  }

  seen = access.latest_grant(edit tx)
  refuse(first_taken(edit tx, key, gain, access.rivals_near(edit tx, key)))
  access.add_grant(edit tx, key)
  refuse(first_taken(edit tx, key, gain, access.rivals_granted_after(edit tx, key, seen)))
}

// The rivals' blocks are in order of their first cells.
fn first_taken(edit tx: Tx, key: HoldingKey, gain: Gain, rivals: [Listed]) -> Taken? {
  var first: Taken? = none
  for batch in batches(rivals, each => each.bytes) {
    if first is some(taken) and taken.cell < batch[0].first_cell { break }
    found = access.in_rivals_use(edit tx, key, batch.map(each => each.id))
    first = gain.first_taken(found.map(each => each.block), first)
  }

  first
}

fn refuse(first: Taken?) {
  if first is some(taken) {
    refusal = error.conflict("A rival holds some of that spectrum.", code: "occupied")
    fail error.with_attachment(refusal, "taken", json.encode(taken).into_bytes())
  }
}

const max_cells_per_sweep = 500_000

// Each of these is another look in the index of extents.
const max_areas = 16

// Returns the ids of the blocks in `found` that clash, apart from rivals'.
pub fn among(reader: Reader, edit tx: Tx, found: sql.Rows<Asked>) -> List<Text> {
  var loaded = Loaded {}
  asked = access.list_asked(edit tx, found)
  areas = areas_around(loaded.add(edit tx, asked, is_asked: true))

  is_loaded = Set.of(asked.map(each => each.id[..]))
  var others = access.list_near(reader, edit tx, areas)
  others.retain(each => not is_loaded.has(each.id))
  _ = loaded.add(edit tx, others, is_asked: false)

  // A statement gives other requests their turns, and keeps Postgres from ending the transaction
  // for being idle.
  var paused = Clock.monotonic()
  clashes = sweep.clashing(take loaded.blocks, max_cells_per_sweep, () => {
    if Clock.monotonic() - paused < 10ms { return }
    _ = tx.one<Int>("select 1")
    paused = Clock.monotonic()
  })

  var ids = List<Text>()
  for i, each in asked {
    if clashes[i] { ids.push(each.id) }
  }

  ids
}

data Loaded { blocks: List<Candidate> = [], sides: Map<Text?, Int> = Map() }

// Reads the blocks, adds them in the same order, and returns their extents.
fn Loaded.add(edit self, edit tx: Tx, listed: [Held], is_asked: Bool) -> List<Extent> {
  var extents = List<Extent>()
  for batch in batches(listed, each => each.bytes) {
    found = access.in_use(edit tx, batch.map(each => each.id))
    positions = Map.of_pairs(List.filled_by(found.size, i => (copy found[i].id, i)))
    for each in batch {
      current = found[positions.get(each.id) else panic("a search reads one snapshot")].block
      extents.push(current.extent())
      @blocks.push(Candidate {
        side: @sides.get_or_insert(each.holder, @sides.size),
        is_asked,
        low_hz: current.low_hz,
        high_hz: current.high_hz,
        cells: PackedCells(current.cells.value),
      })
    }
  }

  extents
}

// Returns a few extents that hold all of these, and little of the map between them.
fn areas_around(take extents: List<Extent>) -> List<Extent> {
  extents.sort_by(each => each.first_cell)
  var areas = List<Extent>()
  for i, each in extents {
    if i % extents.size.ceil_div(max_areas) == 0 { areas.push(each) }
    areas[areas.size - 1].widen_to(each)
  }

  areas
}

// Each batch is quick to read and to check, so other requests get their turns.
const max_batch_size = 1_000
const max_batch_bytes = 1_000_000

fn batches<T: Any>(items: [T], bytes_of: fn(T) -> Int) -> List<[T]> {
  var found = List<[T]>(), from = 0, bytes = 0
  for i, item in items {
    bytes += bytes_of(item)
    if bytes >= max_batch_bytes or i + 1 == min(from + max_batch_size, items.size) {
      found.push(items[from..=i])
      from = i + 1
      bytes = 0
    }
  }

  found
}

// Answers a failure as the library does, and adds `taken` for a clash.
pub fn with_taken(request: http.Request, failure: error.Error) -> http.Response {
  [("taken", attached)] = failure.attachments() else return http.json_errors(request, failure)
  taken = json.decode<Taken>(attached) catch _ { panic("`refuse` wrote it") }
  reply = json.object().put("error", failure.public_message()).put("code", failure.client_code())
  http.json(failure.status, reply.put("taken", taken).finish())
}
